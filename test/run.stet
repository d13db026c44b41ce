// Types into the built program, PROGRAM, on a terminal of its own, and checks what it draws.
import exec
import io
import net
import settings
import tasks
import extra/tui
import ./keys { backspace, ctrl_a, ctrl_e, ctrl_g, ctrl_n, ctrl_q, ctrl_t }

// Plays the program's output on `screen`, which is a terminal emulator, until that shows `text`.
fn wait_for(terminal: net.Conn, edit screen: tui.Pane, text: Str) {
  while not screen.frame(0).text().contains(text) {
    output = tasks.limit_waits(10s, () => terminal.next()) catch _ { none }
    _ = screen.push(output else panic("it didn't show {text}, but {screen.frame(0).text()}"))
  }
}

// Opens the book in `folder`, types each step's keys and waits for its text, and then quits.
fn interview(folder: Str, steps: [(Str, Str)]) {
  program = settings.program("PROGRAM") else panic("PROGRAM isn't set")
  options = exec.Start {
    input: :terminal,
    output: :terminal,
    rows: 24,
    columns: 80,
    input_permit: exec.any_input(),
  }

  :started(child) =
    exec.start("{program} {exec.any_argument(folder)}", options) else panic("it didn't start")
  terminal = Exec.stream(child, :input) else panic("it has no terminal")
  var screen = tui.Pane.new(80, 24, 0)
  wait_for(terminal, edit screen, "answered")
  for (keys, expected) in steps {
    terminal.add(keys.bytes)
    wait_for(terminal, edit screen, expected)
  }

  terminal.add(ctrl_q.bytes)

  // Read to the end, since it can't end while the terminal's buffer is full.
  while tasks.limit_waits(10s, () => terminal.next()) is not none {}
  if not exec.wait_for_end(child) is :exited(0) { panic("it didn't end cleanly") }
}

fn expect_in_file(path: Path, text: Str) {
  if not io.read_text(path).contains(text) { panic("the export doesn't have {text}") }
}

// The interview in README.md, with a break in the middle.
fn first_interview() {
  interview("anna", [("hu:s\rmu:s\rlu:s\rfaus=t\r", "Ask again")])
  interview("anna", [("{ctrl_n}faus=t\r", "! fist"), (ctrl_e, "Exported")])
  expect_in_file("anna/transcriptions.csv", "fauʃt,volunteered,same word,yes,unusual but confirmed")
  expect_in_file("anna/correspondences.csv", "uː,non-final,uː,3,pattern")
}

// The questionnaire of the atlas of German-speaking Switzerland had about half as many questions.
fn large_book() {
  word =
    `[{"letter":"h"},{"letter":"u","marks":["long"]},{"letter":"s"},{"letter":"l"},{"letter":"i"}]`
  answer = `{"elicitation":"volunteered","kinship":"same_word","spelling":` + word + "}"
  question = `{"prompt":"cottage","reference":` + word + `,"answers":[` + answer + "]}"
  io.make_folders("large")
  io.save("large/book.json", `{"questions":[` + List.filled(5000, question).join(",") + "]}")

  interview("large", [
    ("{ctrl_a}hausli\r", "in 4999 words"),
    (ctrl_t, "exception"),
    (ctrl_e, "Exported"),
  ])
  expect_in_file("large/transcriptions.csv", ",5000,cottage,")
}

// Every question has nine variants, each with the longest remark.
fn book_full_of_variants() {
  word = `[{"letter":"h"},{"letter":"u","marks":["long"]},{"letter":"s"}]`
  answer = `{"elicitation":"volunteered","kinship":"same_word","spelling":` + word + "}"
  variant = `{"answers":[` + answer + `],"remark":"` + "very old, ".repeat(20) + `"}`
  variants = List.filled(9, variant).join(",")
  question = `{"prompt":"house","reference":` + word + `,"variants":[` + variants + "]}"
  io.make_folders("full")
  io.save("full/book.json", `{"questions":[` + List.filled(5000, question).join(",") + "]}")

  interview("full", [("{ctrl_a}haus\r", "in 5000 words"), (ctrl_e, "Exported")])
  expect_in_file("full/transcriptions.csv", `is au and usually uː","9","very old, `)
  expect_in_file("full/correspondences.csv", "uː,non-final,uː,5000,pattern")

  // The new reference is another word, so each of the question's two spellings needs a ruling.
  interview("full", [
    ("{ctrl_g}{backspace}{backspace}{backspace}heim\r", "Is huːs a form of heim?"),
    ("2", "Is haus a form of heim?"),
    ("2", "h  ei  m"),
    (ctrl_e, "Exported"),
  ])
  expect_in_file("full/transcriptions.csv", `"heim","haus","volunteered","different word","no"`)
  expect_in_file("full/correspondences.csv", "uː,non-final,uː,4999,pattern")
}

// Each of the answers has an article, an s before a consonant and an l that has become u.
fn book_full_of_chairs() {
  letters = `{"letter":"t"},{"letter":"u"`
  reference = `[{"letter":"s"},` + letters + `},{"letter":"o"},{"letter":"l"}]`
  word = `[{"letter":"schwa"},{"letter":"word_break"},{"letter":"esh"},`
    + letters
    + `,"marks":["long"]},{"letter":"u"}]`
  answer = `{"elicitation":"volunteered","kinship":"same_word","spelling":` + word + "}"
  variants = List.filled(9, `{"answers":[` + answer + "]}").join(",")
  question = `{"prompt":"chair","reference":` + reference + `,"variants":[` + variants + "]}"
  io.make_folders("chairs")
  io.save("chairs/book.json", `{"questions":[` + List.filled(5000, question).join(",") + "]}")

  interview("chairs", [("{ctrl_a}s=tu:l\r", "in 5000 words"), (ctrl_e, "Exported")])
  expect_in_file("chairs/correspondences.csv", "s,initial before a consonant,ʃ,5000,pattern")
  expect_in_file("chairs/correspondences.csv", "l,word-final,u,5000,pattern")
  expect_in_file("chairs/correspondences.csv", "∅,added,ə,5000,")
}

fn main() {
  first_interview()
  large_book()
  book_full_of_variants()
  book_full_of_chairs()
}
