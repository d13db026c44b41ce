// Types into the built program, PROGRAM, on a terminal of its own, and checks what it draws.
import exec
import io
import net
import settings
import tasks
import extra/tui
import ./keys { backspace, ctrl_a, ctrl_e, ctrl_g, ctrl_n, ctrl_q, ctrl_t }

// Plays the program's output on `screen`, which is a terminal emulator, until that shows `text`.
fn wait_for(terminal: net.Conn, edit screen: tui.Pane, text: Str) {
  while not screen.frame(0).text().contains(text) {
    output = tasks.limit_waits(10s, () => terminal.next()) catch _ { none }
    _ = screen.push(output else panic("it didn't show {text}, but {screen.frame(0).text()}"))
  }
}

// Opens the book in `folder`, types each step's keys and waits for its text, and then quits.
fn interview(folder: Str, steps: [(Str, Str)]) {
  program = settings.program("PROGRAM") else panic("PROGRAM isn't set")
  options = exec.Start {
    input: :terminal,
    output: :terminal,
    rows: 24,
    columns: 80,
    input_permit: exec.any_input(),
  }

  :started(child) =
    exec.start("{program} {exec.any_argument(folder)}", options) else panic("it didn't start")
  terminal = Exec.stream(child, :input) else panic("it has no terminal")
  var screen = tui.Pane.new(80, 24, 0)
  wait_for(terminal, edit screen, "answered")
  for (keys, expected) in steps {
    terminal.add(keys.bytes)
    wait_for(terminal, edit screen, expected)
  }

  terminal.add(ctrl_q.bytes)

  // Read to the end, since it can't end while the terminal's buffer is full.
  while tasks.limit_waits(10s, () => terminal.next()) is not none {}
  if not exec.wait_for_end(child) is :exited(0) { panic("it didn't end cleanly") }
}

fn expect_in_file(path: Path, text: Str) {
  if not io.read_text(path).contains(text) { panic("the export doesn't have {text}") }
}

// The interview in README.md, with a break in the middle.
fn first_interview() {
  interview("anna", [("hu:s\rmu:s\rlu:s\rfaus=t\r", "Ask again")])
  interview("anna", [("{ctrl_n}faus=t\r", "! fist"), (ctrl_e, "Exported")])
  expect_in_file("anna/transcriptions.csv", "fauʃt,volunteered,same word,yes,unusual but confirmed")
  expect_in_file("anna/correspondences.csv", "uː,non-final,uː,3,pattern")
}

// Returns a spelling as it's saved, from the names of its letters. A : after one makes it long.
fn spelling(letters: Str) -> Text {
  symbols = letters.words().map(letter => {
    marks = if letter.ends_with(":") { `,"marks":["long"]` } else { "" }
    `{"letter":"` + letter.trim_suffix(":") + `"` + marks + "}"
  })

  "[{symbols.join(",")}]"
}

// Returns the JSON field for a single volunteered answer that's the same word.
fn one_answer(letters: Str) -> Text {
  `"answers":[{"elicitation":"volunteered","kinship":"same_word","spelling":`
    + spelling(letters)
    + "}]"
}

// Returns the JSON field for nine variants that all have these fields.
fn nine_variants(fields: Str) -> Text {
  `"variants":[` + List.filled(9, "\{{fields}}").join(",") + "]"
}

// Saves a book that has one question 5,000 times. The questionnaire of the atlas of German-speaking
// Switzerland had about half as many. `recorded` is the JSON field with the question's answers.
fn save_large_book(folder: Str, prompt: Str, reference: Str, recorded: Str) {
  question = `{"prompt":"` + prompt + `","reference":` + spelling(reference) + ",{recorded}}"
  io.make_folders("./{folder}")
  io.save("./{folder}/book.json", `{"questions":[` + List.filled(5000, question).join(",") + "]}")
}

// This book has the layout from before there were variants, with the answers in the question.
fn large_book_in_old_layout() {
  save_large_book("large", "cottage", "h u: s l i", one_answer("h u: s l i"))
  interview("large", [
    ("{ctrl_a}hausli\r", "in 4999 words"),
    (ctrl_t, "exception"),
    (ctrl_e, "Exported"),
  ])
  expect_in_file("large/transcriptions.csv", ",5000,cottage,")
}

// Every question has nine variants, each with the longest remark.
fn book_full_of_variants() {
  remark = `"remark":"` + "very old, ".repeat(20) + `"`
  save_large_book("full", "house", "h u: s", nine_variants("{one_answer("h u: s")},{remark}"))
  interview("full", [("{ctrl_a}haus\r", "in 5000 words"), (ctrl_e, "Exported")])
  expect_in_file("full/transcriptions.csv", `is au and usually uː","9","very old, `)
  expect_in_file("full/correspondences.csv", "uː,non-final,uː,5000,pattern")

  // The new reference is another word, so each of the question's two spellings needs a ruling.
  interview("full", [
    ("{ctrl_g}{backspace}{backspace}{backspace}heim\r", "Is huːs a form of heim?"),
    ("2", "Is haus a form of heim?"),
    ("2", "h  ei  m"),
    (ctrl_e, "Exported"),
  ])
  expect_in_file("full/transcriptions.csv", `"heim","haus","volunteered","different word","no"`)
  expect_in_file("full/correspondences.csv", "uː,non-final,uː,4999,pattern")
}

// Each of the answers has an article, an s before a consonant and an l that has become u.
fn book_full_of_chairs() {
  answer = one_answer("schwa word_break esh t u: u")
  save_large_book("chairs", "chair", "s t u o l", nine_variants(answer))
  interview("chairs", [("{ctrl_a}s=tu:l\r", "in 5000 words"), (ctrl_e, "Exported")])
  expect_in_file("chairs/correspondences.csv", "s,initial before a consonant,ʃ,5000,pattern")
  expect_in_file("chairs/correspondences.csv", "l,word-final,u,5000,pattern")
  expect_in_file("chairs/correspondences.csv", "∅,added,ə,5000,")
}

fn main() {
  first_interview()
  large_book_in_old_layout()
  book_full_of_variants()
  book_full_of_chairs()
}
