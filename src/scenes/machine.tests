// The tests in this folder run the real main on a simulated machine, where waiting takes no time.
// Their book is in the folder anna.
import extra/tui
import server/scenarios {
  CommandResult, HostProcess, becomes_true, main_host, read_file, start_command,
}

import ../book { Book }
import ../main
import ../storage
import ../symbols { spelled }
import /test/keys { ctrl_q, down, page_up }

const two_questions = "prompt,reference\nhouse,hu:s\nmouse,mu:s\n"

// The option that starts a book from the machine's questionnaire, and not the built-in one.
pub const from_file = "--questions q.csv"

// The machine starts with `questions` in q.csv, and with `book` in anna/book.json if that's given.
pub fn on_machine(questions: Str = two_questions, book: Str? = none, scene: fn()) {
  var files: List<(Str, [u8])> = [("q.csv", questions)]
  if book is some(saved) { files.push(("anna/book.json", saved)) }
  scenarios.run(main.main, autostart: false, files: files, scene)
}

// Starts the book, or reopens it, and waits for the form.
pub fn open_form(options: Str = "") -> HostProcess {
  process = start_command("anna {options}", has_terminal: true)
  expect shows(process, "", "answered")
  process
}

pub fn screen(process: HostProcess) -> Text {
  var pane = tui.Pane.new(80, 24, 0)
  _ = pane.push(process.terminal_output().bytes)
  pane.frame(0).text()
}

// Types the keys, and returns whether the screen comes to show the text.
pub fn shows(process: HostProcess, keys: Str, expected: Str) -> Bool {
  process.type_text(keys)
  becomes_true(3s, () => screen(process).contains(expected))
}

// Returns the keys that go to a question of the built-in ones, by its number.
pub fn go_to(number: Int) -> Text { page_up.repeat(6) + down.repeat(number - 1) }

// Records each answer at its question. The form mustn't ask whether it's the same word.
pub fn record_at(process: HostProcess, answers: [(Int, Str)]) {
  for (number, keys) in answers {
    count = saved_spellings().size
    process.type_text("{go_to(number)}{keys}\r")
    expect becomes_true(3s, () => saved_spellings().size == count + 1)
  }
}

// Types the keys, and quits.
pub fn finish(process: HostProcess, keys: Str = "") {
  process.type_text("{keys}{ctrl_q}")
  expect process.wait_for_exit(3s) == 0
}

pub fn refused(message: Str) -> CommandResult {
  CommandResult { exit_code: 1, stderr: "interview: {message}\n" }
}

pub fn saved_text() -> Text { read_file("anna/book.json") else panic("there's a book") }

pub fn saved_book() -> Book { storage.decode(saved_text()) }

pub fn saved_spellings() -> List<Text> {
  saved_book().questions
    .flat_map(question => question.all_answers().map(answer => spelled(answer.spelling)))
}

pub fn fill_disk() { main_host().edit_disk(disk => disk.free_bytes = 0) }

pub fn free_disk() { main_host().edit_disk(disk => disk.free_bytes = 1 << 20) }
