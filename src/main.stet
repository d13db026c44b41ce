// interview FOLDER
//
// A fieldwork questionnaire for a dialect atlas. Each answer is saved in FOLDER as it's recorded.
import cli
import io
import screen_io { ScreenIo }
import system
import terminal
import unix
import extra/term_ui as ui
import ./app { App, Notice }
import ./book { Book, Question }
import ./form { Form }
import ./questionnaire { BadQuestionnaire }
import ./storage { Shelf }
import ./symbols { spelled }
import ./view

// Takes down one speaker's answers to a dialect questionnaire, and keeps them in FOLDER.
data Options {
  folder: cli.File,
  speaker: Text?,        // set the speaker's name
  village: Text?,        // set the speaker's village
  rename: Bool,          // let --speaker or --village replace a name that the book already has
  questions: cli.File?,  // start a book from this CSV file, with the columns prompt and reference
}

Options is cli.Cli {
  folder as "FOLDER",
  speaker as "--speaker NAME",
  village as "--village NAME",
  questions as "--questions FILE"
}

// A file is only ever replaced whole, so a crash can't leave part of one.
claim never uses files except [files.read, io.save, io.make_folders, io.lock]

type Window { app: App, shelf: Shelf }

type Failure { message: LogLine }

// How long the program has to finish after a signal such as SIGTERM.
const time_to_stop = 5s
const retry_interval = 2s

const screen_options = ui.Options { uses_mouse: false }

fn read_questions(file: cli.File) -> List<Question> {
  questionnaire.read(io.read_text(file.path())) catch e {
    reason: LogLine = match e {
      io.Error(problem) => "{problem}"
      BadQuestionnaire(bad) => "{system.unquoted_line(bad.reason)}"
    }

    fail Failure { message: "can't use the questionnaire: {reason}" }
  }
}

// A command that's reused with the wrong folder would give one speaker's answers another's name.
fn check_names(book: Book, options: Options) {
  speaker = name_clash("speaker", book.speaker, options.speaker)
  village = name_clash("village", book.village, options.village)
  if speaker is none and village is none { return }
  clashes = [speaker, village].filter_map(clash => clash).join(", and its ")
  fail Failure {
    message: "that book's {system.unquoted_line(clashes)}. To change that, add --rename",
  }
}

fn name_clash(role: Str, saved: Str, given: Text?) -> Text? {
  name = try given
  if saved.is_empty() or saved == name { none } else { "{role} is “{saved}”, not “{name}”" }
}

spec fn keeps_names(now: Book, was: Book) -> Bool {
  (was.speaker == "" or now.speaker == was.speaker)
    and (was.village == "" or now.village == was.village)
}

// Saving a new book at once shows that it can be saved, before the interview begins.
fn open_book(edit shelf: Shelf, options: Options, questions: List<Question>?) -> Book {
  // Unless she asks to rename it, a book keeps each name that it has, on the disk and on the form.
  claim before Shelf.save(_, written) {
    options.rename
      or last Shelf.load returned found
        and (found is none or found is some(was) and keeps_names(written, was))
  }

  claim if succeeds and not options.rename {
    last Shelf.load returned found
      and (found is none or found is some(was) and keeps_names(result, was))
  }

  saved = shelf.load() catch e { fail Failure { message: "can't read the book: {e}" } }
  var book = saved else Book { questions: questions else questionnaire.built_in() }
  if questions is some(given)
      and given != book.questions.map(asked => Question { ..asked, variants: [] }) {
    // The book may have been started with this very file.
    has_same_prompts = given.map(asked => asked.prompt) == book.questions.map(asked => asked.prompt)
    hint: LogLine = if has_same_prompts { ", or has had a reference word corrected" } else { "" }
    fail Failure { message: "that book was started with other questions{hint}" }
  }

  if not options.rename { check_names(book, options) }
  if options.speaker is some(name) { book.speaker = name }
  if options.village is some(name) { book.village = name }
  if saved != book {
    shelf.save(book) catch e { fail Failure { message: "can't save the book: {e}" } }
  }

  book
}

// The speaker won't wait for a full disk, so the interview goes on after a failure.
fn save_changes(edit shelf: Shelf, edit app: App) {
  // Changes count as saved only once the book that has them is.
  claim if old app.saving is not :saved and app.saving is :saved {
    Shelf.save(book: app.form.book.value) returned _
  }

  if app.saving is :saved { return }
  shelf.save(app.form.book.value) catch e {
    app.saving = :failed("{e}")
    return
  }

  app.saving = :saved
}

fn export(edit shelf: Shelf, form: Form) -> Notice {
  // She's told that it worked only if it did, for the book and the findings on the screen.
  claim if result is :news(_) {
    Shelf.save_export(book: form.book.value, findings: form.findings.value) returned _
  }

  shelf.save_export(form.book.value, form.findings.value) catch e {
    return :warning("The export failed: {e}")
  }

  :news("Exported transcriptions.csv and correspondences.csv to {shelf.folder.display()}")
}

// Saving comes before drawing, so an answer that's shown without a warning is on the disk.
fn run_view(edit shelf: Shelf, edit app: App) {
  claim if old app.saving is not :due { app.saving is not :due }
  claim before view.show(shown) { old app.saving is :due or shown.saving is not :due }

  ui.intercept_keys(event => {
    is_handled = app.press(event)
    if app.saving is :due { save_changes(edit shelf, edit app) }
    if replace(edit app.wants_export, false) { app.notice = export(edit shelf, app.form) }
    is_handled
  })

  if app.saving is :failed(_) and ui.every("retry", retry_interval) {
    save_changes(edit shelf, edit app)
  }

  if app.has_quit { ui.quit() }
  view.show(edit app)
}

// Takes over the terminal, runs the view until it ends, and then puts the terminal back. Returns
// the signal that ended it, if one did.
fn run_on_screen(edit window: Window) -> unix.SignalKind? {
  (_, received) = terminal.full_screen(time_to_stop, screen => with ScreenIo = screen.io() {
    ui.run(
      edit window,
      screen_options,
      (edit draft, edit provider) => with ui.View = edit provider {
        run_view(edit draft.shelf, edit draft.app)
      },
    )
  })

  received
}

// However the screen closed, whatever isn't on the disk is saved or printed instead of being lost.
fn close_window(edit window: Window) {
  print_draft(window.app.form)
  close_book(edit window.shelf, edit window.app)
}

// Prints the remark, the reference or the answer that she was still typing, if there is one.
fn print_draft(form: Form) {
  number = form.selected + 1
  which: LogLine = if form.variant > 0 {
    "{number}, variant {form.variant + 1}"
  } else {
    "{number}"
  }

  if form.has_unsaved_remark() and form.draft.focus is :remark(remark) {
    Log.line("remark not saved for question {which}: {system.unquoted_line(remark.text)}")
  } else if form.has_unsaved_reference() and form.draft.focus is :reference(typed) {
    Log.line("reference not saved for question {number}: {spelled(typed.symbols)}")
  } else if form.has_unrecorded_draft() {
    draft = form.draft
    given: LogLine = if draft.elicitation is :prompted { "prompted" } else { "volunteered" }
    other: LogLine = if draft.ruling == :different_word { ", different word" } else { "" }
    typed = spelled(draft.field.symbols)
    Log.line("not recorded for question {which}: {typed} ({given}{other})")
  }
}

// Saves the book once more if its last save failed, or its file has gone or changed since. If that
// fails too, as it does for a file that something else has replaced, the book is printed.
fn close_book(edit shelf: Shelf, edit app: App) {
  // An earlier save counts only if the file is still as that left it.
  claim if succeeds {
    Shelf.save(book: app.form.book.value) returned _
      or old app.saving is :saved and Shelf.is_intact returned true
  } else {
    any Console.print(printed) returned _ { printed == storage.encode(app.form.book.value) }
  }

  if not shelf.is_intact() { app.saving = :due }
  save_changes(edit shelf, edit app)
  if app.saving is :failed(reason) {
    Console.print(storage.encode(app.form.book.value))
    fail Failure {
      message: "can't save the book, so copy what's printed above into a book.json: {system.unquoted_line(reason)}",
    }
  }
}

fn run(options: Options) {
  folder = options.folder.path()
  questions = if options.questions is some(file) { some(read_questions(file)) } else { none }
  _lock = storage.reserve(folder) catch e {
    if e.reason is :busy {
      fail Failure { message: "that book is open in another window" }
    }

    fail Failure { message: "can't use the folder: {e}" }
  }

  var shelf = Shelf.new(folder)
  book = open_book(edit shelf, options, questions)
  var window = Window { app: App.new(book), shelf }
  received = run_on_screen(edit window) catch e {
    close_window(edit window)
    fail Failure { message: "can't use the terminal: {e}" }
  }

  close_window(edit window)

  // This replaces main's exit code, so it waits until the book is known to be saved.
  if received is some(signal) { Signals.exit_with_signal(signal) }
}

fn main() -> u8 {
  options = cli.read<Options>("interview") catch e { return cli.report(e) }
  run(options) catch failure { return io.report(1, "interview: {failure.message}") }
  0
}
