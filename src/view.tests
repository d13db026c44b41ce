// A Session runs the view with no terminal.
import csv
import unicode
import extra/tui
import ./book { Book, Question, Spelling }
import ./export
import ./field
import ./samples { answer, asked, long_u_words, random_book, with_variants }
import /test/keys {
  backspace, ctrl_a, ctrl_c, ctrl_d, ctrl_e, ctrl_f, ctrl_g, ctrl_k, ctrl_n, ctrl_o, ctrl_q, ctrl_r,
  ctrl_t, ctrl_x, delete, down, end, escape, home, left, page_down, page_up, right, up,
}

type Desk { app: App, session: ui.Session }

fn Desk.new(take book: Book, size: (Int, Int) = (80, 24)) -> Desk {
  Desk { app: App.new(book), session: ui.Session.new(size) }
}

// The form is at "mouse", after three words that make a pattern.
fn at_mouse(size: (Int, Int) = (80, 24)) -> Desk {
  questions = long_u_words() + [asked("muːs"), asked("huːt")]
  Desk.new(Book { speaker: "Anna", village: "Elm", questions }, size)
}

fn Desk.frame_after(edit self, keys: Str) -> tui.Frame {
  // These keys stand for presses with pauses between them, so Esc never joins the next as Alt.
  @session.send_keys(keys, uses_alt: false)
  edit app = @app
  @session.render((edit provider) => with ui.View = edit provider {
    ui.intercept_keys(event => app.press(event))
    show(edit app)
  })
}

// Returns the screen after these keys, with each run of spaces as one.
fn Desk.press(edit self, keys: Str) -> Text {
  @frame_after(keys).text().replace("\u{a0}", " ").words().list().join(" ")
}

fn Desk.mouse_answers(self) -> List<book.Answer> { @app.form.book.questions[3].all_answers() }

fn Desk.reference(self) -> Text { spelled(@app.form.question().reference) }

test "symbols appear as they're typed, and Enter records them and goes on" {
  var desk = at_mouse()
  expect desk.press("").contains("Anna, Elm 3 of 5 answered")
  expect desk.press("mu=:s=").contains("Answer mʊːʃ")
  expect desk.press("{escape}mu:s\t").contains("It was prompted")
  expect desk.press("\r").contains("5 of 5")
  expect desk.mouse_answers() == [answer("muːs", :prompted)]
  expect desk.press("").contains("muːs (muːs)") and desk.press("").contains("It was volunteered")
}

test "the cursor steps over a symbol and its marks at once" {
  var desk = at_mouse()
  (start, row) = desk.frame_after("").cursor else panic("the field has the cursor")
  expect desk.frame_after("me<~':").cursor == (start + 3, row)
  expect desk.frame_after(left).cursor == (start + 1, row)
}

test "an earlier answer can be amended anywhere, and its marks stay put" {
  var desk = at_mouse()
  expect desk.press("{page_up}{home}{right}^{right}~").contains("Answer hʰũːs │")
  expect desk.press("{delete}z*{home}{delete}").contains("Answer ũːz̥ │")
  expect desk.press("{end}a'{backspace}:\r").contains("Is ũːz̥ː a form of huːs?")
  _ = desk.press("1")
  expect desk.app.form.book.questions[0].all_answers() == [answer("ũːz̥ː")]
}

test "an answer stays prompted through editing, the dialog and asking again" {
  var desk = at_mouse()
  expect desk.press("\tmauslo{backspace}i\r").contains("Is mausli a form of muːs?")
  expect desk.press("{escape}{ctrl_t}{escape}\r1").contains("Ask again")
  _ = desk.press("\r{ctrl_n}mu:s\r")
  expect desk.mouse_answers() == [answer("mausli", :prompted), answer("muːs", :prompted)]
  expect desk.app.form.findings.rows == at_mouse().app.form.findings.rows
}

test "a paste is taken whole or not at all" {
  var desk = at_mouse()
  desk.session.send_event(:paste("mũːs\r"))
  desk.session.send_event(:paste("li2"))
  expect desk.press("").contains("Answer mũːs │")
    and desk.press("").contains("“2” isn't a phonetic key")
}

test "a pasted word keeps the space that parts it from the one before" {
  var desk = at_mouse()
  _ = desk.press("d")
  desk.session.send_event(:paste(" muːs"))
  expect desk.press("").contains("Answer d muːs │")
}

test "any part of a phrase can be pasted into the rest, but blanks around the whole are dropped" {
  phrase = field.read("s ãː  d")
  start = each(0..phrase.size)
  stop = each(start + 1..=phrase.size)
  rest = phrase[..start] + phrase[stop..]
  var app = App.new(Book { questions: [asked("muːs")] })
  app.form.edit_spelling((edit typed) => {
    typed = field.Field.new(rest)
    typed.move_to(start)
  })

  before = if start == 0 { " " } else { "" }
  after = if stop == phrase.size { " " } else { "" }
  _ = app.press(:paste("{before}{spelled(phrase[start..stop])}{after}{each("", "\r\n", "\t")}"))
  expect app.form.draft.field.symbols == phrase
}

test "the form asks about a word that it doesn't recognize, and letters don't answer it" {
  var desk = at_mouse()
  expect desk.press("rat\rhu:t\r").contains("Is rat a form of muːs?")
  expect desk.mouse_answers().is_empty()
  expect desk.press("2").contains("≠rat")
  expect desk.press("{up}{ctrl_d}").contains("It is same word")
}

test "a draft isn't lost by moving or quitting" {
  var desk = at_mouse()
  expect desk.press("mu{up}").contains("Press Enter to record this first")
  expect desk.press(ctrl_q).contains("isn't recorded") and not desk.app.has_quit
  expect desk.press(escape).contains("Answer mu")
  _ = desk.press("{ctrl_q}1")
  expect desk.app.has_quit and desk.mouse_answers().is_empty()
}

test "a prompted word is still prompted when she retypes it after Esc" {
  var desk = at_mouse()
  _ = desk.press("\tmo{escape}mu:s\r")
  expect desk.mouse_answers() == [answer("muːs", :prompted)]
}

test "a note that has no spelling yet isn't lost by moving on" {
  (key, note) = each(("\t", "It was prompted"), (ctrl_d, "It is different word"))
  var desk = at_mouse()
  expect desk.press("{key}{up}").contains(note)

  // Here she means the answer that she has just recorded, but the form is waiting for a second.
  desk = at_mouse()
  expect desk.press("maus\r{key}\r").contains(note)
}

test "Esc discards the typing, and then the note, so that she can move on" {
  key = each("\t", ctrl_d)
  var desk = at_mouse()
  expect desk.press("{key}mo{escape}").contains("Your note is kept")
  expect desk.press(up).contains("That note is for a new answer")
  expect desk.press("{escape}{up}").contains("3 of 5 ─")

  // On a recorded answer, the first Esc brings back its spelling.
  expect desk.press("{key}li{escape}").contains("Answer uːs │")
  expect desk.app.form.has_unrecorded_draft()
  _ = desk.press(escape)
  expect desk.app.form.draft.elicitation == :volunteered and desk.app.form.kinship() == :same_word
}

test "an answer is withdrawn only after she has agreed" {
  var desk = at_mouse()
  expect not desk.press(ctrl_x).contains("Take")
  expect desk.press("mu:s\r{up}{ctrl_x}").contains("Take muːs out of the book?")
  _ = desk.press(escape)
  expect desk.mouse_answers().size == 1
  _ = desk.press("{ctrl_x}1")
  expect desk.mouse_answers().is_empty()
}

test "she's told if withdrawing a different word brings its spelling back as evidence" {
  (earlier, note, warns) = each(
    ("mo:s", ctrl_d, true),
    ("\tmo:s", ctrl_d, false),
    ("mu:s", ctrl_d, false),
    ("mo:s", "", false),
  )
  var desk = Desk.new(Book { questions: [asked("muːs")] })
  screen = desk.press("{earlier}\r{ctrl_a}mo:s{note}\r{ctrl_x}")
  expect screen.contains("Take moːs out of the book?")
    and screen.contains("The same spelling") == warns
}

test "withdrawing the first answer leaves the second that she has typed" {
  var desk = at_mouse()
  _ = desk.press("maus\r\tmu:s{ctrl_x}1\r")
  expect desk.mouse_answers() == [answer("muːs", :prompted)]
}

test "a note of prompted that she hasn't recorded yet outlasts a withdrawal too" {
  var desk = at_mouse()
  _ = desk.press("mú:s\r{up}\t{ctrl_x}1mu:s\r")
  expect desk.mouse_answers() == [answer("muːs", :prompted)]
}

test "a new variant that started out as prompted still is when she retypes it after Esc" {
  var desk = at_mouse()
  _ = desk.press("\tmu:s\r{up}{ctrl_o}\tmú:s\r{up}")
  expect desk.press("{ctrl_o}mo{escape}").contains("Your note is kept")
  _ = desk.press("mù:s\r")
  expect desk.mouse_answers()
    == [answer("muːs", :prompted), answer("múːs"), answer("mùːs", :prompted)]
}

test "a variant that isn't recorded has nothing to withdraw, and leaves no trace" {
  var desk = at_mouse()
  expect not desk.press("mu:s\r{up}{ctrl_o}{ctrl_x}").contains("Take")
  expect desk.press(each(escape, "mo{escape}", ctrl_f, "\r{up}")).contains("Answer muːs │")
  expect desk.mouse_answers() == [answer("muːs")]
}

test "quitting from a dialog asks about the draft too" {
  var desk = at_mouse()
  expect desk.press("rat\r{each(ctrl_c, ctrl_q)}").contains("isn't recorded")
}

test "an answer that breaks a pattern is recorded, and the form says why to ask again" {
  var desk = at_mouse()
  expect desk.press("maus").contains("Heard m au s") and not desk.press("").contains("Usually")
  screen = desk.press("\r")
  expect desk.mouse_answers() == [answer("maus")]
  expect screen.contains("1 to ask again") and screen.contains("? muːs maus")
  expect screen.contains("Reference m uː s") and screen.contains("Usually uː")
  expect screen.contains("Ask again") and screen.contains("uː (non-final) is uː in 3 words: huːs,")
}

test "hearing it again confirms it" {
  var desk = at_mouse()
  screen = desk.press("maus\rmaus\r{up}")
  expect screen.contains("! muːs maus") and screen.contains("the speaker has confirmed it")
  expect not screen.contains("to ask again")
  expect desk.press(ctrl_n).contains("There's nothing to ask again.")
}

test "the suggestion can be passed over, and taken up later" {
  var desk = at_mouse()
  expect desk.press("maus\r\r").contains("5 of 5")
  expect desk.press(up).contains("Worth asking again")
  _ = desk.press("{ctrl_a}mu:s\r")
  expect desk.mouse_answers() == [answer("maus"), answer("muːs")]
}

test "she's told when a later answer makes an earlier one stand out" {
  var desk = at_mouse()
  _ = desk.press("{up}\t\rmaus\r")
  expect desk.press("hu:t\r").contains("1 other answer now breaks a pattern")
  expect desk.press(ctrl_n).contains("Recorded maus") and desk.app.form.selected == 3
  expect desk.press(up).contains("A prompted answer isn't counted")
}

test "she's told when one variant makes another stand out" {
  var desk = at_mouse()
  _ = desk.press("{up}\t\r\tmaus\r{up}{ctrl_o}")
  expect desk.press("\tmu:s\r").contains("1 other answer now breaks a pattern")
}

test "Ctrl-N goes round every variant that's worth asking again, in order" (seed: u64) {
  var app = App.new(random_book(seed)), doubtful = List<(Size, Size)>()
  for question, verdicts in app.form.findings.verdicts {
    for variant, verdict in verdicts {
      if verdict is :ask_again { doubtful.push((question, variant)) }
    }
  }

  passed = doubtful.count(id => id <= (app.form.selected, app.form.variant))
  for id in doubtful[passed..] + doubtful {
    _ = app.press(:key(:char('n'), :ctrl))
    expect (app.form.selected, app.form.variant) == id and not app.form.draft.amends
  }
}

test "the list has a question's variants and their most pressing sign, and the top counts each" {
  (kept, odd) = (answer("muːs"), answer("maus"))
  questions = long_u_words() + long_u_words() + [
    with_variants("muːs", [[odd], [odd, odd], [odd]]),
    with_variants("muːs", [[kept], [odd, odd]]),
  ]

  var desk = Desk.new(Book { questions })
  screen = desk.press("")
  expect screen.contains("? muːs maus / maus /…") and screen.contains("! muːs muːs / maus")
  expect screen.contains("2 to ask again 8 of 8 answered")
}

test "the form lists the variants with their signs, and aligns the one that's selected" {
  var desk = at_mouse()
  _ = desk.press("maus\rmaus\r{up}{ctrl_o}rat\r2{up}{ctrl_o}\tmy:s\r1")
  screen = desk.press(ctrl_o)
  expect ["│ 1 ! maus │", "│ 2 ≠rat │", "│ 3 ? (myːs) │", "│ ▸ 4 new variant │"].all(
    row => screen.contains(row)
  )
  expect screen.count("▸") == 1 and not screen.contains("Heard")
  expect desk.press(ctrl_f).contains("▸ 1 ! maus") and desk.press("").contains("Heard m au s")
  expect desk.press("{ctrl_f}{ctrl_f}").contains("▸ 3 ?")
    and desk.press("").contains("Heard m yː s")
  expect desk.press(ctrl_f).contains("▸ 1") and desk.press("{up}\r").contains("▸ 3")
}

test "a full form at 80 by 24 has nine variants, the alignment and any whole remark" {
  letter = each("q", "語")
  word_size = each(1, 7, 8, 14, 15, 200)
  text = unicode.first_graphemes("{letter.repeat(word_size)} ".repeat(100), 200)
  var question = with_variants("muːs", List.filled(9, [answer("maus", :prompted)]))
  for at in 0..9 {
    question.apply(at, :remark(if at == 4 { "{text}" } else { "no. {at + 1}" }))
  }

  book = Book { questions: [question] + long_u_words() }
  var desk = Desk.new(book)
  screen = desk.press("{ctrl_f.repeat(5)}{ctrl_a}")
  for number in [1, 2, 3, 4, 6, 7, 8, 9] {
    expect screen.contains("│ {number} ? (maus) no. {number} │")
  }

  expect screen.contains("▸ 5 ? (maus) {letter}") and screen.contains("Remark on variant 5")
  expect screen.contains("Heard m au s") and screen.contains("Usually uː")
  expect screen.contains("Ask again, or press Enter")

  lines = desk.frame_after("").text().lines().filter(line => line.starts_with("│"))
  expect lines.sum(line => line.split_text("│")[1].count(letter)) == text.count(letter)
}

test "a long prompt and many departures leave the selected variant and its alignment in sight" {
  prompt = "What do you call the building that a family lives in? ".repeat(2)
  crowded = Question {
    ..with_variants("huːs", List.filled(9, [answer("xauʃ", :prompted)])),
    prompt,
  }

  book = Book { questions: [crowded] + List.filled(3, asked("huːs", [answer("huːs")])) }
  var desk = Desk.new(book)
  for number in 1..=9 {
    screen = desk.press(ctrl_n)
    expect screen.contains("▸ {number} ? (xauʃ)") and screen.contains("Usually h uː s")
    expect screen.contains("It is not yet judged") and screen.contains("Ask again")
  }
}

test "each new variant is listed with all of those before it" {
  var desk = at_mouse()
  _ = desk.press("\rhu:t\r")
  for count in 2..=9 {
    expect desk.press(ctrl_o).contains("│ 1 huːt │")
    screen = desk.press("hu:t\r")
    for number in 1..=count { expect screen.contains(" {number} huːt │") }
  }
}

test "a remark is edited in place, Esc cancels that, and an empty one removes it" {
  var desk = at_mouse()
  expect desk.press("{up}{ctrl_r}Old\r").contains("▸ 1 uːs Old │")
  (start, row) = desk.frame_after(ctrl_r).cursor else panic("the remark has the cursor")
  expect desk.frame_after("{home}{delete}bo{right}").cursor == (start, row)
  expect desk.press("").contains("│bold │") and desk.press("").contains("Answer uːs │")
  expect desk.press(escape).contains("│Old │") and desk.app.form.remark() == "Old"
  expect not desk.press("{ctrl_r}{backspace.repeat(3)}\r").contains("Remark")
  expect desk.app.form.book == at_mouse().app.form.book
}

test "a paste goes into a remark just as it is, or not at all" {
  var desk = at_mouse()
  _ = desk.press("{up}{ctrl_r}")
  desk.session.send_event(:paste(" a: ju\u{308}nger "))
  (text, reason) = each(("old\n", "one line"), ("{"x".repeat(190)}", "200 characters"))
  desk.session.send_event(:paste(text))
  expect desk.press("").contains(reason)
  _ = desk.press("\r")
  expect desk.app.form.remark() == " a: ju\u{308}nger "
}

test "an unsaved remark isn't lost by any other key" {
  var desk = at_mouse()
  _ = desk.press("maus\r{ctrl_r}old")
  before = desk.app.form
  moves: List<Text> = [up, down, page_up, ctrl_a, ctrl_f, ctrl_n, ctrl_o]
  key = each(moves + ["\t", ctrl_d, ctrl_e, ctrl_g, ctrl_r, ctrl_x])
  expect desk.press(key).contains("first, or Esc") and desk.app.form == before
  expect desk.press(ctrl_q).contains("isn't recorded") and not desk.app.has_quit
  _ = desk.press("{escape}{ctrl_t}x\r{escape}\r")
  expect desk.app.form.remark() == "old"

  // The form is still ready to ask again.
  _ = desk.press("maus\r")
  expect desk.mouse_answers() == [answer("maus"), answer("maus")]
}

test "a remark that she hasn't changed doesn't hold her up, or follow her" {
  var desk = at_mouse()
  expect desk.press("{up}{ctrl_r}{up}").contains("2 of 5 ─")
    and desk.app.form.draft.focus is :answer
  expect desk.press("{ctrl_o}{ctrl_r}").contains("Record an answer first")
}

test "a reference is edited like an answer, and the alignment follows only once it's saved" {
  var desk = at_mouse()
  (start, row) = desk.frame_after(ctrl_g).cursor else panic("the reference has the cursor")
  expect desk.press("").contains("│muːs │") and desk.press("").contains("Enter save the reference")
  expect desk.frame_after(home).cursor == (start - 4, row)
  expect desk.press("{right}{delete}e").contains("= ə < ɛ")
  expect desk.press("{end}2").contains("“2” isn't a phonetic key")
  desk.session.send_event(:paste("li \n"))
  expect desk.press("").contains("│mesli │") and desk.press("").contains("Reference m uː s │")
  expect desk.app.saving is :saved

  screen = desk.press("\r")
  expect screen.contains("Reference m e s l i │") and not screen.contains("Reference word")
  expect screen.contains("4 of 5 ─") and desk.app.saving is :due
}

test "an unsaved reference isn't lost by any other key" {
  var desk = at_mouse()
  _ = desk.press("maus\r{ctrl_g}{left}{backspace}au")
  before = desk.app.form
  moves: List<Text> = [up, down, page_up, ctrl_a, ctrl_f, ctrl_n, ctrl_o]
  key = each(moves + ["\t", ctrl_d, ctrl_e, ctrl_g, ctrl_r, ctrl_x])
  expect desk.press(key).contains("first, or Esc") and desk.app.form == before
  expect desk.press(ctrl_q).contains("isn't recorded") and not desk.app.has_quit
  _ = desk.press("{escape}{ctrl_t}x\r{escape}\r")
  expect desk.reference() == "maus" and desk.mouse_answers() == [answer("maus")]
}

test "a reference that she hasn't changed refuses the keys for the answer, but lets her move" {
  var desk = at_mouse()
  _ = desk.press("{up}{ctrl_r}{ctrl_g}")
  before = desk.app.form
  expect desk.press(each("\t", ctrl_d, ctrl_r, ctrl_x)).contains("save the reference first")
  expect desk.app.form == before and desk.app.dialog is none
  expect desk.press(up).contains("2 of 5 ─") and desk.app.form.draft.focus is :answer
}

test "the form asks about each recorded spelling before it saves another reference word" {
  var desk = at_mouse()
  _ = desk.press("mu:s\r{up}{ctrl_o}ratsli\r1")
  before = desk.app.form.book
  expect desk.press("{ctrl_g}{backspace.repeat(3)}rats \r").contains("Is muːs a form of rats?")
  expect desk.press("a\r1").contains("Is ratsli a form of rats?") and desk.app.form.book == before

  // Leaving the dialog drops the ruling that she has made.
  expect desk.press(each(escape, "{ctrl_q}{escape}")).contains("│rats │")
  expect desk.app.form.book == before and desk.press("\r").contains("Is muːs a form of rats?")

  expect desk.press("21").contains("│ 1 ≠muːs │") and desk.app.form.variant == 1
  expect desk.mouse_answers() == [answer("muːs", kinship: :different_word), answer("ratsli")]
  expect desk.reference() == "rats" and not desk.press(ctrl_t).contains("muːs")
}

test "a correction changes one reference, and only the rulings that she's asked for" (
  seed: u64,
  which: u8,
  word: Spelling,
) {
  set_time_limit(120s)
  book = random_book(seed)
  at = which % book.questions.size
  var app = App.new(book), expected = copy book
  app.form.select(at)
  variant = app.form.variant
  _ = app.press(:key(:char('g'), :ctrl))
  app.form.edit_reference((edit typed) => typed = field.Field.new(word))
  _ = app.press(:key(:enter, :plain))

  expected.questions[at].reference = field.read(spelled(word).trim())
  var ruled = List<Spelling>()
  while app.dialog is some(:correction(spelling, _)) {
    expect app.form.book.value == book and not ruled.has(spelling)
    ruled.push(spelling)
    is_same = ruled.size % 2 == 0
    for edit given in expected.questions[at].variants {
      for edit one in given.answers {
        if one.spelling == spelling and not is_same { one.kinship = :different_word }
      }
    }

    _ = app.press(:key(:char(if is_same { '1' } else { '2' }), :plain))
  }

  expect app.form.book.value == expected and app.form.findings == Form.new(expected).findings
  expect (app.form.selected, app.form.variant) == (at, variant)
  expect not app.form.has_unrecorded_draft() and app.saving is :due
}

test "a reference can be edited on a form that's full" {
  var question = with_variants("muːs", List.filled(9, [answer("maus", :prompted)]))
  question.apply(8, :remark("語".repeat(200)))
  book = Book { questions: [question] + long_u_words() }
  var desk = Desk.new(book)
  screen = desk.press("{ctrl_g}{"a".repeat(40)}xy")
  expect screen.contains("aaxy │") and screen.count("? (maus)") == 9
  expect screen.contains("Heard m au s") and screen.contains("Usually uː")
}

test "the table shows the speaker's correspondences, and leaves the draft alone" {
  var desk = at_mouse()
  expect desk.press("mu{ctrl_t}").contains("uː non-final uː 3 pattern huːs, luːs, uːs")
  expect ui.highlighted_text(desk.frame_after(down)).starts_with("l ")
  expect desk.press("xyz\r{escape}").contains("Answer mu │")
}

test "the table that's drawn is the one that's exported, with ten examples at most" (seed: u64) {
  set_time_limit(120s)
  book = random_book(seed)
  var desk = Desk.new(book, (160, 32))
  drawn = desk.frame_after(ctrl_t)
    .text()
    .lines()
    .filter(line => line.starts_with("│"))
    .map(line => line.replace("│", "").words().list().join(" "))
    .filter(line => not line.is_empty())

  exported = csv.rows(export.correspondences(book, desk.app.form.findings.value), ',')
  expect drawn[1..] == exported[1..].map(row => {
    examples = row[7].split_text(", ")
    more = if examples.size > 10 { ", …" } else { "" }
    "{row[2..7].join(" ")} {examples.first_items(10).join(", ")}{more}"
  })

  expect exported[1..].all(row => row[5] == "{row[7].split_text(", ").size}")
}

test "the keys that can follow a letter are offered as she types" {
  var desk = at_mouse()
  expect desk.press("me:").contains("= əː < ɛː ~ ẽː ' éː")
}

test "the whole chart of keys fits an ordinary terminal" {
  var desk = at_mouse()
  screen = desk.press(ctrl_k)
  expect screen.contains("o>< œ")
    and screen.contains(": ◌ː long")
    and screen.contains("^X withdraw")
    and screen.contains("^O another variant")
    and screen.contains("^F next variant")
    and screen.contains("^R edit the remark")
    and screen.contains("^G edit the reference")
}

const strokes: List<Text> = [
  "maus\r",
  "mu:s\r",
  "rat\r",
  "a",
  "~",
  "=",
  " ",
  "1",
  "2",
  "\r",
  "\t",
  backspace,
  delete,
  home,
  page_up,
  down,
  page_down,
  up,
  left,
  escape,
  ctrl_a,
  ctrl_d,
  ctrl_f,
  ctrl_g,
  ctrl_k,
  ctrl_n,
  ctrl_o,
  ctrl_r,
  ctrl_t,
  "{ctrl_x}1",
]

test "any keys can be pressed on a screen of any size" (choices: List<u8>, columns: u8, rows: u8) {
  set_time_limit(120s)
  var desk = at_mouse((Int(columns), Int(rows % 60)))
  for choice in choices { _ = desk.frame_after(strokes[choice % strokes.size]) }

  // Reopening the book would find just what the screen has come to show.
  expect desk.app.form.findings == Form.new(desk.app.form.book.value).findings
}
