// Reads the questions for a new book from CSV.
import csv
import unicode
import ./book { Question, Spelling }
import ./field

// The reference words are Middle High German stems, so they have d and not t in "hand".
const built_in_csv: Str = embed "questions.csv"

pub data BadQuestionnaire { reason: Text }

pub fn built_in() -> List<Question> {
  read(built_in_csv) catch _ { panic("the built-in questionnaire is valid") }
}

pub fn read(text: Str) -> List<Question> {
  questions = read_rows(text) catch csv.ParseError(e) { fail BadQuestionnaire { reason: "{e}" } }
  if questions.is_empty() { fail BadQuestionnaire { reason: "it has no questions" } }
  questions
}

fn read_rows(text: Str) -> List<Question> {
  // A Swiss spreadsheet separates its cells with semicolons.
  var rows = csv.named_reader(text, csv.guess_separator(text.cut('\n').0))
  var questions = List<Question>()
  while rows.next() {
    (some(prompt), some(written)) = (rows.get("prompt"), rows.get("reference"))
      else fail BadQuestionnaire { reason: "it needs the columns prompt and reference" }

    reference = read_reference(unicode.trim(written), rows.line)
    if prompt.is_blank() { fail on_line(rows.line, "the prompt is missing") }
    questions.push(Question { prompt: unicode.trim(prompt), reference })
  }

  questions
}

fn read_reference(written: Str, line: Int) -> Spelling {
  // A comma and a semicolon are the keys of two marks, so a list would be read as one phrase.
  if [", ", "; "].first_where(gap => written.contains(gap)) is some(gap) {
    fail on_line(
      line,
      "“{gap}” looks like a list of words. Give one, or write that mark as its symbol",
    )
  }

  symbols = field.read(written) catch key { fail on_line(line, key.message()) }
  Spelling.of(symbols) else fail on_line(line, "the reference word is missing")
}

fn on_line(line: Int, reason: Str) -> BadQuestionnaire {
  BadQuestionnaire { reason: "line {line}: {reason}" }
}
