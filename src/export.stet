// The transcriptions and the correspondences, as CSV for a spreadsheet.
import csv
import ./book { Answer, Book, Question }
import ./form { Findings }
import ./patterns { Correspondences, Departure, Verdict }
import ./symbols { spelled }

// Without this, Excel doesn't read the file as UTF-8, and garbles every phonetic symbol.
const byte_order_mark = "\u{feff}"

fn new_sheet(header: Str) -> csv.Writer {
  var sheet = csv.Writer.for_people(',')
  sheet.write_row(header.split(',').map(name => "{name}"))
  sheet
}

// There's a row for each answer, and one for each question that has none.
pub fn transcriptions(book: Book, findings: Findings) -> Text {
  var sheet = new_sheet(
    "speaker,village,question,prompt,reference,answer,elicitation,word,evidence,status,departures"
  )
  for at, question in book.questions {
    for cells in answer_cells(question, findings.correspondences) {
      asked: List<Text> = [book.speaker, book.village, "{at + 1}", question.prompt]
      sheet.write_row(asked + [spelled(question.reference)] + cells)
    }
  }

  "{byte_order_mark}{sheet.take_text()}"
}

// Returns the cells from `answer` on, for each of the question's rows.
fn answer_cells(question: Question, table: Correspondences) -> List<List<Text>> {
  latest = question.answers.last() else return [["", "", "", "no", status(:unanswered), ""]]
  earlier = question.answers[..question.answers.size - 1]
  var rows = earlier.map(answer => as_recorded(answer) + ["no", "superseded", ""])
  judged: List<Text> = [
    if patterns.is_evidence(latest) { "yes" } else { "no" },
    status(table.verdict(question)),
    table.departures(question).map(described).join("; "),
  ]

  rows.push(as_recorded(latest) + judged)
  rows
}

fn as_recorded(answer: Answer) -> List<Text> {
  [spelled(answer.spelling), answer.elicitation.name, answer.kinship.label]
}

table status(verdict: Verdict) -> Str {
  :unanswered   => "unanswered"
  :no_departure => "recorded"
  :ask_again    => "ask again"
  :unusual      => "unusual but confirmed"
}

fn described(departure: Departure) -> Text {
  Departure { origin, heard, usual, .. } = departure
  "{origin.name()} ({origin.place()}) is {heard} and usually {usual.heard}"
}

pub fn correspondences(book: Book, findings: Findings) -> Text {
  var sheet = new_sheet("speaker,village,sound,position,heard,words,standing,examples")
  for row in findings.rows {
    sheet.write_row([
      book.speaker,
      book.village,
      row.origin.name(),
      row.origin.place(),
      row.outcome.heard,
      "{row.outcome.words.size}",
      row.standing.name,
      row.outcome.examples(book.questions),
    ])
  }

  "{byte_order_mark}{sheet.take_text()}"
}
