// The transcriptions and the correspondences, as CSV for a spreadsheet.
import csv
import ./book { Answer, Book, Question, Variant }
import ./findings { Findings }
import ./form { Form }
import ./patterns { Correspondences, Departure, Row, Verdict }
import ./symbols { Symbol, spelled }
import ./table_page

// Without this, Excel doesn't read the file as UTF-8, and garbles every phonetic symbol.
const byte_order_mark = "\u{feff}"

// The columns of each file, in order. Their names are the headings.
type TranscriptionColumn =
  | speaker
  | village
  | question
  | prompt
  | reference
  | answer
  | elicitation
  | word
  | evidence
  | status
  | departures
  | variant
  | remark

type CorrespondenceColumn =
  | speaker
  | village
  | sound
  | position
  | heard
  | words
  | standing
  | examples

const transcription_header: List<Text> = TranscriptionColumn.all.map(column => "{column.name}")
const correspondence_header: List<Text> = CorrespondenceColumn.all.map(column => "{column.name}")

spec fn cell(row: [Text], column: TranscriptionColumn) -> Text {
  require row.size == transcription_header.size

  row[Int(column)]
}

// The cells of a row of the transcriptions that come after its question's.
data AnswerCells {
  answer: Text = "",
  elicitation: Text = "",
  word: Text = "",
  evidence: Text = "no",
  status: Text,
  departures: Text = "",
  variant: Text = "",
  remark: Text = "",
}

fn AnswerCells.in_order(take self) -> List<Text> {
  [@answer, @elicitation, @word, @evidence, @status, @departures, @variant, @remark]
}

// Whether the text is CSV that reads back as these rows, apart from a ' that keeps a cell from
// running as a formula.
spec fn is_sheet_of(text: [u8], rows: [List<Text>]) -> Bool {
  text.starts_with(byte_order_mark)
    and csv.is_written_table(text[byte_order_mark.size..], rows, ',', true)
}

fn sheet(rows: [List<Text>]) -> Text {
  proved require every row in rows { row.size > 0 }

  claim is_sheet_of(result, rows)

  var writer = csv.Writer.for_people(',')
  for at, row in rows {
    spec before = writer.pending_text()
    spec was = writer
    writer.write_row(row)
    proof csv.written_table_grows(writer.pending_text(), before, rows, at, was)
  }

  "{byte_order_mark}{writer.take_text()}"
}

pub fn transcriptions(book: Book, findings: Findings) -> Text {
  claim is_sheet_of(
    result,
    [transcription_header] + transcription_rows(book, findings.correspondences),
  )

  sheet([transcription_header] + transcription_rows(book, findings.correspondences))
}

// There's a row for each answer, and one for each question that has none.
spec fn row_count(questions: [Question]) -> Int {
  questions.sum(question => max(answer_count(question.variants), 1))
}

spec fn answer_count(variants: [Variant]) -> Int { variants.sum(variant => variant.answers.size) }

fn transcription_rows(book: Book, table: Correspondences) -> List<List<Text>> {
  claim result.size == row_count(book.questions)
  claim every row in result { row.size == transcription_header.size }

  // Each question's rows follow those of the questions before it.
  claim every at in 0..book.questions.size {
    every nth, row in question_rows(book, at, table) {
      result.get(row_count(book.questions[..at]) + nth) == row
    }
  }

  var rows = List<List<Text>>()
  for at in 0..book.questions.size {
    invariant rows.size == row_count(book.questions[..at])

    rows.append(question_rows(book, at, table))
  }

  rows
}

fn question_rows(book: Book, at: Size, table: Correspondences) -> List<List<Text>> {
  require at < book.questions.size

  spec variants = book.questions[at].variants
  claim result.size == max(answer_count(variants), 1)
  claim every row in result {
    row.size == transcription_header.size
      and cell(row, :question) == "{at + 1}"
      and cell(row, :prompt) == book.questions[at].prompt
      and cell(row, :reference) == spelled(book.questions[at].reference)
  }

  // Each variant's rows follow those of the variants before it.
  claim every index in 0..variants.size {
    every nth, row in variant_rows(book, at, index, table) {
      result.get(answer_count(variants[..index]) + nth) == row
    }
  }

  question = book.questions[at]
  if question.variants.is_empty() {
    return [question_cells(book, at) + AnswerCells { status: "unanswered" }.in_order()]
  }

  var rows = List<List<Text>>()
  for index in 0..question.variants.size {
    invariant rows.size == answer_count(variants[..index])

    rows.append(variant_rows(book, at, index, table))
  }

  rows
}

fn question_cells(book: Book, at: Size) -> List<Text> {
  question = book.questions[at]
  [book.speaker, book.village, "{at + 1}", question.prompt, spelled(question.reference)]
}

fn variant_rows(book: Book, at: Size, index: Size, table: Correspondences) -> List<List<Text>> {
  require at < book.questions.size and index < book.questions[at].variants.size

  spec given = book.questions[at].variants[index]
  claim result.size == given.answers.size
  claim every row in result {
    row.size == transcription_header.size
      and cell(row, :question) == "{at + 1}"
      and cell(row, :prompt) == book.questions[at].prompt
      and cell(row, :reference) == spelled(book.questions[at].reference)
      and cell(row, :variant) == "{index + 1}"
  }

  // Every answer is there as it was recorded, even one that's superseded.
  claim every nth, answer in given.answers {
    cell(result[nth], :answer) == spelled(answer.spelling)
      and cell(result[nth], :elicitation) == answer.elicitation.name
      and cell(result[nth], :word) == answer.kinship.label
  }

  // No prompted answer, different word or superseded answer is passed off as evidence.
  claim every nth, answer in given.answers {
    (cell(result[nth], :evidence) == "yes")
      == (nth == given.answers.size - 1
        and answer.elicitation is not :prompted
        and answer.kinship is not :different_word)
  }

  // The remark is there as she typed it, on the latest row alone.
  claim every nth, row in result {
    cell(row, :remark) == if nth == result.size - 1 { given.remark } else { "" }
  }

  // The latest has the status that the form gives it.
  claim cell(result[result.size - 1], :status)
    == status(table.verdict(book.questions[at].reference, given))

  question = book.questions[at]
  asked = question_cells(book, at)
  answer_cells(question.reference, question.variants[index], index + 1, table)
    .map(cells => asked + cells)
}

// Returns the cells from `answer` on, for each of the variant's rows.
fn answer_cells(
  reference: [Symbol],
  variant: Variant,
  number: Int,
  table: Correspondences,
) -> List<List<Text>> {
  latest = variant.latest()
  earlier = variant.answers[..variant.answers.size - 1]
  var rows = earlier.map(answer => as_recorded(answer, number, "superseded").in_order())
  judged = AnswerCells {
    ..as_recorded(latest, number, status(table.verdict(reference, variant))),
    evidence: if patterns.is_evidence(latest) { "yes" } else { "no" },
    departures: table.departures(reference, latest).map(described).join("; "),
    remark: variant.remark,
  }

  rows.push(judged.in_order())
  rows
}

fn as_recorded(answer: Answer, variant: Int, state: Str) -> AnswerCells {
  AnswerCells {
    answer: spelled(answer.spelling),
    elicitation: answer.elicitation.name,
    word: answer.kinship.label,
    status: state,
    variant: "{variant}",
  }
}

table status(verdict: Verdict) -> Str {
  :no_departure => "recorded"
  :ask_again    => "ask again"
  :unusual      => "unusual but confirmed"
}

fn described(departure: Departure) -> Text {
  Departure { origin, heard, usual, .. } = departure
  "{origin.name()} ({origin.place()}) is {heard} and usually {usual.heard}"
}

pub fn correspondences(book: Book, findings: Findings) -> Text {
  claim is_sheet_of(result, [correspondence_header] + correspondence_rows(book, findings))

  sheet([correspondence_header] + correspondence_rows(book, findings))
}

fn correspondence_rows(book: Book, findings: Findings) -> List<List<Text>> {
  claim result.size == findings.rows.size
  claim every row in result { row.size == correspondence_header.size }

  findings.rows.map(row => correspondence_row(book, row))
}

fn correspondence_row(book: Book, row: Row) -> List<Text> {
  [
    book.speaker,
    book.village,
    row.origin.name(),
    row.origin.place(),
    row.outcome.heard,
    "{row.outcome.words.size}",
    row.standing.name,
    row.outcome.examples(book.questions),
  ]
}

// The export has the screen's rows, in order, and after the speaker and the village it has the same
// cells. That leaves out the examples, which the screen cuts short.
pub proof fn table_is_as_shown(form: Form) {
  spec first = Int(CorrespondenceColumn.sound)
  claim every at, row in correspondence_rows(form.book.value, form.findings.value) {
    every column in first..Int(CorrespondenceColumn.examples) {
      row[column] == table_page.cell(form, at, column - first)
    }
  }
}
