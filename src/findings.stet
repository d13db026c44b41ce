// All that's worked out from a book's answers, for the screen and the export.
import ./book { Book }
import ./patterns { Correspondences, Row, Verdict }

pub data Findings {
  correspondences: Correspondences,
  rows: List<Row>,
  // For each question, the verdict on each of its variants.
  verdicts: List<List<Verdict>>,
}

pub fn Findings.of(book: Book) -> Findings {
  correspondences = patterns.collect(book.questions)
  verdicts = book.questions.map(question => correspondences.verdicts(question))
  Findings { rows: correspondences.rows(), correspondences, verdicts }
}
