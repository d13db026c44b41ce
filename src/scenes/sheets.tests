// Reads back what the program has exported to the folder anna.
import csv
import server/scenarios { read_file }

// Returns the rows of an exported file, each as its cells with | between them. `columns` names the
// cells that are wanted, if not all are, and `only` is a column and what a row must have in it.
pub fn exported(file: Str, columns: Str? = none, only: (Str, Str)? = none) -> List<Text> {
  rows = csv.rows(read_file("anna/{file}.csv") else panic("it was exported"), ',')
  header = rows[0]
  expect rows.all(row => row.size == header.size)
  rows[1..]
    .filter(row => only is none or only is some((name, value)) and cell(header, row, name) == value)
    .map(row => {
      names = columns else return row.join("|")
      names.words().map(name => cell(header, row, name)).join("|")
    })
}

fn cell(header: [Text], row: [Text], name: Str) -> Text {
  row[header.find_where(heading => heading == name) else panic("it has that column")]
}

pub fn rows_of_question(
  number: Int,
  columns: Str = "answer elicitation word evidence status departures variant remark",
) -> List<Text> {
  exported("transcriptions", columns, only: ("question", "{number}"))
}

pub fn rows_of_sound(sound: Str) -> List<Text> {
  exported("correspondences", only: ("sound", sound))
}
