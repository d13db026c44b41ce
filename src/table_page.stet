// The page that lists the speaker's correspondences.
import extra/term_ui as ui
import extra/tui { Style }
import ./form { Form }
import ./patterns { Standing }
import ./styles

const columns = [
  ui.TableColumn { title: "Sound", width: :fixed(5) },
  ui.TableColumn { title: "Position", width: :fixed(26) },
  ui.TableColumn { title: "Heard", width: :fixed(6) },
  ui.TableColumn { title: "Words", width: :fixed(5), align: :right },
  ui.TableColumn { title: "Standing", width: :fixed(10) },
  ui.TableColumn { title: "Examples" },
]

table style_of(standing: Standing) -> Style {
  :pattern   => styles.strong
  :exception => styles.advice
  :unsettled => styles.plain
}

pub fn cell(form: Form, at: Size, column: Size) -> Text {
  row = form.findings.rows[at]
  match column {
    0 => row.origin.name()
    1 => row.origin.place()
    2 => row.outcome.heard
    3 => "{row.outcome.words.size}"
    4 => row.standing.name
    else => row.outcome.examples(form.book.questions, limit: 10)
  }
}

pub fn show(form: Form, edit selected: Size) {
  rows = form.findings.rows
  ui.panel(
    "Correspondences, from volunteered forms of the reference words",
    height: :fill,
    padding: (1, 0),
    () => {
      if rows.is_empty() { return ui.text("There's no evidence yet.") }
      selected = ui.table_list("correspondences", columns, rows.size, selected, (at, column) => {
        ui.label(
          cell(form, at, column),
          style: style_of(rows[at].standing),
          align: columns[column].align,
        )
      })
    },
  )
}
