// The main page: the list of questions, and beside it the form for one of them.
import extra/term_ui as ui
import extra/tui { Run }
import ./book { Answer }
import ./field { Field }
import ./form { Form }
import ./styles
import ./symbols { spelled }

const caption_width = 11

pub fn show(form: Form) {
  ui.row(height: :fill, () => {
    ui.panel("Questions", width: :percent(40), () => question_list(form))
    title = "{form.selected + 1} of {form.book.questions.size}"
    ui.panel(title, width: :fill, gap: 1, padding: (1, 0), () => {
      ui.text(form.question().prompt, style: styles.strong)
      ui.column(() => draft_fields(form))
    })
  })
}

fn question_list(form: Form) {
  _ = ui.list("questions", form.book.questions.size, form.selected, takes_focus: false, at => {
    question = form.book.questions[at]
    ui.row(gap: 1, () => {
      ui.label(question.prompt, width: :fill)
      if question.answers.last() is some(answer) { ui.label(listed(answer), width: :at_most(14)) }
    })
  })
}

// Parentheses show that an answer was prompted, and ≠ that it's a different word.
fn listed(answer: Answer) -> Text {
  word = "{if answer.kinship is :different_word { "≠" } else { "" }}{spelled(answer.spelling)}"
  if answer.elicitation is :prompted { "({word})" } else { word }
}

fn captioned(caption: Str, children: fn()) {
  ui.row(() => {
    ui.label(caption, style: styles.muted, width: :fixed(caption_width))
    children()
  })
}

fn draft_fields(form: Form) {
  captioned("Answer", () => spelling_field(form.draft.field))
  captioned("It was", () => choice(form.draft.elicitation.name, "Tab"))
  captioned("It is", () => choice(form.kinship()?.label else "not yet judged", "^D"))
}

fn choice(value: Str, key: Str) {
  ui.label(value, width: :fixed(16))
  ui.label(key, style: styles.key)
}

// A long spelling scrolls sideways to keep the cursor in sight.
fn spelling_field(field: Field) {
  ui.canvas(height: :fixed(1), (edit frame) => {
    cursor = tui.display_width(spelled(field.symbols[..field.cursor]))
    hidden = max(cursor + 1 - frame.columns, 0)
    frame.put(0, 0, " ".repeat(frame.columns), tui.Style { underline: true })
    frame.put(-hidden, 0, spelled(field.symbols), styles.strong)
    frame.cursor = (cursor - hidden, 0)
  })
}
