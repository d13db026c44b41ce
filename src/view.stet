// The screen: a heading, the page, a line for notices and the keys.
import extra/term_ui as ui
import ./app { App, Dialog }
import ./form { Form }
import ./form_page
import ./keys_page
import ./styles { key_line }
import ./symbols { Symbol, spelled, without_outer_spaces }
import ./table_page

pub fn show(edit app: App) {
  // Drawing changes nothing but the place in the table.
  claim identical(app, App { ..old app, table_row: app.table_row })

  heading(app.form)
  match app.page {
    :form => form_page.show(app.form)
    :correspondences => table_page.show(app.form, edit app.table_row)
    :keys => keys_page.show()
  }

  ui.column(padding: (1, 0), () => {
    if app.saving is :failed(reason) { ui.text("Not saved: {reason}", style: styles.warning) }
    notice(app)
    if app.page is :form and app.form.draft.focus is :remark(_) {
      key_line([("Enter", "save the remark"), ("Esc", "cancel"), ("^Q", "quit")])
    } else if app.page is :form and app.form.draft.focus is :reference(_) {
      key_line([("Enter", "save the reference"), ("Esc", "cancel"), ("^Q", "quit")])
    } else if app.page is :form {
      key_line([
        ("Enter", "record"),
        ("^A", "ask again"),
        ("^T", "table"),
        ("^E", "export"),
        ("^K", "keys"),
        ("^Q", "quit"),
      ])
    } else {
      key_line([("Esc", "back"), ("↑↓", "scroll"), ("^Q", "quit")])
    }
  })

  if app.dialog is some(open) { dialog(open, app.form) }
}

fn heading(form: Form) {
  verdicts = form.findings.verdicts
  answered = verdicts.count(question => not question.is_empty())
  to_ask = verdicts.sum(question => question.count(verdict => verdict is :ask_again))
  names = [form.book.speaker, form.book.village].filter(name => not name.is_empty())
  title = if names.is_empty() { "Dialect Interview Book" } else { names.join(", ") }
  ui.row(gap: 2, padding: (1, 0), () => {
    ui.label(title, style: styles.strong, width: :fill)
    if to_ask > 0 { ui.label("{to_ask} to ask again", style: styles.advice) }
    ui.label("{answered} of {verdicts.size} answered")
  })
}

fn notice(app: App) {
  match app.notice {
    some(:news(text)) => ui.text(text)
    some(:warning(text)) => ui.text(text, style: styles.warning)
    none if app.page is :form => match app.form.draft.focus {
      :answer => keys_page.hint(app.form.draft.field)
      :reference(typed) => keys_page.hint(typed)
      :remark(_) => ui.label("")
    }
    none => {}
  }
}

fn dialog(open: Dialog, form: Form) {
  match open {
    :ruling => ask_for_ruling(form.draft.field.symbols, form.question().reference)
    :correction(spelling, _) => {
      :reference(typed) = form.draft.focus else panic("she's editing the reference")
      ask_for_ruling(spelling, without_outer_spaces(typed.symbols))
    }
    :withdrawal => {
      latest = form.answers().last() else panic("there's an answer to withdraw")
      warning = if form.answers().size == 1 and not form.remark().is_empty() {
        " Its remark goes too."
      } else if form.withdrawal_uncovers_evidence() {
        " The same spelling before it then counts as evidence."
      } else {
        ""
      }

      ask("Take {spelled(latest.spelling)} out of the book?{warning}", [("1", "take it out")])
    }
    :quitting => ask("What you have changed here isn't recorded.", [("1", "quit without it")])
  }
}

fn ask_for_ruling(answer: [Symbol], reference: [Symbol]) {
  ask("Is {spelled(answer)} a form of {spelled(reference)}?", [
    ("1", "same word"),
    ("2", "different word"),
  ])
}

fn ask(question: Str, choices: [(Str, Str)]) {
  ui.dialog("dialog", "", gap: 1, () => {
    ui.text(question)
    key_line(choices + [("Esc", "back")])
  })
}
