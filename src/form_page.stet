// The main page: the list of questions, and beside it the form for one of them.
import unicode
import extra/term_ui as ui
import extra/tui { Run }
import ./alignment { align }
import ./book { Answer }
import ./field { Field }
import ./form { Form }
import ./patterns { Departure, Verdict }
import ./sounds
import ./styles
import ./symbols { Symbol, spelled }

const caption_width = 11

// With more variants than this, a screen of 24 rows has no room for blank lines on the form.
const few_variants = 3

// A screen of 24 rows has this many for a remark, below one row of the list of questions.
const remark_rows = 16

pub fn show(form: Form) {
  ui.row(height: :fill, () => {
    ui.column(width: :percent(40), () => {
      ui.panel("Questions", height: :fill, () => question_list(form))
      if form.draft.focus is :reference(typed) {
        reference_panel(typed)
      } else {
        remark_panel(form)
      }
    })

    title = "{form.selected + 1} of {form.book.questions.size}"
    gap = if form.question().variants.size > few_variants { 0 } else { 1 }
    ui.panel(title, width: :fill, gap: gap, padding: (1, 0), () => {
      ui.column(() => {
        ui.text(form.question().prompt, style: styles.strong)
        variant_list(form)
      })

      ui.column(() => draft_fields(form))
      analysis(form)
    })
  })
}

fn question_list(form: Form) {
  _ = ui.list("questions", form.book.questions.size, form.selected, takes_focus: false, at => {
    question = form.book.questions[at]
    ui.row(gap: 1, () => {
      ui.label(sign(form.findings.verdicts[at]), style: styles.advice)
      ui.label(question.prompt, width: :fill)
      if not question.variants.is_empty() {
        words = question.variants.map(variant => listed(variant.latest()))
        ui.label(words.join(" / "), width: :at_most(14))
      }
    })
  })
}

// The alignment goes on showing the saved reference, so the one that she's typing has its own
// place.
fn reference_panel(typed: Field) {
  ui.panel("Reference word", height: :fit, () => spelling_field(typed, has_cursor: true))
}

// The whole remark takes its room from the list of questions, since nine variants fill the form.
fn remark_panel(form: Form) {
  typed = if form.draft.focus is :remark(open) { some(open) } else { none }
  if typed is none and form.remark().is_empty() { return }
  text = typed?.text else form.remark()
  cursor = typed?.cursor else 0
  ui.panel("Remark on variant {form.variant + 1}", height: :fit, () => {
    ui.with_size(height: :fit, (columns, _) => {
      editor = laid_out(text[..cursor], text[cursor..], columns)
      ui.canvas(height: :fixed(editor.rows(columns).0.size), (edit frame) => {
        (rows, position) = editor.visible_rows(frame.columns, frame.rows)
        for at, row in rows { frame.put_row(0, at, row) }
        if typed is not none { frame.cursor = position }
      })
    })
  })
}

// A remark wraps at its spaces, unless that would take too many rows, as long words of wide
// characters can.
fn laid_out(before_cursor: Str, after_cursor: Str, columns: Size) -> tui.Editor {
  var editor = tui.Editor.new([])
  editor.set_text(before_cursor, after_cursor)
  if editor.rows(columns).0.size > remark_rows {
    editor.set_text(before_cursor.replace(" ", "\u{a0}"), after_cursor.replace(" ", "\u{a0}"))
  }

  editor
}

fn variant_list(form: Form) {
  variants = form.question().variants
  if variants.is_empty() { return }

  // It scrolls to the selected one if the screen is too small for them all.
  count = max(variants.size, form.variant + 1)
  _ = ui.list("variants", count, form.variant, takes_focus: false, height: :at_most(count), at => {
    ui.row(gap: 1, () => {
      ui.label("{if at == form.variant { "▸" } else { " " }} {at + 1}")
      variant = variants.get(at) else return ui.label("  new variant", style: styles.muted)
      ui.label(sign([form.findings.verdicts[form.selected][at]]), style: styles.advice)
      ui.label(listed(variant.latest()), width: :at_most(24))
      ui.label(variant.remark, style: styles.muted, width: :fill)
    })
  })
}

fn sign(verdicts: [Verdict]) -> Str {
  if verdicts.has(:ask_again) { "?" } else if verdicts.has(:unusual) { "!" } else { " " }
}

// Parentheses show that an answer was prompted, and ≠ that it's a different word.
fn listed(answer: Answer) -> Text {
  word = "{if answer.kinship is :different_word { "≠" } else { "" }}{spelled(answer.spelling)}"
  if answer.elicitation is :prompted { "({word})" } else { word }
}

fn captioned(caption: Str, children: fn()) {
  ui.row(() => {
    ui.label(caption, style: styles.muted, width: :fixed(caption_width))
    children()
  })
}

fn draft_fields(form: Form) {
  answers = form.answers()
  earlier = answers[..answers.size - if form.draft.amends { 1 } else { 0 }]
  if not earlier.is_empty() {
    captioned(
      "Recorded",
      () => ui.text(earlier.map(answer => listed(answer)).join(", "), width: :fill),
    )
  }

  captioned(
    if earlier.is_empty() { "Answer" } else { "Again" },
    () => spelling_field(form.draft.field, has_cursor: form.draft.focus is :answer),
  )
  captioned("It was", () => choice(form.draft.elicitation.name, "Tab"))
  captioned("It is", () => choice(form.kinship()?.label else "not yet judged", "^D"))
}

fn choice(value: Str, key: Str) {
  ui.label(value, width: :fixed(16))
  ui.label(key, style: styles.key)
}

// A long spelling scrolls sideways to keep the cursor in sight.
fn spelling_field(field: Field, has_cursor: Bool) {
  ui.canvas(height: :fixed(1), (edit frame) => {
    cursor = tui.display_width(spelled(field.symbols[..field.cursor]))
    hidden = max(cursor + 1 - frame.columns, 0)
    frame.put(0, 0, " ".repeat(frame.columns), tui.Style { underline: true })
    frame.put(-hidden, 0, spelled(field.symbols), styles.strong)
    if has_cursor { frame.cursor = (cursor - hidden, 0) }
  })
}

// The speaker's patterns are shown only beside a recorded answer, so that they can't sway what she
// types for a new question.
fn analysis(form: Form) {
  question = form.question()
  if form.draft.focus is :answer and form.has_unrecorded_draft() {
    return aligned(question.reference, form.draft.field.symbols, [])
  }

  answer = form.answers().last() else return aligned(question.reference, [], [])

  departures = form.findings.correspondences.departures(question.reference, answer)
  aligned(
    question.reference,
    if answer.kinship is :same_word { answer.spelling } else { [] },
    departures,
  )

  // This has only the rows that are left, so that it can't crowd out a variant or the alignment.
  ui.column(height: :fill, () => {
    advice(form)
    for departure in departures { ui.text(explained(departure, form.book.questions)) }
    if not patterns.is_evidence(answer) {
      reason = if answer.kinship is :different_word {
        "A different word"
      } else {
        "A prompted answer"
      }

      ui.text("{reason} isn't counted as evidence.", style: styles.muted)
    }
  })
}

fn aligned(reference: [Symbol], answer: [Symbol], departures: [Departure]) {
  var references = List<Run>(), answers = List<Run>(), usuals = List<Run>()
  for at, column in align(reference, answer) {
    if column.is_break() { continue }
    usual = departures.first_where(departure => departure.column == at)?.usual.heard else ""
    above = if column.reference is some(sound) { spelled(sound.symbols) } else { sounds.silence }
    heard = if column.heard.is_empty() { sounds.silence } else { spelled(column.heard) }
    width =
      max(tui.display_width(usual), max(tui.display_width(above), tui.display_width(heard))) + 2
    style = if usual.is_empty() { styles.plain } else { styles.advice }
    references.push(Run { text: unicode.fit(above, width) })
    answers.push(Run { text: unicode.fit(heard, width), style })
    usuals.push(Run { text: unicode.fit(usual, width) })
  }

  ui.column(() => {
    captioned("Reference", () => ui.styled_text(references, wraps: false, width: :fill))
    if not answer.is_empty() {
      captioned("Heard", () => ui.styled_text(answers, wraps: false, width: :fill))
    }

    if not departures.is_empty() {
      captioned("Usually", () => ui.styled_text(usuals, wraps: false, width: :fill))
    }
  })
}

fn advice(form: Form) {
  verdict = form.verdict() else return
  match verdict {
    :ask_again if form.draft.amends =>
      ui.text("Worth asking again: press ^A.", style: styles.advice)
    :ask_again => ui.text("Ask again, or press Enter to go on.", style: styles.advice)
    :unusual => ui.text("Unusual, but the speaker has confirmed it.", style: styles.strong)
    :no_departure => {}
  }
}

fn explained(departure: Departure, questions: [book.Question]) -> Text {
  Departure { origin, usual, .. } = departure
  "{origin.name()} ({origin.place()}) is {usual.heard} in {usual.words.size} words: "
    + usual.examples(questions, limit: 3)
}
