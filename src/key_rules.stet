// What a key may and may not do, by subject. App.press claims each of these rules, with `now` as
// the app after the key.
import extra/tui { Event }
import ./app { App, Dialog, Page }
import ./book { Answer, Ruling, Spelling, follows_rulings, is_without, keeps_others, keeps_words }
import ./form { Form, differs_only_at }
import ./symbols { without_outer_spaces }

// A key, with the form as it was, and the page and any dialog that she pressed it on.
pub spec data Press { event: Event, was: Form, page: Page, dialog: Dialog? }

spec fn Press.is_on_form(self) -> Bool { @page is :form and @dialog is none }

spec fn Press.is_enter_on_form(self) -> Bool { @is_on_form() and @event is :key(:enter, :plain) }

spec fn Press.is_first_choice(self) -> Bool { @event is :key(:char('1'), _) }

spec fn Press.withdraws(self) -> Bool { @dialog == :withdrawal and @is_first_choice() }

spec fn Press.removes_variant(self) -> Bool { @withdraws() and @was.answers().size == 1 }

spec fn Press.changes_book(self, now: App) -> Bool { now.form.book != @was.book }

spec fn Press.stays_at_variant(self, now: App) -> Bool {
  now.form.selected == @was.selected and now.form.variant == @was.variant
}

// Returns what's now the latest answer of the variant that she was at.
spec fn Press.latest_answer(self, now: App) -> Answer? {
  now.form.book.questions.get(@was.selected)?.answers_of(@was.variant).last()
}

spec fn Press.has_draft_in_book(self, now: App) -> Bool {
  @latest_answer(now) is some(answer)
    and answer.spelling == @was.draft.field.symbols
    and answer.elicitation == @was.draft.elicitation
}

// ---- What a key can change in the book

// Only Enter or the answer to a dialog can change the book, and then a save is due.
pub spec fn Press.changes_book_only_on_request(self, now: App) -> Bool {
  if @changes_book(now) {
    now.saving is :due
      and if @dialog is none {
        @event is :key(:enter, _)
      } else {
        @event is :key(:char('1' | '2'), _)
      }
  }
}

// No key changes whose answers these are.
pub spec fn Press.keeps_names(self, now: App) -> Bool {
  now.form.book.speaker == @was.book.speaker and now.form.book.village == @was.book.village
}

// No key reaches the answers to any question but the one that she's at.
pub spec fn Press.keeps_other_questions(self, now: App) -> Bool {
  differs_only_at(now.form.book.questions, @was.book.questions, @was.selected)
}

// Nor does any key reach another variant of that question. A corrected reference is theirs too, but
// leaves every spelling, note of prompted and remark alone.
pub spec fn Press.keeps_other_variants(self, now: App) -> Bool {
  if @changes_book(now) and now.form.book.questions.get(@was.selected) is some(question) {
    if @was.draft.focus is :reference(_) {
      keeps_words(question.variants, @was.question().variants)
    } else if @removes_variant() {
      is_without(question.variants, @was.question().variants, @was.variant)
    } else {
      keeps_others(question.variants, @was.question().variants, @was.variant)
    }
  }
}

// ---- Recording and withdrawing

// Enter never ignores a draft that has a letter. It records it, or asks for a ruling.
pub spec fn Press.enter_records_or_asks(self, now: App) -> Bool {
  if @is_enter_on_form()
      and @was.draft.focus is :answer
      and @was.has_unrecorded_draft()
      and any symbol in @was.draft.field.symbols { not symbol.is_boundary() } {
    if @was.kinship() is none {
      now.dialog == :ruling
    } else {
      @latest_answer(now)?.spelling == @was.draft.field.symbols
    }
  }
}

// With or without the dialog, what's recorded is the draft as she saw it. It's the same word only
// if the form said so, or she answered 1.
pub spec fn Press.records_draft_as_shown(self, now: App) -> Bool {
  if @changes_book(now) and not @withdraws() and @was.draft.focus is :answer {
    @has_draft_in_book(now)
      and (@latest_answer(now)?.kinship == :same_word)
        == if @dialog is none { @was.kinship() == :same_word } else { @is_first_choice() }
  }
}

// A withdrawal leaves the earlier answers alone, and a new one that she has begun.
pub spec fn Press.withdraws_only_latest(self, now: App) -> Bool {
  had = @was.answers()
  if @changes_book(now) and @withdraws() {
    (had.size == 1 or now.form.answers() == had[..had.size - 1])
      and (@was.draft.amends
        or not @was.has_unrecorded_draft()
        or identical(now.form.draft, @was.draft))
  }
}

// A new answer doesn't pass to the variant that takes the place of one that's removed.
pub spec fn Press.keeps_draft_from_next_variant(self, now: App) -> Bool {
  if @changes_book(now) and @removes_variant() {
    now.form.draft.amends or now.form.is_at_new_variant()
  }
}

// ---- The note of prompted

// Tab on the form always changes whether the draft is prompted, unless she's editing a remark or
// the reference.
pub spec fn Press.tab_changes_note(self, now: App) -> Bool {
  if @is_on_form()
      and @was.draft.focus is :answer
      and @event is :key(:tab, held)
      and not held.has_alt {
    now.form.draft.elicitation != @was.draft.elicitation
  }
}

// While she stays at a variant, only Tab or Esc on the form changes whether the draft is prompted.
// A withdrawal may add that note, but never takes it back.
pub spec fn Press.changes_note_only_on_request(self, now: App) -> Bool {
  if now.form.selected == @was.selected
      and (now.form.variant == @was.variant or @withdraws())
      and now.form.draft.elicitation != @was.draft.elicitation {
    @withdraws() and now.form.draft.elicitation is :prompted
      or @is_on_form() and @event is :key(:tab | :escape, _)
  }
}

// Discarding a new answer's spelling doesn't discard the note that it was prompted.
pub spec fn Press.note_outlasts_spelling(self, now: App) -> Bool {
  if @event is :key(:escape, _)
      and @was.draft.elicitation is :prompted
      and not @was.draft.amends
      and not @was.draft.field.symbols.is_empty() {
    now.form.draft.elicitation is :prompted
  }
}

// The speaker has still heard a prompted word that's withdrawn, so the next answer is prompted too,
// unless she has begun it and taken that note back. It won't replace an earlier one.
pub spec fn Press.note_outlasts_withdrawal(self, now: App) -> Bool {
  if @changes_book(now) and @withdraws() and @was.answers().last()?.elicitation == :prompted {
    not now.form.draft.amends
      and (now.form.draft.elicitation is :prompted
        or not @was.draft.amends and @was.draft.elicitation is :volunteered)
  }
}

// At another question or variant, the draft starts as that one's latest answer was, even if she's
// asking again.
pub spec fn Press.note_starts_as_latest(self, now: App) -> Bool {
  if not @stays_at_variant(now) and now.form.answers().last() is some(latest) {
    now.form.draft.elicitation == latest.elicitation
  }
}

// ---- An unrecorded draft

// A new answer stays in the field until she records it, edits it or presses Esc on the form.
pub spec fn Press.keeps_new_answer(self, now: App) -> Bool {
  if not @was.draft.amends
      and not @was.draft.field.symbols.is_empty()
      and now.form.draft.field.symbols != @was.draft.field.symbols {
    if @changes_book(now) { not @withdraws() } else { @is_on_form() and is_for_the_field(@event) }
  }
}

pub spec fn is_for_the_field(event: Event) -> Bool {
  event is :key(:char(_), :plain) | :key(:char('h'), :ctrl) | :paste(_)
    or event is :key(:backspace | :delete | :escape, _)
}

// She leaves a question only with its draft in the book.
pub spec fn Press.leaves_question_only_if_recorded(self, now: App) -> Bool {
  if now.form.selected != @was.selected and @was.has_unrecorded_draft() { @has_draft_in_book(now) }
}

// Only Esc or a withdrawal takes her to another of its variants while a draft is unrecorded.
pub spec fn Press.leaves_variant_only_on_request(self, now: App) -> Bool {
  if now.form.selected == @was.selected
      and now.form.variant != @was.variant
      and @was.has_unrecorded_draft() {
    @withdraws() or @event is :key(:escape, _)
  }
}

// ---- Remarks

// Enter saves a remark just as she typed it, and she stays where she is.
pub spec fn Press.enter_saves_remark(self, now: App) -> Bool {
  if @is_enter_on_form() and @was.draft.focus is :remark(typed) {
    @stays_at_variant(now) and now.form.remark() == typed.text
  }
}

// Editing a remark changes no answer, and recording or withdrawing an answer changes no remark,
// unless the variant goes.
pub spec fn Press.keeps_remark_and_answers_apart(self, now: App) -> Bool {
  if @changes_book(now) and @was.draft.focus is not :reference(_) and not @removes_variant() {
    now.form.book.questions.get(@was.selected)?.variants.get(@was.variant) is some(variant)
      and if @was.draft.focus is :answer {
        variant.remark == @was.remark()
      } else {
        variant.answers == @was.answers()
      }
  }
}

// An unsaved remark stays open at its variant until she presses Enter or Esc.
pub spec fn Press.keeps_unsaved_remark(self, now: App) -> Bool {
  if @was.has_unsaved_remark() and @event is not :key(:enter | :escape, _) {
    now.form.draft.focus is :remark(_) and @stays_at_variant(now)
  }
}

// ---- The reference

// Enter never ignores a reference that has a letter. It saves it, or asks for a ruling.
pub spec fn Press.enter_saves_reference_or_asks(self, now: App) -> Bool {
  if @is_enter_on_form()
      and @was.draft.focus is :reference(typed)
      and Spelling.of(without_outer_spaces(typed.symbols)) is some(reference) {
    now.form.question().reference == reference or now.dialog is some(:correction(_, _))
  }
}

// No key changes a prompt. A reference changes only to what's in its field, without the spaces at
// its ends, and she stays where she is.
pub spec fn Press.changes_reference_only_as_typed(self, now: App) -> Bool {
  if @changes_book(now) and now.form.book.questions.get(@was.selected) is some(question) {
    question.prompt == @was.question().prompt
      and if @was.draft.focus is :reference(typed) {
        question.reference == without_outer_spaces(typed.symbols) and @stays_at_variant(now)
      } else {
        question.reference == @was.question().reference
      }
  }
}

// Saving it leaves no answer in doubt that she hasn't ruled on, and judges no other afresh.
pub spec fn Press.corrects_by_her_rulings(self, now: App) -> Bool {
  if @changes_book(now) and @was.draft.focus is :reference(_) {
    match @dialog {
      some(:correction(spelling, rulings)) => follows_rulings(
        now.form.question(),
        @was.question(),
        rulings + [
          Ruling {
            spelling,
            kinship: if @is_first_choice() { :same_word } else { :different_word },
          },
        ],
      )
      else => follows_rulings(now.form.question(), @was.question(), [])
    }
  }
}

// An unsaved reference stays open at its question until it's saved, or she presses Esc on the form.
pub spec fn Press.keeps_unsaved_reference(self, now: App) -> Bool {
  if @was.has_unsaved_reference() and now.form.draft.focus is not :reference(_) {
    now.saving is :due
        and @was.draft.focus is :reference(typed)
        and now.form.question().reference == without_outer_spaces(typed.symbols)
      or @is_on_form() and @event is :key(:escape, _)
  }
}
