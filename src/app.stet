// The state of the interface, and what each key does to it. There are no ports here.
import extra/tui { Event }
import ./book { Book, Ruling, Spelling, follows_rulings, is_without, keeps_others, keeps_words }
import ./field { BadKey, Field }
import ./form { Form, InDoubt, Refusal }
import ./remark { BadRemark, RemarkField }
import ./symbols { without_outer_spaces }

pub type Page = form | correspondences | keys

// `correction` asks about a recorded spelling before a reference is saved. It holds her rulings on
// the ones before, so those go with it if she leaves.
pub type Dialog = ruling | correction(Spelling, List<Ruling>) | withdrawal | quitting

pub type Notice = news(Text) | warning(Text)

// Whether the disk has the book as it is now.
pub type Saving = saved | due | failed(Text)

pub data App {
  form: Form,
  saving: Saving = :saved,
  page: Page = :form,
  table_row: Size = 0,
  dialog: Dialog? = none,
  // It's shown until the next key.
  notice: Notice? = none,
  wants_export: Bool = false,
  has_quit: Bool = false,
}

const page_size = 10

pub fn App.new(take book: Book) -> App { App { form: Form.new(book) } }

// Returns false to leave the event to the library.
pub fn App.press(edit self, event: Event) -> Bool {
  // Only Enter or the answer to a dialog can change the book, and then a save is due.
  claim if @form.book != old @form.book {
    @saving is :due
      and if old @dialog is none {
        event is :key(:enter, _)
      } else {
        event is :key(:char('1' | '2'), _)
      }
  }

  // No key changes whose answers these are.
  claim @form.book.speaker == old @form.book.speaker
    and @form.book.village == old @form.book.village

  // No key hides a failed save.
  claim @saving == old @saving or @saving is :due

  // Alt with a character, Enter, Tab or Backspace does nothing, and isn't left to the library.
  claim if event is :key(:char(_) | :enter | :tab | :backspace, held) and held.has_alt {
    result and identical(self, old self)
  }

  spec was = old @form
  spec withdraws = old @dialog == :withdrawal and event is :key(:char('1'), _)

  // While she stays at a variant, only Tab or Esc on the form changes whether the draft is
  // prompted. A withdrawal may add that note, but never takes it back.
  claim if @form.selected == was.selected
      and (@form.variant == was.variant or withdraws)
      and @form.draft.elicitation != was.draft.elicitation {
    withdraws and @form.draft.elicitation is :prompted
      or old @dialog is none and old @page is :form and event is :key(:tab | :escape, _)
  }

  // The speaker has still heard a prompted word that's withdrawn, so the next answer is prompted
  // too, unless she has begun it and taken that note back. It won't replace an earlier one.
  claim if @form.book != was.book and withdraws and was.answers().last()?.elicitation == :prompted {
    not @form.draft.amends
      and (@form.draft.elicitation is :prompted
        or not was.draft.amends and was.draft.elicitation is :volunteered)
  }

  // A withdrawal leaves the earlier answers alone, and a new one that she has begun.
  claim if @form.book != was.book and withdraws {
    (was.answers().size == 1 or @form.answers() == was.answers()[..was.answers().size - 1])
      and (was.draft.amends or not was.has_unrecorded_draft() or identical(@form.draft, was.draft))
  }

  // A new answer doesn't pass to the variant that takes the place of one that's removed.
  claim if @form.book != was.book and withdraws and was.answers().size == 1 {
    @form.draft.amends or @form.is_at_new_variant()
  }

  // Tab on the form always changes whether the draft is prompted, unless she's editing a remark or
  // the reference.
  claim if event is :key(:tab, held)
      and was.draft.focus is :answer
      and not held.has_alt
      and old @dialog is none
      and old @page is :form {
    @form.draft.elicitation != was.draft.elicitation
  }

  // Discarding a new answer's spelling doesn't discard the note that it was prompted.
  claim if event is :key(:escape, _)
      and was.draft.elicitation is :prompted
      and not was.draft.amends
      and not was.draft.field.symbols.is_empty() {
    @form.draft.elicitation is :prompted
  }

  // A new answer stays in the field until she records it, edits it or presses Esc on the form.
  claim if not was.draft.amends
      and not was.draft.field.symbols.is_empty()
      and @form.draft.field.symbols != was.draft.field.symbols {
    if @form.book != was.book {
      not withdraws
    } else {
      old @dialog is none and old @page is :form and is_for_the_field(event)
    }
  }

  // A key that quits is never left to the library, which would quit without asking.
  claim if event is :key(:char('q' | 'c'), :ctrl) { result }
  claim if @has_quit and not old @has_quit and was.has_unrecorded_draft() {
    old @dialog == :quitting
  }

  // She leaves a question only with its draft in the book.
  claim if @form.selected != was.selected and was.has_unrecorded_draft() {
    @form.book.questions.get(was.selected)?.answers_of(was.variant).last() is some(answer)
      and answer.spelling == was.draft.field.symbols
      and answer.elicitation == was.draft.elicitation
  }

  // Only Esc or a withdrawal takes her to another of its variants while a draft is unrecorded.
  claim if @form.selected == was.selected
      and @form.variant != was.variant
      and was.has_unrecorded_draft() {
    withdraws or event is :key(:escape, _)
  }

  // At another question or variant, it starts as that one's latest answer was, even if she's asking
  // again.
  claim if (@form.selected != was.selected or @form.variant != was.variant)
      and @form.answers().last() is some(latest) {
    @form.draft.elicitation == latest.elicitation
  }

  // No key reaches the answers to any question but the one that she's at.
  claim form.differs_only_at(@form.book.questions, was.book.questions, was.selected)

  // Nor does any key reach another variant of that question. A corrected reference is theirs too,
  // but leaves every spelling, note of prompted and remark alone.
  claim if @form.book != was.book and @form.book.questions.get(was.selected) is some(now) {
    if was.draft.focus is :reference(_) {
      keeps_words(now.variants, was.question().variants)
    } else if withdraws and was.answers().size == 1 {
      is_without(now.variants, was.question().variants, was.variant)
    } else {
      keeps_others(now.variants, was.question().variants, was.variant)
    }
  }

  // Enter never ignores a draft that has a letter. It records it, or asks for a ruling.
  claim if event is :key(:enter, :plain)
      and was.draft.focus is :answer
      and old @dialog is none
      and old @page is :form
      and was.has_unrecorded_draft()
      and any symbol in was.draft.field.symbols { not symbol.is_boundary() } {
    if was.kinship() is none {
      @dialog == :ruling
    } else {
      @form.book.questions.get(was.selected)?.answers_of(was.variant).last()?.spelling
        == was.draft.field.symbols
    }
  }

  // With or without the dialog, what's recorded is the draft as she saw it. It's the same word only
  // if the form said so, or she answered 1.
  claim if @form.book != was.book and not withdraws and was.draft.focus is :answer {
    @form.book.questions.get(was.selected)?.answers_of(was.variant).last() is some(answer)
      and answer.spelling == was.draft.field.symbols
      and answer.elicitation == was.draft.elicitation
      and (answer.kinship is :same_word)
        == if old @dialog is none {
          was.kinship() == :same_word
        } else {
          event is :key(:char('1'), _)
        }
  }

  // Enter saves a remark just as she typed it, and she stays where she is.
  claim if was.draft.focus is :remark(typed)
      and event is :key(:enter, :plain)
      and old @dialog is none
      and old @page is :form {
    @form.selected == was.selected and @form.variant == was.variant and @form.remark() == typed.text
  }

  // Editing a remark changes no answer, and recording or withdrawing an answer changes no remark,
  // unless the variant goes.
  claim if @form.book != was.book
      and was.draft.focus is not :reference(_)
      and not (withdraws and was.answers().size == 1) {
    @form.book.questions.get(was.selected)?.variants.get(was.variant) is some(now)
      and if was.draft.focus is :answer {
        now.remark == was.remark()
      } else {
        now.answers == was.answers()
      }
  }

  // An unsaved remark stays open at its variant until she presses Enter or Esc.
  claim if was.has_unsaved_remark() and event is not :key(:enter | :escape, _) {
    @form.draft.focus is :remark(_)
      and @form.selected == was.selected
      and @form.variant == was.variant
  }

  // No key changes a prompt. A reference changes only to what's in its field, without the spaces
  // at its ends, and she stays where she is.
  claim if @form.book != was.book and @form.book.questions.get(was.selected) is some(now) {
    now.prompt == was.question().prompt
      and if was.draft.focus is :reference(typed) {
        now.reference == without_outer_spaces(typed.symbols)
          and @form.selected == was.selected
          and @form.variant == was.variant
      } else {
        now.reference == was.question().reference
      }
  }

  // Saving it leaves no answer in doubt that she hasn't ruled on, and judges no other afresh.
  claim if @form.book != was.book and was.draft.focus is :reference(_) {
    match old @dialog {
      some(:correction(spelling, rulings)) => follows_rulings(
        @form.question(),
        was.question(),
        rulings + [
          Ruling {
            spelling,
            kinship: if event is :key(:char('1'), _) { :same_word } else { :different_word },
          },
        ],
      )
      else => follows_rulings(@form.question(), was.question(), [])
    }
  }

  // Enter never ignores a reference that has a letter. It saves it, or asks for a ruling.
  claim if was.draft.focus is :reference(typed)
      and event is :key(:enter, :plain)
      and old @dialog is none
      and old @page is :form
      and Spelling.of(without_outer_spaces(typed.symbols)) is some(reference) {
    @form.question().reference == reference or @dialog is some(:correction(_, _))
  }

  // An unsaved reference stays open at its question until it's saved, or she presses Esc on the
  // form.
  claim if was.has_unsaved_reference() and @form.draft.focus is not :reference(_) {
    @saving is :due
        and was.draft.focus is :reference(typed)
        and @form.question().reference == without_outer_spaces(typed.symbols)
      or event is :key(:escape, _) and old @dialog is none and old @page is :form
  }

  if event is :key(:char(_) | :enter | :tab | :backspace, mods) and mods.has_alt { return true }
  @notice = none
  if @dialog is some(dialog) { return @press_in_dialog(dialog, event) }
  @press_on_page(event) catch e {
    @notice = :warning(match e {
      BadKey(key) => key.message()
      BadRemark(problem) => problem.message
      Refusal(_) if @form.has_only_a_note() =>
        "That note is for a new answer. Type one, or press Esc to discard the note."
      Refusal(refusal) => refusal.message
    })

    true
  }
}

spec fn is_for_the_field(event: Event) -> Bool {
  event is :key(:char(_), :plain) | :key(:char('h'), :ctrl) | :paste(_)
    or event is :key(:backspace | :delete | :escape, _)
}

fn App.press_on_page(edit self, event: Event) -> Bool {
  // This part of the claims on `press` is much quicker to prove here.
  claim if (old @form).has_unsaved_remark() and event is not :key(:enter | :escape, _) {
    @form.draft.focus is :remark(_)
  }

  match event {
    :key(:char('q' | 'c'), :ctrl) => @quit()
    :key(:char('e'), :ctrl) => @request_export()
    :key(:char('t'), :ctrl) => @toggle_page(:correspondences)
    :key(:char('k'), :ctrl) | :key(:function(1), _) => @toggle_page(:keys)
    :key(:escape, _) if @page is not :form => @page = :form
    else => return @page is :form and @press_on_form(event)
  }

  true
}

fn App.toggle_page(edit self, page: Page) {
  @page = if @page == page { :form } else { page }
}

fn App.press_on_form(edit self, event: Event) -> Bool {
  if @press_in_panel(event) { return true }
  match event {
    :key(:char('a'), :ctrl) => @form.ask_again()
    :key(:char('n'), :ctrl) => @ask_next_again()
    :key(:char('o'), :ctrl) => @form.start_variant()
    :key(:char('f'), :ctrl) => @form.next_variant()
    :key(:char('r'), :ctrl) => @form.start_remark()
    :key(:char('g'), :ctrl) => @form.start_reference()
    :key(:char('d'), :ctrl) => @toggle_kinship()
    :key(:char('x'), :ctrl) => if not @form.answers().is_empty() { @dialog = :withdrawal }
    :key(:enter, :plain) => @enter()
    :key(:tab, _) => @form.toggle_elicitation()
    :key(:escape, _) => @discard()
    :key(:up, _) => @move_by(-1)
    :key(:down, _) => @move_by(1)
    :key(:page_up, _) => @move_by(-page_size)
    :key(:page_down, _) => @move_by(page_size)
    else => return @press_in_field(event)
  }

  true
}

// A remark or the reference is edited in a panel, which takes these keys from the form. Those that
// leave the variant are left to the form, which guards what's in the panel as it does any draft.
fn App.press_in_panel(edit self, event: Event) -> Bool {
  match (@form.draft.focus, event) {
    (:remark(_), :key(:enter, :plain)) => @save_remark()
    (:reference(_), :key(:enter, :plain)) => @save_reference([])
    (:remark(_) | :reference(_), :key(:escape, _)) => @form.focus_on_answer()
    (:remark(_), :key(:tab, _) | :key(:char('d' | 'x'), :ctrl)) => fail Refusal.open_remark
    (:reference(_), :key(:tab, _) | :key(:char('d' | 'x' | 'r'), :ctrl)) =>
      fail Refusal.open_reference
    else => return false
  }

  true
}

// Passes the key to the field that has the cursor.
fn App.press_in_field(edit self, event: Event) -> Bool {
  var is_handled = false
  match @form.draft.focus {
    :answer =>
      @form.edit_spelling((edit field) => is_handled = press_in_spelling(edit field, event))
    :reference(_) =>
      @form.edit_reference((edit field) => is_handled = press_in_spelling(edit field, event))
    :remark(_) => @form.edit_remark((edit field) => is_handled = press_in_remark(edit field, event))
  }

  is_handled
}

fn press_in_spelling(edit field: Field, event: Event) -> Bool {
  match event {
    :key(:char(key), :plain) => field.type_text("{key}")
    :paste(text) => field.paste(text)
    :key(:left, _) => field.move_to(field.cursor - 1)
    :key(:right, _) => field.move_to(field.cursor + 1)
    :key(:home, _) => field.move_to(0)
    :key(:end, _) => field.move_to(field.symbols.size)
    :key(:backspace, _) | :key(:char('h'), :ctrl) => field.erase_before()
    :key(:delete, _) => field.erase_after()
    else => return false
  }

  true
}

fn press_in_remark(edit field: RemarkField, event: Event) -> Bool {
  match event {
    :key(:char(key), :plain) => field.type_text("{key}")
    :paste(text) => field.type_text(text)
    :key(:left, _) => field.move_left()
    :key(:right, _) => field.move_right()
    :key(:home, _) => field.move_to_start()
    :key(:end, _) => field.move_to_end()
    :key(:backspace, _) | :key(:char('h'), :ctrl) => field.erase_before()
    :key(:delete, _) => field.erase_after()
    else => return false
  }

  true
}

// Digits answer a dialog, since they aren't phonetic keys. So a word that's typed without looking
// at the screen can't answer one.
fn App.press_in_dialog(edit self, dialog: Dialog, event: Event) -> Bool {
  // It's closed first, since her answer may open another. A key that's no answer brings it back.
  @dialog = none
  match (dialog, event) {
    (_, :key(:escape, _)) => {}
    (:ruling, :key(:char('1'), :plain)) => @record_as(:same_word)
    (:ruling, :key(:char('2'), :plain)) => @record_as(:different_word)
    (:correction(spelling, rulings), :key(:char(key), :plain)) if key is '1' | '2' => {
      kinship: book.Kinship = if key == '1' { :same_word } else { :different_word }
      @save_reference(rulings + [Ruling { spelling, kinship }]) catch _ {
        panic("the reference lacked only rulings")
      }
    }
    (:withdrawal, :key(:char('1'), :plain)) => @withdraw()
    (:quitting, :key(:char('1'), :plain) | :key(:char('q' | 'c'), :ctrl)) => @has_quit = true
    (_, :key(:char('q' | 'c'), :ctrl)) => @quit()
    else => {
      @dialog = dialog
      return false
    }
  }

  true
}

fn App.save_remark(edit self) {
  @form.save_remark()
  @saving = :due
}

fn App.save_reference(edit self, take rulings: List<Ruling>) {
  @form.save_reference(rulings) catch InDoubt { spelling } {
    @dialog = :correction(spelling, rulings)
    return
  }

  @saving = :due
}

// She may only want to retype the word, so it takes a second Esc to discard her notes on it.
// That includes the note that a new variant started out with.
fn App.discard(edit self) {
  is_prompted_variant = @form.is_at_new_variant() and @form.draft.elicitation is :prompted
  if @form.discard_typing() and (@form.has_unrecorded_draft() or is_prompted_variant) {
    @notice = :news("Your note is kept. Press Esc again to discard that too.")
  } else {
    @form.discard_draft()
  }
}

fn App.withdraw(edit self) {
  @form.withdraw()
  @saving = :due
}

// An export would leave out a draft, though she can see it on the form.
fn App.request_export(edit self) {
  if @form.has_unrecorded_draft() { fail Refusal.unrecorded_draft }
  @wants_export = true
}

fn App.quit(edit self) {
  if @form.has_unrecorded_draft() { @dialog = :quitting } else { @has_quit = true }
}

fn App.toggle_kinship(edit self) {
  @form.rule(if @form.kinship() == :different_word { :same_word } else { :different_word })
}

// Stops at the first or the last question.
fn App.move_by(edit self, questions: Int) {
  @form.select((@form.selected + questions).clamp(0, @form.book.questions.size - 1))
}

fn App.enter(edit self) {
  if not @form.has_unrecorded_draft() { return @move_by(1) }
  @record() catch :needs_ruling { @dialog = :ruling }
}

fn App.record_as(edit self, kinship: book.Kinship) {
  @form.rule(kinship)
  @record() catch _ { panic("the draft lacked only a ruling") }
}

// An answer that breaks a pattern is recorded like any other, and then the form is ready for a
// second.
fn App.record(edit self) {
  before = @form.findings
  @form.record()
  @saving = :due

  var newly_doubtful = 0
  for question, verdicts in @form.findings.verdicts {
    for variant, verdict in verdicts {
      is_new = verdict is :ask_again and before.verdicts[question].get(variant) != :ask_again
      if is_new and (question, variant) != (@form.selected, @form.variant) { newly_doubtful += 1 }
    }
  }

  if newly_doubtful > 0 {
    answers = newly_doubtful.with_noun("other answer now breaks", "other answers now break")
    @notice = :news("{answers} a pattern. Press ^N to ask again.")
  }

  if @form.verdict() == :ask_again { @form.ask_again() } else { @move_by(1) }
}

fn App.ask_next_again(edit self) {
  next = @form.next_to_ask_again() else {
    @notice = :news("There's nothing to ask again.")
    return
  }

  @form.select(next.question)
  @form.select_variant(next.variant)
  @form.ask_again()
}
