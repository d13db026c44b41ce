// The state of the interface, and what each key does to it. There are no ports here.
import extra/tui { Event }
import ./book { Book, Ruling, Spelling }
import ./field { BadKey, Field }
import ./form { Form, InDoubt, Refusal }
import ./key_rules { Press, is_for_the_field }
import ./remark { BadRemark, RemarkField }

pub type Page = form | correspondences | keys

// `correction` asks about a recorded spelling before a reference is saved. It holds her rulings on
// the ones before, so those go with it if she leaves.
pub type Dialog = ruling | correction(Spelling, List<Ruling>) | withdrawal | quitting

pub type Notice = news(Text) | warning(Text)

// Whether the disk has the book as it is now.
pub type Saving = saved | due | failed(Text)

pub data App {
  form: Form,
  saving: Saving = :saved,
  page: Page = :form,
  table_row: Size = 0,
  dialog: Dialog? = none,
  // It's shown until the next key.
  notice: Notice? = none,
  wants_export: Bool = false,
  has_quit: Bool = false,
}

const page_size = 10

pub fn App.new(take book: Book) -> App { App { form: Form.new(book) } }

// Returns false to leave the event to the library.
pub fn App.press(edit self, event: Event) -> Bool {
  // src/key_rules.stet spells out the rules on `key`, under the same headings.
  spec key = Press { event, was: old @form, page: old @page, dialog: old @dialog }

  // What a key can change in the book
  claim key.changes_book_only_on_request(self)
  claim key.keeps_names(self)
  claim key.keeps_other_questions(self)
  claim key.keeps_other_variants(self)

  // Recording and withdrawing
  claim key.enter_records_or_asks(self)
  claim key.records_draft_as_shown(self)
  claim key.withdraws_only_latest(self)
  claim key.keeps_draft_from_next_variant(self)

  // The note of prompted
  claim key.tab_changes_note(self)
  claim key.changes_note_only_on_request(self)
  claim key.note_outlasts_spelling(self)
  claim key.note_outlasts_withdrawal(self)
  claim key.note_starts_as_latest(self)

  // An unrecorded draft
  claim key.keeps_new_answer(self)
  claim key.leaves_question_only_if_recorded(self)
  claim key.leaves_variant_only_on_request(self)

  // Remarks
  claim key.enter_saves_remark(self)
  claim key.keeps_remark_and_answers_apart(self)
  claim key.keeps_unsaved_remark(self)

  // The reference
  claim key.enter_saves_reference_or_asks(self)
  claim key.changes_reference_only_as_typed(self)
  claim key.corrects_by_her_rulings(self)
  claim key.keeps_unsaved_reference(self)

  // No key hides a failed save.
  claim @saving == old @saving or @saving is :due

  // A key that quits is never left to the library, which would quit without asking.
  claim if event is :key(:char('q' | 'c'), :ctrl) { result }
  claim if @has_quit and not old @has_quit and key.was.has_unrecorded_draft() {
    key.dialog == :quitting
  }

  // Alt with a character, Enter, Tab or Backspace does nothing, and isn't left to the library.
  claim if event is :key(:char(_) | :enter | :tab | :backspace, held) and held.has_alt {
    result and identical(self, old self)
  }

  if event is :key(:char(_) | :enter | :tab | :backspace, mods) and mods.has_alt { return true }
  @notice = none
  if @dialog is some(dialog) { return @press_in_dialog(dialog, event) }
  @press_on_page(event) catch e {
    @notice = :warning(match e {
      BadKey(problem) => problem.message()
      BadRemark(problem) => problem.message
      Refusal(_) if @form.has_only_a_note() =>
        "That note is for a new answer. Type one, or press Esc to discard the note."
      Refusal(refusal) => refusal.message
    })

    true
  }
}

fn App.press_on_page(edit self, event: Event) -> Bool {
  // These parts of the claims on `press` are much quicker to prove here.
  claim identical(@form.book, old @form.book) or @saving is :due and event is :key(:enter, _)
  claim if (old @form).has_unsaved_remark() and event is not :key(:enter | :escape, _) {
    @form.draft.focus is :remark(_)
  }

  match event {
    :key(:char('q' | 'c'), :ctrl) => @quit()
    :key(:char('e'), :ctrl) => @request_export()
    :key(:char('t'), :ctrl) => @toggle_page(:correspondences)
    :key(:char('k'), :ctrl) | :key(:function(1), _) => @toggle_page(:keys)
    :key(:escape, _) if @page is not :form => @page = :form
    else => return @page is :form and @press_on_form(event)
  }

  true
}

fn App.toggle_page(edit self, page: Page) {
  @page = if @page == page { :form } else { page }
}

fn App.press_on_form(edit self, event: Event) -> Bool {
  if @press_in_panel(event) { return true }
  match event {
    :key(:char('a'), :ctrl) => @form.ask_again()
    :key(:char('n'), :ctrl) => @ask_next_again()
    :key(:char('o'), :ctrl) => @form.start_variant()
    :key(:char('f'), :ctrl) => @form.next_variant()
    :key(:char('r'), :ctrl) => @form.start_remark()
    :key(:char('g'), :ctrl) => @form.start_reference()
    :key(:char('d'), :ctrl) => @toggle_kinship()
    :key(:char('x'), :ctrl) => if not @form.answers().is_empty() { @dialog = :withdrawal }
    :key(:enter, :plain) => @enter()
    :key(:tab, _) => @form.toggle_elicitation()
    :key(:escape, _) => @discard()
    :key(:up, _) => @move_by(-1)
    :key(:down, _) => @move_by(1)
    :key(:page_up, _) => @move_by(-page_size)
    :key(:page_down, _) => @move_by(page_size)
    else => return @press_in_field(event)
  }

  true
}

// A remark or the reference is edited in a panel, which takes these keys from the form. Those that
// leave the variant are left to the form, which guards what's in the panel as it does any draft.
fn App.press_in_panel(edit self, event: Event) -> Bool {
  match (@form.draft.focus, event) {
    (:remark(_), :key(:enter, :plain)) => @save_remark()
    (:reference(_), :key(:enter, :plain)) => @save_reference([])
    (:remark(_) | :reference(_), :key(:escape, _)) => @form.focus_on_answer()
    (:remark(_), :key(:tab, _) | :key(:char('d' | 'x'), :ctrl)) => fail Refusal.open_remark
    (:reference(_), :key(:tab, _) | :key(:char('d' | 'x' | 'r'), :ctrl)) =>
      fail Refusal.open_reference
    else => return false
  }

  true
}

// Passes the key to the field that has the cursor.
fn App.press_in_field(edit self, event: Event) -> Bool {
  // These parts of the claims on `press` are much quicker to prove here.
  claim identical(@form.book, old @form.book)
  claim @form.draft.field.symbols == old @form.draft.field.symbols or is_for_the_field(event)

  var is_handled = false
  match @form.draft.focus {
    :answer =>
      @form.edit_spelling((edit field) => is_handled = press_in_spelling(edit field, event))
    :reference(_) =>
      @form.edit_reference((edit field) => is_handled = press_in_spelling(edit field, event))
    :remark(_) => @form.edit_remark((edit field) => is_handled = press_in_remark(edit field, event))
  }

  is_handled
}

fn press_in_spelling(edit field: Field, event: Event) -> Bool {
  match event {
    :key(:char(key), :plain) => field.type_text("{key}")
    :paste(text) => field.paste(text)
    :key(:left, _) => field.move_to(field.cursor - 1)
    :key(:right, _) => field.move_to(field.cursor + 1)
    :key(:home, _) => field.move_to(0)
    :key(:end, _) => field.move_to(field.symbols.size)
    :key(:backspace, _) | :key(:char('h'), :ctrl) => field.erase_before()
    :key(:delete, _) => field.erase_after()
    else => return false
  }

  true
}

fn press_in_remark(edit field: RemarkField, event: Event) -> Bool {
  match event {
    :key(:char(key), :plain) => field.type_text("{key}")
    :paste(text) => field.type_text(text)
    :key(:left, _) => field.move_left()
    :key(:right, _) => field.move_right()
    :key(:home, _) => field.move_to_start()
    :key(:end, _) => field.move_to_end()
    :key(:backspace, _) | :key(:char('h'), :ctrl) => field.erase_before()
    :key(:delete, _) => field.erase_after()
    else => return false
  }

  true
}

// Digits answer a dialog, since they aren't phonetic keys. So a word that's typed without looking
// at the screen can't answer one.
fn App.press_in_dialog(edit self, dialog: Dialog, event: Event) -> Bool {
  // This part of the claims on `press` is much quicker to prove here.
  claim identical(@form.book, old @form.book)
    or @saving is :due and event is :key(:char('1' | '2'), _)

  // It's closed first, since her answer may open another. A key that's no answer brings it back.
  @dialog = none
  match (dialog, event) {
    (_, :key(:escape, _)) => {}
    (:ruling, :key(:char('1'), :plain)) => @record_as(:same_word)
    (:ruling, :key(:char('2'), :plain)) => @record_as(:different_word)
    (:correction(spelling, rulings), :key(:char(key), :plain)) if key is '1' | '2' => {
      kinship: book.Kinship = if key == '1' { :same_word } else { :different_word }
      @save_reference(rulings + [Ruling { spelling, kinship }]) catch _ {
        panic("the reference lacked only rulings")
      }
    }
    (:withdrawal, :key(:char('1'), :plain)) => @withdraw()
    (:quitting, :key(:char('1'), :plain) | :key(:char('q' | 'c'), :ctrl)) => @has_quit = true
    (_, :key(:char('q' | 'c'), :ctrl)) => @quit()
    else => {
      @dialog = dialog
      return false
    }
  }

  true
}

fn App.save_remark(edit self) {
  @form.save_remark()
  @saving = :due
}

fn App.save_reference(edit self, take rulings: List<Ruling>) {
  @form.save_reference(rulings) catch InDoubt { spelling } {
    @dialog = :correction(spelling, rulings)
    return
  }

  @saving = :due
}

// She may only want to retype the word, so it takes a second Esc to discard her notes on it.
// That includes the note that a new variant started out with.
fn App.discard(edit self) {
  is_prompted_variant = @form.is_at_new_variant() and @form.draft.elicitation is :prompted
  if @form.discard_typing() and (@form.has_unrecorded_draft() or is_prompted_variant) {
    @notice = :news("Your note is kept. Press Esc again to discard that too.")
  } else {
    @form.discard_draft()
  }
}

fn App.withdraw(edit self) {
  @form.withdraw()
  @saving = :due
}

// An export would leave out a draft, though she can see it on the form.
fn App.request_export(edit self) {
  if @form.has_unrecorded_draft() { fail Refusal.unrecorded_draft }
  @wants_export = true
}

fn App.quit(edit self) {
  if @form.has_unrecorded_draft() { @dialog = :quitting } else { @has_quit = true }
}

fn App.toggle_kinship(edit self) {
  @form.rule(if @form.kinship() == :different_word { :same_word } else { :different_word })
}

// Stops at the first or the last question.
fn App.move_by(edit self, questions: Int) {
  @form.select((@form.selected + questions).clamp(0, @form.book.questions.size - 1))
}

fn App.enter(edit self) {
  if not @form.has_unrecorded_draft() { return @move_by(1) }
  @record() catch :needs_ruling { @dialog = :ruling }
}

fn App.record_as(edit self, kinship: book.Kinship) {
  @form.rule(kinship)
  @record() catch _ { panic("the draft lacked only a ruling") }
}

// An answer that breaks a pattern is recorded like any other, and then the form is ready for a
// second.
fn App.record(edit self) {
  before = @form.findings
  @form.record()
  @saving = :due

  var newly_doubtful = 0
  for question, verdicts in @form.findings.verdicts {
    for variant, verdict in verdicts {
      is_new = verdict is :ask_again and before.verdicts[question].get(variant) != :ask_again
      if is_new and (question, variant) != (@form.selected, @form.variant) { newly_doubtful += 1 }
    }
  }

  if newly_doubtful > 0 {
    answers = newly_doubtful.with_noun("other answer now breaks", "other answers now break")
    @notice = :news("{answers} a pattern. Press ^N to ask again.")
  }

  if @form.verdict() == :ask_again { @form.ask_again() } else { @move_by(1) }
}

fn App.ask_next_again(edit self) {
  next = @form.next_to_ask_again() else {
    @notice = :news("There's nothing to ask again.")
    return
  }

  @form.select(next.question)
  @form.select_variant(next.variant)
  @form.ask_again()
}
