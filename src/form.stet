// The form that the fieldworker fills in: the question that she's at, and the answer that she's
// typing. What she types reaches the book only when she records it.
import ./alignment { align }
import ./book {
  Answer, Book, Change, Correction, Elicitation, Kinship, Question, Ruling, Spelling, VariantId,
  follows_rulings, is_without, keeps_others, keeps_words, max_variants,
}
import ./field { Field }
import ./findings { Findings }
import ./patterns { Verdict }
import ./plain_match { is_plainly_same_word }
import ./remark { Remark, RemarkField }
import ./symbols { Symbol, without_outer_spaces }

// What she's editing. The answer's field stays as it is while another one is open.
pub type Focus = answer | remark(RemarkField) | reference(Field)

pub data Draft {
  field: Field = Field.new(),
  elicitation: Elicitation = :volunteered,
  // What the fieldworker has said that it is, if she has.
  ruling: Kinship? = none,
  // Whether it will replace the variant's latest answer, instead of following it.
  amends: Bool = false,
  focus: Focus = :answer,
}

// The form is copied at each key, so its large parts are shared.
pub type Form {
  pub readonly book: Frozen<Book>,
  pub readonly findings: Frozen<Findings>,
  pub readonly selected: Size,
  // The selected question's variant that she's at. One past the last is a new one.
  pub readonly variant: Size,
  pub readonly draft: Draft,
  // The questions from which a different word has been withdrawn, or amended into another spelling,
  // since the book was opened. Only `has_had_different_word` reads it, and only `apply` adds to it.
  pub readonly lost_different_word: Set<Size> = Set(),
}
  where selected < book.questions.size
    and variant <= book.questions[selected].variants.size
    and variant < max_variants
  // The findings are never out of date, so an answer stops counting as soon as it's amended.
  claim @findings.value == Findings.of(@book.value)
  // Nothing changes the book but recording an answer, withdrawing one, or saving a remark or a
  // reference.
  claim every method except [
    record,
    withdraw,
    save_remark,
    save_reference,
    apply,
    replace_question,
  ] { @book == old @book }
  // Nothing changes whose answers these are.
  claim every method {
    @book.speaker == old @book.speaker and @book.village == old @book.village
  }
  // A different word that has left the book is never forgotten.
  claim every method {
    every question in old @lost_different_word { @lost_different_word.has(question) }
  }
  // A draft stays prompted through editing, a ruling, recording and asking again.
  claim every method except [
    toggle_elicitation,
    select,
    select_variant,
    next_variant,
    start_variant,
    discard_draft,
    withdraw,
  ] { @draft.elicitation == old @draft.elicitation }
  // Typing or noting a new answer never turns it into one that replaces the last.
  claim every method except [
    select,
    select_variant,
    next_variant,
    start_variant,
    discard_draft,
    ask_again,
    record,
    withdraw,
  ] { @draft.amends == old @draft.amends }
  // Only she can rule that it's the same word, and her ruling never passes to another spelling.
  claim every method except [rule] {
    if @draft.ruling == :same_word and not @shows_latest() {
      old @draft.ruling == :same_word
        and @draft.field.symbols == old @draft.field.symbols
        and @selected == old @selected
    }
  }

pub table Refusal   | message: Str {
  no_spelling       | "An answer needs a letter. To take one out of the book, press ^X."
  needs_ruling      | "Say first whether it's the same word."
  unrecorded_draft  | "Press Enter to record this first, or Esc to discard it."
  no_answer         | "Record an answer first, and then add another variant."
  too_many_variants | "A question can't have more than nine variants."
  no_variant        | "Record an answer first, and then add a remark."
  open_remark       | "Press Enter to save the remark first, or Esc to cancel."
  open_reference    | "Press Enter to save the reference first, or Esc to cancel."
  no_reference      | "A reference word needs a letter. To keep the old one, press Esc."
}

// A corrected reference can't be saved until she has said whether this is a form of it.
pub data InDoubt { spelling: Spelling }

// A book opens at its first question that has no answer.
pub fn Form.new(take book: Book) -> Form {
  claim result.book.value == old book
  claim result.shows_latest()

  selected = book.questions.find_where(question => question.variants.is_empty()) else 0
  variant = last_variant(book.questions[selected])
  draft = draft_of(book.questions[selected].answers_of(variant))
  findings = Frozen.of(Findings.of(book))
  Form { book: Frozen.of(book), findings, selected, variant, draft }
}

// At a question with no answer, this is its new first variant.
fn last_variant(question: Question) -> Size { max(question.variants.size - 1, 0) }

fn draft_of(answers: [Answer]) -> Draft {
  answer = answers.last() else return Draft {}
  Draft {
    field: Field.new(answer.spelling),
    elicitation: answer.elicitation,
    ruling: answer.kinship,
    amends: true,
  }
}

// The draft is the variant's latest answer, symbol for symbol, or is blank if the question has
// no answer.
spec fn Form.shows_latest(self) -> Bool {
  @draft.focus is :answer and match @answers().last() {
    some(latest) => @draft.amends
      and @draft.field.symbols == latest.spelling
      and @draft.elicitation == latest.elicitation
      and @draft.ruling == latest.kinship
    none => @question().variants.is_empty()
      and not @draft.amends
      and @draft.field.symbols.is_empty()
      and @draft.elicitation is :volunteered
      and @draft.ruling is none
  }
}

// The draft is blank and unjudged, and won't replace the last answer.
spec fn Form.is_blank_and_new(self) -> Bool {
  @draft.field.symbols.is_empty() and @draft.ruling is none and not @draft.amends
}

// She's still at the same question, and it has the prompt and the reference that it had.
spec fn Form.keeps_question_of(self, was: Form) -> Bool {
  @selected == was.selected
    and @question().prompt == was.question().prompt
    and @question().reference == was.question().reference
}

pub fn Form.question(self) -> read Question { @book.questions[@selected] }

// Returns the answers of the variant that she's at.
pub fn Form.answers(self) -> [Answer] { @question().answers_of(@variant) }

// Returns the saved remark of the variant that she's at.
pub fn Form.remark(self) -> Remark { @question().variants.get(@variant)?.remark else "" }

pub fn Form.verdict(self) -> Verdict? { @findings.verdicts[@selected].get(@variant) }

// Returns the first variant after the selected one that's worth asking again, or else the first in
// the book.
pub fn Form.next_to_ask_again(self) -> VariantId? {
  var first: VariantId? = none
  for question, verdicts in @findings.verdicts {
    for variant, verdict in verdicts {
      if verdict is not :ask_again { continue }
      if (question, variant) > (@selected, @variant) { return VariantId { question, variant } }
      if first is none { first = VariantId { question, variant } }
    }
  }

  first
}

pub fn Form.is_at_new_variant(self) -> Bool { @variant == @question().variants.size }

// Returns all of the question's answers. This variant's come once more at the end, so that its own
// judgment of a spelling outranks another variant's.
fn Form.judged_answers(self) -> List<Answer> { @question().all_answers() + @answers() }

// Returns whether this question has a different word, or has lost one since the book was opened.
fn Form.has_had_different_word(self) -> Bool {
  @lost_different_word.has(@selected)
    or @question().all_answers().any(answer => answer.kinship is :different_word)
}

// Returns what the draft would be recorded as, or none if the fieldworker has to say. Once she has
// heard a different word here, she always has to, since it may be one that sounds like the
// reference.
pub fn Form.kinship(self) -> Kinship? {
  spec recorded = @judged_answers()
  spec typed = @draft.field.symbols

  // Her ruling stands, and without one, so does the last judgment of this very spelling.
  claim if @draft.ruling is not none { result == @draft.ruling }
  claim if @draft.ruling is none {
    every at, judged in recorded {
      if judged.spelling == typed
          and every later in recorded[at + 1..] { later.spelling != typed } {
        result == judged.kinship
      }
    }
  }

  // By itself, the form only ever decides a plain match.
  claim if @draft.ruling is none and every answer in recorded { answer.spelling != typed } {
    result != :different_word
      and (result == :same_word)
        == (is_plainly_same_word(align(@question().reference, typed))
          and not @lost_different_word.has(@selected)
          and every answer in recorded { answer.kinship is :same_word })
  }

  // So nothing else makes it the same word.
  claim if result == :same_word {
    @draft.ruling == :same_word
      or (any judged in @question().all_answers() {
        judged.spelling == typed and judged.kinship is :same_word
      })
      or is_plainly_same_word(align(@question().reference, typed))
        and not @lost_different_word.has(@selected)
  }

  if @draft.ruling is not none { return @draft.ruling }
  answers = @judged_answers()
  if answers.last_where(answer => answer.spelling == @draft.field.symbols) is some(judged) {
    return judged.kinship
  }

  if @has_had_different_word() { return none }
  if is_plainly_same_word(align(@question().reference, @draft.field.symbols)) {
    :same_word
  } else {
    none
  }
}

pub fn Form.has_unrecorded_draft(self) -> Bool {
  claim if @shows_latest() { not result }

  // A change to one mark, or to how the answer is noted, is enough.
  claim if not result and not @draft.field.symbols.is_empty() {
    @answers().last() is some(latest)
      and @draft.field.symbols == latest.spelling
      and @draft.elicitation == latest.elicitation
      and (@draft.ruling is none or @draft.ruling == latest.kinship)
  }

  // So is a note that would keep a word out of the evidence, even before the word is typed.
  claim if not result and @draft.elicitation is :prompted {
    @answers().last()?.elicitation == :prompted
      or @is_at_new_variant() and has_prompted_variant(@question())
  }

  claim if not result and @draft.ruling == :different_word {
    @answers().last()?.kinship == :different_word
  }

  // And so is any change to a remark or the reference.
  claim if not result and @draft.focus is :remark(typed) { typed.text == @remark() }
  claim if not result and @draft.focus is :reference(typed) {
    typed.symbols == @question().reference
  }

  @has_unsaved_remark()
    or @has_unsaved_reference()
    or @draft.field.symbols != @starting_spelling()
    or @draft.elicitation != @starting_elicitation()
    or @draft.ruling is some(kinship) and kinship != (@answers().last()?.kinship else :same_word)
}

pub fn Form.has_unsaved_remark(self) -> Bool {
  @draft.focus is :remark(typed) and typed.text != @remark()
}

pub fn Form.has_unsaved_reference(self) -> Bool {
  @draft.focus is :reference(typed) and typed.symbols != @question().reference
}

spec fn has_prompted_variant(question: Question) -> Bool {
  any variant in question.variants { variant.answers.last()?.elicitation == :prompted }
}

// A speaker who was prompted for one variant has heard a word for the thing, so a new variant
// starts out as prompted too.
fn Form.starting_elicitation(self) -> Elicitation {
  if @answers().last() is some(latest) { return latest.elicitation }
  was_prompted = @question().variants.any(variant => variant.latest().elicitation is :prompted)
  if was_prompted { :prompted } else { :volunteered }
}

// Returns what the field had before she typed in it.
fn Form.starting_spelling(self) -> List<Symbol> {
  if @draft.amends { draft_of(@answers()).field.symbols } else { [] }
}

// Returns whether all that's unrecorded is a note for a new answer that she hasn't typed yet.
pub fn Form.has_only_a_note(self) -> Bool {
  not @draft.amends
    and @draft.field.symbols.is_empty()
    and @draft.focus is :answer
    and @has_unrecorded_draft()
}

// A ruling that it's the same word was about one spelling, so it doesn't carry over to another.
pub fn Form.edit_spelling<E>(edit self, change: fn(edit Field) fails E) {
  before = @draft.field.symbols
  change(edit @draft.field)
  if @draft.field.symbols != before and @draft.ruling == :same_word { @draft.ruling = none }
}

pub fn Form.toggle_elicitation(edit self) {
  @draft.elicitation = if @draft.elicitation is :prompted { :volunteered } else { :prompted }
}

pub fn Form.rule(edit self, kinship: Kinship) { @draft.ruling = kinship }

// Takes back what she has typed, and leaves her notes. Returns false if she had typed nothing.
pub fn Form.discard_typing(edit self) -> Bool {
  claim if not old @draft.amends and not old @draft.field.symbols.is_empty() { result }

  start = @starting_spelling()
  if @draft.field.symbols == start { return false }
  @edit_spelling((edit field) => field = Field.new(start))
  true
}

// A new variant is no more than its draft, so the form goes back to the last one that's recorded.
pub fn Form.discard_draft(edit self) {
  claim @shows_latest()
  claim @variant
    == if (old self).is_at_new_variant() { last_variant(@question()) } else { old @variant }

  if @is_at_new_variant() { @variant = last_variant(@question()) }
  @draft = draft_of(@answers())
}

pub fn Form.select(edit self, question: Size) {
  require question < @book.questions.size

  // Going back to a question puts the very symbols of its last variant in the field.
  claim if succeeds {
    @selected == question
      and (question == old @selected
        or @shows_latest() and @variant >= @question().variants.size - 1)
  }

  // She can always move, unless that would lose what she has typed.
  claim fails == (question != old @selected and (old self).has_unrecorded_draft())
  claim if fails or question == old @selected { identical(self, old self) }

  if question == @selected { return }
  if @has_unrecorded_draft() { fail Refusal.unrecorded_draft }
  (@selected, @variant) = (question, last_variant(@book.questions[question]))
  @discard_draft()
}

pub fn Form.select_variant(edit self, variant: Size) {
  require variant < @question().variants.size

  claim fails == (old self).has_unrecorded_draft()
  claim if fails { identical(self, old self) } else { @variant == variant and @shows_latest() }

  if @has_unrecorded_draft() { fail Refusal.unrecorded_draft }
  @variant = variant
  @discard_draft()
}

// After the last variant comes the first.
pub fn Form.next_variant(edit self) {
  if @has_unrecorded_draft() { fail Refusal.unrecorded_draft }
  count = @question().variants.size
  if count > 0 {
    @select_variant(if @variant + 1 < count { @variant + 1 } else { 0 })
  }
}

pub fn Form.start_variant(edit self) {
  claim fails == ((old self).has_unrecorded_draft() or @question().variants.size is 0 | 9)
  claim if fails {
    identical(self, old self)
  } else {
    @is_at_new_variant()
      and @is_blank_and_new()
      and (@draft.elicitation is :prompted) == has_prompted_variant(@question())
  }

  if @has_unrecorded_draft() { fail Refusal.unrecorded_draft }
  count = @question().variants.size
  if count == 0 { fail Refusal.no_answer }
  if count == max_variants { fail Refusal.too_many_variants }
  @variant = count
  @draft = Draft { elicitation: @starting_elicitation() }
}

// Starts another answer for this variant. A speaker who has been prompted has heard the word, so
// the new answer starts out as prompted too.
pub fn Form.ask_again(edit self) {
  claim if succeeds { @is_blank_and_new() }
  claim fails == (old self).has_unrecorded_draft()

  if @has_unrecorded_draft() { fail Refusal.unrecorded_draft }
  @draft = Draft { elicitation: @draft.elicitation }
}

pub fn Form.record(edit self) {
  require @draft.focus is :answer

  // The answer goes in just as it was typed and noted, whatever the speaker's patterns are.
  claim if succeeds {
    @answers().last() is some(answer)
      and answer.spelling == old @draft.field.symbols
      and answer.elicitation == old @draft.elicitation
      and (old @draft.ruling is none or old @draft.ruling == answer.kinship)
  }

  // It's judged as the form showed it, and is refused only for want of a letter or a ruling.
  claim if succeeds { @answers().last()?.kinship == (old self).kinship() }
  claim fails
    == ((old self).kinship() is none
      or every symbol in old @draft.field.symbols { symbol.is_boundary() })

  // No answer becomes the same word unless she said so, it was judged so before, or it's plain
  // and the question has lost no different word.
  claim if succeeds and @answers().last() is some(answer) and answer.kinship is :same_word {
    old @draft.ruling == :same_word
      or (any judged in (old self).question().all_answers() {
        judged.spelling == answer.spelling and judged.kinship is :same_word
      })
      or is_plainly_same_word(align(@question().reference, answer.spelling))
        and not (old @lost_different_word).has(@selected)
  }

  // It replaces at most the answer that she was amending.
  claim if succeeds {
    @answers()[..@answers().size - 1]
      == (old self).answers()[..(old self).answers().size - if old @draft.amends { 1 } else { 0 }]
  }

  claim differs_only_at(@book.questions, old @book.questions, old @selected)
  claim if succeeds {
    @variant == old @variant
      and keeps_others(@question().variants, (old self).question().variants, @variant)
  }

  claim @keeps_question_of(old self) and @remark() == (old self).remark()
  claim if fails { identical(self, old self) } else { @shows_latest() }

  spelling = Spelling.of(@draft.field.symbols) else fail Refusal.no_spelling
  kinship = @kinship() else fail Refusal.needs_ruling
  answer = Answer { spelling, elicitation: @draft.elicitation, kinship }
  @apply(if @draft.amends { :amend(answer) } else { :add(answer) })
  @discard_draft()

  // These are the very words that `kinship` aligned. Saying so keeps the proof quick.
  prove identical(@question().reference, (old self).question().reference)
  prove @answers().last() is some(latest) and identical(latest.spelling, old @draft.field.symbols)
}

// Returns whether the latest answer is a different word whose very spelling would count as evidence
// once it's withdrawn, because the answer before it is that spelling as the same word.
pub fn Form.withdrawal_uncovers_evidence(self) -> Bool {
  [earlier, latest] = @answers().last_items(2) else return false
  latest.kinship is :different_word
    and earlier.spelling == latest.spelling
    and patterns.is_evidence(earlier)
}

// A speaker who was prompted has still heard the word, so that note passes to a new answer.
pub fn Form.withdraw(edit self) {
  require not @answers().is_empty() and @draft.focus is :answer

  spec had = (old self).answers()
  spec variants = (old self).question().variants

  // The variant goes with its only answer. She's then at the last one, or else at a new one, so
  // that what she types next can't go to another variant.
  claim if had.size == 1 {
    is_without(@question().variants, variants, old @variant)
      and (@is_at_new_variant() or @shows_latest() and @variant == @question().variants.size - 1)
  } else {
    keeps_others(@question().variants, variants, old @variant)
      and @variant == old @variant
      and @answers() == had[..had.size - 1]
      and @remark() == (old self).remark()
  }

  claim @keeps_question_of(old self)
  claim differs_only_at(@book.questions, old @book.questions, old @selected)

  // The question goes on counting as one that has had a different word.
  claim if had.last()?.kinship == :different_word { @lost_different_word.has(@selected) }

  // A new answer that she has begun isn't the one that's withdrawn.
  claim if not old @draft.amends and (old self).has_unrecorded_draft() {
    identical(@draft, old @draft)
  } else if old @draft.elicitation is :prompted
      or (old self).answers().last()?.elicitation == :prompted {
    @draft.elicitation is :prompted and @is_blank_and_new()
  } else {
    @shows_latest()
  }

  keeps_draft = not @draft.amends and @has_unrecorded_draft()
  was_prompted = @draft.elicitation is :prompted or @answers().last()?.elicitation == :prompted
  removes_variant = @answers().size == 1
  @apply(:withdraw)
  if removes_variant { @variant = @question().variants.size }
  if keeps_draft { return }
  if was_prompted { @draft = Draft { elicitation: :prompted } } else { @discard_draft() }
}

pub fn Form.start_remark(edit self) {
  claim fails == ((old self).has_unrecorded_draft() or @answers().is_empty())
  claim if fails {
    identical(self, old self)
  } else {
    @draft.focus is :remark(typed) and typed.text == @remark()
  }

  if @has_unrecorded_draft() { fail Refusal.unrecorded_draft }
  if @is_at_new_variant() { fail Refusal.no_variant }
  @draft.focus = :remark(RemarkField.new(@remark()))
}

pub fn Form.edit_remark<E>(edit self, change: fn(edit RemarkField) fails E) {
  if edit @draft.focus is :remark(typed) { change(edit typed) }
}

pub fn Form.focus_on_answer(edit self) { @draft.focus = :answer }

pub fn Form.save_remark(edit self) {
  // It's saved just as she typed it, and changes nothing else in the book.
  claim old @draft.focus is :remark(typed) and @remark() == typed.text
  claim @variant == old @variant and not @is_at_new_variant() and @answers() == (old self).answers()
  claim keeps_others(@question().variants, (old self).question().variants, @variant)
  claim @keeps_question_of(old self)
  claim differs_only_at(@book.questions, old @book.questions, old @selected)

  :remark(typed) = @draft.focus else panic("she's editing a remark")
  @apply(:remark(typed.text))
  @draft.focus = :answer
}

pub fn Form.start_reference(edit self) {
  claim fails == (old self).has_unrecorded_draft()
  claim if fails {
    identical(self, old self)
  } else {
    @draft.focus is :reference(typed)
      and typed.symbols == @question().reference
      and typed.cursor == typed.symbols.size
  }

  if @has_unrecorded_draft() { fail Refusal.unrecorded_draft }
  @draft.focus = :reference(Field.new(@question().reference))
}

pub fn Form.edit_reference<E>(edit self, change: fn(edit Field) fails E) {
  if edit @draft.focus is :reference(typed) { change(edit typed) }
}

pub fn Form.save_reference(edit self, rulings: [Ruling]) {
  spec was = (old self).question()

  // It's saved as she typed it, but for the spaces at its ends.
  claim if succeeds {
    old @draft.focus is :reference(typed)
      and @question().reference == without_outer_spaces(typed.symbols)
      and @question().prompt == was.prompt
      and keeps_words(@question().variants, was.variants)
      and follows_rulings(@question(), was, rulings)
  }

  // It's refused only for want of a letter or a ruling.
  claim if old @draft.focus is :reference(typed) {
    succeeds
      == (Spelling.of(without_outer_spaces(typed.symbols)) is some(reference)
        and was.next_spelling_in_doubt(Correction { reference, rulings }) is none)
  }

  claim differs_only_at(@book.questions, old @book.questions, old @selected)
  claim @selected == old @selected and @variant == old @variant
  claim if fails { identical(self, old self) } else { @draft.focus is :answer }

  :reference(typed) = @draft.focus else panic("she's editing the reference")
  reference = Spelling.of(without_outer_spaces(typed.symbols)) else fail Refusal.no_reference
  correction = Correction { reference, rulings }
  if @question().next_spelling_in_doubt(correction) is some(spelling) { fail InDoubt { spelling } }

  @replace_question(@question().corrected(correction))
  @draft.focus = :answer

  // If she has just ruled the latest answer out, the draft mustn't go on calling it the same word.
  if @draft.ruling == :same_word and @answers().last()?.kinship == :different_word {
    @draft.ruling = if @draft.amends { some(:different_word) } else { none }
  }
}

pub spec fn differs_only_at(now: [Question], before: [Question], changed: Int) -> Bool {
  now.size == before.size and every at in 0..now.size { at == changed or now[at] == before[at] }
}

// Makes a change to the variant that she's at.
fn Form.apply(edit self, change: Change) {
  if @loses_different_word(change) { @lost_different_word.add(@selected) }
  var question = copy @question()
  question.apply(@variant, change)
  @replace_question(question)
}

// Returns whether the change takes a different word out of the book. One that she has marked with
// Ctrl-D counts even if she withdraws it before she has recorded the mark.
fn Form.loses_different_word(self, change: Change) -> Bool {
  latest = @answers().last() else return false
  is_different = latest.kinship is :different_word
  match change {
    :amend(answer) => is_different and answer.spelling != latest.spelling
    :withdraw => is_different or @draft.amends and @draft.ruling == :different_word
    :add(_) | :remark(_) => false
  }
}

// Every change to the book comes through here, so the findings are never left behind.
fn Form.replace_question(edit self, take question: Question) {
  var changed = copy @book.value
  changed.questions[@selected] = question
  @findings = Frozen.of(Findings.of(changed))
  @book = Frozen.of(changed)
}
