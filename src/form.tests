import ./samples { answer, asked, long_u_words, with_variants }

// A form at "mouse", after three words that make a pattern.
fn at_mouse() -> Form {
  Form.new(Book { questions: long_u_words() + [asked("muːs")] })
}

fn Form.enter(edit self, keys: Str) {
  @edit_spelling((edit field) => field.type_text(keys))
  @record()
}

test "an unusual answer is recorded as it was typed, and kept when it's asked again" {
  var form = at_mouse()
  form.enter("maus")
  expect form.verdict() == :ask_again
  form.ask_again()
  form.enter("mu:s")
  expect form.answers() == [answer("maus"), answer("muːs")]
  expect form.verdict() == :no_departure
}

test "marking an earlier answer as prompted takes away the pattern that rested on it" {
  var form = at_mouse()
  form.enter("maus")
  form.select(0)
  form.toggle_elicitation()
  form.record()
  expect form.answers() == [answer("huːs", :prompted)]
  expect form.findings.verdicts[3] == [:no_departure]
}

test "an answer that isn't plainly the same word waits for a ruling" {
  var form = at_mouse()
  expect form.enter("rat") fails Refusal.needs_ruling
  expect form.answers().is_empty()
  form.rule(:different_word)
  form.record()
  expect form.answers() == [answer("rat", kinship: :different_word)]
}

test "an answer that's amended into another word needs a new ruling" {
  var form = at_mouse()
  form.enter("mu:s")
  expect form.enter("fal:e=") fails Refusal.needs_ruling
}

test "a different word that sounds alike doesn't become the same word unasked" {
  var form = at_mouse()
  form.rule(:different_word)
  form.enter("mo:s")
  form.enter(":")
  expect form.answers() == [answer("moːsː", kinship: :different_word)]
  form.ask_again()
  expect form.enter("mo:s") fails Refusal.needs_ruling
}

test "asking again after a prompt starts out as prompted" {
  var form = at_mouse()
  form.toggle_elicitation()
  form.enter("maus")
  form.ask_again()
  expect form.draft == Draft { elicitation: :prompted }
}

test "a draft has to be recorded or discarded before she moves on" {
  var form = at_mouse()
  expect form.enter(" ") fails Refusal.no_spelling
  expect form.select(0) fails Refusal.unrecorded_draft
  expect form.ask_again() fails Refusal.unrecorded_draft
  form.discard_draft()
  form.select(0)
  form.rule(:different_word)
  expect form.select(1) fails Refusal.unrecorded_draft
}

test "withdrawing an answer brings back the one before it" {
  var form = at_mouse()
  form.enter("maus")
  form.ask_again()
  form.enter("mu:s")
  form.withdraw()
  expect form.draft.field.symbols == answer("maus").spelling and form.verdict() == :ask_again
}

test "she isn't asked twice about one spelling" {
  kinship = each(Kinship.all)
  var form = Form.new(Book { questions: [asked("muːs", [answer("myːsli", kinship: kinship)])] })
  form.ask_again()
  form.enter("my:sli")
  expect form.answers() == List.filled(2, answer("myːsli", kinship: kinship))
}

test "another word for the thing waits for a ruling, even if it has much the same shape" {
  (reference, heard) = each(("fuos", "bei"), ("huːs", "hei"), ("geis", "xitsː"))
  var form = Form.new(Book { questions: [asked(reference)] })
  expect form.enter(heard) fails Refusal.needs_ruling
}

fn at_house(variants: [List<Answer>]) -> Form {
  Form.new(Book { questions: [with_variants("huːs", variants)] })
}

test "a spelling is judged from the answers of every variant" {
  var form = at_house([[answer("hoːs", kinship: :different_word)], [answer("hyːsli")]])
  form.start_variant()
  form.enter("ho:s")
  expect form.answers() == [answer("hoːs", kinship: :different_word)]
  form.start_variant()
  form.enter("hy:sli")
  expect form.answers() == [answer("hyːsli")]
  form.start_variant()
  expect form.enter("hu:s") fails Refusal.needs_ruling
}

test "where two variants disagree about a spelling, each keeps its own ruling" {
  rulings = Kinship.all.map(kinship => answer("hoːs", kinship: kinship))
  at = each(0, 1)
  var form = at_house([[rulings[0]], [rulings[1]]])
  form.select_variant(at)
  form.ask_again()
  form.enter("ho:s")
  expect form.answers() == [rulings[at], rulings[at]]
}

test "a new variant is prompted just if some variant's latest answer is" {
  (freely, prompted) = (answer("huːs"), answer("hyːs", :prompted))
  var form = at_house([[freely, prompted], [freely]])
  form.start_variant()
  expect form.draft == Draft { elicitation: :prompted } and not form.has_unrecorded_draft()
  form = at_house([[prompted, freely], [freely]])
  form.start_variant()
  expect form.draft == Draft {}
}

test "an answer that she has begun outlasts its variant, and doesn't go to the next one" {
  var form = at_house([[answer("haus")], [answer("hyːs")]])
  form.next_variant()
  form.ask_again()
  form.edit_spelling((edit field) => field.type_text("hu:s"))
  form.withdraw()
  form.record()
  expect form.question() == with_variants("huːs", [[answer("hyːs")], [answer("huːs")]])
}

fn Form.retype_reference(edit self, keys: Str) {
  @start_reference()
  @edit_reference((edit typed) => {
    typed = Field.new()
    typed.type_text(keys)
  })
}

test "the findings follow a reference once it's saved, which is without its outer spaces" {
  var form = at_mouse()
  form.enter("maus")
  form.retype_reference("  maus ")
  expect form.verdict() == :ask_again and form.has_unrecorded_draft()
  form.save_reference([])
  expect form.question() == Question { ..asked("maus", [answer("maus")]), prompt: "muːs" }
    and not form.has_unrecorded_draft()
  expect form.verdict() == :no_departure
}

test "a reference with no letter is refused, and stays open" {
  var form = at_mouse()
  form.retype_reference(each("", " ", " . "))
  before = form
  expect form.save_reference([]) fails Refusal.no_reference
  expect form == before
}

test "a reference can't be started over a draft" {
  var form = at_mouse()
  if each(true, false) { form.toggle_elicitation() } else { form.retype_reference("mus") }
  expect form.start_reference() fails Refusal.unrecorded_draft
}

test "saving a reference leaves her at a new variant, with the note that it started with" {
  var form = at_house([[answer("huːs", :prompted)]])
  form.start_variant()
  form.retype_reference("hus")
  form.save_reference([])
  expect form.is_at_new_variant() and form.draft == Draft { elicitation: :prompted }
}

test "an answer that she rules out stops counting, and the draft doesn't bring it back" {
  var form = at_house([[answer("huːs")]])
  if each(true, false) { form.ask_again() }
  form.rule(:same_word)
  form.retype_reference("heim")
  spelling = answer("huːs").spelling
  expect form.save_reference([]) fails InDoubt { spelling }
  form.save_reference([Ruling { spelling, kinship: :different_word }])
  expect form.answers() == [answer("huːs", kinship: :different_word)]
  expect form.findings.rows.is_empty() and not form.has_unrecorded_draft()
  expect form.kinship() != :same_word
}

// Each of these plainly matches hand.
type Lookalike = hand | hund | hunt

type Step =
  | enter(Lookalike, Kinship)
  | withdraw
  | ask_again
  | start_variant
  | next_variant
  | other_question
  | correct_reference

// A step that the form refuses does nothing.
fn Form.take_step(edit self, step: Step) {
  match step {
    :enter(word, kinship) => {
      @edit_spelling((edit typed) => typed = Field.new(answer(word.name).spelling))
      @rule(kinship)
      @record()
    }
    :withdraw => if not @answers().is_empty() { @withdraw() }
    :ask_again => @ask_again()
    :start_variant => @start_variant() catch :no_answer | :too_many_variants {}
    :next_variant => @next_variant()
    :other_question => @select(1 - @selected)
    :correct_reference => {
      @retype_reference("ha:nd")
      @save_reference([])
    }
  }
}

fn Form.asks_about(self, word: Lookalike) -> Bool {
  var form = copy self
  form.ask_again()
  form.edit_spelling((edit typed) => typed.type_text(word.name))
  form.kinship() is none
}

test "once a different word has left a question, however it did, each new spelling needs a ruling" (
  steps: List<Step>,
) {
  var form = Form.new(Book { questions: [asked("hand"), asked("hand")] })
  var has_had_one = [false, false], has_lost_one = [false, false]
  for step in [Step.enter(:hund, :different_word)] + steps {
    at = form.selected
    before = form.question().all_answers()
    form.take_step(step)
    now = form.book.questions[at].all_answers()
    for given in now {
      if given.kinship is :different_word { has_had_one[at] = true }
    }

    for given in before {
      is_gone = now.all(other => other.spelling != given.spelling)
      if given.kinship is :different_word and is_gone { has_lost_one[at] = true }
    }

    for word in Lookalike.all {
      is_new =
        form.question().all_answers().all(given => given.spelling != answer(word.name).spelling)
      if is_new and has_lost_one[form.selected] { expect form.asks_about(word) }
      if not is_new or not has_had_one[form.selected] { expect not form.asks_about(word) }
    }
  }
}

test "a ruling of different word that she hasn't recorded yet outlasts a withdrawal too" {
  var form = Form.new(Book { questions: [asked("hand", [answer("hund")])] })
  is_marked = each(true, false)
  if is_marked { form.rule(:different_word) }
  form.withdraw()
  expect form.asks_about(:hund) == is_marked
}

test "a different word that she rules to be the same word after all leaves no doubt behind" {
  var form =
    Form.new(Book { questions: [asked("hand", [answer("hund", kinship: :different_word)])] })
  form.take_step(:enter(:hund, :same_word))
  expect not form.asks_about(:hunt)
}
