// One speaker's interview: the questions, and every answer as the fieldworker recorded it.
import json { Json }
import ./alignment { align }
import ./plain_match { is_plainly_same_word }
import ./remark { Remark }
import ./symbols { Symbol, without_outer_spaces, without_stress }

pub type Spelling = List<Symbol> where it.any(symbol => not symbol.is_boundary()), "needs a letter"

pub type Elicitation = volunteered | prompted

// Whether an answer is a form of the reference word.
pub table Kinship | label: Str {
  same_word       | "same word"
  different_word  | "different word"
}

pub data Answer { spelling: Spelling, elicitation: Elicitation, kinship: Kinship }

// One of the speaker's words for a thing, or one way of saying it. It has several answers if it was
// asked again. They're in order, and the last one stands.
pub data Variant { answers: List<Answer>, remark: Remark = "" }
  where answers.size > 0, "needs an answer"

pub const max_variants = 9

pub data Question { prompt: Text, reference: Spelling, variants: List<Variant> = [] }
  where variants.size <= max_variants, "has too many variants"

pub data Book { speaker: Text = "", village: Text = "", questions: List<Question> }
  where questions.size > 0, "needs a question"

pub Book is Json { is_saved = true }

// A book as it was saved before there were variants.
pub data OldBook { speaker: Text = "", village: Text = "", questions: List<OldQuestion> }
  where questions.size > 0, "needs a question"

pub data OldQuestion { prompt: Text, reference: Spelling, answers: List<Answer> = [] }

pub OldBook is Json { is_saved = true }

pub fn OldBook.upgraded(self) -> Book {
  // Each question's answers are its first variant, and nothing else changes.
  claim result.speaker == @speaker and result.village == @village
  claim result.questions.size == @questions.size and every at, was in @questions {
    result.questions[at].prompt == was.prompt
      and result.questions[at].reference == was.reference
      and result.questions[at].answers_of(0) == was.answers
      and result.questions[at].variants.size <= 1
  }

  questions = @questions.map(was => Question {
    prompt: was.prompt,
    reference: was.reference,
    variants: if was.answers.is_empty() { [] } else { [Variant { answers: was.answers }] },
  })

  Book { speaker: @speaker, village: @village, questions }
}

// A question's index in its book, and a variant's index in that question.
pub data VariantId { question: Size, variant: Size }

pub fn Variant.latest(self) -> read Answer { @answers[@answers.size - 1] }

// The index after the last variant's stands for a new one, which has no answers yet.
pub fn Question.answers_of(self, variant: Size) -> [Answer] {
  if variant < @variants.size { @variants[variant].answers } else { [] }
}

pub fn Question.all_answers(self) -> List<Answer> { @variants.flat_map(variant => variant.answers) }

// `amend` and `withdraw` are about a variant's latest answer.
pub type Change = add(Answer) | amend(Answer) | withdraw | remark(Remark)

pub fn Question.apply(edit self, variant: Size, change: Change) {
  require variant < @variants.size or variant == @variants.size and change is :add(_)

  spec had = (old self).answers_of(variant)

  // An answer is stored as it was given, and the ones before it stay.
  claim @prompt == old @prompt and @reference == old @reference
  claim match change {
    :add(answer) => @answers_of(variant) == had + [answer]
    :amend(answer) => @answers_of(variant) == had[..had.size - 1] + [answer]
    :withdraw => had.size == 1 or @answers_of(variant) == had[..had.size - 1]
    :remark(text) => @answers_of(variant) == had and @variants[variant].remark == text
  }

  // A remark stays with its variant whatever happens to the answers, and a new variant has none.
  claim if change is not :remark(_) and not (change is :withdraw and had.size == 1) {
    @variants[variant].remark == if had.is_empty() { "" } else { (old @variants)[variant].remark }
  }

  // A variant goes only with its last answer, and no other one changes.
  claim if change is :withdraw and had.size == 1 {
    is_without(@variants, old @variants, variant)
  } else {
    keeps_others(@variants, old @variants, variant)
  }

  count = @answers_of(variant).size
  match change {
    :add(answer) if count == 0 => @variants.push(Variant { answers: [answer] })
    :add(answer) => @variants[variant].answers.push(answer)
    :amend(answer) => @variants[variant].answers[count - 1] = answer
    :withdraw if count == 1 => @variants.remove(variant)
    :withdraw => @variants[variant].answers.truncate(count - 1)
    :remark(text) => @variants[variant].remark = text
  }
}

// Every variant is as it was, apart from the one that was changed or added.
pub spec fn keeps_others(now: [Variant], before: [Variant], changed: Int) -> Bool {
  now.size == max(before.size, changed + 1)
    and every at in 0..before.size { at == changed or now[at] == before[at] }
}

// One variant is gone, and the others are as they were, in their order.
pub spec fn is_without(now: [Variant], before: [Variant], removed: Int) -> Bool {
  now.size == before.size - 1 and every at in 0..now.size {
    now[at] == before[if at < removed { at } else { at + 1 }]
  }
}

// What the fieldworker has said of one spelling, about a corrected reference.
pub data Ruling { spelling: Spelling, kinship: Kinship }

// A new reference for a question, with the rulings that she has made on it so far.
pub data Correction { reference: Spelling, rulings: List<Ruling> = [] }

// Returns what an answer is to the corrected reference, or none if she has to say. A form of the
// old reference needn't be one of the new, which may be another word altogether.
fn Question.kinship_after(self, correction: Correction, answer: Answer) -> Kinship? {
  claim (result is none) == @is_unsettled(correction, answer)

  if answer.kinship is :different_word
      or are_plainly_one_word(@reference, correction.reference)
      or is_plainly_same_word(align(correction.reference, answer.spelling)) {
    return answer.kinship
  }

  correction.rulings.first_where(ruling => ruling.spelling == answer.spelling)?.kinship
}

fn are_plainly_one_word(first: [Symbol], second: [Symbol]) -> Bool {
  is_plainly_same_word(align(first, second)) and is_plainly_same_word(align(second, first))
}

// Whether an answer is recorded as the same word, and nothing plainly makes it a form of this one.
pub spec fn Question.is_in_doubt(self, reference: [Symbol], answer: Answer) -> Bool {
  answer.kinship is :same_word
    and not is_plainly_same_word(align(reference, answer.spelling))
    and not (is_plainly_same_word(align(@reference, reference))
      and is_plainly_same_word(align(reference, @reference)))
}

spec fn Question.is_unsettled(self, correction: Correction, answer: Answer) -> Bool {
  @is_in_doubt(correction.reference, answer)
    and every ruling in correction.rulings { ruling.spelling != answer.spelling }
}

// Returns the next spelling that she has to rule on. That includes prompted and superseded answers,
// since Tab or a withdrawal can make them evidence.
pub fn Question.next_spelling_in_doubt(self, correction: Correction) -> Spelling? {
  // She's asked about every spelling that's in doubt and has no ruling yet, and about no other.
  claim (result is none) == every variant in @variants {
    every answer in variant.answers { not @is_unsettled(correction, answer) }
  }

  claim if result is some(spelling) {
    any variant in @variants {
      any answer in variant.answers {
        answer.spelling == spelling and @is_unsettled(correction, answer)
      }
    }
  }

  for variant in @variants {
    for answer in variant.answers {
      if @kinship_after(correction, answer) is none { return answer.spelling }
    }
  }

  none
}

// Panics if a spelling still needs a ruling.
pub fn Question.corrected(self, correction: Correction) -> Question {
  claim result.prompt == @prompt and result.reference == correction.reference
  claim keeps_words(result.variants, @variants)
  claim follows_rulings(result, self, correction.rulings)

  variants = @variants.map(variant => Variant {
    ..variant,
    answers: variant.answers.map(answer => Answer {
      ..answer,
      kinship: @kinship_after(correction, answer) else panic("she has ruled on it"),
    }),
  })

  Question { prompt: @prompt, reference: correction.reference, variants }
}

// Each variant has the remark that it had, and each answer its spelling and whether it was
// prompted.
pub spec fn keeps_words(now: [Variant], before: [Variant]) -> Bool {
  opaque

  now.size == before.size and every at, was in before {
    now[at].remark == was.remark
      and now[at].answers.size == was.answers.size
      and every nth, answer in was.answers {
        now[at].answers[nth].spelling == answer.spelling
          and now[at].answers[nth].elicitation == answer.elicitation
      }
  }
}

// An answer that the new reference puts in doubt is what she has ruled it to be, and every other is
// what it was. So a different word never becomes evidence.
pub spec fn follows_rulings(now: Question, before: Question, rulings: [Ruling]) -> Bool {
  opaque

  every at, was in before.variants {
    every nth, answer in was.answers {
      now.variants.get(at)?.answers.get(nth) is some(judged)
        and if before.is_in_doubt(now.reference, answer) {
          any ruling in rulings {
            ruling.spelling == answer.spelling and ruling.kinship == judged.kinship
          }
        } else {
          judged.kinship == answer.kinship
        }
    }
  }
}

// Returns whether the speaker was asked again, and gave an answer that they had given before.
pub fn Variant.is_confirmed(self) -> Bool {
  // It takes an earlier answer that's compared as equal to the latest, so none confirms itself.
  claim result == any earlier in 0..@answers.size - 1 {
    @answers[earlier].as_compared() == @answers[@answers.size - 1].as_compared()
  }

  latest = @latest().as_compared()
  @answers[..@answers.size - 1].any(earlier => earlier.as_compared() == latest)
}

// A stray space or a change of stress doesn't make another answer.
fn Answer.as_compared(self) -> List<Symbol> { without_stress(without_outer_spaces(@spelling)) }
