// One speaker's interview: the questions, and every answer as the fieldworker recorded it.
import json { Json }
import ./symbols { Symbol, without_outer_spaces, without_stress }

pub type Spelling = List<Symbol> where it.any(symbol => not symbol.is_boundary()), "needs a letter"

pub type Elicitation = volunteered | prompted

// Whether an answer is a form of the reference word.
pub table Kinship | label: Str {
  same_word       | "same word"
  different_word  | "different word"
}

pub data Answer { spelling: Spelling, elicitation: Elicitation, kinship: Kinship }

// A question has several answers if it was asked again. They're in order, and the last one stands.
pub data Question { prompt: Text, reference: Spelling, answers: List<Answer> = [] }

pub data Book { speaker: Text = "", village: Text = "", questions: List<Question> }
  where questions.size > 0, "needs a question"

pub Book is Json { is_saved = true }

// `amend` and `withdraw` are about a question's latest answer.
pub type Change = add(Answer) | amend(Answer) | withdraw

pub fn Question.apply(edit self, change: Change) {
  require change is :add(_) or @answers.size > 0

  // An answer is stored as it was given, and the ones before it stay.
  claim @prompt == old @prompt and @reference == old @reference
  claim match change {
    :add(answer) => @answers == old @answers + [answer]
    :amend(answer) => @answers == (old @answers)[..old @answers.size - 1] + [answer]
    :withdraw => @answers == (old @answers)[..old @answers.size - 1]
  }

  match change {
    :add(answer) => @answers.push(answer)
    :amend(answer) => @answers[@answers.size - 1] = answer
    :withdraw => @answers.truncate(@answers.size - 1)
  }
}

// Returns whether the speaker was asked again, and gave an answer that they had given before.
pub fn Question.is_confirmed(self) -> Bool {
  // It takes an earlier answer that's compared as equal to the latest, so none confirms itself.
  claim result == any earlier in 0..@answers.size - 1 {
    @answers[earlier].as_compared() == @answers[@answers.size - 1].as_compared()
  }

  latest = @answers.last()?.as_compared() else return false
  @answers[..@answers.size - 1].any(earlier => earlier.as_compared() == latest)
}

// A stray space or a change of stress doesn't make another answer.
fn Answer.as_compared(self) -> List<Symbol> { without_stress(without_outer_spaces(@spelling)) }
