// Questions and answers for the other tests.
import ./book { Answer, Elicitation, Kinship, Question }
import ./field { read }

pub fn answer(
  keys: Str,
  elicitation: Elicitation = :volunteered,
  kinship: Kinship = :same_word,
) -> Answer {
  Answer { spelling: read(keys), elicitation, kinship }
}

// A question whose prompt is its reference word.
pub fn asked(reference: Str, take answers: List<Answer> = []) -> Question {
  Question { prompt: reference, reference: read(reference), answers }
}

// Three answers that make a pattern of keeping uː, and of keeping s at the end.
pub fn long_u_words() -> List<Question> {
  ["huːs", "luːs", "uːs"].map(word => asked(word, [answer(word)]))
}
