// Questions and answers for the other tests.
import random
import unicode
import ./book { Answer, Book, Elicitation, Kinship, Question, Variant }
import ./field { read }
import ./sounds { Position }
import ./symbols { spelled }

pub fn answer(
  keys: Str,
  elicitation: Elicitation = :volunteered,
  kinship: Kinship = :same_word,
) -> Answer {
  Answer { spelling: read(keys), elicitation, kinship }
}

// A question whose prompt is its reference word, with one variant or none.
pub fn asked(reference: Str, take answers: List<Answer> = []) -> Question {
  with_variants(reference, if answers.is_empty() { [] } else { [answers] })
}

pub fn with_variants(reference: Str, variants: [List<Answer>]) -> Question {
  Question {
    prompt: reference,
    reference: read(reference),
    variants: variants.map(answers => Variant { answers }),
  }
}

// Three answers that make a pattern of keeping uː, and of keeping s at the end.
pub fn long_u_words() -> List<Question> {
  ["huːs", "luːs", "uːs"].map(word => asked(word, [answer(word)]))
}

// The model of confirming works on the written text, where the code works on symbols.
pub fn confirms(earlier: Answer, latest: Answer) -> Bool { bare_text(earlier) == bare_text(latest) }

fn bare_text(given: Answer) -> Text {
  unicode.nfd(spelled(given.spelling)).replace("\u{301}", "").replace("\u{300}", "").trim()
}

// A reference sound, how it was written down, and the name that this should be counted under.
pub data Pair { sound: Text, position: Position, written: Text, heard: Text }

// An answer that's built from its sounds, so a test knows them without aligning anything.
pub data Utterance { pairs: List<Pair>, answer: Answer }

// `latest` has the last thing that was said for each of the question's variants.
pub data Exchange { question: Question, latest: List<Utterance> }

table Sample | kept: Str | shifted: Str | stressed: Str {
  k          | "k"       | "x"          | "k"
  s          | "s"       | "ʃ"          | "s"
  u          | "uː"      | "au"         | "úː"
  a          | "a"       | "ã"          | "à"
}

// The words share four sounds and mostly keep them, so patterns and departures are both common.
pub fn random_interview(seed: u64) -> List<Exchange> {
  var rng = random.new(seed), exchanges = List<Exchange>()
  for _ in 0..=rng.below(24) {
    var word = List<Sample>(), variants = List<List<Utterance>>()
    for at in 0..2 + rng.below(4) { word.push(Sample.all[at % 2 * 2 + rng.below(2)]) }
    for _ in 0..rng.below(4) {
      var said = List<Utterance>()
      for _ in 0..=rng.below(3) { said.push(utter(word, edit rng)) }
      variants.push(said)
    }

    answers = variants.map(said => said.map(one => one.answer))
    question = with_variants(word.map(sound => sound.kept).join(""), answers)
    exchanges.push(Exchange { question, latest: variants.map(said => said[said.size - 1]) })
  }

  exchanges
}

// The word starts with a consonant, and then vowels and consonants take turns.
fn utter(word: [Sample], edit rng: random.Rng) -> Utterance {
  var pairs = List<Pair>()
  for at, sound in word {
    position: Position = match at {
      0 => :initial
      _ if at == word.size - 1 => :final
      _ if at % 2 == 0 => :before_vowel
      else => :not_final
    }

    (written, heard) = match rng.below(6) {
      0 => (sound.shifted, sound.shifted)
      1 => (sound.stressed, sound.kept)
      2 if position is :final => ("", "∅")
      else => (sound.kept, sound.kept)
    }

    pairs.push(Pair { sound: sound.kept, position, written, heard })
  }

  elicitation: Elicitation = if rng.below(6) == 0 { :prompted } else { :volunteered }
  kinship: Kinship = if rng.below(6) == 0 { :different_word } else { :same_word }
  spelling = pairs.map(pair => pair.written).join("")
  Utterance { answer: answer(spelling, elicitation, kinship), pairs }
}

pub fn random_book(seed: u64) -> Book {
  questions = random_interview(seed).map(exchange => exchange.question)
  Book { speaker: "Anna", village: "Elm", questions }
}

// Reference words, and forms of them that Swiss speakers have.
pub const dialect_forms: List<(Text, Text)> = [
  ("huːs", "hyːʃ"),
  ("fuːst", "fuːʃt"),
  ("hand", "haŋ"),
  ("fuos", "fuəsː"),
  ("bein", "b̥ai"),
  ("hals", "haus"),
  ("haːr", "hɔːʀ"),
  ("ougə", "aug"),
  ("oːrə", "uːr"),
  ("kopf", "xɔpf"),
  ("kind", "kʰint"),
  ("bruodər", "prʊəd̥ər"),
  ("kuo", "xuə"),
  ("kalb", "χawp"),
  ("geis", "kæisː"),
  ("katsə", "xats"),
  ("milx", "miɫç"),
  ("wiːn", "ʋiː"),
  ("spɛkː", "ʃpækx"),
  ("fɛnstər", "pfæiʃtər"),
  ("stuol", "ʃtuəu"),
  ("leitərə", "laitrə"),
  ("wald", "vaud"),
  ("stein", "ʃtei"),
  ("straːsə", "ʃtroːsː"),
  ("rɛgən", "ræːgə"),
  ("sneː", "ʃnei"),
  ("iːs", "iːʃ"),
  ("tsiːt", "tsit"),
  ("aːbənd", "oːbən"),
]
