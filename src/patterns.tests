import ./book { Elicitation, Kinship }
import ./questionnaire
import ./samples {
  Exchange, Pair, answer, asked, confirms, long_u_words, random_interview, with_variants,
}

const long_u = Origin.sound("uː", :not_final)

fn verdicts(questions: [Question]) -> List<Verdict> {
  table = collect(questions)
  questions.flat_map(question => table.verdicts(question))
}

fn first_variants(questions: [Size]) -> List<VariantId> {
  questions.map(question => VariantId { question, variant: 0 })
}

fn mouse(take answers: List<Answer>) -> List<Question> { [asked("muːs", answers)] }

test "an answer that breaks a pattern is to be asked again, whenever it was given" {
  odd = mouse([answer("maus")])
  expect verdicts(long_u_words() + odd) == [:no_departure, :no_departure, :no_departure, :ask_again]
  expect verdicts(odd + long_u_words())[0] == :ask_again
  expect collect(long_u_words() + odd).departures(odd[0].reference, answer("maus")) == [
    Departure {
      column: 1,
      origin: long_u,
      heard: "au",
      usual: Outcome { heard: "uː", words: first_variants([0, 1, 2]) },
    },
  ]
}

test "the pattern is the speaker's own, so the reference word itself can break it" {
  shifted = [
    asked("huːs", [answer("hyːs")]),
    asked("luːs", [answer("lyːs")]),
    asked("uːs", [answer("yːs")]),
  ]
  expect verdicts(shifted + mouse([answer("muːs")]))[3] == :ask_again
}

test "a dropped sound or mark departs, but stress doesn't" {
  expect verdicts(long_u_words() + mouse([answer("muː")]))[3] == :ask_again
  expect verdicts(long_u_words() + mouse([answer("mus")]))[3] == :ask_again
  expect verdicts(long_u_words() + mouse([answer("múːs")]))[3] == :no_departure
}

test "a pattern in one position says nothing of another" {
  expect verdicts(long_u_words() + [asked("stein", [answer("ʃtein")])])[3] == :no_departure
}

test "asking again settles it, whichever way" {
  expect verdicts(long_u_words() + mouse([answer("maus"), answer("maus")]))[3] == :unusual
  expect verdicts(long_u_words() + mouse([answer("maus"), answer("muːs")]))[3] == :no_departure
}

test "each variant has its own verdict, and another's answers don't confirm it" {
  odd = answer("maus")
  question = with_variants("muːs", [[odd], [answer("muːs")], [odd, odd], [odd]])
  expect verdicts(long_u_words() + [question])[3..]
    == [:ask_again, :no_departure, :unusual, :ask_again]
}

test "a prompted answer can depart, but a different word can't" {
  expect verdicts(long_u_words() + mouse([answer("maus", :prompted)]))[3] == :ask_again
  expect verdicts(long_u_words() + mouse([answer("maus", kinship: :different_word)]))[3]
    == :no_departure
}

test "a word counts once, however often it's said or has the sound" {
  table = collect([asked("kuːkuːk", List.filled(3, answer("guːguːk")))])
  expect table.outcomes[long_u] == [Outcome { heard: "uː", words: first_variants([0]) }]
}

test "a question counts once for what its variants share, and once for each way that they differ" {
  variants: List<List<Answer>> = [
    [answer("hus", :prompted)],
    [answer("hos", kinship: :different_word)],
    [answer("haus"), answer("huːs")],
    [answer("hyːs")],
    [answer("huːz")],
  ]

  questions = [with_variants("huːs", variants)]
  rows = collect(questions).rows()
  expect rows.map(
    row => "{row.origin.name()}>{row.outcome.heard} {row.outcome.examples(questions)}"
  ) == ["h>h huːs", "s>s huːs", "s>z huːz", "uː>uː huːs", "uː>yː hyːs"]
}

test "nine variants of one word make no pattern" {
  table = collect([with_variants("huːs", List.filled(9, [answer("huːs")]))])
  expect table.rows().all(row => row.outcome.words.size == 1 and row.standing is :unsettled)
}

test "added sounds are collected, but make no pattern" {
  table = collect(List.filled(3, asked("huːs", [answer("t huːs")])))
  expect table.outcomes[:added] == [Outcome { heard: "t", words: first_variants([0, 1, 2]) }]
  expect table.pattern(:added) is none
}

table Vowel | heard: Str {
  kept      | "uː"
  fronted   | "yː"
  broken    | "au"
}

data Reply { vowel: Vowel, elicitation: Elicitation = :volunteered, kinship: Kinship = :same_word }

// Checks the verdicts on answers that differ in one vowel against the rule as README.md words it.
fn check_against_model(replies: [Reply]) {
  fair =
    replies.filter(reply => reply.elicitation != :prompted and reply.kinship != :different_word)
  usual = Vowel.all.first_where(vowel => {
    agreeing = fair.count(reply => reply.vowel == vowel)
    agreeing >= 3 and agreeing >= 2 * fair.count(reply => reply.vowel != vowel)
  })

  actual = verdicts(replies.map(reply => {
    asked("huːs", [answer("h{reply.vowel.heard}s", reply.elicitation, reply.kinship)])
  }))

  for at, reply in replies {
    departs = usual is some(vowel) and vowel != reply.vowel and reply.kinship == :same_word
    expect actual[at] == if departs { :ask_again } else { :no_departure }
  }
}

test "every split of a few words matches the model, ties included" {
  check_against_model(
    List.filled(each(0..7), Reply { vowel: :kept })
      + List.filled(each(0..7), Reply { vowel: :broken })
  )
}

test "any mix of answers matches the model" (regular: u8, others: List<Reply>) {
  check_against_model(others + List.filled(regular % 8, Reply { vowel: :fronted }))
}

test "the table is sorted by sound, and tells patterns from exceptions" {
  rows = collect(mouse([answer("maus")]) + long_u_words()).rows()
  expect rows.map(row => "{row.origin.name()}>{row.outcome.heard} {row.standing.name}").join(", ")
    == "h>h unsettled, l>l unsettled, m>m unsettled, s>s pattern, uː>uː pattern, uː>au exception"
}

// The model of a whole interview keeps one of these for each thing that a fair word shows.
data Sighting { origin: Origin, heard: Text, word: VariantId }

fn source(pair: Pair) -> Origin { :sound(pair.sound, pair.position) }

fn sightings(exchanges: [Exchange]) -> List<Sighting> {
  var seen = List<Sighting>()
  for question, exchange in exchanges {
    var shown = Set<(Origin, Text)>()
    for variant, latest in exchange.latest {
      if latest.answer.elicitation is :prompted { continue }
      if latest.answer.kinship is :different_word { continue }
      for pair in latest.pairs {
        if shown.has((source(pair), pair.heard)) { continue }
        shown.add((source(pair), pair.heard))
        word = VariantId { question, variant }
        seen.push(Sighting { origin: source(pair), heard: pair.heard, word })
      }
    }
  }

  seen
}

fn usually(seen: [Sighting], origin: Origin) -> Text? {
  all = seen.filter(one => one.origin == origin).map(one => one.heard)
  all.first_where(heard => {
    agreeing = all.count(other => other == heard)
    agreeing >= 3 and agreeing >= 2 * all.count(other => other != heard)
  })
}

test "the table of a whole interview matches the model" (seed: u64) {
  exchanges = random_interview(seed)
  seen = sightings(exchanges)
  var listed = List<Sighting>()
  for row in collect(exchanges.map(exchange => exchange.question)).rows() {
    for word in row.outcome.words {
      listed.push(Sighting { origin: row.origin, heard: row.outcome.heard, word })
    }

    expect row.standing == match usually(seen, row.origin) {
      none => :unsettled
      some(usual) => if usual == row.outcome.heard { :pattern } else { :exception }
    }
  }

  expect listed.size == seen.size and seen.all(one => listed.has(one))
}

test "the departures and verdicts of a whole interview match the model" (seed: u64) {
  exchanges = random_interview(seed)
  seen = sightings(exchanges)
  table = collect(exchanges.map(exchange => exchange.question))
  for exchange in exchanges {
    question = exchange.question
    found = table.verdicts(question)
    expect found.size == exchange.latest.size
    for variant, latest in exchange.latest {
      var odd = List<(Size, Text, Text)>()
      for at, pair in latest.pairs {
        usual = usually(seen, source(pair)) else continue
        if usual != pair.heard and latest.answer.kinship is :same_word {
          odd.push((at, pair.heard, usual))
        }
      }

      departures = table.departures(question.reference, latest.answer)
      expect departures.map(one => (one.column, one.heard, one.usual.heard)) == odd

      answers = question.variants[variant].answers
      is_repeated = answers[..answers.size - 1].any(given => confirms(given, latest.answer))
      expect found[variant]
        == if odd.is_empty() { :no_departure } else if is_repeated { :unusual } else { :ask_again }
    }
  }
}

test "a few random interviews are enough to reach every verdict" {
  var reached = Set<Verdict>()
  for seed in 0..20 {
    reached.extend(verdicts(random_interview(u64(seed)).map(exchange => exchange.question)))
  }

  expect reached == Set.of(Verdict.all)
}

test "an article before the word doesn't break a pattern" {
  shifted = ["stein", "stok", "stuol"].map(word => asked(word, [answer("ʃ{word[1..]}")]))
  expect verdicts(shifted + [asked("swiːn", [answer("s ʃwiːn")])])[3] == :no_departure
}

test "a speaker who has ʃ for s just before consonants is never asked again" (skipped: List<u8>) {
  var questions = questionnaire.built_in()
  for at, edit question in questions {
    if skipped.any(number => number % 60 == at) { continue }
    var word = spelled(question.reference)
    for next in "p t n".words() { word = word.replace("s{next}", "ʃ{next}") }
    question.apply(0, :add(answer(word)))
  }

  expect verdicts(questions).all(verdict => verdict is :no_departure)
}
