import ./book { Elicitation, Kinship }
import ./samples { answer, asked, long_u_words }

const long_u = Origin.sound("uː", :not_final)

fn verdicts(questions: [Question]) -> List<Verdict> {
  table = collect(questions)
  questions.map(question => table.verdict(question))
}

fn mouse(take answers: List<Answer>) -> List<Question> { [asked("muːs", answers)] }

test "an answer that breaks a pattern is to be asked again, whenever it was given" {
  odd = mouse([answer("maus")])
  expect verdicts(long_u_words() + odd) == [:no_departure, :no_departure, :no_departure, :ask_again]
  expect verdicts(odd + long_u_words())[0] == :ask_again
  expect collect(long_u_words() + odd).departures(odd[0]) == [
    Departure {
      column: 1,
      origin: long_u,
      heard: "au",
      usual: Outcome { heard: "uː", words: [0, 1, 2] },
    },
  ]
}

test "the pattern is the speaker's own, so the reference word itself can break it" {
  shifted = [
    asked("huːs", [answer("hyːs")]),
    asked("luːs", [answer("lyːs")]),
    asked("uːs", [answer("yːs")]),
  ]
  expect verdicts(shifted + mouse([answer("muːs")]))[3] == :ask_again
}

test "a dropped sound or mark departs, but stress doesn't" {
  expect verdicts(long_u_words() + mouse([answer("muː")]))[3] == :ask_again
  expect verdicts(long_u_words() + mouse([answer("mus")]))[3] == :ask_again
  expect verdicts(long_u_words() + mouse([answer("múːs")]))[3] == :no_departure
}

test "a pattern in one position says nothing of another" {
  expect verdicts(long_u_words() + [asked("stein", [answer("ʃtein")])])[3] == :no_departure
}

test "asking again settles it, whichever way" {
  expect verdicts(long_u_words() + mouse([answer("maus"), answer("maus")]))[3] == :unusual
  expect verdicts(long_u_words() + mouse([answer("maus"), answer("muːs")]))[3] == :no_departure
}

test "a prompted answer can depart, but a different word can't" {
  expect verdicts(long_u_words() + mouse([answer("maus", :prompted)]))[3] == :ask_again
  expect verdicts(long_u_words() + mouse([answer("maus", kinship: :different_word)]))[3]
    == :no_departure
}

test "a word counts once, however often it's said or has the sound" {
  table = collect([asked("kuːkuːk", List.filled(3, answer("guːguːk")))])
  expect table.outcomes[long_u] == [Outcome { heard: "uː", words: [0] }]
}

test "added sounds are collected, but make no pattern" {
  table = collect(List.filled(3, asked("huːs", [answer("t huːs")])))
  expect table.outcomes[:added] == [Outcome { heard: "t", words: [0, 1, 2] }]
  expect table.pattern(:added) is none
}

table Vowel | heard: Str {
  kept      | "uː"
  fronted   | "yː"
  broken    | "au"
}

data Reply { vowel: Vowel, elicitation: Elicitation = :volunteered, kinship: Kinship = :same_word }

// Checks the verdicts on answers that differ in one vowel against the rule as NOTES.md words it.
fn check_against_model(replies: [Reply]) {
  fair =
    replies.filter(reply => reply.elicitation != :prompted and reply.kinship != :different_word)
  usual = Vowel.all.first_where(vowel => {
    agreeing = fair.count(reply => reply.vowel == vowel)
    agreeing >= 3 and agreeing >= 2 * fair.count(reply => reply.vowel != vowel)
  })

  actual = verdicts(replies.map(reply => {
    asked("huːs", [answer("h{reply.vowel.heard}s", reply.elicitation, reply.kinship)])
  }))

  for at, reply in replies {
    departs = usual is some(vowel) and vowel != reply.vowel and reply.kinship == :same_word
    expect actual[at] == if departs { :ask_again } else { :no_departure }
  }
}

test "every split of a few words matches the model, ties included" {
  check_against_model(
    List.filled(each(0..7), Reply { vowel: :kept })
      + List.filled(each(0..7), Reply { vowel: :broken })
  )
}

test "any mix of answers matches the model" (regular: u8, others: List<Reply>) {
  check_against_model(others + List.filled(regular % 8, Reply { vowel: :fronted }))
}

test "the table is sorted by sound, and tells patterns from exceptions" {
  rows = collect(mouse([answer("maus")]) + long_u_words()).rows()
  expect rows.map(row => "{row.origin.name()}>{row.outcome.heard} {row.standing.name}").join(", ")
    == "h>h unsettled, l>l unsettled, m>m unsettled, s>s pattern, uː>uː pattern, uː>au exception"
}
