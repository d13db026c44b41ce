// Collects how each reference sound comes out for one speaker, and finds the answers that depart
// from that. Nothing here can change an answer.
import ./alignment { align }
import ./book { Answer, Question, Variant, VariantId }
import ./pairing { Column }
import ./sounds { Position }
import ./symbols { Symbol, spelled }

// A pattern takes this many words, and this many times as many as go against it.
const min_words = 3
const min_lead = 2

// Where a heard sound comes from: a sound of the reference word, by its name, or nowhere.
pub type Origin = sound(Text, Position) | added

pub fn Origin.name(self) -> Str {
  if self is :sound(name, _) { name } else { sounds.silence }
}

pub fn Origin.place(self) -> Str {
  if self is :sound(_, position) { position.label } else { "added" }
}

// One way in which a sound comes out, and the words that show it. A question is one word, and is
// listed by the first of its variants that's evidence for this.
pub data Outcome { heard: Text, words: List<VariantId> }

// Returns the spellings of its words, or of as many as `limit` allows.
pub fn Outcome.examples(self, questions: [Question], limit: Size = Size.largest()) -> Text {
  shown = @words.first_items(limit).map(word => {
    spelled(questions[word.question].variants[word.variant].latest().spelling)
  })

  shown.join(", ") + if @words.size > limit { ", …" } else { "" }
}

pub type Correspondences { pub readonly outcomes: Map<Origin, List<Outcome>> }
  // A sound has each outcome once, and an outcome has each question once.
  claim every _, ways in @outcomes { has_no_repeats(ways) }

// A column of an alignment in which the speaker's usual outcome wasn't heard.
pub data Departure { column: Size, origin: Origin, heard: Text, usual: Outcome }

pub fn is_evidence(answer: Answer) -> Bool {
  answer.elicitation is :volunteered and answer.kinship is :same_word
}

fn origin_of(column: Column) -> Origin {
  // A sound is filed under what the reference word has there, whatever was heard.
  claim match result {
    :added => column.reference is none
    :sound(name, position) => column.reference is some(sound)
      and name == sounds.name(sound.symbols)
      and position == sound.position
  }

  sound = column.reference else return :added
  :sound(sounds.name(sound.symbols), sound.position)
}

// This says the rule again from the spec's side, so that it doesn't depend on `is_evidence`.
spec fn may_count(question: Question, variant: Int) -> Bool {
  question.variants.get(variant)?.answers.last() is some(answer)
    and answer.elicitation is not :prompted
    and answer.kinship is not :different_word
}

spec fn rests_on_fair_words(outcomes: Map<Origin, List<Outcome>>, questions: [Question]) -> Bool {
  every _, ways in outcomes {
    every outcome in ways {
      every word in outcome.words {
        questions.get(word.question) is some(question) and may_count(question, word.variant)
      }
    }
  }
}

// Whether the table has this variant under this sound, as coming out this way.
spec fn lists(
  outcomes: Map<Origin, List<Outcome>>,
  origin: Origin,
  heard: Str,
  word: VariantId,
) -> Bool {
  outcomes.get(origin) is some(ways) and has_word(ways, heard, word)
}

spec fn has_word(ways: [Outcome], heard: Str, word: VariantId) -> Bool {
  any way in ways {
    way.heard == heard and any listed in way.words { listed == word }
  }
}

// Whether it has any variant of this question there.
spec fn counts(
  outcomes: Map<Origin, List<Outcome>>,
  origin: Origin,
  heard: Str,
  question: Int,
) -> Bool {
  outcomes.get(origin) is some(ways) and has_question(ways, heard, question)
}

spec fn has_question(ways: [Outcome], heard: Str, question: Int) -> Bool {
  any way in ways {
    way.heard == heard and any listed in way.words { listed.question == question }
  }
}

// Whether this variant may count, and has this sound coming out this way.
spec fn attests(question: Question, variant: Int, origin: Origin, heard: Str) -> Bool {
  opaque

  may_count(question, variant)
    and question.variants[variant].answers.last() is some(latest)
    and shows(align(question.reference, latest.spelling), origin, heard)
}

spec fn first_attests(question: Question, variant: Int, origin: Origin, heard: Str) -> Bool {
  attests(question, variant, origin, heard)
    and every earlier in 0..variant { not attests(question, earlier, origin, heard) }
}

// Whether an alignment has this sound coming out this way.
spec fn shows(columns: [Column], origin: Origin, heard: Str) -> Bool {
  any column in columns {
    not column.is_break() and origin_of(column) == origin and sounds.name(column.heard) == heard
  }
}

spec fn has_no_repeats(ways: [Outcome]) -> Bool {
  every at, way in ways {
    way.words.size > 0
      and (every earlier in 0..at { ways[earlier].heard != way.heard })
      and every next in 1..way.words.size {
        way.words[next - 1].question < way.words[next].question
      }
  }
}

spec fn ends_by(ways: [Outcome], last: Int) -> Bool {
  every way in ways {
    every word in way.words { word.question <= last }
  }
}

pub fn collect(questions: [Question]) -> Correspondences {
  // No prompted answer and no different word is counted anywhere in the table.
  claim rests_on_fair_words(result.outcomes, questions)

  // A question is counted under each sound that any other variant of it shows, and under no other.
  // Its example is the first of those variants.
  claim every origin: Origin {
    every heard: Text {
      every word: VariantId {
        lists(result.outcomes, origin, heard, word)
          == (questions.get(word.question) is some(question)
            and first_attests(question, word.variant, origin, heard))
      }
    }
  }

  var outcomes = Map<Origin, List<Outcome>>()
  for at, question in questions {
    invariant rests_on_fair_words(outcomes, questions)
    invariant every _, ways in outcomes { has_no_repeats(ways) and ends_by(ways, at - 1) }
    invariant every origin: Origin {
      every heard: Text {
        every word: VariantId {
          lists(outcomes, origin, heard, word)
            == (word.question < at
              and first_attests(questions[word.question], word.variant, origin, heard))
        }
      }
    }

    add_variants(edit outcomes, question, at)
    prove every origin, ways in outcomes {
      every way in ways {
        every listed in way.words { lists(outcomes, origin, way.heard, listed) }
      }
    }
  }

  Correspondences { outcomes }
}

fn add_variants(edit outcomes: Map<Origin, List<Outcome>>, question: Question, index: Size) {
  proved require every _, ways in outcomes { has_no_repeats(ways) and ends_by(ways, index - 1) }

  claim every _, ways in outcomes { has_no_repeats(ways) and ends_by(ways, index) }
  claim every origin: Origin {
    every heard: Text {
      every word: VariantId {
        lists(outcomes, origin, heard, word)
          == (lists(old outcomes, origin, heard, word)
            or word.question == index and first_attests(question, word.variant, origin, heard))
      }
    }
  }

  for at in 0..question.variants.size {
    invariant every origin: Origin {
      every heard: Text {
        counts(outcomes, origin, heard, index)
          == any earlier in 0..at { attests(question, earlier, origin, heard) }
      }
    }

    invariant every origin: Origin {
      every heard: Text {
        every word: VariantId {
          lists(outcomes, origin, heard, word)
            == (lists(old outcomes, origin, heard, word)
              or word.question == index
                and word.variant < at
                and first_attests(question, word.variant, origin, heard))
        }
      }
    }

    add_variant(edit outcomes, question, VariantId { question: index, variant: at })
  }
}

fn add_variant(edit outcomes: Map<Origin, List<Outcome>>, question: Question, word: VariantId) {
  proved require every _, ways in outcomes { has_no_repeats(ways) and ends_by(ways, word.question) }

  claim every _, ways in outcomes { has_no_repeats(ways) and ends_by(ways, word.question) }
  claim every origin: Origin {
    every heard: Text {
      counts(outcomes, origin, heard, word.question)
        == (counts(old outcomes, origin, heard, word.question)
          or attests(question, word.variant, origin, heard))
    }
  }

  claim every origin: Origin {
    every heard: Text {
      every other: VariantId {
        lists(outcomes, origin, heard, other)
          == (lists(old outcomes, origin, heard, other)
            or other == word
              and attests(question, word.variant, origin, heard)
              and not counts(old outcomes, origin, heard, word.question))
      }
    }
  }

  answer = question.variants[word.variant].latest()
  if is_evidence(answer) {
    add_sounds(edit outcomes, align(question.reference, answer.spelling), word)
  }
}

fn add_sounds(edit outcomes: Map<Origin, List<Outcome>>, columns: [Column], word: VariantId) {
  proved require every _, ways in outcomes { has_no_repeats(ways) and ends_by(ways, word.question) }

  claim every _, ways in outcomes { has_no_repeats(ways) and ends_by(ways, word.question) }
  claim every origin: Origin {
    every heard: Text {
      counts(outcomes, origin, heard, word.question)
          == (counts(old outcomes, origin, heard, word.question) or shows(columns, origin, heard))
        and every other: VariantId {
          lists(outcomes, origin, heard, other)
            == (lists(old outcomes, origin, heard, other)
              or other == word
                and shows(columns, origin, heard)
                and not counts(old outcomes, origin, heard, word.question))
        }
    }
  }

  for at, column in columns {
    invariant every _, ways in outcomes { has_no_repeats(ways) and ends_by(ways, word.question) }
    invariant every origin: Origin {
      every heard: Text {
        counts(outcomes, origin, heard, word.question)
            == (counts(old outcomes, origin, heard, word.question)
              or shows(columns[..at], origin, heard))
          and every other: VariantId {
            lists(outcomes, origin, heard, other)
              == (lists(old outcomes, origin, heard, other)
                or other == word
                  and shows(columns[..at], origin, heard)
                  and not counts(old outcomes, origin, heard, word.question))
          }
      }
    }

    if column.is_break() { continue }
    add_word(edit outcomes.get_or_insert(origin_of(column), []), sounds.name(column.heard), word)
  }
}

// Questions come in order. One that shows the same thing twice, in one variant or in two, is still
// one word.
fn add_word(edit outcomes: List<Outcome>, heard: Str, word: VariantId) {
  proved require has_no_repeats(outcomes) and ends_by(outcomes, word.question)

  claim has_no_repeats(outcomes) and ends_by(outcomes, word.question)
  claim every sound: Text {
    has_question(outcomes, sound, word.question)
      == (has_question(old outcomes, sound, word.question) or sound == heard)
  }

  claim every sound: Text {
    every other: VariantId {
      has_word(outcomes, sound, other)
        == (has_word(old outcomes, sound, other)
          or sound == heard
            and other == word
            and not has_question(old outcomes, heard, word.question))
    }
  }

  at = outcomes.find_where(outcome => outcome.heard == heard)
    else return outcomes.push(Outcome { heard, words: [word] })

  if outcomes[at].words.last()?.question != word.question { outcomes[at].words.push(word) }
}

// The numbers are those in README.md, so that a slip in the code's constants breaks a proof.
spec fn prevails(outcome: Outcome, all: [Outcome]) -> Bool {
  outcome.words.size >= 3 and 3 * outcome.words.size >= 2 * all.sum(other => other.words.size)
}

// Returns the speaker's usual outcome, if there is one. Added sounds have none, since the words in
// which nothing was added aren't counted.
pub fn Correspondences.pattern(self, origin: Origin) -> read Outcome? {
  claim if result is some(usual) {
    origin is not :added
      and @outcomes.get(origin) is some(all)
      and all.has(usual)
      and prevails(usual, all)
  }

  // No pattern is missed, and a sound never has two.
  claim if origin is not :added and @outcomes.get(origin) is some(all) {
    every outcome in all {
      if prevails(outcome, all) { result == outcome }
    }
  }

  if origin is :added { return none }
  outcomes = try @outcomes.get(origin)
  total = outcomes.sum(outcome => outcome.words.size)
  outcomes.first_where(outcome => {
    outcome.words.size >= max(min_words, min_lead * (total - outcome.words.size))
  })
}

// A prompted answer is held against the patterns like any other, but a different word isn't.
pub fn Correspondences.departures(self, reference: [Symbol], answer: Answer) -> List<Departure> {
  // Each departure is from a pattern that the speaker has.
  claim every departure in result {
    @pattern(departure.origin) == departure.usual and departure.heard != departure.usual.heard
  }

  claim if answer.kinship is not :same_word { result.is_empty() }

  // It's about a sound that this answer has, at the column that it names.
  claim every departure in result {
    align(reference, answer.spelling).get(departure.column) is some(column)
      and departure.origin == origin_of(column)
      and departure.heard == sounds.name(column.heard)
  }

  // Every sound that breaks a pattern is found.
  claim if answer.kinship is :same_word {
    every at, column in align(reference, answer.spelling) {
      if @pattern(origin_of(column)) is some(usual) and usual.heard != sounds.name(column.heard) {
        any departure in result { departure.column == at }
      }
    }
  }

  // They're in the word's order, so none is there twice.
  claim every at in 1..result.size { result[at - 1].column < result[at].column }

  var found = List<Departure>()
  if answer.kinship is :different_word { return found }
  for at, column in align(reference, answer.spelling) {
    (origin, heard) = (origin_of(column), sounds.name(column.heard))
    if @pattern(origin) is some(usual) and usual.heard != heard {
      found.push(Departure { column: at, origin, heard, usual })
    }
  }

  found
}

// `unusual` is an answer that breaks a pattern, and that the speaker has confirmed.
pub type Verdict = no_departure | ask_again | unusual

// It's given one variant, so that no other variant's answers can confirm it.
pub fn Correspondences.verdict(self, reference: [Symbol], variant: Variant) -> Verdict {
  claim (result is :ask_again)
    == (not @departures(reference, variant.latest()).is_empty() and not variant.is_confirmed())
  claim (result is :unusual)
    == (not @departures(reference, variant.latest()).is_empty() and variant.is_confirmed())

  // An odd answer that was heard only once never passes as confirmed.
  claim if result is :unusual { variant.answers.size >= 2 }

  // Nobody is pressed about the sounds of a word that has nothing to do with the reference.
  claim if variant.answers.last()?.kinship == :different_word { result is :no_departure }

  if @departures(reference, variant.latest()).is_empty() { return :no_departure }
  if variant.is_confirmed() { :unusual } else { :ask_again }
}

pub fn Correspondences.verdicts(self, question: Question) -> List<Verdict> {
  question.variants.map(variant => @verdict(question.reference, variant))
}

// An outcome is `unsettled` while its sound has no pattern.
pub type Standing = pattern | exception | unsettled

pub data Row { origin: Origin, outcome: Outcome, standing: Standing }

// Returns the table as it's shown and exported: by sound, and with the commonest outcome first.
pub fn Correspondences.rows(self) -> List<Row> {
  // Each row is an outcome that was collected.
  claim every row in result {
    @outcomes.get(row.origin) is some(all) and all.has(row.outcome)
  }

  // Every outcome has a row, and there are no more rows than that.
  claim every origin, ways in @outcomes {
    every way in ways {
      any row in result { row.origin == origin and row.outcome == way }
    }
  }

  claim result.size == @outcomes.entry_list().sum(entry => entry.value.size)

  // A row stands as a pattern or an exception just where departures are judged by that pattern.
  claim every row in result {
    (row.standing is :unsettled) == (@pattern(row.origin) is none)
      and (row.standing is :pattern) == (@pattern(row.origin)?.heard == row.outcome.heard)
  }

  var rows = List<Row>()
  for origin, outcomes in @outcomes {
    usual = @pattern(origin)?.heard
    for outcome in outcomes {
      standing: Standing = if usual is none {
        :unsettled
      } else if usual == outcome.heard {
        :pattern
      } else {
        :exception
      }

      rows.push(Row { origin, outcome, standing })
    }
  }

  rows.sort_by(row => (row.origin.name(), row.origin.place(), -row.outcome.words.size))
  rows
}
