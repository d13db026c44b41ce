import ./field { read }
import ./samples { answer, asked, confirms, with_variants }
import ./symbols { Letter, Mark }

test "only the latest answer is amended or withdrawn" {
  var question = asked("huːs")
  question.apply(0, :add(answer("haus")))
  question.apply(0, :add(answer("hus")))
  question.apply(0, :amend(answer("huːs", :prompted)))
  expect question.answers_of(0) == [answer("haus"), answer("huːs", :prompted)]
  question.apply(0, :withdraw)
  expect question.answers_of(0) == [answer("haus")]
}

test "a variant comes with its first answer and goes with its last, and the others stay" {
  (first, second, third) = (answer("huːs"), answer("hyːs"), answer("hei"))
  var question = asked("huːs", [first])
  question.apply(1, :add(second))
  question.apply(2, :add(third))
  question.apply(1, :add(first))
  question.apply(0, :amend(second))
  expect question == with_variants("huːs", [[second], [second, first], [third]])
  question.apply(1, :withdraw)
  question.apply(0, :withdraw)
  expect question == with_variants("huːs", [[second], [third]])
}

test "an answer is confirmed by hearing it twice, with the same marks" {
  expect Variant { answers: [answer("hãus"), answer("hãus")] }.is_confirmed()
  expect Variant { answers: [answer("haus"), answer("hous"), answer("haus")] }.is_confirmed()
  expect not Variant { answers: [answer("hãus"), answer("haũs")] }.is_confirmed()
  expect not Variant { answers: [answer("haus"), answer("haus"), answer("hous")] }.is_confirmed()
  expect not Variant { answers: [answer("haus")] }.is_confirmed()
}

type Slip = space | stress | weak_stress | syllable_break | letter(Letter) | mark(Mark)

// Makes each slip at its place in the spelling, unless that has no letter for a mark.
fn with_slips(spelling: Spelling, slips: [(u8, Slip)]) -> Spelling {
  var typed = field.Field.new(spelling)
  for (place, slip) in slips {
    typed.move_to(place % (typed.symbols.size + 1))
    keys: Text = match slip {
      :space => " "
      :stress => "'"
      :weak_stress => "`"
      :syllable_break => "."
      :letter(letter) => letter.keys
      :mark(mark) => "{mark.key}"
    }

    typed.type_text(keys) catch :no_symbol(_) {}
  }

  typed.symbols
}

fn check_confirmation(spelling: Spelling, slips: [(u8, Slip)]) {
  first = Answer { spelling, elicitation: :volunteered, kinship: :same_word }
  second = Answer { ..first, spelling: with_slips(spelling, slips), elicitation: :prompted }
  expect Variant { answers: [first, second] }.is_confirmed() == confirms(first, second)
  expect Variant { answers: [second, first] }.is_confirmed() == confirms(first, second)
}

test "any one difference keeps an answer unconfirmed, but for stress or a space at an end" {
  spelling = read(each("d fáuʃt", " àː. "))
  slip = each([Slip.space, :syllable_break, :letter(:a)] + Mark.all.map(mark => Slip.mark(mark)))
  for place in 0..=spelling.size { check_confirmation(spelling, [(u8(place), slip)]) }
}

test "confirming matches the model after any slips" (spelling: Spelling, slips: List<(u8, Slip)>) {
  for count in 0..=min(slips.size, 4) { check_confirmation(spelling, slips[..count]) }
}

test "a spelling needs a letter" {
  expect Spelling.of(read("")) is none and Spelling.of(read(" .")) is none
}

test "mending a slip in the reference keeps every answer and ruling, and asks nothing" {
  var question = with_variants("lus", [
    [answer("lyːsli"), answer("luːs")],
    [answer("bibi", kinship: :different_word)],
    [answer("lyːs", :prompted)],
  ])

  question.apply(0, :remark("old"))
  correction = Correction { reference: read(each("lus", "luːs", "lúːz", "laus")) }
  expect question.next_spelling_in_doubt(correction) is none
  expect question.corrected(correction) == Question { ..question, reference: correction.reference }
}

test "a reference that stays as it is never needs a ruling" (question: Question) {
  set_time_limit(120s)
  correction = Correction { reference: question.reference }
  expect question.next_spelling_in_doubt(correction) is none
    and question.corrected(correction) == question
}

test "another reference word takes one ruling on each spelling that doesn't plainly match it" {
  (old_word, new_word, unclear) = (answer("xopf"), answer("houbt"), answer("hœiptli", :prompted))
  question = with_variants("kopf", [[old_word, new_word], [unclear], [old_word]])
  var correction = Correction { reference: read("houbət") }
  expect question.next_spelling_in_doubt(correction) == old_word.spelling
  correction.rulings.push(Ruling { spelling: old_word.spelling, kinship: :different_word })
  expect question.next_spelling_in_doubt(correction) == unclear.spelling
  correction.rulings.push(Ruling { spelling: unclear.spelling, kinship: :same_word })
  expect question.next_spelling_in_doubt(correction) is none

  other = answer("xopf", kinship: :different_word)
  expect question.corrected(correction).variants
    == with_variants("houbət", [[other, new_word], [unclear], [other]]).variants
}

test "a reference that's a form of the old one, but not the reverse, may be another word" {
  question = asked("hals", [answer("hæːlsli")])
  expect question.next_spelling_in_doubt(Correction { reference: read("haus") }) == read("hæːlsli")
}

test "a different word stays one, even if the corrected reference matches it" {
  question = asked("kopf", [answer("houbt", kinship: :different_word)])
  expect question.corrected(Correction { reference: read("houbət") }).variants == question.variants
}
