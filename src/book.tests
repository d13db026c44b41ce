import ./field { read }
import ./samples { answer, asked, confirms }
import ./symbols { Letter, Mark }

test "only the latest answer is amended or withdrawn" {
  var question = asked("huːs")
  question.apply(:add(answer("haus")))
  question.apply(:add(answer("hus")))
  question.apply(:amend(answer("huːs", :prompted)))
  expect question.answers == [answer("haus"), answer("huːs", :prompted)]
  question.apply(:withdraw)
  expect question.answers == [answer("haus")]
}

test "an answer is confirmed by hearing it twice, with the same marks" {
  expect asked("huːs", [answer("hãus"), answer("hãus")]).is_confirmed()
  expect asked("huːs", [answer("haus"), answer("hous"), answer("haus")]).is_confirmed()
  expect not asked("huːs", [answer("hãus"), answer("haũs")]).is_confirmed()
  expect not asked("huːs", [answer("haus"), answer("haus"), answer("hous")]).is_confirmed()
  expect not asked("huːs", [answer("haus")]).is_confirmed() and not asked("huːs").is_confirmed()
}

type Slip = space | stress | weak_stress | syllable_break | letter(Letter) | mark(Mark)

// Makes each slip at its place in the spelling, unless that has no letter for a mark.
fn with_slips(spelling: Spelling, slips: [(u8, Slip)]) -> Spelling {
  var typed = field.Field.new(spelling)
  for (place, slip) in slips {
    typed.move_to(place % (typed.symbols.size + 1))
    keys: Text = match slip {
      :space => " "
      :stress => "'"
      :weak_stress => "`"
      :syllable_break => "."
      :letter(letter) => letter.keys
      :mark(mark) => "{mark.key}"
    }

    typed.type_text(keys) catch :no_symbol(_) {}
  }

  typed.symbols
}

fn check_confirmation(spelling: Spelling, slips: [(u8, Slip)]) {
  first = Answer { spelling, elicitation: :volunteered, kinship: :same_word }
  second = Answer { ..first, spelling: with_slips(spelling, slips), elicitation: :prompted }
  expect asked("a", [first, second]).is_confirmed() == confirms(first, second)
  expect asked("a", [second, first]).is_confirmed() == confirms(first, second)
}

test "any one difference keeps an answer unconfirmed, but for stress or a space at an end" {
  spelling = read(each("d fáuʃt", " àː. "))
  slip = each([Slip.space, :syllable_break, :letter(:a)] + Mark.all.map(mark => Slip.mark(mark)))
  for place in 0..=spelling.size { check_confirmation(spelling, [(u8(place), slip)]) }
}

test "confirming matches the model after any slips" (spelling: Spelling, slips: List<(u8, Slip)>) {
  for count in 0..=min(slips.size, 4) { check_confirmation(spelling, slips[..count]) }
}

test "a spelling needs a letter" {
  expect Spelling.of(read("")) is none and Spelling.of(read(" .")) is none
}
