import ./field { read }

fn names(word: Str) -> Text {
  split(read(word)).map(sound => name(sound.symbols)).join(" ")
}

fn positions(word: Str) -> List<Position> { split(read(word)).map(sound => sound.position) }

test "diphthongs, affricates and doubled consonants are one sound each" {
  expect names("pfluok") == "pf l uo k"
  expect names("wassər") == "w a ss ə r"
  expect names("") == ""
}

test "a break keeps sounds apart, and isn't one itself" {
  expect names("sæː.ən  t s") == "s æː ə n t s"
}

test "stress doesn't make another sound, but other marks do" { expect names("húːsẽ") == "h uː s ẽ" }

test "each sound has a position in its own word" {
  expect positions("kalbə") == [:initial, :not_final, :before_consonant, :before_vowel, :final]
  expect positions("at ta.ta") == [:not_final, :final, :initial, :not_final, :before_vowel, :final]
}

test "what follows a word's first sound matters to its position only if that's an s" {
  consonants =
    Letter.all.filter(letter => not letter.family.is_vowel() and letter.family != :boundary)
  before = each("", "am ")
  mark: Text = each("", ":", "*", "^'")
  for first in consonants {
    start = "{before}{first.keys}{mark}"
    at = positions(before).size
    for next in consonants {
      is_apart = positions("{start}{next.keys}ra")[at] != positions("{start}a")[at]
      expect is_apart == (first is :s)
    }
  }
}
