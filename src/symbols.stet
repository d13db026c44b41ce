// The phonetic alphabet: its letters, their accent marks, and the keys that type them.
import unicode

// Letters of one family are made in much the same way, so one often stands for another.
pub type Family =
  | front_vowel
  | central_vowel
  | back_vowel
  | labial
  | dental
  | sibilant
  | guttural
  | nasal
  | lateral
  | rhotic
  | glide
  | boundary

// A sequence of several keys is another letter's sequence and then one of = < >. So every key shows
// at once, and no sequence can be mistaken for two letters.
pub table Letter  | glyph: Char | keys: Str | family: Family {
  a               | 'a'         | "a"       | :central_vowel
  script_a        | 'ɑ'         | "a="      | :central_vowel
  ash             | 'æ'         | "a<"      | :front_vowel
  turned_a        | 'ɐ'         | "a>"      | :central_vowel
  b               | 'b'         | "b"       | :labial
  beta            | 'β'         | "b="      | :labial
  c               | 'c'         | "c"       | :guttural
  c_cedilla       | 'ç'         | "c="      | :guttural
  d               | 'd'         | "d"       | :dental
  eth             | 'ð'         | "d="      | :dental
  e               | 'e'         | "e"       | :front_vowel
  schwa           | 'ə'         | "e="      | :central_vowel
  open_e          | 'ɛ'         | "e<"      | :front_vowel
  f               | 'f'         | "f"       | :labial
  g               | 'g'         | "g"       | :guttural
  gamma           | 'ɣ'         | "g="      | :guttural
  h               | 'h'         | "h"       | :guttural
  turned_h        | 'ɥ'         | "h="      | :glide
  i               | 'i'         | "i"       | :front_vowel
  capital_i       | 'ɪ'         | "i="      | :front_vowel
  barred_i        | 'ɨ'         | "i>"      | :central_vowel
  j               | 'j'         | "j"       | :glide
  barred_j        | 'ɟ'         | "j="      | :guttural
  k               | 'k'         | "k"       | :guttural
  l               | 'l'         | "l"       | :lateral
  dark_l          | 'ɫ'         | "l="      | :lateral
  turned_y        | 'ʎ'         | "l<"      | :lateral
  m               | 'm'         | "m"       | :nasal
  n               | 'n'         | "n"       | :nasal
  palatal_n       | 'ɲ'         | "n="      | :nasal
  eng             | 'ŋ'         | "n>"      | :nasal
  o               | 'o'         | "o"       | :back_vowel
  turned_script_a | 'ɒ'         | "o="      | :back_vowel
  open_o          | 'ɔ'         | "o<"      | :back_vowel
  slashed_o       | 'ø'         | "o>"      | :front_vowel
  oe              | 'œ'         | "o><"     | :front_vowel
  p               | 'p'         | "p"       | :labial
  q               | 'q'         | "q"       | :guttural
  r               | 'r'         | "r"       | :rhotic
  capital_r       | 'ʀ'         | "r="      | :rhotic
  inverted_r      | 'ʁ'         | "r<"      | :rhotic
  tapped_r        | 'ɾ'         | "r>"      | :rhotic
  s               | 's'         | "s"       | :sibilant
  esh             | 'ʃ'         | "s="      | :sibilant
  t               | 't'         | "t"       | :dental
  theta           | 'θ'         | "t="      | :dental
  u               | 'u'         | "u"       | :back_vowel
  upsilon         | 'ʊ'         | "u="      | :back_vowel
  barred_u        | 'ʉ'         | "u>"      | :central_vowel
  v               | 'v'         | "v"       | :labial
  hooked_v        | 'ʋ'         | "v="      | :glide
  w               | 'w'         | "w"       | :glide
  x               | 'x'         | "x"       | :guttural
  chi             | 'χ'         | "x="      | :guttural
  y               | 'y'         | "y"       | :front_vowel
  capital_y       | 'ʏ'         | "y="      | :front_vowel
  z               | 'z'         | "z"       | :sibilant
  ezh             | 'ʒ'         | "z="      | :sibilant
  glottal_stop    | 'ʔ'         | "?"       | :guttural
  syllable_break  | '.'         | "."       | :boundary
  word_break      | ' '         | " "       | :boundary
}

// Marks are written in this order: below the letter, then above it, and then beside it.
pub table Mark | glyph: Char | key: Char | meaning: Str {
  open         | '\u{328}'   | ','       | "open"
  close        | '\u{323}'   | '!'       | "close"
  voiceless    | '\u{325}'   | '*'       | "voiceless"
  syllabic     | '\u{329}'   | '|'       | "syllabic"
  non_syllabic | '\u{32f}'   | '('       | "non-syllabic"
  umlaut       | '\u{308}'   | '"'       | "umlaut"
  macron       | '\u{304}'   | '_'       | "macron"
  nasal        | '\u{303}'   | '~'       | "nasal"
  stress       | '\u{301}'   | '\''      | "stress"
  weak_stress  | '\u{300}'   | '`'       | "weak stress"
  aspirated    | 'ʰ'         | '^'       | "aspirated"
  long         | 'ː'         | ':'       | "long"
  half_long    | 'ˑ'         | ';'       | "half long"
}

// A mark exists only as a part of its symbol, so nothing can come between the two.
pub data Symbol { letter: Letter, marks: Set<Mark> = Set() }
  where marks.is_empty() or letter.family is not :boundary, "a break can't have a mark"

pub fn Family.is_vowel(self) -> Bool { self is :front_vowel | :central_vowel | :back_vowel }

pub fn Symbol.is_vowel(self) -> Bool { @letter.family.is_vowel() }

pub fn Symbol.is_boundary(self) -> Bool { @letter.family is :boundary }

// Returns the letter that this one turns into when `key` continues its sequence.
pub fn Letter.followed_by(self, key: Char) -> Letter? {
  keys = "{@keys}{key}"
  Letter.all.first_where(letter => letter.keys == keys)
}

pub fn without_stress(symbols: [Symbol]) -> List<Symbol> {
  // Every letter stays, with every other mark.
  claim result.size == symbols.size
  claim every at, was in symbols {
    result[at].letter == was.letter and every mark: Mark {
      result[at].marks.has(mark)
        == (was.marks.has(mark) and mark != :stress and mark != :weak_stress)
    }
  }

  var unstressed = copy symbols
  for edit symbol in unstressed {
    symbol.marks.retain(mark => mark is not :stress | :weak_stress)
  }

  unstressed
}

pub fn without_outer_spaces(symbols: [Symbol]) -> [Symbol] {
  // It's one unbroken part of the spelling, with nothing but spaces around it, and none at its
  // ends.
  claim any from in 0..=symbols.size - result.size {
    result == symbols[from..from + result.size] and every at, symbol in symbols {
      from <= at < from + result.size or symbol.letter is :word_break
    }
  }

  claim result.first()?.letter != :word_break and result.last()?.letter != :word_break

  var start = 0, end = symbols.size
  while start < end and symbols[start].letter is :word_break { start += 1 }
  while start < end and symbols[end - 1].letter is :word_break { end -= 1 }
  symbols[start..end]
}

// Returns the symbols as Unicode text, in its composed form (NFC).
pub fn spelled(symbols: [Symbol]) -> Text {
  var text = ""
  for symbol in symbols {
    text.push_char(symbol.letter.glyph)
    for mark in Mark.all {
      if symbol.marks.has(mark) { text.push_char(mark.glyph) }
    }
  }

  unicode.nfc(text)
}
