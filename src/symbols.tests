test "no two letters or marks share their keys or their glyph" {
  keys = Letter.all.map(letter => "{letter.keys}") + Mark.all.map(mark => "{mark.key}")
  glyphs = Letter.all.map(letter => letter.glyph) + Mark.all.map(mark => mark.glyph)
  expect Set.of(keys).size == keys.size and Set.of(glyphs).size == glyphs.size
  expect keys.all(sequence => sequence.is_ascii() and sequence.size <= 3)
}

test "a key continues a letter's sequence" {
  expect Letter.s.followed_by('=') == :esh
  expect Letter.slashed_o.followed_by('<') == :oe
  expect Letter.s.followed_by('h') is none
}

test "marks are written the same way whichever came first" {
  one = Symbol { letter: :open_e, marks: Set.of([Mark.long, Mark.stress, Mark.nasal]) }
  other = Symbol { letter: :open_e, marks: Set.of([Mark.nasal, Mark.long, Mark.stress]) }
  expect one == other
  expect spelled([one, other]) == "ɛ\u{303}\u{301}ː".repeat(2)
}

test "a letter and its mark are one character where Unicode has one" {
  expect spelled([Symbol { letter: :a, marks: Set.of([Mark.umlaut]) }]) == "\u{e4}"
}
