// Finds the u that an l has become, where the cheapest pairing has taken it for part of a vowel.
import ./pairing { Column }
import ./sounds
import ./symbols { Symbol }

// If this column has an l that has become u, and isn't yet paired with just that u, returns where
// the u is in the answer. README.md gives the rule.
pub fn find_u_for_l(columns: [Column], at: Size) -> Size? {
  if not is_l_without_consonant(columns[at]) { return none }

  start = start_of_vowels(columns[..at])
  end = end_of_vowels(columns, start, at)
  is_paired_already = end == at + 1 and columns[at].heard.size == 1
  if is_paired_already or not ends_in_u_for_l(columns[start..end], columns[start..at]) {
    return none
  }

  columns[..end].sum(column => column.heard.size) - 1
}

// The l doesn't come before a vowel, and the answer has no consonant for it.
fn is_l_without_consonant(column: Column) -> Bool {
  column.reference is some(sound)
    and sound.symbols[0].letter is :l
    and sound.ends_syllable()
    and column.heard.all(symbol => symbol.is_vowel())
}

// Returns where the reference's vowels that end these columns begin. What the speaker has added
// among them, or just before them, goes with them.
fn start_of_vowels(columns: [Column]) -> Size {
  other = columns.find_last_where(
    column => column.reference is some(sound) and sound.position is not :not_final
  ) else return 0
  other + 1
}

// Returns where the answer's side of the columns from `start` to the l ends. That's after the last
// of those sounds that was heard, and after any vowels that are added right behind it.
fn end_of_vowels(columns: [Column], start: Size, l_at: Size) -> Size {
  var end = l_at + 1
  while end > start and not is_heard_sound(columns[end - 1]) { end -= 1 }
  while end < columns.size and is_added_vowel(columns[end]) { end += 1 }
  end
}

fn is_heard_sound(column: Column) -> Bool {
  column.reference is not none and not column.heard.is_empty()
}

fn is_added_vowel(column: Column) -> Bool {
  column.reference is none and column.heard[0].is_vowel()
}

// The l follows a vowel of the reference, and what was heard ends in two or more vowels in a row.
// The last of those is a short u, and they aren't just the reference's own.
fn ends_in_u_for_l(heard_in: [Column], before_l: [Column]) -> Bool {
  own_vowels = before_l.filter_map(column => column.reference?.symbols)
  if own_vowels.is_empty() { return false }
  heard = heard_in.flat_map(column => column.heard)
  row = heard[(heard.find_last_where(symbol => not symbol.is_vowel()) else -1) + 1..]
  row.size >= 2 and is_short_u(row[row.size - 1]) and not are_own(row, own_vowels)
}

fn is_short_u(symbol: Symbol) -> Bool {
  symbol.letter is :u | :upsilon and not symbol.marks.any(mark => mark is :long | :half_long)
}

// A syllable break may part the reference's vowels, so the row may be only the later ones.
fn are_own(row: [Symbol], own_vowels: [List<Symbol>]) -> Bool {
  for first in 0..own_vowels.size {
    if sounds.name(own_vowels[first..].flat_map(vowel => vowel)) == sounds.name(row) { return true }
  }

  false
}
