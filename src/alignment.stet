// Lines an answer up with its reference word. The cheapest pairing decides, apart from an article,
// which is set aside first, and an l that has become u.
import ./articles { article_size, is_article, is_one_word }
import ./pairing { Column, best_columns }
import ./sounds { Sound }
import ./symbols { Symbol }

pub fn align(reference_word: [Symbol], answer: [Symbol]) -> List<Column> {
  // The columns show the whole answer as it was typed, and every sound of the reference, in order.
  claim identical(result.flat_map(column => column.heard), answer)
  claim result.filter_map(column => column.reference) == sounds.split(reference_word)

  start = article_size(reference_word, answer)
  answer[..start].map(symbol => Column { reference: none, heard: [symbol] })
    + pair_sounds(sounds.split(reference_word), answer[start..])
}

// An article's sounds are all added, and the one word after it is paired as it would be alone.
pub proof fn article_changes_no_pairing(reference: [Symbol], answer: [Symbol], space: Size) {
  require 0 < space < answer.size and answer[space].letter is :word_break
  require every at in 0..space { not answer[at].is_boundary() }
  require is_article(answer[..space])
  require is_one_word(reference) and is_one_word(answer[space + 1..])

  claim if align(reference, answer) returns whole
      and align(reference, answer[space + 1..]) returns alone {
    identical(
      whole,
      answer[..space + 1].map(symbol => Column { reference: none, heard: [symbol] }) + alone,
    )
  }
}

// The costs decide, except that an l gets the u that it has become.
fn pair_sounds(reference: [Sound], answer: [Symbol]) -> List<Column> {
  claim identical(result.flat_map(column => column.heard), answer)
  claim result.filter_map(column => column.reference) == reference

  columns = best_columns(reference, answer, 0, 0)
  for at in reverse 0..columns.size {
    j = find_u_for_l(columns, at) else continue
    i = columns[..at].count(column => column.reference is not none)
    return pair_sounds(reference[..i], answer[..j])
      + [Column { reference: reference[i], heard: answer[j..j + 1] }]
      + best_columns(reference, answer, i + 1, j + 1)
  }

  columns
}

// If this column has an l that has become a u which isn't all that's paired with it, returns where
// that u is in the answer. It ends two or more vowels in a row that aren't the reference's own.
fn find_u_for_l(columns: [Column], at: Size) -> Size? {
  sound = try columns[at].reference
  if sound.symbols[0].letter is not :l
      or not sound.ends_syllable()
      or columns[at].heard.any(symbol => not symbol.is_vowel()) {
    return none
  }

  // These are the reference's vowels just before the l.
  var start = at
  while start > 0 and columns[start - 1].reference?.position is none | some(:not_final) {
    start -= 1
  }

  own = columns[start..at].filter_map(column => column.reference?.symbols)
  if own.is_empty() { return none }

  // The row ends with what's heard for those or for the l, or with the vowels added after that.
  var end = at + 1
  while end > start and (columns[end - 1].reference is none or columns[end - 1].heard.is_empty()) {
    end -= 1
  }

  while end < columns.size and columns[end].reference is none and columns[end].heard[0].is_vowel() {
    end += 1
  }

  if end == at + 1 and columns[at].heard.size == 1 { return none }

  heard = columns[start..end].flat_map(column => column.heard)
  row = heard[(heard.find_last_where(symbol => not symbol.is_vowel()) else -1) + 1..]
  if row.size < 2 or not is_short_u(row[row.size - 1]) { return none }
  for first in 0..own.size {
    if sounds.name(own[first..].flat_map(vowel => vowel)) == sounds.name(row) { return none }
  }

  columns[..end].sum(column => column.heard.size) - 1
}

fn is_short_u(symbol: Symbol) -> Bool {
  symbol.letter is :u | :upsilon and not symbol.marks.any(mark => mark is :long | :half_long)
}
