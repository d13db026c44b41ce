// Lines an answer up with its reference word.
import ./sounds { Sound }
import ./symbols { Family, Symbol }

// A sound of the reference word, and what was heard for it. Nothing was heard if the speaker
// dropped it, and there's no reference for a sound or a break that the speaker added.
pub data Column { reference: Sound?, heard: List<Symbol> }

pub fn Column.is_break(self) -> Bool { @heard.any(symbol => symbol.is_boundary()) }

// The costs are ordered so that a sound is rather paired with any of its kind than dropped while
// another is added, and a vowel is never paired with an unrelated consonant.
table Likeness | cost: Int {
  same_letter  | 0
  same_family  | 2
  related      | 4
  same_kind    | 7
  unlike       | 9
}

const gap_cost = 4

// Spreading one word of the reference over two of the answer costs more than one well paired sound
// can save, and less than two. So an article isn't taken for part of its noun, though half of a
// compound is.
const split_cost = 3 * gap_cost

// These are the common changes from one family to another. Some go only one way: k becomes tʃ, but
// tʃ doesn't become k.
table can_become(from: Family, to: Family) -> Bool {
  :front_vowel or :back_vowel or :labial | :glide                                 => true
  :glide                                 | :front_vowel or :back_vowel or :labial => true
  :lateral                               | :back_vowel or :glide or :rhotic       => true
  :rhotic                                | :central_vowel or :lateral             => true
  :dental or :guttural                   | :sibilant                              => true
  :sibilant                              | :dental                                => true
  _                                      | _                                      => false
}

fn likeness(from: Symbol, to: Symbol) -> Likeness {
  if from.letter == to.letter { return :same_letter }
  if from.letter.family == to.letter.family { return :same_family }
  if from.is_vowel() and to.is_vowel() { return :related }
  if can_become(from.letter.family, to.letter.family) { return :related }
  if from.is_vowel() or to.is_vowel() { :unlike } else { :same_kind }
}

fn closest_cost(reference: [Symbol], heard: [Symbol]) -> Int {
  var closest = Likeness.unlike.cost
  for a in reference {
    for b in heard { closest = min(closest, likeness(a, b).cost) }
  }

  closest
}

// Two sounds are as close as their closest symbols, and each symbol that only one has costs 1 more.
fn pair_cost(reference: [Symbol], heard: [Symbol]) -> Int {
  closest_cost(reference, heard) + (reference.size - heard.size).abs()
}

// The first column of the best way to align what's left of the two words, and that way's cost.
data Move { cost: Int, takes_sound: Bool, heard_size: Size }

// Returns the best move for each number of sounds and of heard symbols that are already aligned. At
// a tie, a sound is paired as early and dropped as late as it can be, since it's the ends of words
// that wear away.
fn best_moves(reference: [Sound], answer: [Symbol]) -> List<List<Move>> {
  done = Move { cost: 0, takes_sound: false, heard_size: 0 }
  var moves = List.filled(reference.size + 1, List.filled(answer.size + 1, done))
  for i in reverse 0..=reference.size {
    for j in reverse 0..=answer.size {
      var choices = List<Move>()
      if i < reference.size {
        for heard_size in 1..=longest_sound(answer[j..], reference[i].symbols.size + 2) {
          cost = pair_cost(reference[i].symbols, answer[j..j + heard_size])
          rest = moves[i + 1][j + heard_size]
          choices.push(Move { cost: cost + rest.cost, takes_sound: true, heard_size })
        }
      }

      if j < answer.size {
        splits_word =
          answer[j].letter is :word_break and i > 0 and reference[i - 1].position is not :final
        choices.push(Move {
          cost: gap_cost + (if splits_word { split_cost } else { 0 }) + moves[i][j + 1].cost,
          takes_sound: false,
          heard_size: 1,
        })
      }

      if i < reference.size {
        choices.push(Move {
          cost: gap_cost + moves[i + 1][j].cost,
          takes_sound: true,
          heard_size: 0,
        })
      }

      if choices.min_by(move => move.cost) is some(best) { moves[i][j] = best }
    }
  }

  moves
}

// Returns how many of the first symbols could be one sound, up to `limit`.
fn longest_sound(heard: [Symbol], limit: Int) -> Size {
  if heard.is_empty() or heard[0].is_boundary() { return 0 }
  var size = 1
  while size < min(heard.size, limit) and sounds.can_join(heard[size - 1], heard[size]) {
    size += 1
  }

  size
}

pub fn align(reference_word: [Symbol], answer: [Symbol]) -> List<Column> {
  // The columns show the whole answer as it was typed, and every sound of the reference, in order.
  claim identical(result.flat_map(column => column.heard), answer)
  claim result.filter_map(column => column.reference) == sounds.split(reference_word)

  start = article_size(reference_word, answer)
  answer[..start].map(symbol => Column { reference: none, heard: [symbol] })
    + pair_sounds(sounds.split(reference_word), answer[start..])
}

const articles: List<Text> =
  "d t s ts ds də de di dər dr ə e a əs es as ən en".words().map(word => "{word}")

spec fn is_one_word(symbols: [Symbol]) -> Bool {
  (every symbol in symbols { symbol.letter is not :word_break })
    and any symbol in symbols { not symbol.is_boundary() }
}

// An article's sounds are all added, and the one word after it is paired as it would be alone.
pub proof fn article_changes_no_pairing(reference: [Symbol], answer: [Symbol], space: Size) {
  require 0 < space < answer.size and answer[space].letter is :word_break
  require every at in 0..space { not answer[at].is_boundary() }
  require articles.has(sounds.name(answer[..space]))
  require is_one_word(reference) and is_one_word(answer[space + 1..])

  claim if align(reference, answer) returns whole
      and align(reference, answer[space + 1..]) returns alone {
    identical(
      whole,
      answer[..space + 1].map(symbol => Column { reference: none, heard: [symbol] }) + alone,
    )
  }
}

// Returns how many of the answer's first symbols are an article and the breaks around it, which is
// 0 if it has no article.
fn article_size(reference: [Symbol], answer: [Symbol]) -> Size {
  if word_count(answer) <= word_count(reference) { return 0 }
  var start = 0
  while start < answer.size and answer[start].is_boundary() { start += 1 }
  var end = start
  while end < answer.size and answer[end].letter is not :word_break { end += 1 }
  if not articles.has(sounds.name(answer[start..end])) { return 0 }
  while end < answer.size and answer[end].letter is :word_break { end += 1 }
  end
}

spec fn has_second_word(symbols: [Symbol]) -> Bool {
  any space in 1..symbols.size {
    symbols[space].letter is :word_break
      and not symbols[0].is_boundary()
      and any later in space..symbols.size { not symbols[later].is_boundary() }
  }
}

// A word has a letter, so stray breaks make none.
fn word_count(symbols: [Symbol]) -> Int {
  claim if is_one_word(symbols) { result == 1 }
  claim if has_second_word(symbols) { result >= 2 }

  var count = 0, is_in_word = false
  for at, symbol in symbols {
    invariant count >= 0
      and (count >= 1) == any earlier in 0..at { not symbols[earlier].is_boundary() }
    invariant if is_in_word { count >= 1 }

    invariant every space in 1..at {
      if symbols[space].letter is :word_break and not symbols[0].is_boundary() {
        count >= 2 or not is_in_word and every later in space..at { symbols[later].is_boundary() }
      }
    }

    if symbol.letter is :word_break {
      is_in_word = false
    } else if not symbol.is_boundary() and not is_in_word {
      count += 1
      is_in_word = true
    }
  }

  count
}

// The costs decide, except that an l gets the u that it has become.
fn pair_sounds(reference: [Sound], answer: [Symbol]) -> List<Column> {
  claim identical(result.flat_map(column => column.heard), answer)
  claim result.filter_map(column => column.reference) == reference

  columns = best_columns(reference, answer, 0, 0)
  for at in reverse 0..columns.size {
    j = find_u_for_l(columns, at) else continue
    i = columns[..at].count(column => column.reference is not none)
    return pair_sounds(reference[..i], answer[..j])
      + [Column { reference: reference[i], heard: answer[j..j + 1] }]
      + best_columns(reference, answer, i + 1, j + 1)
  }

  columns
}

// Returns the cheapest way to align what's left of the two words.
fn best_columns(
  reference: [Sound],
  answer: [Symbol],
  sounds_done: Size,
  heard_done: Size,
) -> List<Column> {
  require sounds_done <= reference.size and heard_done <= answer.size

  claim identical(result.flat_map(column => column.heard), answer[heard_done..])
  claim result.filter_map(column => column.reference) == reference[sounds_done..]

  moves = best_moves(reference, answer)
  var columns = List<Column>(), i = sounds_done, j = heard_done
  while i < reference.size or j < answer.size {
    invariant identical(columns.flat_map(column => column.heard), answer[heard_done..j])
    invariant columns.filter_map(column => column.reference) == reference[sounds_done..i]

    move = moves[i][j]
    sound = if move.takes_sound { some(reference[i]) } else { none }
    columns.push(Column { reference: sound, heard: answer[j..j + move.heard_size] })
    if move.takes_sound { i += 1 }
    j += move.heard_size
  }

  columns
}

// If this column has an l that has become a u which isn't all that's paired with it, returns where
// that u is in the answer. It ends two or more vowels in a row that aren't the reference's own.
fn find_u_for_l(columns: [Column], at: Size) -> Size? {
  sound = try columns[at].reference
  if sound.symbols[0].letter is not :l
      or not sound.ends_syllable()
      or columns[at].heard.any(symbol => not symbol.is_vowel()) {
    return none
  }

  // These are the reference's vowels just before the l.
  var start = at
  while start > 0 and columns[start - 1].reference?.position is none | some(:not_final) {
    start -= 1
  }

  own = columns[start..at].filter_map(column => column.reference?.symbols)
  if own.is_empty() { return none }

  // The row ends with what's heard for those or for the l, or with the vowels added after that.
  var end = at + 1
  while end > start and (columns[end - 1].reference is none or columns[end - 1].heard.is_empty()) {
    end -= 1
  }

  while end < columns.size and columns[end].reference is none and columns[end].heard[0].is_vowel() {
    end += 1
  }

  if end == at + 1 and columns[at].heard.size == 1 { return none }

  heard = columns[start..end].flat_map(column => column.heard)
  row = heard[(heard.find_last_where(symbol => not symbol.is_vowel()) else -1) + 1..]
  if row.size < 2 or not is_short_u(row[row.size - 1]) { return none }
  for first in 0..own.size {
    if sounds.name(own[first..].flat_map(vowel => vowel)) == sounds.name(row) { return none }
  }

  columns[..end].sum(column => column.heard.size) - 1
}

fn is_short_u(symbol: Symbol) -> Bool {
  symbol.letter is :u | :upsilon and not symbol.marks.any(mark => mark is :long | :half_long)
}
