// Finds the cheapest way to pair the sounds of a reference word with what was heard.
import ./sounds { Sound }
import ./symbols { Family, Symbol }

// A sound of the reference word, and what was heard for it. Nothing was heard if the speaker
// dropped it, and there's no reference for a sound or a break that the speaker added.
pub data Column { reference: Sound?, heard: List<Symbol> }

pub fn Column.is_break(self) -> Bool { @heard.any(symbol => symbol.is_boundary()) }

// The costs are ordered so that a sound is rather paired with any of its kind than dropped while
// another is added, and a vowel is never paired with an unrelated consonant.
table Likeness | cost: Int {
  same_letter  | 0
  same_family  | 2
  related      | 4
  same_kind    | 7
  unlike       | 9
}

const gap_cost = 4

// Spreading one word of the reference over two of the answer costs more than one well paired sound
// can save, and less than two. So a small word beside the answer isn't taken for part of it, though
// half of a compound is.
const split_cost = 3 * gap_cost

// A sound may be heard as up to this many symbols more than it has, as when one vowel becomes a
// triphthong. An extra symbol costs less than an added sound, so with no limit, one vowel would
// take in a row of any length.
const max_extra_symbols = 2

// These are the common changes from one family to another. Some go only one way: k becomes tʃ, but
// tʃ doesn't become k.
table can_become(from: Family, to: Family) -> Bool {
  :front_vowel or :back_vowel or :labial | :glide                                 => true
  :glide                                 | :front_vowel or :back_vowel or :labial => true
  :lateral                               | :back_vowel or :glide or :rhotic       => true
  :rhotic                                | :central_vowel or :lateral             => true
  :dental or :guttural                   | :sibilant                              => true
  :sibilant                              | :dental                                => true
  _                                      | _                                      => false
}

fn likeness(from: Symbol, to: Symbol) -> Likeness {
  if from.letter == to.letter { return :same_letter }
  if from.letter.family == to.letter.family { return :same_family }
  if from.is_vowel() and to.is_vowel() { return :related }
  if can_become(from.letter.family, to.letter.family) { return :related }
  if from.is_vowel() or to.is_vowel() { :unlike } else { :same_kind }
}

fn closest_cost(reference: [Symbol], heard: [Symbol]) -> Int {
  var closest = Likeness.unlike.cost
  for a in reference {
    for b in heard { closest = min(closest, likeness(a, b).cost) }
  }

  closest
}

// Two sounds are as close as their closest symbols, and each symbol that only one has costs 1 more.
fn pair_cost(reference: [Symbol], heard: [Symbol]) -> Int {
  closest_cost(reference, heard) + (reference.size - heard.size).abs()
}

// The first column of the best way to align what's left of the two words, and that way's cost.
data Move { cost: Int, takes_sound: Bool, heard_size: Size }

// Returns the best move for each number of sounds and of heard symbols that are already aligned. At
// a tie, a sound is paired as early and dropped as late as it can be, since it's the ends of words
// that wear away.
fn best_moves(reference: [Sound], answer: [Symbol]) -> List<List<Move>> {
  done = Move { cost: 0, takes_sound: false, heard_size: 0 }
  var moves = List.filled(reference.size + 1, List.filled(answer.size + 1, done))
  for i in reverse 0..=reference.size {
    for j in reverse 0..=answer.size {
      var choices = List<Move>()
      if i < reference.size {
        for heard_size in 1..=longest_sound(
          answer[j..],
          reference[i].symbols.size + max_extra_symbols,
        ) {
          cost = pair_cost(reference[i].symbols, answer[j..j + heard_size])
          rest = moves[i + 1][j + heard_size]
          choices.push(Move { cost: cost + rest.cost, takes_sound: true, heard_size })
        }
      }

      if j < answer.size {
        splits_word =
          answer[j].letter is :word_break and i > 0 and reference[i - 1].position is not :final
        choices.push(Move {
          cost: gap_cost + (if splits_word { split_cost } else { 0 }) + moves[i][j + 1].cost,
          takes_sound: false,
          heard_size: 1,
        })
      }

      if i < reference.size {
        choices.push(Move {
          cost: gap_cost + moves[i + 1][j].cost,
          takes_sound: true,
          heard_size: 0,
        })
      }

      if choices.min_by(move => move.cost) is some(best) { moves[i][j] = best }
    }
  }

  moves
}

// Returns how many of the first symbols could be one sound, up to `limit`.
fn longest_sound(heard: [Symbol], limit: Int) -> Size {
  if heard.is_empty() or heard[0].is_boundary() { return 0 }
  var size = 1
  while size < min(heard.size, limit) and sounds.can_join(heard[size - 1], heard[size]) {
    size += 1
  }

  size
}

// Returns the cheapest way to align what's left of the two words.
pub fn best_columns(
  reference: [Sound],
  answer: [Symbol],
  sounds_done: Size,
  heard_done: Size,
) -> List<Column> {
  require sounds_done <= reference.size and heard_done <= answer.size

  claim identical(result.flat_map(column => column.heard), answer[heard_done..])
  claim result.filter_map(column => column.reference) == reference[sounds_done..]

  moves = best_moves(reference, answer)
  var columns = List<Column>(), i = sounds_done, j = heard_done
  while i < reference.size or j < answer.size {
    invariant identical(columns.flat_map(column => column.heard), answer[heard_done..j])
    invariant columns.filter_map(column => column.reference) == reference[sounds_done..i]

    move = moves[i][j]
    sound = if move.takes_sound { some(reference[i]) } else { none }
    columns.push(Column { reference: sound, heard: answer[j..j + move.heard_size] })
    if move.takes_sound { i += 1 }
    j += move.heard_size
  }

  columns
}
