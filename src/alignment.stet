// Lines an answer up with its reference word. The cheapest pairing decides, apart from an article,
// which is set aside first, and an l that has become u.
import ./articles { article_names, article_size, is_one_word }
import ./pairing { Column, best_columns }
import ./sounds { Sound }
import ./symbols { Symbol }
import ./vocalized_l { find_u_for_l }

pub fn align(reference_word: [Symbol], answer: [Symbol]) -> List<Column> {
  // The columns show the whole answer as it was typed, and every sound of the reference, in order.
  claim identical(result.flat_map(column => column.heard), answer)
  claim result.filter_map(column => column.reference) == sounds.split(reference_word)

  start = article_size(reference_word, answer)
  answer[..start].map(symbol => Column { reference: none, heard: [symbol] })
    + pair_sounds(sounds.split(reference_word), answer[start..])
}

// An article's sounds are all added, and the one word after it is paired as it would be alone.
pub proof fn article_changes_no_pairing(reference: [Symbol], answer: [Symbol], space: Size) {
  require 0 < space < answer.size and answer[space].letter is :word_break
  require every at in 0..space { not answer[at].is_boundary() }
  require article_names.has(sounds.name(answer[..space]))
  require is_one_word(reference) and is_one_word(answer[space + 1..])

  claim if align(reference, answer) returns whole
      and align(reference, answer[space + 1..]) returns alone {
    identical(
      whole,
      answer[..space + 1].map(symbol => Column { reference: none, heard: [symbol] }) + alone,
    )
  }
}

// The costs decide, except that an l gets the u that it has become. That pair is then fixed, and
// each side of it is aligned again, since the sounds there may pair differently without the u. The
// search goes backward so that it finds the last such l. The costs alone then do for the end of the
// word, and any other such l is in the start, which is paired in the same way.
fn pair_sounds(reference: [Sound], answer: [Symbol]) -> List<Column> {
  claim identical(result.flat_map(column => column.heard), answer)
  claim result.filter_map(column => column.reference) == reference

  columns = best_columns(reference, answer, 0, 0)
  for at in reverse 0..columns.size {
    u_at = find_u_for_l(columns, at) else continue
    l_at = columns[..at].count(column => column.reference is not none)
    return pair_sounds(reference[..l_at], answer[..u_at])
      + [Column { reference: reference[l_at], heard: answer[u_at..u_at + 1] }]
      + best_columns(reference, answer, l_at + 1, u_at + 1)
  }

  columns
}
