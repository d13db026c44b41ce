// Finds the article that an answer starts with, so that it isn't paired in place of its noun.
import ./sounds
import ./symbols { Symbol }

pub const article_names: List<Text> =
  "d t s ts ds də de di dər dr ə e a əs es as ən en".words().map(word => "{word}")

pub spec fn is_one_word(symbols: [Symbol]) -> Bool {
  (every symbol in symbols { symbol.letter is not :word_break })
    and any symbol in symbols { not symbol.is_boundary() }
}

// Whether the answer is an article, a space at this index, and one word.
spec fn has_article_before_one_word(answer: [Symbol], space: Size) -> Bool {
  0 < space < answer.size
    and answer[space].letter is :word_break
    and (every at in 0..space { not answer[at].is_boundary() })
    and article_names.has(sounds.name(answer[..space]))
    and is_one_word(answer[space + 1..])
}

// Returns how many of the answer's first symbols are an article and the breaks around it, which is
// 0 if it has no article.
pub fn article_size(reference: [Symbol], answer: [Symbol]) -> Size {
  claim if is_one_word(reference) and is_one_word(answer) { result == 0 }
  claim every space in 1..answer.size {
    if is_one_word(reference) and has_article_before_one_word(answer, space) { result == space + 1 }
  }

  if word_count(answer) <= word_count(reference) { return 0 }
  var start = 0
  while start < answer.size and answer[start].is_boundary() { start += 1 }
  var end = start
  while end < answer.size and answer[end].letter is not :word_break { end += 1 }

  // If the answer is an article and one word, this first word is that article.
  prove if any space in 1..answer.size { has_article_before_one_word(answer, space) } {
    start == 0
      and has_article_before_one_word(answer, end)
      and identical(answer[start..end], answer[..end])
  }

  if not article_names.has(sounds.name(answer[start..end])) { return 0 }
  while end < answer.size and answer[end].letter is :word_break { end += 1 }
  end
}

spec fn has_second_word(symbols: [Symbol]) -> Bool {
  any space in 1..symbols.size {
    symbols[space].letter is :word_break
      and not symbols[0].is_boundary()
      and any later in space..symbols.size { not symbols[later].is_boundary() }
  }
}

// A word has a letter, so stray breaks make none.
fn word_count(symbols: [Symbol]) -> Int {
  claim if is_one_word(symbols) { result == 1 }
  claim if has_second_word(symbols) { result >= 2 }

  var count = 0, is_in_word = false
  for at, symbol in symbols {
    invariant count >= 0
      and (count >= 1) == any earlier in 0..at { not symbols[earlier].is_boundary() }
    invariant if is_in_word { count >= 1 }

    invariant every space in 1..at {
      if symbols[space].letter is :word_break and not symbols[0].is_boundary() {
        count >= 2 or not is_in_word and every later in space..at { symbols[later].is_boundary() }
      }
    }

    if symbol.letter is :word_break {
      is_in_word = false
    } else if not symbol.is_boundary() and not is_in_word {
      count += 1
      is_in_word = true
    }
  }

  count
}
