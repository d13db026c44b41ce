// A remark on a variant, such as "old" or "rare". It's ordinary text, and not a phonetic spelling.
import unicode

const max_characters = 200

pub type Remark = Text
  where is_one_line(it) and fits(it), "must be one line of up to 200 characters"

fn is_one_line(text: Str) -> Bool { not text.chars.any(char => char.is_unsafe_to_print()) }

// A letter and its accents are one character, however they're encoded.
fn fits(text: Str) -> Bool { unicode.grapheme_count(text) <= max_characters }
