// A remark on a variant, such as "old" or "rare". It's ordinary text, and not a phonetic spelling.
import unicode

const max_characters = 200

pub type Remark = Text
  where is_one_line(it) and fits(it), "must be one line of up to 200 characters"

fn is_one_line(text: Str) -> Bool { not text.chars.any(char => char.is_unsafe_to_print()) }

// A letter and its accents are one character, however they're encoded.
fn fits(text: Str) -> Bool { unicode.grapheme_count(text) <= max_characters }

pub table BadRemark | message: Str {
  not_one_line      | "A remark is one line of ordinary text."
  too_long          | "A remark can't have more than 200 characters."
}

// The field in which a remark is typed. Its cursor counts bytes, and moves by whole characters.
pub type RemarkField { pub readonly text: Remark, pub readonly cursor: Size }
  where cursor <= text.size

// The cursor starts at the end.
pub fn RemarkField.new(take text: Remark) -> RemarkField { RemarkField { cursor: text.size, text } }

pub fn RemarkField.type_text(edit self, typed: Str) {
  // It goes in at the cursor just as it is, or not at all.
  claim if fails {
    identical(self, old self)
  } else {
    @text == "{(old @text)[..old @cursor]}{typed}{(old @text)[old @cursor..]}"
  }

  if not is_one_line(typed) { fail BadRemark.not_one_line }
  @replace(@cursor, @cursor, typed)
}

pub fn RemarkField.erase_before(edit self) { @replace(@previous(), @cursor, "") }

pub fn RemarkField.erase_after(edit self) { @replace(@cursor, @next(), "") }

pub fn RemarkField.move_left(edit self) { @cursor = @previous() }

pub fn RemarkField.move_right(edit self) { @cursor = @next() }

pub fn RemarkField.move_to_start(edit self) { @cursor = 0 }

pub fn RemarkField.move_to_end(edit self) { @cursor = @text.size }

fn RemarkField.previous(self) -> Size {
  if @cursor == 0 { 0 } else { unicode.grapheme_start(@text, @cursor - 1) }
}

fn RemarkField.next(self) -> Size { @cursor + unicode.first_graphemes(@text[@cursor..], 1).size }

fn RemarkField.replace(edit self, from: Size, to: Size, typed: Str) {
  text = Remark.of("{@text[..from]}{typed}{@text[to..]}") else fail BadRemark.too_long
  self = RemarkField { text, cursor: from + typed.size }
}
