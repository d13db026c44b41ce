// The field in which a spelling is typed. Its cursor moves by whole symbols.
import unicode
import ./symbols { Letter, Mark, Symbol }

const cedilla = '\u{327}'
const line_ends_and_tabs = ascii_set("\r\n\t")

pub type Field { pub readonly symbols: List<Symbol>, pub readonly cursor: Size }
  where cursor <= symbols.size

pub type BadKey = unknown(Char) | no_symbol(Char) | no_sequence(Char) | repeated(Char)

pub fn BadKey.message(self) -> Text {
  match self {
    :unknown(key) => "“{key}” isn't a phonetic key"
    :no_symbol(key) => "“{key}” needs a letter before it"
    :no_sequence(key) => "“{key}” makes no symbol after that letter"
    :repeated(key) => "“{key}” is already on that letter"
  }
}

// The cursor starts at the end.
pub fn Field.new(take symbols: List<Symbol> = []) -> Field {
  claim result.symbols == old symbols and result.cursor == result.symbols.size

  Field { cursor: symbols.size, symbols }
}

// Reads a spelling that's written in key sequences, in phonetic characters, or in both. Nobody
// watches it being typed, so a mark that's repeated is refused instead of being taken off.
pub fn read(text: Str) -> List<Symbol> {
  var field = Field.new()
  for key in unicode.nfd(text).chars {
    if field.symbol_to_modify() is some(symbol) and symbol.marks.any(mark => mark.key == key) {
      fail BadKey.repeated(key)
    }

    field.type_key(key)
  }

  field.symbols
}

// A position outside the field moves the cursor to the nearer end.
pub fn Field.move_to(edit self, position: Int) {
  claim @symbols == old @symbols
  claim if 0 <= position <= @symbols.size { @cursor == position }

  @cursor = position.clamp(0, @symbols.size)
}

pub fn Field.erase_before(edit self) {
  // A symbol goes with all of its marks, and leaves none to its neighbor.
  claim @symbols
    == if old @cursor == 0 {
      old @symbols
    } else {
      (old @symbols)[..old @cursor - 1] + (old @symbols)[old @cursor..]
    }

  claim @cursor == max(old @cursor - 1, 0)

  if @cursor == 0 { return }
  @cursor -= 1
  @symbols.remove(@cursor)
}

pub fn Field.erase_after(edit self) {
  claim @symbols
    == if old @cursor == old @symbols.size {
      old @symbols
    } else {
      (old @symbols)[..old @cursor] + (old @symbols)[old @cursor + 1..]
    }

  claim @cursor == old @cursor

  if @cursor < @symbols.size { @symbols.remove(@cursor) }
}

// Types all of the text or none of it, since a paste with a symbol left out is another spelling.
pub fn Field.type_text(edit self, text: Str) {
  claim if fails { identical(self, old self) }
  claim if succeeds {
    @is_after_typing(old self, unicode.nfd(text).chars.remaining())
  }

  var typed = copy self
  keys = unicode.nfd(text).char_list()
  for at, key in keys {
    invariant typed.is_after_typing(self, keys[..at])

    typed.type_key(key)
  }

  self = typed
}

// Copied text often has blanks around it. A space is kept where it parts the paste from a symbol.
pub fn Field.paste(edit self, text: Str) {
  line = text.trim_chars(line_ends_and_tabs)
  started = if @cursor == 0 { line.trim_start() } else { line }
  @type_text(if @cursor == @symbols.size { started.trim_end() } else { started })
}

// Each letter has made one symbol at the cursor, and each mark has gone to the letter before it.
spec fn Field.is_after_typing(self, was: Field, keys: [Char]) -> Bool {
  @cursor == was.cursor + letter_count(keys)
    and @symbols[@cursor..] == was.symbols[was.cursor..]
    and every at in 0..was.cursor - 1 { @symbols[at] == was.symbols[at] }
    and every at in 0..@cursor {
      every mark: Mark {
        (@symbols[at].marks.has(mark) != (at < was.cursor and was.symbols[at].marks.has(mark)))
          == toggles(keys, at + 1 - was.cursor, mark)
      }
    }
}

// Whether the mark is typed an odd number of times after exactly this many letters.
spec fn toggles(keys: [Char], letters: Int, mark: Mark) -> Bool {
  claim if result { 0 <= letters <= letter_count(keys) }

  key = keys.last() else return false
  earlier = keys[..keys.size - 1]
  toggles(earlier, letters, mark) != (stands_for(key, mark) and letter_count(earlier) == letters)
}

spec fn letter_count(keys: [Char]) -> Int { keys.count(key => is_letter(key)) }

spec fn is_letter(key: Char) -> Bool { letter_for(key) is not none }

spec fn stands_for(key: Char, mark: Mark) -> Bool { key == mark.key or key == mark.glyph }

spec fn continues_letter(key: Char) -> Bool { key is '=' | '<' | '>' or key == cedilla }

proof fn no_mark_is_a_letter(key: Char) {
  claim if is_letter(key) {
    every mark: Mark { not stands_for(key, mark) }
  }
}

fn Field.type_key(edit self, key: Char) {
  // No key touches any symbol but the one before the cursor.
  claim @symbols[@cursor..] == (old @symbols)[old @cursor..]
  claim every at in 0..old @cursor - 1 { @symbols[at] == (old @symbols)[at] }

  // A letter goes in bare, and takes nothing from the symbol before it.
  claim if letter_for(key) is some(letter) {
    succeeds
      and @cursor == old @cursor + 1
      and @symbols[..old @cursor] == (old @symbols)[..old @cursor]
      and @symbols[old @cursor].letter == letter
      and @symbols[old @cursor].marks.is_empty()
  } else {
    @cursor == old @cursor
  }

  // The symbol before the cursor gains or loses a mark just when that mark is typed.
  claim if succeeds and old @cursor > 0 {
    every mark: Mark {
      @symbols[old @cursor - 1].marks.has(mark)
        == ((old @symbols)[old @cursor - 1].marks.has(mark) != stands_for(key, mark))
    }
  }

  // Only the rest of a key sequence changes its letter.
  claim if old @cursor > 0 and not continues_letter(key) {
    @symbols[old @cursor - 1].letter == (old @symbols)[old @cursor - 1].letter
  }

  // A mark's key works after any sound, and is refused where it would be lost.
  claim if any mark: Mark { key == mark.key } {
    succeeds == (old @cursor > 0 and not (old @symbols)[old @cursor - 1].is_boundary())
  }

  claim if succeeds { @cursor > 0 }

  proof no_mark_is_a_letter(key)
  if letter_for(key) is some(letter) { return @insert(letter) }
  if Mark.all.first_where(mark => mark.key == key) is some(mark) {
    _ = @symbol_for(key)
    return @toggle(mark)
  }

  if Mark.all.first_where(mark => mark.glyph == key) is some(mark) {
    if @symbol_for(key).marks.has(mark) { fail BadKey.repeated(key) }
    return @toggle(mark)
  }

  // Unicode takes ç apart, but to a phonetician it's a letter of its own.
  if key == cedilla and @symbol_for(key).letter is :c { return @change_letter(:c_cedilla) }
  if key is not '=' | '<' | '>' { fail BadKey.unknown(key) }
  letter = @symbol_for(key).letter.followed_by(key) else fail BadKey.no_sequence(key)
  @change_letter(letter)
}

fn letter_for(key: Char) -> Letter? {
  if key == 'ɡ' { return :g }  // The IPA's own g, U+0261.
  Letter.all.first_where(letter => letter.glyph == key or letter.keys == "{key}")
}

// Returns the symbol that a mark or the rest of a key sequence would go to.
pub fn Field.symbol_to_modify(self) -> Symbol? {
  claim if result is not none { @cursor > 0 }

  if @cursor == 0 or @symbols[@cursor - 1].is_boundary() { return none }
  @symbols[@cursor - 1]
}

fn Field.symbol_for(self, key: Char) -> Symbol {
  @symbol_to_modify() else fail BadKey.no_symbol(key)
}

fn Field.insert(edit self, letter: Letter) {
  // The new letter has no marks, and the symbols on both sides keep theirs.
  claim @symbols.size == old @symbols.size + 1 and @cursor == old @cursor + 1
  claim @symbols[..old @cursor] + @symbols[@cursor..] == old @symbols
  claim @symbols[old @cursor].letter == letter and @symbols[old @cursor].marks.is_empty()

  @symbols.insert(@cursor, Symbol { letter })
  @cursor += 1
}

fn Field.toggle(edit self, mark: Mark) {
  require @cursor > 0

  // Only this mark changes, and only on the symbol before the cursor.
  claim @symbols.size == old @symbols.size
  claim every at, was in old @symbols {
    @symbols[at].letter == was.letter and every other: Mark {
      (@symbols[at].marks.has(other) != was.marks.has(other))
        == (at == old @cursor - 1 and other == mark)
    }
  }

  edit marks = @symbols[@cursor - 1].marks
  if marks.has(mark) { marks.swap_remove(mark) } else { marks.add(mark) }
}

fn Field.change_letter(edit self, letter: Letter) {
  require @cursor > 0

  // A symbol keeps its marks when its letter changes.
  claim @symbols.size == old @symbols.size
  claim every at, was in old @symbols {
    @symbols[at] == if at == old @cursor - 1 { Symbol { ..was, letter } } else { was }
  }

  @symbols[@cursor - 1].letter = letter
}
