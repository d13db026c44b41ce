// Guesses from an alignment whether an answer is a form of its reference word.
import ./pairing { Column }
import ./symbols { Letter, Symbol }

// Returns whether the answer is plainly a form of the reference word: nothing is added, each
// consonant is there in one of its usual forms, and only a few weak sounds have worn away. This
// errs toward false, since the fieldworker is then asked.
pub fn is_plainly_same_word(columns: [Column]) -> Bool {
  // A word with a sound of its own is never taken for the reference without asking.
  claim if result {
    every column in columns { column.reference is not none or column.is_break() }
  }

  var consonants = 0, dropped = 0
  for at, column in columns {
    if column.is_break() { continue }
    sound = column.reference else return false
    is_consonant = not sound.symbols[0].is_vowel()
    keeps_consonant = column.heard.any(symbol => not symbol.is_vowel())

    // Only at the end of a syllable does a consonant fade or turn into a vowel.
    if is_consonant and not keeps_consonant and not sound.ends_syllable() { return false }

    if column.heard.is_empty() {
      if not wears_away(columns, at) { return false }
      dropped += 1
    } else if is_consonant {
      if not is_usual_form(sound.symbols, column.heard) { return false }
      if keeps_consonant { consonants += 1 }
    }
  }

  first = columns.first_where(column => column.reference is not none) else return false
  not first.heard.is_empty() and dropped <= consonants
}

// A family is too wide for this: f and b are both labials, but bei is no form of fuos.
table is_usual_change(from: Letter, to: Letter) -> Bool {
  :p or :b                       | :p or :b or :beta        => true
  :f or :v                       | :f or :v                 => true
  :w                             | :v or :hooked_v or :beta => true
  :t or :d                       | :t or :d                 => true
  :s or :z                       | :s or :z or :esh or :ezh => true
  :g                             | :k                       => true
  :k or :x or :chi or :c_cedilla | :x or :chi or :c_cedilla => true
  :n                             | :eng or :palatal_n       => true
  :l                             | :dark_l or :turned_y or :u or :upsilon or :w => true
  :r                             | :capital_r or :inverted_r or :tapped_r or :turned_a => true
  _                              | _                        => false
}

fn stays(from: Symbol, to: Symbol) -> Bool {
  from.letter == to.letter or is_usual_change(from.letter, to.letter)
}

// Both ends of an affricate have to match, except that f may become pf, as in pfɛiʃtər.
fn is_usual_form(consonant: [Symbol], heard: [Symbol]) -> Bool {
  is_pf = heard.size == 2 and heard[0].letter is :p and heard[1].letter is :f
  (is_pf or stays(consonant[0], heard[0]))
    and stays(consonant[consonant.size - 1], heard[heard.size - 1])
}

// Returns whether speakers often drop this column's sound: a schwa, an n, or the t or d after an n.
// An n stays before t or d, or huːt would pass for hund.
fn wears_away(columns: [Column], at: Size) -> Bool {
  match reference_letter(columns, at) {
    some(:schwa) => true
    some(:n) => reference_letter(columns, at + 1) is not some(:t | :d)
    some(:t | :d) => reference_letter(columns, at - 1) is some(:n)
    else => false
  }
}

fn reference_letter(columns: [Column], at: Int) -> Letter? {
  columns.get(at)?.reference?.symbols.first()?.letter
}
