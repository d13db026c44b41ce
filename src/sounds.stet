// Divides a reference word into its sounds, each of which has a position in the word.
import ./symbols { Letter, Symbol, spelled, without_stress }

// A dialect may treat one sound differently in each position, as when k becomes x only at the start
// of a word. Vowels are just `final` or `not_final`. Only an s is `initial_before_consonant`, which
// is where Swiss speakers have ʃ.
pub table Position         | label: Str {
  initial                  | "word-initial"
  initial_before_consonant | "initial before a consonant"
  before_vowel             | "before a vowel"
  before_consonant         | "before a consonant"
  not_final                | "non-final"
  final                    | "word-final"
}

// A diphthong, an affricate or a doubled consonant is one sound of several symbols.
pub data Sound { symbols: List<Symbol>, position: Position }

// Returns whether this consonant is at the end of a syllable, where no vowel comes next.
pub fn Sound.ends_syllable(self) -> Bool { @position is :before_consonant | :final }

table is_affricate(first: Letter, second: Letter) -> Bool {
  :p | :f         => true
  :t | :s or :esh => true
  :d | :z or :ezh => true
  :k | :x or :chi => true
  _  | _          => false
}

// Returns whether these neighbors can be parts of one sound.
pub fn can_join(first: Symbol, second: Symbol) -> Bool {
  if first.is_boundary() { return false }
  if first.is_vowel() { return second.is_vowel() }
  first.letter == second.letter or is_affricate(first.letter, second.letter)
}

pub fn split(word: [Symbol]) -> List<Sound> {
  // Every symbol but a break is in just one sound, in order.
  claim result.flat_map(sound => sound.symbols) == word.filter(symbol => not symbol.is_boundary())

  var sounds = List<Sound>(), start = 0
  for end in 1..word.size + 1 {
    invariant start < end and (end <= word.size or start == word.size)
    invariant start == end - 1 or every at in start..end { not word[at].is_boundary() }
    invariant sounds.flat_map(sound => sound.symbols)
      == word[..start].filter(symbol => not symbol.is_boundary())

    if end < word.size and can_join(word[end - 1], word[end]) { continue }
    if not word[start].is_boundary() {
      position = position_between(word[..start], word[start], word[end..])
      sounds.push(Sound { symbols: word[start..end], position })
    }

    start = end
  }

  sounds
}

fn position_between(before: [Symbol], sound: Symbol, after: [Symbol]) -> Position {
  next = after.first_where(symbol => symbol.letter is not :syllable_break) else return :final
  if next.letter is :word_break { return :final }
  if sound.is_vowel() { return :not_final }

  previous = before.last_where(symbol => symbol.letter is not :syllable_break)?.letter
  if previous is none | some(:word_break) {
    return if sound.letter is :s and not next.is_vowel() {
      :initial_before_consonant
    } else {
      :initial
    }
  }

  if next.is_vowel() { :before_vowel } else { :before_consonant }
}

// The name of no sound, for one that was dropped or added.
pub const silence = "∅"

// Returns the name by which sounds are compared. Stress belongs to the word and not to the sound,
// so it's left out. Every other mark makes another sound.
pub fn name(sound: [Symbol]) -> Text {
  if sound.is_empty() { return silence }
  spelled(without_stress(sound))
}
