import ./book { Spelling }
import ./field { read }
import ./plain_match { is_plainly_same_word }
import ./samples { dialect_forms }
import ./symbols { spelled }

fn aligned(reference: Str, answer: Str) -> Text {
  align(read(reference), read(answer))
    .map(column => "{spelled(column.reference?.symbols else [])}>{spelled(column.heard)}")
    .join(" ")
}

test "sounds that changed are paired" {
  expect aligned("tak", "taːg") == "t>t a>aː k>g"
  expect aligned("kuo", "xuə") == "k>x uo>uə"
}

test "one sound can become a diphthong or an affricate" {
  expect aligned("sneː", "ʃnei") == "s>ʃ n>n eː>ei"
  expect aligned("sak", "sakx") == "s>s a>a k>kx"
}

test "an l that has become u isn't taken for half of a diphthong" {
  expect aligned("milx", "miux") == "m>m i>i l>u x>x"
}

test "an l that has become u isn't taken into the vowels before it" {
  expect aligned("stuol", "ʃtuːu") == "s>ʃ t>t uo>uː l>u"
  expect aligned("seil", "seːu") == "s>s ei>eː l>u"
  expect aligned("seil", "seːʊ") == "s>s ei>eː l>ʊ"
  expect aligned("teils", "teːus") == "t>t ei>eː l>u s>s"
  expect aligned("milx", "miəux") == "m>m i>iə l>u x>x"
  expect aligned("sæː.əl", "sæːu") == "s>s æː>æː ə> l>u"
  expect aligned("seilteil", "seːuteːu") == "s>s ei>eː l>u t>t ei>eː l>u"
  expect aligned("teils", "teːu.s") == "t>t ei>eː l>u >. s>s"
  expect aligned("teils", "teːu də") == "t>t ei>eː l>u s> >  >d >ə"
}

test "an l is still dropped after other vowels, the reference's own, or a single u" {
  expect aligned("stuol", "ʃtuə") == "s>ʃ t>t uo>uə l>"
  expect aligned("seil", "seuː") == "s>s ei>euː l>" and aligned("seil", "seuˑ") == "s>s ei>euˑ l>"
  expect aligned("poul", "pou") == "p>p ou>ou l>" and aligned("poul", "póu") == "p>p ou>óu l>"
  expect aligned("po.ul", "pou") == "p>p o>o u>u l>"
  expect aligned("pe.oul", "pe.ou") == "p>p e>e >. ou>ou l>"
  expect aligned("tsiegəl", "tsiəgu") == "ts>ts ie>iə g>g ə>u l>"
}

test "a u stays in its vowel if the l is heard, comes before a vowel or follows none" {
  expect aligned("seil", "seːul") == "s>s ei>eːu l>l"
    and aligned("seil", "seːuw") == "s>s ei>eːu l>w"
  expect aligned("teilən", "teːu.ən") == "t>t ei>eːu >. l> ə>ə n>n"
  expect aligned("keirl", "keːu") == "k>k ei>eːu r> l>"
}

const vowels: List<Text> = ["a", "eː", "i", "ə", "o", "u", "uː", "ʊ"]

fn run_of(picks: [u8]) -> Text { picks.map(pick => vowels[pick % vowels.size]).join("") }

test "the u that ends any other vowels than the reference's is its l" (
  own: (u8, u8?),
  heard: (u8, List<u8>),
) {
  start = each("t", "sil t")
  (l, u) = each(("l", "u"), ("l", "ʊ"), ("lː", "u̯"), ("ll", "ù"))
  end = each("", "s", "tə", " tal")
  reference = run_of([own.0] + [own.1].filter_map(pick => pick))
  rest = run_of([heard.0] + heard.1.first_items(7))
  if sounds.name(read(rest + u)) == reference { return }

  // The sounds on either side are paired as they would be alone.
  columns = aligned("{start}{reference}{l}{end}", "{start}{rest}{u}{end}")
  after = if end.is_empty() { "" } else { " {aligned(end, end)}" }
  expect columns == "{aligned("{start}{reference}", "{start}{rest}")} {l}>{spelled(read(u))}{after}"
}

test "sounds can be dropped and added" {
  expect aligned("vɛnstər", "pfɛiʃtər") == "v>pf ɛ>ɛi n> s>ʃ t>t ə>ə r>r"
  expect aligned("kint", "xiŋ") == "k>x i>i n>ŋ t>"
  expect aligned("huːs", "s hyːsli") == ">s >  h>h uː>yː s>s >l >i"
  expect aligned("ei", "") == "ei>" and aligned("", "a") == ">a"
}

fn paired(reference: Str, answer: Str) -> List<Column> {
  align(read(reference), read(answer)).filter(column => column.reference is not none)
}

test "the small words around an answer don't change how it's paired" {
  (reference, form) = each(dialect_forms)
  for small in "s ts d t k də dər ə ən əs am im".words() {
    expect paired(reference, "{small} {form}") == paired(reference, form)
    expect paired(reference, "{form} {small}") == paired(reference, form)
  }
}

test "an article's sounds are added ones, even if they're more like the reference" {
  expect aligned("ei", "əs aː") == ">ə >s >  ei>aː"
  expect aligned("am seː", "a m seː") == ">a >  a> m>m >  s>s eː>eː"
}

type Word = Spelling where it.size <= 16

fn one_word(symbols: [Symbol]) -> List<Symbol> {
  symbols.filter(symbol => symbol.letter is not :word_break)
}

test "no article changes how any word after it is paired" (one: Word, other: Word) {
  set_time_limit(120s)
  (reference, word) = (one_word(one), one_word(other))
  alone = align(reference, word)
  for article in "d t s ts ds də de di dər dr ə e a əs es as ən en".words() {
    for typed in ["{article} ", " {article}'  ", "{article}` "] {
      added = read(typed).map(symbol => Column { reference: none, heard: [symbol] })
      columns = align(reference, read(typed) + word)
      expect columns == added + alone and not is_plainly_same_word(columns)
    }
  }
}

test "a word is no article if it has other marks, isn't first, or isn't one too many" {
  expect aligned("ei", "ə̃s aː") == "ei>ə̃ >s >  >aː"
  expect aligned("ei", "d əs aː") == ">d >  ei>ə >s >  >aː"
  expect aligned("iːs", " es . ") == ">  iː>e s>s >  >. > "
  expect aligned("s huːs", "s huːs") == "s>s >  h>h uː>uː s>s"
}

test "a compound that's written as two words is paired across them" {
  expect aligned("iːstsapfə", "iːʃ tsapfə") == "iː>iː s>ʃ >  ts>ts a>a pf>pf ə>ə"
  expect aligned("kuostal", "xuə ʃtal") == "k>x uo>uə >  s>ʃ t>t a>a l>l"
  expect aligned("am seː", "am ʃeː") == "a>a m>m >  s>ʃ eː>eː"
}

test "a word that's unchanged pairs each sound with itself" (word: List<Symbol>) {
  for column in align(word, word) {
    if column.reference is some(sound) { expect column.heard == sound.symbols }
  }
}

test "any two words can be aligned, with no empty column" (one: List<Symbol>, other: List<Symbol>) {
  expect align(one, other).all(column => column.reference is not none or column.heard.size == 1)
}
