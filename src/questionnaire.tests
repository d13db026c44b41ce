import ./symbols { Letter, Mark, Symbol, spelled }

fn refusal(text: Str) -> Text {
  _ = read(text) catch e { return e.reason }
  "accepted"
}

test "the built-in questionnaire has sixty different words" {
  expect built_in().size == 60
  expect Set.of(built_in().map(question => spelled(question.reference))).size == 60
}

test "a reference word can be in key sequences, in a file from a spreadsheet" {
  expect read("\u{feff}reference;prompt\r\nka<:se= ; Käse, hart\r\n")
    == [Question { prompt: "Käse, hart", reference: field.read("kæːsə") }]
}

test "a faulty questionnaire is refused, with the reason" {
  expect refusal("prompt,reference\n") == "it has no questions"
  expect refusal("") == "it has no questions"
  expect refusal("a,b\nhouse,hus") == "it needs the columns prompt and reference"
  expect refusal("prompt,reference\nice,is\nhouse,Hus") == "line 3: “H” isn't a phonetic key"
  expect refusal("prompt,reference\nhouse, ") == "line 2: the reference word is missing"
  expect refusal("prompt,reference\n,hus") == "line 2: the prompt is missing"
  expect refusal("prompt,reference\nhouse").contains("line 2")
}

test "a mark is still repeated if the rest of its letter's keys come between" {
  expect refusal("prompt,reference\ncheese,ka:<:s") == "line 2: “:” is already on that letter"
  expect refusal("prompt,reference\ncheese,ké's") == "line 2: “'” is already on that letter"
}

test "the spaces around a cell don't make its last mark a list" {
  expect read("reference;prompt\nse, ; lake")[0].reference == field.read("sę")
}

data WrittenMark { mark: Mark, is_by_key: Bool }

data WrittenSound { letter: Letter, marks: List<WrittenMark>, ends_word: Bool }

// A reference is read with every mark that's written, or else it's refused for one of two reasons.
fn check_reference(sounds: [WrittenSound]) {
  var text = "", meant = List<Symbol>(), is_faulty = false
  for sound in sounds + [WrittenSound { letter: :a, marks: [], ends_word: false }] {
    if sound.letter.family is :boundary { continue }
    text.add(sound.letter.keys)
    for one in sound.marks {
      text.push_char(if one.is_by_key { one.mark.key } else { one.mark.glyph })
    }

    marks = Set.of(sound.marks.map(one => one.mark))
    meant.push(Symbol { letter: sound.letter, marks })
    if marks.size < sound.marks.size { is_faulty = true }
    if not sound.ends_word { continue }
    if text.ends_with(",") or text.ends_with(";") { is_faulty = true }
    text.add(" ")
    meant.push(Symbol { letter: :word_break })
  }

  file = "prompt,reference\nthing,\"{text.replace("\"", "\"\"")}\"\n"
  if is_faulty {
    expect refusal(file).starts_with("line 2: ")
  } else {
    expect read(file)[0].reference == meant
  }
}

test "any two marks on a letter are both read, or are refused" {
  ways = Mark.all.flat_map(mark => [true, false].map(is_by_key => WrittenMark { mark, is_by_key }))
  (first, ends_word) = (each(ways), each(true, false))
  for second in ways {
    check_reference([WrittenSound { letter: :u, marks: [first, second], ends_word }])
  }
}

test "any reference is read just as it's written, or is refused" (sounds: List<WrittenSound>) {
  check_reference(sounds)
  check_reference(sounds.map(sound => WrittenSound { ..sound, marks: sound.marks.first_items(1) }))
}
