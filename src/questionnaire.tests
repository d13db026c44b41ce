import ./symbols { spelled }

fn refusal(text: Str) -> Text {
  _ = read(text) catch e { return e.reason }
  "accepted"
}

test "the built-in questionnaire has sixty different words" {
  expect built_in().size == 60
  expect Set.of(built_in().map(question => spelled(question.reference))).size == 60
}

test "a reference word can be in key sequences, in a file from a spreadsheet" {
  expect read("\u{feff}reference;prompt\r\nka<:se= ; Käse, hart\r\n")
    == [Question { prompt: "Käse, hart", reference: field.read("kæːsə") }]
}

test "a faulty questionnaire is refused, with the reason" {
  expect refusal("prompt,reference\n") == "it has no questions"
  expect refusal("") == "it has no questions"
  expect refusal("a,b\nhouse,hus") == "it needs the columns prompt and reference"
  expect refusal("prompt,reference\nice,is\nhouse,Hus") == "line 3: “H” isn't a phonetic key"
  expect refusal("prompt,reference\nhouse, ") == "line 2: the reference word is missing"
  expect refusal("prompt,reference\n,hus") == "line 2: the prompt is missing"
  expect refusal("prompt,reference\nhouse").contains("line 2")
}
