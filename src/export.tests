import ./field
import ./form { Form }
import ./samples { answer, asked, long_u_words, random_book }

fn interview() -> Book {
  questions = long_u_words() + [
    asked("muːs", [answer("mũːs"), answer("mãus")]),
    asked("huːt", [answer("huːt", :prompted)]),
    asked("butər", [answer("aŋkxə", kinship: :different_word)]),
    asked("iːs"),
  ]

  Book { speaker: "Anna", village: "Elm", questions }
}

fn findings(book: Book) -> Findings { Form.new(book).findings.value }

test "every answer is exported, with how it was given and judged" {
  expect transcriptions(interview(), findings(interview())).replace("\r\n", "\n") == """
    \u{feff}speaker,village,question,prompt,reference,answer,elicitation,word,evidence,status,departures,variant,remark
    Anna,Elm,1,huːs,huːs,huːs,volunteered,same word,yes,recorded,,1,
    Anna,Elm,2,luːs,luːs,luːs,volunteered,same word,yes,recorded,,1,
    Anna,Elm,3,uːs,uːs,uːs,volunteered,same word,yes,recorded,,1,
    Anna,Elm,4,muːs,muːs,mũːs,volunteered,same word,no,superseded,,1,
    Anna,Elm,4,muːs,muːs,mãus,volunteered,same word,yes,ask again,uː (non-final) is ãu and usually uː,1,
    Anna,Elm,5,huːt,huːt,huːt,prompted,same word,no,recorded,,1,
    Anna,Elm,6,butər,butər,aŋkxə,volunteered,different word,no,recorded,,1,
    Anna,Elm,7,iːs,iːs,,,,no,unanswered,,,

    """
}

test "the exported table has nothing from a prompted, different or superseded answer" {
  expect correspondences(interview(), findings(interview())).replace("\r\n", "\n") == """
    \u{feff}speaker,village,sound,position,heard,words,standing,examples
    Anna,Elm,h,word-initial,h,1,unsettled,huːs
    Anna,Elm,l,word-initial,l,1,unsettled,luːs
    Anna,Elm,m,word-initial,m,1,unsettled,mãus
    Anna,Elm,s,word-final,s,4,pattern,"huːs, luːs, uːs, mãus"
    Anna,Elm,uː,non-final,uː,3,pattern,"huːs, luːs, uːs"
    Anna,Elm,uː,non-final,ãu,1,exception,mãus

    """
}

test "any book's answers read back from its export, marks and all" (book: Book) {
  set_time_limit(120s)
  var rows = csv.named_reader(transcriptions(book, findings(book)), ',')
  for question in book.questions {
    if question.all_answers().is_empty() {
      expect rows.next() and rows.get("status") == "unanswered"
    }

    for given in question.all_answers() {
      expect rows.next()
      expect field.read(rows.get("answer") else panic("it has that column")) == given.spelling
    }
  }

  expect not rows.next()
}

// Returns the named cells of each row, as a spreadsheet would show them.
fn read_back(text: Str, names: Str) -> List<List<Text>> {
  var reader = csv.named_reader(text, ','), rows = List<List<Text>>()
  while reader.next() {
    rows.push(
      names.words()
        .map(name => csv.unescape_formula(reader.get(name) else panic("it has that column")))
    )
  }

  rows
}

// Returns the rows that a variant should have, from the answer on.
fn expected_rows(book: Book, found: Findings, at: Size, index: Size) -> List<List<Text>> {
  question = book.questions[at]
  variant = question.variants[index]
  var expected = List<List<Text>>()
  for nth, given in variant.answers {
    (is_prompted, is_other) = (given.elicitation is :prompted, given.kinship is :different_word)
    noted: List<Text> = [
      spelled(given.spelling),
      if is_prompted { "prompted" } else { "volunteered" },
      if is_other { "different word" } else { "same word" },
    ]

    if nth < variant.answers.size - 1 {
      expected.push(noted + ["no", "superseded", "", "{index + 1}", ""])
      continue
    }

    departures = found.correspondences.departures(question.reference, given).map(one => {
      "{one.origin.name()} ({one.origin.place()}) is {one.heard} and usually {one.usual.heard}"
    })

    verdict: Text = match found.verdicts[at][index] {
      :ask_again => "ask again"
      :unusual => "unusual but confirmed"
      else => "recorded"
    }

    judged: List<Text> = [
      if is_prompted or is_other { "no" } else { "yes" },
      verdict,
      departures.join("; "),
      "{index + 1}",
      variant.remark,
    ]
    expected.push(noted + judged)
  }

  expected
}

fn check_transcriptions(book: Book) {
  found = findings(book)
  var expected = List<List<Text>>()
  for at, question in book.questions {
    start: List<Text> = [
      book.speaker,
      book.village,
      "{at + 1}",
      question.prompt,
      spelled(question.reference),
    ]
    if question.variants.is_empty() {
      expected.push(start + ["", "", "", "no", "unanswered", "", "", ""])
    }

    for index in 0..question.variants.size {
      for cells in expected_rows(book, found, at, index) { expected.push(start + cells) }
    }
  }

  names =
    "speaker village question prompt reference answer elicitation word evidence status departures"
  expect read_back(transcriptions(book, found), "{names} variant remark") == expected
}

test "every column of any book's transcriptions reads back" (book: Book) {
  set_time_limit(120s)
  check_transcriptions(book)
}

test "the transcriptions of an interview have the form's verdicts" (seed: u64) {
  check_transcriptions(random_book(seed))
}

test "a prompt or a name can't break out of its cell, or run as a formula" {
  text: Text = each("=1+1", "-li (diminutive)", "a, \"b\"", "a;@b", "two\r\nlines", "'s Huus")
  question = Question { ..asked("huːs", [answer(" huːs.")]), prompt: text }
  book = Book { speaker: text, questions: [question] }
  check_transcriptions(book)
  expect not csv.rows(transcriptions(book, findings(book)), ',')[1]
    .any(cell => cell.starts_with("="))
}

test "a remark reads back as it was typed, and affects no pattern" {
  var book = interview()
  text: Text = each("=1+1", "-li, jünger", " a; \"b\", -c ", "'s Huus", "'=", "ju\u{308}nger")
  book.questions[3].apply(0, :remark(text))
  check_transcriptions(book)
  expect findings(book) == findings(interview())
}
