import ./samples { answer, asked, with_variants }

// This is how a book was saved before there were variants.
const saved = `{"questions":[{"prompt":"a","reference":[{"letter":"a"}],"answers":[{"spelling":`
  + `[{"letter":"o"},{"letter":"schwa","marks":["long","nasal"]}],`
  + `"elicitation":"prompted","kinship":"same_word"}]}]}`

test "a saved book is read with each mark on its symbol" {
  expect decode(saved) == Book { questions: [asked("a", [answer("oe=~:", :prompted)])] }
}

test "a mark on a break, or one that's unknown, is refused and not dropped" {
  expect decode(saved.replace("schwa", "word_break")) fails json.Error { .. }
  expect decode(saved.replace("nasal", "creaky")) fails json.Error { .. }
  expect decode(saved.replace("marks", "mark")) fails json.Error { .. }
}

test "a damaged book is refused for its own fault, in either layout" {
  text = each("{saved}", encode(decode(saved)))
  _ = decode(text.replace("prompted", "whispered")) catch e {
    expect e.path.ends_with("elicitation")
    return
  }

  panic("it was read")
}

test "an old book's unanswered question has no variant" {
  answers = each("", `,"answers":[]`)
  text = `{"questions":[{"prompt":"a","reference":[{"letter":"a"}]` + answers + "}]}"
  expect decode(text) == Book { questions: [asked("a")] }
}

test "a variant with no answer is refused, and so is a tenth" {
  book = Book { questions: [with_variants("a", List.filled(9, [answer("o")]))] }
  expect decode(encode(book)) == book

  variant = encode(book).split_text(`"variants":[`)[1].split_text(`,{"answers"`)[0]
  expect decode(encode(book).replace(variant, `{"answers":[]}`)) fails json.Error { .. }
  expect decode(encode(book).replace("[{variant}", "[{variant},{variant}")) fails json.Error { .. }
}

test "any book reopens as it was saved" (book: Book) { expect decode(encode(book)) == book }

test "a remark that breaks its limits is refused and not cut short" {
  text = encode(Book { questions: [asked("a", [answer("o")])] })
  remark: Text = each("a".repeat(201), `a\nb`)
  expect decode(text.replace(`"remark":"`, `"remark":"` + remark)) fails json.Error { .. }
}
