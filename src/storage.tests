import ./samples { answer, asked }

const saved = `{"questions":[{"prompt":"a","reference":[{"letter":"a"}],"answers":[{"spelling":`
  + `[{"letter":"o"},{"letter":"schwa","marks":["long","nasal"]}],`
  + `"elicitation":"prompted","kinship":"same_word"}]}]}`

test "a saved book is read with each mark on its symbol" {
  expect decode(saved) == Book { questions: [asked("a", [answer("oe=~:", :prompted)])] }
}

test "a mark on a break, or one that's unknown, is refused and not dropped" {
  expect decode(saved.replace("schwa", "word_break")) fails json.Error { .. }
  expect decode(saved.replace("nasal", "creaky")) fails json.Error { .. }
  expect decode(saved.replace("marks", "mark")) fails json.Error { .. }
}
