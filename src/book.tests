import ./field { read }
import ./samples { answer, asked }

test "only the latest answer is amended or withdrawn" {
  var question = asked("huːs")
  question.apply(:add(answer("haus")))
  question.apply(:add(answer("hus")))
  question.apply(:amend(answer("huːs", :prompted)))
  expect question.answers == [answer("haus"), answer("huːs", :prompted)]
  question.apply(:withdraw)
  expect question.answers == [answer("haus")]
}

test "an answer is confirmed by hearing it twice, with the same marks" {
  expect asked("huːs", [answer("hãus"), answer("hãus")]).is_confirmed()
  expect asked("huːs", [answer("haus"), answer("hous"), answer("haus")]).is_confirmed()
  expect not asked("huːs", [answer("hãus"), answer("haũs")]).is_confirmed()
  expect not asked("huːs", [answer("haus"), answer("haus"), answer("hous")]).is_confirmed()
  expect not asked("huːs", [answer("haus")]).is_confirmed() and not asked("huːs").is_confirmed()
}

test "a spelling needs a letter" {
  expect Spelling.of(read("")) is none and Spelling.of(read(" .")) is none
}
