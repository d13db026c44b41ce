import ./field
import ./form { Form }
import ./samples { answer, asked, long_u_words }

fn interview() -> Book {
  questions = long_u_words() + [
    asked("muːs", [answer("mũːs"), answer("mãus")]),
    asked("huːt", [answer("huːt", :prompted)]),
    asked("butər", [answer("aŋkxə", kinship: :different_word)]),
    asked("iːs"),
  ]

  Book { speaker: "Anna", village: "Elm", questions }
}

fn findings(book: Book) -> Findings { Form.new(book).findings.value }

test "every answer is exported, with how it was given and judged" {
  expect transcriptions(interview(), findings(interview())).replace("\r\n", "\n") == """
    \u{feff}speaker,village,question,prompt,reference,answer,elicitation,word,evidence,status,departures
    Anna,Elm,1,huːs,huːs,huːs,volunteered,same word,yes,recorded,
    Anna,Elm,2,luːs,luːs,luːs,volunteered,same word,yes,recorded,
    Anna,Elm,3,uːs,uːs,uːs,volunteered,same word,yes,recorded,
    Anna,Elm,4,muːs,muːs,mũːs,volunteered,same word,no,superseded,
    Anna,Elm,4,muːs,muːs,mãus,volunteered,same word,yes,ask again,uː (non-final) is ãu and usually uː
    Anna,Elm,5,huːt,huːt,huːt,prompted,same word,no,recorded,
    Anna,Elm,6,butər,butər,aŋkxə,volunteered,different word,no,recorded,
    Anna,Elm,7,iːs,iːs,,,,no,unanswered,

    """
}

test "the exported table has nothing from a prompted, different or superseded answer" {
  expect correspondences(interview(), findings(interview())).replace("\r\n", "\n") == """
    \u{feff}speaker,village,sound,position,heard,words,standing,examples
    Anna,Elm,h,word-initial,h,1,unsettled,huːs
    Anna,Elm,l,word-initial,l,1,unsettled,luːs
    Anna,Elm,m,word-initial,m,1,unsettled,mãus
    Anna,Elm,s,word-final,s,4,pattern,"huːs, luːs, uːs, mãus"
    Anna,Elm,uː,non-final,uː,3,pattern,"huːs, luːs, uːs"
    Anna,Elm,uː,non-final,ãu,1,exception,mãus

    """
}

test "any book's answers read back from its export, marks and all" (book: Book) {
  var rows = csv.named_reader(transcriptions(book, findings(book)), ',')
  for question in book.questions {
    if question.answers.is_empty() { expect rows.next() and rows.get("status") == "unanswered" }
    for given in question.answers {
      expect rows.next()
      expect field.read(rows.get("answer") else panic("it has that column")) == given.spelling
    }
  }

  expect not rows.next()
}
