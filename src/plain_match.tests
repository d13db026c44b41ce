import ./alignment { align }
import ./field { read }
import ./questionnaire
import ./samples { dialect_forms }
import ./symbols { spelled }

fn is_plain(reference: Str, answer: Str) -> Bool {
  is_plainly_same_word(align(read(reference), read(answer)))
}

test "ordinary dialect forms are plainly the same word" {
  expect is_plain("kint", "xiŋ") and is_plain("milx", "miux") and is_plain("kæːzə", "xɛːs")
  expect is_plain("stein", "ʃtaː") and is_plain("trinkən", "triːxə") and is_plain("man", "maː")
  expect is_plain("vɛnstər", "pfɛiʃtər") and is_plain("butər", "bu.tər")
}

test "other words aren't, even if they share some sounds" {
  expect not is_plain("butər", "aŋkxə") and not is_plain("pfɛrt", "rɔs")
  expect not is_plain("kint", "goːf") and not is_plain("kopf", "houpt")
  expect not is_plain("swiːn", "suː") and not is_plain("huːs", "hytːə")
  expect not is_plain("munt", "muːl") and not is_plain("walt", "holts")
  expect not is_plain("ei", "gakːi") and not is_plain("tsigə", "geis")
}

test "nor is a form whose consonants have changed past the usual" {
  expect not is_plain("kirxə", "xi.lə")
}

test "no word of the questionnaire passes for another, unless only a vowel tells them apart" {
  words = questionnaire.built_in().map(question => spelled(question.reference))
  mistaken = words.flat_map(word => {
    words.filter(other => other != word and is_plain(word, other)).map(other => "{word}>{other}")
  })

  // boːn and wan are forms of boːnə and wand.
  expect mistaken == ["hand>hund", "hund>hand", "boːnə>bein", "wand>wiːn"]
}

test "she isn't asked about the usual forms of the questionnaire's words" {
  expect dialect_forms.filter(((reference, form)) => not is_plain(reference, form)).is_empty()
}
