// The rules for s, for l and for articles, as they come out in the table.
import server/scenarios { read_file }
import ../book { Book }
import ../samples { answer, asked }
import ../storage
import ./machine { finish, go_to, on_machine, open_form, record_at, shows }
import ./sheets { exported, rows_of_question, rows_of_sound }
import /test/keys { ctrl_e, ctrl_n, ctrl_t }

test "an s that starts a word before a consonant has a pattern of its own" with scenarios {
  on_machine(() => {
    process = open_form()
    record_at(process, [(26, "s=tier"), (31, "salts"), (35, "s=pe<k:"), (38, "s=tuol")])
    expect shows(process, ctrl_n, "There's nothing to ask again.")
    expect shows(process, ctrl_e, "Exported")
    expect rows_of_sound("s") == [
      "||s|initial before a consonant|ʃ|3|pattern|ʃtier, ʃpɛkː, ʃtuol",
      "||s|word-initial|s|1|unsettled|salts",
    ]

    expect shows(process, ctrl_t, "initial before a consonant ʃ")
    process.type_text(ctrl_t)
    record_at(process, [(51, "stein")])
    finish(process, ctrl_e)
    expect exported("transcriptions").filter(row => row.contains("ask again")) == [
      "||51|stone (Stein)|stein|stein|volunteered|same word|yes|ask again|"
        + "s (initial before a consonant) is s and usually ʃ|1|",
    ]
  })
}

test "any other sound that starts a word has one pattern, whatever follows it" with scenarios {
  on_machine(() => {
    process = open_form()
    record_at(process, [(15, "xopf"), (16, "xind"), (19, "xuo"), (57, "kle:")])
    finish(process, ctrl_e)
    expect rows_of_question(57)
      == ["kleː|volunteered|same word|yes|ask again|k (word-initial) is k and usually x|1|"]
  })
}

test "an l that has become u after a long vowel is regular" with scenarios {
  on_machine(() => {
    process = open_form()
    record_at(process, [(7, "fu:s"), (8, "blu:t"), (17, "bru:de=r"), (38, "s=tu:u")])
    expect shows(process, ctrl_n, "There's nothing to ask again.")
    finish(process, ctrl_e)
    expect rows_of_sound("uo") == ["||uo|non-final|uː|4|pattern|fuːs, bluːt, bruːdər, ʃtuːu"]
    expect rows_of_sound("l").has("||l|word-final|u|1|unsettled|ʃtuːu")
  })
}

test "an article isn't paired in place of its noun" with scenarios {
  on_machine(() => {
    process = open_form()
    record_at(process, [(1, "hu:s="), (2, "mu:s="), (3, "lu:s=")])
    expect shows(process, "{go_to(58)}es i:s=\r", "Is es iːʃ a form of iːs?")
    expect shows(process, "1{ctrl_n}", "There's nothing to ask again.")
    finish(process, ctrl_e)
    expect rows_of_sound("s") == ["||s|word-final|ʃ|4|pattern|huːʃ, muːʃ, luːʃ, es iːʃ"]
    expect rows_of_sound("iː") == ["||iː|non-final|iː|1|unsettled|es iːʃ"]
    expect rows_of_sound("∅")
      == ["||∅|added|e|1|unsettled|es iːʃ", "||∅|added|s|1|unsettled|es iːʃ"]
  })
}

test "a saved book is aligned by today's rules, and keeps its rulings" with scenarios {
  questions = [
    asked("stuol", [answer("ʃtuːu")]),
    asked("seil", [answer("seːu", kinship: :different_word)]),
    asked("dax", [answer("d ax")]),
  ]

  saved = storage.encode(Book { questions })
  on_machine(book: saved, () => {
    finish(open_form(), ctrl_e)
    expect rows_of_sound("s") == ["||s|initial before a consonant|ʃ|1|unsettled|ʃtuːu"]
    expect rows_of_sound("l") == ["||l|word-final|u|1|unsettled|ʃtuːu"]
    expect rows_of_sound("∅") == ["||∅|added|d|1|unsettled|d ax"]
    expect rows_of_question(2) == ["seːu|volunteered|different word|no|recorded||1|"]
    expect read_file("anna/book.json") == saved
  })
}
