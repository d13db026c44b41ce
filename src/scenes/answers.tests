// Typing, withdrawing and confirming an answer.
import server/scenarios { wait }
import ./machine {
  finish, from_file, go_to, on_machine, open_form, record_at, saved_spellings, screen, shows,
}
import ./sheets { exported, rows_of_question }
import /test/keys {
  backspace, ctrl_a, ctrl_d, ctrl_e, ctrl_g, ctrl_h, ctrl_k, ctrl_n, ctrl_q, ctrl_r, ctrl_t, ctrl_x,
  down, escape, f1, page_down, page_up, up,
}

test "Alt with a key doesn't throw away what she has typed, but Esc alone does" with scenarios {
  on_machine(() => {
    process = open_form()
    expect shows(process, "hu:s", "Answer     huːs ")
    for key in ["\r", backspace, "7", "b", "\t"] {
      process.type_text("{escape}{key}")
      wait(500ms)
      shown = screen(process)
      expect shown.contains("1 of 60 ─") and shown.contains("Answer     huːs ")
      expect shown.contains("It was     volunteered") and saved_spellings().is_empty()
    }

    process.type_text(escape)
    wait(500ms)
    finish(process, "hy:s\r")
    expect saved_spellings() == ["hyːs"]
  })
}

test "Alt with any character, Enter, Tab or Backspace does nothing, wherever she is"
    with scenarios {
  (keys, sign) = each(
    ("\thu:s", "prompted"),
    ("\t{down}", "That note is for a new answer"),
    ("rat\r", "Is rat a form of"),
    ("hu:s\r{up}{ctrl_x}", "out of the book?"),
    ("hu{ctrl_q}", "isn't recorded"),
    ("hu:s\r{ctrl_t}", "Correspondences"),
    (ctrl_k, "Commands"),
  )

  on_machine(() => {
    process = open_form(from_file)
    expect shows(process, keys, sign)
    before = process.terminal_output()

    // Control characters are Ctrl-Alt with a letter. Two Escs in a row are still two Escs.
    for code in 0..256 {
      if code == 0x1b { continue }
      process.type_text("{escape}{Char(u8(code))}")
      wait(100ms)
      expect process.terminal_output() == before and process.exit_code() is none
    }
  })
}

test "a prompted word that's withdrawn and retyped is no evidence" with scenarios {
  on_machine(() => {
    process = open_form()
    expect shows(process, "\thu:z\r", "1 of 60 answered")
    expect shows(process, "{up}{ctrl_x}1", "0 of 60 answered")
    expect screen(process).contains("It was     prompted") and not screen(process).contains("huːz")
    finish(process, "hu:s\r{ctrl_e}")
    expect rows_of_question(1) == ["huːs|prompted|same word|no|recorded||1|"]
    expect exported("correspondences").is_empty()
  })
}

test "the answer before a withdrawn prompted one keeps its own note" with scenarios {
  on_machine(() => {
    process = open_form()
    expect shows(process, "hu:s\r{up}{ctrl_a}\thu:z\r{up}{ctrl_x}1{ctrl_t}", "unsettled")
    expect screen(process).count("huːs") == 3 and screen(process).count("unsettled") == 3
    expect shows(process, "{ctrl_t}{down}", "That note is for a new answer")
    if each(true, false) {
      expect shows(process, escape, "It was     volunteered")
      expect shows(process, down, "2 of 60 ─")
      finish(process, ctrl_e)
      expect rows_of_question(1) == ["huːs|volunteered|same word|yes|recorded||1|"]
    } else {
      finish(process, "hy:s\r{ctrl_e}")
      expect rows_of_question(1) == [
        "huːs|volunteered|same word|no|superseded||1|",
        "hyːs|prompted|same word|no|recorded||1|",
      ]
    }
  })
}

test "a different word that's withdrawn doesn't come back as evidence unasked" with scenarios {
  word = each("hunt", "hund")
  on_machine(() => {
    process = open_form()
    expect shows(process, "{go_to(6)}hund{ctrl_d}\r", "≠hund")
    expect shows(process, "{up}{ctrl_x}1", "0 of 60 answered")
    expect shows(process, "{down}{up}{word}\r", "Is {word} a form of hand?")
    expect shows(process, "2{ctrl_e}", "Exported") and exported("correspondences").is_empty()
    expect rows_of_question(6) == ["{word}|volunteered|different word|no|recorded||1|"]

    record_at(process, [(24, "hund")])
    finish(process, ctrl_e)
    expect rows_of_question(24) == ["hund|volunteered|same word|yes|recorded||1|"]
  })
}

test "a stray space or a change of stress doesn't make her ask a third time" with scenarios {
  on_machine(() => {
    process = open_form()
    expect shows(process, "hu:s\rmu:s\rlu:s\rfaus=t \r", "Ask again")
    expect shows(process, "fa'us=t\r", "! fist")
    finish(process)

    reopened = open_form()
    expect screen(reopened).contains("! fist") and not screen(reopened).contains("to ask again")
    expect shows(reopened, ctrl_n, "There's nothing to ask again.")
    finish(reopened, ctrl_e)
    expect exported("transcriptions", "answer status")[3..5]
      == ["fauʃt |superseded", "fáuʃt|unusual but confirmed"]
  })
}

test "another mark leaves an answer to be asked again" with scenarios {
  on_machine(() => {
    process = open_form()
    expect shows(process, "hu:s\rmu:s\rlu:s\rfaus=t\rfaus=t^\r", "Recorded   fauʃt, fauʃtʰ")
    expect screen(process).contains("? fist") and screen(process).contains("1 to ask again")
  })
}

test "the same spelling before a withdrawn different word is evidence, as she's warned"
    with scenarios {
  on_machine(() => {
    process = open_form()
    keys = "{go_to(6)}hund\r{up}{ctrl_a}hund{ctrl_d}\r{up}{ctrl_x}"
    expect shows(process, keys, "The same spelling") and screen(process).contains("as evidence.")
    finish(process, "1{ctrl_e}")
    expect rows_of_question(6) == ["hund|volunteered|same word|yes|recorded||1|"]
  })
}

test "a different word is no evidence, and once withdrawn it's forgotten when she quits"
    with scenarios {
  on_machine(() => {
    process = open_form()
    keys = "{go_to(6)}hund{ctrl_d}\r{up}"
    expect shows(process, keys, "A different word isn't counted as evidence.")
    expect shows(process, ctrl_t, "There's no evidence yet.")
    finish(process, "{ctrl_t}{ctrl_x}1")
    record_at(open_form(), [(6, "hunt")])
    expect saved_spellings() == ["hunt"]
  })
}

test "she's told how many other answers a new pattern makes worth asking again" with scenarios {
  on_machine(() => {
    process = open_form()
    keys = "\thaus\r\tmaus\rlu:s\rfu:s=t\r{ctrl_n}"
    expect shows(process, keys, "There's nothing to ask again.")
    expect shows(process, "hu:t\r", "2 other answers now break a pattern. Press ^N to ask again.")
    expect screen(process).contains("2 to ask again")
  })
}

test "Page Up and Page Down go by ten and stop at the ends, and F1 shows the keys" with scenarios {
  on_machine(() => {
    process = open_form()
    expect shows(process, "{go_to(3)}{page_down}", " 13 of 60 ─")
    expect shows(process, page_down.repeat(5), " 60 of 60 ─")
    expect shows(process, page_up, " 50 of 60 ─")
    expect shows(process, page_up.repeat(5), " 1 of 60 ─")
    expect shows(process, f1, "Commands")
    expect shows(process, f1, " 1 of 60 ─") and not screen(process).contains("Commands")
  })
}

test "Ctrl-H erases as Backspace does, in an answer, a remark and a reference" with scenarios {
  on_machine(() => {
    keys = "hu:sa~:{ctrl_h}\r{up}{ctrl_r}old,-lix{ctrl_h}\r{ctrl_g}e={ctrl_h}\r{ctrl_e}"
    finish(open_form(), keys)
    expect rows_of_question(1, "reference answer remark") == ["huːs|huːs|old,'-li"]
    expect shows(open_form(), up, "│old,-li ")
  })
}
