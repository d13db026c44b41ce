// A question's variants, and their remarks.
import server/scenarios
import ./machine { finish, on_machine, open_form, screen, shows }
import ./sheets { exported, rows_of_question }
import /test/keys {
  ctrl_a, ctrl_d, ctrl_e, ctrl_f, ctrl_n, ctrl_o, ctrl_r, ctrl_t, ctrl_x, down, escape, up,
}

const odd_fist = "hu:s\rmu:s\rlu:s\rfu:s=t\r{up}{ctrl_o}faus=t\r"

test "a second variant is kept beside the first, and the two are one word" with scenarios {
  on_machine(() => {
    process = open_form()
    expect shows(process, "hu:s\r{up}{ctrl_o}hy:s\r", "huːs / hyːs")
    expect screen(process).contains("2 of 60 ─") and screen(process).contains("1 of 60 answered")
    finish(process, ctrl_e)
    expect rows_of_question(1) == [
      "huːs|volunteered|same word|yes|recorded||1|",
      "hyːs|volunteered|same word|yes|recorded||2|",
    ]
    expect exported("correspondences") == [
      "||h|word-initial|h|1|unsettled|huːs",
      "||s|word-final|s|1|unsettled|huːs",
      "||uː|non-final|uː|1|unsettled|huːs",
      "||uː|non-final|yː|1|unsettled|hyːs",
    ]
  })
}

test "three variants of one question don't make a pattern" with scenarios {
  on_machine(() => {
    process = open_form()
    variants = "hu:s\r{up}{ctrl_o}hu:z\r{up}{ctrl_o}hu:s=\r"
    expect shows(process, "{variants}mu:s\r{ctrl_e}", "Exported")
    expect exported("correspondences").has("||uː|non-final|uː|2|unsettled|huːs, muːs")
    expect shows(process, "lu:s\r{ctrl_n}", "There's nothing to ask again.")
    finish(process, ctrl_e)
    expect exported("correspondences")[3..] == [
      "||s|word-final|s|3|unsettled|huːs, muːs, luːs",
      "||s|word-final|z|1|unsettled|huːz",
      "||s|word-final|ʃ|1|unsettled|huːʃ",
      "||uː|non-final|uː|3|pattern|huːs, muːs, luːs",
    ]
  })
}

test "a variant that breaks a pattern is asked again and confirmed by itself" with scenarios {
  on_machine(() => {
    process = open_form()
    expect shows(process, odd_fist, "Ask again, or press Enter")
    expect screen(process).contains("? fist") and screen(process).contains("1 to ask again")
    expect shows(process, "faus=t\r", "! fist")
    finish(process, ctrl_e)
    expect rows_of_question(4) == [
      "fuːʃt|volunteered|same word|yes|recorded||1|",
      "fauʃt|volunteered|same word|no|superseded||2|",
      "fauʃt|volunteered|same word|yes|unusual but confirmed|uː (non-final) is au and usually uː|2|",
    ]

    expect exported("correspondences").last_items(2) == [
      "||uː|non-final|uː|4|pattern|huːs, muːs, luːs, fuːʃt",
      "||uː|non-final|au|1|exception|fauʃt",
    ]
  })
}

test "two variants don't confirm each other, and Ctrl-N visits both" with scenarios {
  on_machine(() => {
    process = open_form()
    expect shows(process, "{odd_fist}{ctrl_o}faus=t\r", "2 to ask again")
    expect shows(process, "{up}{up}{up}", "1 of 60 ─")
    expect shows(process, ctrl_n, "▸ 2 ? fauʃt") and screen(process).contains("4 of 60 ─")
    expect shows(process, ctrl_n, "▸ 3 ? fauʃt")
    expect shows(process, ctrl_e, "Exported")
    expect exported("correspondences").has("||uː|non-final|au|1|exception|fauʃt")

    // The stress shows which variant each answer went to.
    finish(process, "{ctrl_n}fa'us=t\r{ctrl_n}fau's=t\r{ctrl_e}")
    expect rows_of_question(4, "answer variant")
      == ["fuːʃt|1", "fauʃt|2", "fáuʃt|2", "fauʃt|3", "faúʃt|3"]
  })
}

test "a prompted variant is no evidence, and its note passes to a new one" with scenarios {
  on_machine(() => {
    process = open_form()
    expect shows(process, "hu:s\r{up}{ctrl_o}\thy:s\r{ctrl_t}", "unsettled")
    expect screen(process).count("unsettled  huːs") == 3 and screen(process).count("unsettled") == 3
    expect shows(process, "{ctrl_t}{up}{ctrl_o}", "It was     prompted")
    expect not screen(process).contains("Answer     h")
    expect shows(process, escape, "Answer     hyːs")
    expect shows(process, "{ctrl_x}1", "▸ 2   new variant")
    expect screen(process).contains("It was     prompted") and not screen(process).contains("hyːs")
    finish(process, "hu:z\r{ctrl_e}")
    expect rows_of_question(1)
      == ["huːs|volunteered|same word|yes|recorded||1|", "huːz|prompted|same word|no|recorded||2|"]
  })
}

test "withdrawing a variant takes its remark alone, and there's room for nine" with scenarios {
  on_machine(() => {
    process = open_form()
    process.type_text("hu:s\r{up}{ctrl_r}old\r{ctrl_o}hy:s\r{up}{ctrl_r}town\r")
    process.type_text("{ctrl_o}hu~:s\r{up}{ctrl_r}rare\r{down}{up}")
    expect shows(process, "{ctrl_f}{ctrl_f}", "▸ 2   hyːs town")
    expect shows(process, "t{each(ctrl_f, ctrl_o, ctrl_r)}", "record this first")
    expect screen(process).contains("▸ 2") and screen(process).contains("Answer     hyːst")
    expect shows(process, escape, "Answer     hyːs ")
    expect shows(process, ctrl_x, "Take hyːs out of the book? Its remark goes")
    expect shows(process, "1", "Answer     hũːs")

    kept: List<Text> = [
      "huːs|volunteered|same word|yes|recorded||1|old",
      "hũːs|volunteered|same word|yes|recorded||2|rare",
    ]
    finish(process, ctrl_e)
    expect rows_of_question(1) == kept
    reopened = open_form()
    expect shows(reopened, ctrl_e, "Exported") and rows_of_question(1) == kept

    more = "{up}{ctrl_o}hu:z\r".repeat(7)
    expect shows(reopened, "{more}{up}{ctrl_o}", "more than nine variants")
    expect screen(reopened).contains("▸ 9   huːz")
  })
}

test "remarks come back as they were typed, after asking again and reopening" with scenarios {
  remark = `Old; "Grosi's" word, s= a<`
  on_machine(() => {
    process = open_form()
    expect shows(process, "hu:s\r{up}{ctrl_r}{remark}\r", remark)
    finish(process, "{ctrl_a}hu:z\r{up}{ctrl_o}hei{ctrl_d}\r{up}{ctrl_r}-li, jünger\r")
    finish(open_form(), ctrl_e)
    expect rows_of_question(1) == [
      "huːs|volunteered|same word|no|superseded||1|",
      "huːz|volunteered|same word|yes|recorded||1|{remark}",
      "hei|volunteered|different word|no|recorded||2|'-li, jünger",
    ]
  })
}

test "a remark takes 200 letters, and neither it nor a variant comes before an answer"
    with scenarios {
  on_machine(() => {
    process = open_form()
    expect shows(process, "hu:s\r{ctrl_r}", "Record an answer first, and then add a remark.")
    expect shows(process, ctrl_o, "Record an answer first, and then add another variant.")
    expect shows(process, "{up}{ctrl_r}{"ü".repeat(200)}x", "more than 200 characters")
    finish(process, "\r{ctrl_e}")
    expect rows_of_question(1) == ["huːs|volunteered|same word|yes|recorded||1|{"ü".repeat(200)}"]
  })
}
