// These tests run the real main on a simulated machine, where waiting takes no time.
import unix
import server/scenarios {
  HostProcess, becomes_true, main_host, read_file, remove_file, run_command, start_command, wait,
  write_file,
}

import ./scenes/exports { exported, rows_of_question, rows_of_sound }
import ./scenes/machine {
  fill_disk, finish, free_disk, from_file, on_machine, open_form, refused, saved_book,
  saved_spellings, saved_text, screen, shows,
}
import ./samples { answer, asked }
import /test/keys {
  backspace, ctrl_a, ctrl_c, ctrl_d, ctrl_e, ctrl_f, ctrl_g, ctrl_k, ctrl_n, ctrl_o, ctrl_q, ctrl_r,
  ctrl_t, ctrl_x, down, escape, left, page_up, up,
}

fn rename_folder() {
  renamed = main_host()
    .edit_disk(disk => with Fs = edit disk { Fs.rename(:path("anna"), :path("anna-elm")) })
  expect renamed is :done
}

test "marks stay on their symbols through a kill, reopening and more editing" with scenarios {
  on_machine(() => {
    first = open_form("{from_file} --speaker Anna --village Elm")
    expect shows(first, "ho<~':s*\r", "1 of 2 answered")
    first.signal(:kill)
    _ = first.wait_for_exit(1s)

    second = open_form()
    expect screen(second).contains("Anna, Elm") and screen(second).contains("hɔ̃́ːs̥")
    second.type_text("{up}{left}u\r{ctrl_q}")
    expect second.wait_for_exit(3s) == 0
    expect saved_spellings() == ["hɔ̃́ːus̥"]
  })
}

test "keys that are typed before the form is drawn aren't lost" with scenarios {
  on_machine(() => {
    process = start_command("anna {from_file}", has_terminal: true)
    expect shows(process, "hu:s\r", "1 of 2 answered") and saved_spellings() == ["huːs"]
  })
}

test "of two windows on one book, only one opens" with scenarios {
  on_machine(() => {
    windows = [
      start_command("anna {from_file}", has_terminal: true),
      start_command("anna {from_file}", has_terminal: true),
    ]
    expect becomes_true(3s, () => windows.any(window => window.exit_code() == 1))
    expect windows.count(window => screen(window).contains("open in another window")) == 1
    open = windows.first_where(window => window.exit_code() is none) else panic("one is open")
    expect shows(open, "hu:s\r", "1 of 2 answered") and saved_spellings() == ["huːs"]
  })
}

test "a window whose folder was renamed leaves a new book of that name alone" with scenarios {
  on_machine(() => {
    first = open_form(from_file)
    expect shows(first, "hu:s\r", "1 of 2 answered")
    rename_folder()
    expect shows(open_form(from_file), "haus\r", "1 of 2 answered")
    expect shows(first, "mu:s\r", "2 of 2 answered")
    expect saved_spellings() == ["haus"] and screen(first).contains("Not saved")
  })
}

test "whatever she does, a book that another program put there is left alone" with scenarios {
  keys = each("mu:s\r", ctrl_e, "{up}\t\r", "{up}{ctrl_x}1")
  on_machine(() => {
    process = open_form(from_file)
    expect shows(process, "hu:s\r", "1 of 2 answered")
    own = saved_text()
    other = each(own.replace("volunteered", "prompted"), own.first_bytes(20))
    write_file("anna/book.json", other)
    process.type_text("{keys}{ctrl_q}")
    expect process.wait_for_exit(3s) == 1
    expect read_file("anna/book.json") == other and read_file("anna/transcriptions.csv") is none
  })
}

test "saving goes on once the book's own file is back, or the other is gone" with scenarios {
  on_machine(() => {
    process = open_form(from_file)
    expect screen(process).contains("0 of 2")
    own = saved_text()
    write_file("anna/book.json", "")
    expect shows(process, "hu:s\r", "Not saved: something else has replaced book.json")
    if each(true, false) {
      write_file("anna/book.json", own)
    } else {
      remove_file("anna/book.json")
    }

    expect becomes_true(5s, () => not screen(process).contains("Not saved"))
    expect saved_spellings() == ["huːs"]
  })
}

test "a save that fails after it has replaced the file is still tried again" with scenarios {
  on_machine(() => {
    process = open_form(from_file)
    expect screen(process).contains("0 of 2")
    syncs = each(0, 1)
    main_host().edit_disk(disk => disk.syncs_before_failure = syncs)
    expect shows(process, "hu:s\r", "Not saved") and saved_spellings().size == syncs
    expect shows(process, "mu:s\r", "2 of 2 answered")
    main_host().edit_disk(disk => disk.syncs_before_failure = none)
    expect becomes_true(5s, () => not screen(process).contains("Not saved"))
    expect saved_spellings() == ["huːs", "muːs"]
  })
}

test "a failed save is shown and tried again" with scenarios {
  on_machine(() => {
    process = open_form(from_file)
    expect screen(process).contains("0 of 2")
    fill_disk()
    expect shows(process, "hu:s\rm", "Not saved")
    free_disk()
    expect becomes_true(5s, () => not screen(process).contains("Not saved"))
    expect saved_spellings() == ["huːs"]
  })
}

test "a book that can't be saved is printed at the end" with scenarios {
  on_machine(() => {
    process = open_form(from_file)
    expect screen(process).contains("0 of 2")
    fill_disk()
    process.type_text("hu:s\r{ctrl_q}")
    expect process.wait_for_exit(3s) == 1
    expect process.terminal_output().contains(`"elicitation":"volunteered"`)
  })
}

test "a draft that a signal interrupts is printed, and not recorded" with scenarios {
  on_machine(() => {
    process = open_form(from_file)
    expect shows(process, "hu:s\r\tmus", "mus")
    process.signal(:term)
    expect process.wait_for_exit(10s) is not none
    expect process.terminal_output().contains("not recorded for question 2: mus (prompted)")
    expect saved_spellings() == ["huːs"]
  })
}

test "whatever fails, the book has each answer that was shown as recorded" with scenarios {
  on_machine(() => {
    process = open_form(from_file)
    expect shows(process, "hu:s\r", "1 of 2 answered")
    looked_saved = simulate(() => {
      shows(process, "mu~:s\r", "2 of 2 answered") and not screen(process).contains("Not saved")
    })

    saved = saved_spellings()
    expect saved == ["huːs", "mũːs"] or (saved == ["huːs"] and not looked_saved)
  })
}

test "a damaged book is left alone" with scenarios {
  damaged =
    each("", "shopping list", `{"questions":[]}`, `{"questions":[{"prompt":"a","reference":[]}]}`)
  on_machine(book: damaged, () => {
    result = run_command("anna --speaker Anna")
    expect result.exit_code == 1 and result.stderr.contains("can't read the book")
    expect read_file("anna/book.json") == damaged
  })
}

test "it says why it can't start" with scenarios {
  on_machine(() => {
    result = run_command("anna")
    expect result.exit_code == 1 and result.stderr.contains("can't use the terminal")
    expect run_command("anna --questions q.csv")
      == refused("that book was started with other questions")
    write_file("q.csv", "prompt,reference\n")
    expect run_command("beat --questions q.csv")
      == refused("can't use the questionnaire: it has no questions")
  })
}

test "Ctrl-E writes both files, or says why it hasn't" with scenarios {
  on_machine(() => {
    process = open_form(from_file)
    expect shows(process, "hu:s{ctrl_e}", "record this first")
    expect shows(process, "\r{ctrl_e}", "Exported")
    expect read_file("anna/transcriptions.csv")?.contains(",1,house,huːs,huːs,volunteered") == true
    expect read_file("anna/correspondences.csv")?.contains(",uː,non-final,uː,1,") == true

    fill_disk()
    expect shows(process, ctrl_e, "The export failed")
  })
}

test "one speaker's book doesn't get another's name" with scenarios {
  on_machine(() => {
    finish(open_form("--speaker Anna"), "hu:s\r")
    saved = read_file("anna/book.json")
    expect run_command("anna --speaker Beat --village Visp")
      == refused("that book's speaker is “Anna”, not “Beat”. To change that, add --rename")
    expect run_command(`anna --speaker ""`)
      == refused("that book's speaker is “Anna”, not “”. To change that, add --rename")
    expect read_file("anna/book.json") == saved

    finish(open_form("--speaker Anna --village Frutigen"))
    expect run_command("anna --village Visp")
      == refused("that book's village is “Frutigen”, not “Visp”. To change that, add --rename")
    finish(open_form("--speaker Änni --rename"), ctrl_e)
    expect exported("transcriptions")[0].starts_with("Änni|Frutigen|1|house (Haus)|huːs|huːs|")
  })
}

test "a name changes only if it was empty or she asks, and is never refused otherwise"
    with scenarios {
  had: List<Text> = [each("", "Anna"), each("", "Elm")]
  given: List<Text?> = [each(none, "", "Anna", "anna"), each(none, "", "Elm", "Visp")]
  renames = each(false, true)
  var command = if renames { "anna --rename" } else { "anna" }, wanted = copy had
  for at, option in ["speaker", "village"] {
    name = given[at] else continue
    command.add(" --{option} '{name}'")
    wanted[at] = name
  }

  book = Book { speaker: had[0], village: had[1], questions: [asked("huːs")] }
  saved = storage.encode(book)
  on_machine(book: saved, () => {
    // With no terminal, it stops just after it has opened the book.
    message = run_command(command).stderr
    now = saved_text()
    lost = [0, 1].filter(at => had[at] != "" and had[at] != wanted[at])
    if renames or lost.is_empty() {
      expect message.contains("can't use the terminal")
      expect storage.decode(now) == Book { ..book, speaker: wanted[0], village: wanted[1] }
    } else {
      expect now == saved and message.contains("--rename")
      expect lost.all(at => message.contains("“{had[at]}”, not “{wanted[at]}”"))
    }
  })
}

test "a prompted word that's withdrawn and retyped is no evidence" with scenarios {
  on_machine(() => {
    process = open_form()
    expect shows(process, "\thu:z\r", "1 of 60 answered")
    expect shows(process, "{up}{ctrl_x}1", "0 of 60 answered")
    expect screen(process).contains("It was     prompted") and not screen(process).contains("huːz")
    finish(process, "hu:s\r{ctrl_e}")
    expect rows_of_question(1) == ["huːs|prompted|same word|no|recorded||1|"]
    expect exported("correspondences").is_empty()
  })
}

test "the answer before a withdrawn prompted one keeps its own note" with scenarios {
  on_machine(() => {
    process = open_form()
    expect shows(process, "hu:s\r{up}{ctrl_a}\thu:z\r{up}{ctrl_x}1{ctrl_t}", "unsettled")
    expect screen(process).count("huːs") == 3 and screen(process).count("unsettled") == 3
    expect shows(process, "{ctrl_t}{down}", "That note is for a new answer")
    if each(true, false) {
      expect shows(process, escape, "It was     volunteered")
      expect shows(process, down, "2 of 60 ─")
      finish(process, ctrl_e)
      expect rows_of_question(1) == ["huːs|volunteered|same word|yes|recorded||1|"]
    } else {
      finish(process, "hy:s\r{ctrl_e}")
      expect rows_of_question(1) == [
        "huːs|volunteered|same word|no|superseded||1|",
        "hyːs|prompted|same word|no|recorded||1|",
      ]
    }
  })
}

test "Alt with a key doesn't throw away what she has typed, but Esc alone does" with scenarios {
  on_machine(() => {
    process = open_form()
    expect shows(process, "hu:s", "Answer     huːs ")
    for key in ["\r", backspace, "7", "b", "\t"] {
      process.type_text("{escape}{key}")
      wait(500ms)
      shown = screen(process)
      expect shown.contains("1 of 60 ─") and shown.contains("Answer     huːs ")
      expect shown.contains("It was     volunteered") and saved_spellings().is_empty()
    }

    process.type_text(escape)
    wait(500ms)
    finish(process, "hy:s\r")
    expect saved_spellings() == ["hyːs"]
  })
}

test "Alt with any character, Enter, Tab or Backspace does nothing, wherever she is"
    with scenarios {
  (keys, sign) = each(
    ("\thu:s", "prompted"),
    ("\t{down}", "That note is for a new answer"),
    ("rat\r", "Is rat a form of"),
    ("hu:s\r{up}{ctrl_x}", "out of the book?"),
    ("hu{ctrl_q}", "isn't recorded"),
    ("hu:s\r{ctrl_t}", "Correspondences"),
    (ctrl_k, "Commands"),
  )

  on_machine(() => {
    process = open_form(from_file)
    expect shows(process, keys, sign)
    before = process.terminal_output()

    // Control characters are Ctrl-Alt with a letter. Two Escs in a row are still two Escs.
    for code in 0..256 {
      if code == 0x1b { continue }
      process.type_text("{escape}{Char(u8(code))}")
      wait(100ms)
      expect process.terminal_output() == before and process.exit_code() is none
    }
  })
}

test "a stray space or a change of stress doesn't make her ask a third time" with scenarios {
  on_machine(() => {
    process = open_form()
    expect shows(process, "hu:s\rmu:s\rlu:s\rfaus=t \r", "Ask again")
    expect shows(process, "fa'us=t\r", "! fist")
    finish(process)

    reopened = open_form()
    expect screen(reopened).contains("! fist") and not screen(reopened).contains("to ask again")
    expect shows(reopened, ctrl_n, "There's nothing to ask again.")
    finish(reopened, ctrl_e)
    expect exported("transcriptions", "answer status")[3..5]
      == ["fauʃt |superseded", "fáuʃt|unusual but confirmed"]
  })
}

test "another mark leaves an answer to be asked again" with scenarios {
  on_machine(() => {
    process = open_form()
    expect shows(process, "hu:s\rmu:s\rlu:s\rfaus=t\rfaus=t^\r", "Recorded   fauʃt, fauʃtʰ")
    expect screen(process).contains("? fist") and screen(process).contains("1 to ask again")
  })
}

test "a questionnaire whose reference word would be misread starts no book" with scenarios {
  twice = "“:” is already on that letter"
  list = "looks like a list of words. Give one, or write that mark as its symbol"
  (row, reason) = each(
    ("house,hu::s", "{twice}"),
    ("house,huː:s", "{twice}"),
    (`house,"hus, hei"`, "“, ” {list}"),
    ("house,hus; hei", "“; ” {list}"),
  )

  on_machine(() => {
    write_file("q.csv", "prompt,reference\nmouse,mu:s\n{row}\n")
    expect run_command("anna --questions q.csv")
      == refused("can't use the questionnaire: line 3: {reason}")
    expect read_file("anna/book.json") is none
  })
}

test "a comma or a semicolon is still a mark in a reference, and typing is as it was"
    with scenarios {
  on_machine(() => {
    write_file("q.csv", "prompt,reference\ncheese,\"xe,:s\"\nthe house,s hu;s\n")
    process = open_form(from_file)
    expect shows(process, "xe::s", "Answer     xes ")
    book = saved_book()
    expect book.questions.map(question => spelled(question.reference)) == ["xęːs", "s huˑs"]
  })
}

test "a second variant is kept beside the first, and the two are one word" with scenarios {
  on_machine(() => {
    process = open_form()
    expect shows(process, "hu:s\r{up}{ctrl_o}hy:s\r", "huːs / hyːs")
    expect screen(process).contains("2 of 60 ─") and screen(process).contains("1 of 60 answered")
    finish(process, ctrl_e)
    expect rows_of_question(1) == [
      "huːs|volunteered|same word|yes|recorded||1|",
      "hyːs|volunteered|same word|yes|recorded||2|",
    ]
    expect exported("correspondences") == [
      "||h|word-initial|h|1|unsettled|huːs",
      "||s|word-final|s|1|unsettled|huːs",
      "||uː|non-final|uː|1|unsettled|huːs",
      "||uː|non-final|yː|1|unsettled|hyːs",
    ]
  })
}

test "three variants of one question don't make a pattern" with scenarios {
  on_machine(() => {
    process = open_form()
    variants = "hu:s\r{up}{ctrl_o}hu:z\r{up}{ctrl_o}hu:s=\r"
    expect shows(process, "{variants}mu:s\r{ctrl_e}", "Exported")
    expect exported("correspondences").has("||uː|non-final|uː|2|unsettled|huːs, muːs")
    expect shows(process, "lu:s\r{ctrl_n}", "There's nothing to ask again.")
    finish(process, ctrl_e)
    expect exported("correspondences")[3..] == [
      "||s|word-final|s|3|unsettled|huːs, muːs, luːs",
      "||s|word-final|z|1|unsettled|huːz",
      "||s|word-final|ʃ|1|unsettled|huːʃ",
      "||uː|non-final|uː|3|pattern|huːs, muːs, luːs",
    ]
  })
}

const odd_fist = "hu:s\rmu:s\rlu:s\rfu:s=t\r{up}{ctrl_o}faus=t\r"

test "a variant that breaks a pattern is asked again and confirmed by itself" with scenarios {
  on_machine(() => {
    process = open_form()
    expect shows(process, odd_fist, "Ask again, or press Enter")
    expect screen(process).contains("? fist") and screen(process).contains("1 to ask again")
    expect shows(process, "faus=t\r", "! fist")
    finish(process, ctrl_e)
    expect rows_of_question(4) == [
      "fuːʃt|volunteered|same word|yes|recorded||1|",
      "fauʃt|volunteered|same word|no|superseded||2|",
      "fauʃt|volunteered|same word|yes|unusual but confirmed|uː (non-final) is au and usually uː|2|",
    ]

    expect exported("correspondences").last_items(2) == [
      "||uː|non-final|uː|4|pattern|huːs, muːs, luːs, fuːʃt",
      "||uː|non-final|au|1|exception|fauʃt",
    ]
  })
}

test "two variants don't confirm each other, and Ctrl-N visits both" with scenarios {
  on_machine(() => {
    process = open_form()
    expect shows(process, "{odd_fist}{ctrl_o}faus=t\r", "2 to ask again")
    expect shows(process, "{up}{up}{up}", "1 of 60 ─")
    expect shows(process, ctrl_n, "▸ 2 ? fauʃt") and screen(process).contains("4 of 60 ─")
    expect shows(process, ctrl_n, "▸ 3 ? fauʃt")
    expect shows(process, ctrl_e, "Exported")
    expect exported("correspondences").has("||uː|non-final|au|1|exception|fauʃt")

    // The stress shows which variant each answer went to.
    finish(process, "{ctrl_n}fa'us=t\r{ctrl_n}fau's=t\r{ctrl_e}")
    expect rows_of_question(4, "answer variant")
      == ["fuːʃt|1", "fauʃt|2", "fáuʃt|2", "fauʃt|3", "faúʃt|3"]
  })
}

test "a prompted variant is no evidence, and its note passes to a new one" with scenarios {
  on_machine(() => {
    process = open_form()
    expect shows(process, "hu:s\r{up}{ctrl_o}\thy:s\r{ctrl_t}", "unsettled")
    expect screen(process).count("unsettled  huːs") == 3 and screen(process).count("unsettled") == 3
    expect shows(process, "{ctrl_t}{up}{ctrl_o}", "It was     prompted")
    expect not screen(process).contains("Answer     h")
    expect shows(process, escape, "Answer     hyːs")
    expect shows(process, "{ctrl_x}1", "▸ 2   new variant")
    expect screen(process).contains("It was     prompted") and not screen(process).contains("hyːs")
    finish(process, "hu:z\r{ctrl_e}")
    expect rows_of_question(1)
      == ["huːs|volunteered|same word|yes|recorded||1|", "huːz|prompted|same word|no|recorded||2|"]
  })
}

test "a book from before there were variants opens with its answers as variant 1" with scenarios {
  word = `[{"letter":"h","marks":[]},{"letter":"u","marks":["long"]},{"letter":"s","marks":[]}]`
  answers = `{"spelling":`
    + word
    + `,"elicitation":"volunteered","kinship":"same_word"},`
    + `{"spelling":`
    + word.replace(`"s"`, `"z"`)
    + `,"elicitation":"prompted","kinship":"same_word"}`
  question = `{"prompt":"house (Haus)","reference":` + word + `,"answers":[]}`
  questions = [question.replace(`"answers":[`, `"answers":[` + answers)] + List.filled(59, question)
  saved = `{"speaker":"","village":"","questions":[` + questions.join(",") + "]}"
  on_machine(book: saved, () => {
    process = open_form()
    expect shows(process, up, "▸ 1   (huːz)")
    finish(process, ctrl_e)
    expect rows_of_question(1)
      == ["huːs|volunteered|same word|no|superseded||1|", "huːz|prompted|same word|no|recorded||1|"]
    expect exported("transcriptions").count(row => row.ends_with("|no|unanswered|||")) == 59
    expect exported("correspondences").is_empty() and read_file("anna/book.json") == saved
  })
}

test "remarks come back as they were typed, after asking again and reopening" with scenarios {
  remark = `Old; "Grosi's" word, s= a<`
  on_machine(() => {
    process = open_form()
    expect shows(process, "hu:s\r{up}{ctrl_r}{remark}\r", remark)
    finish(process, "{ctrl_a}hu:z\r{up}{ctrl_o}hei{ctrl_d}\r{up}{ctrl_r}-li, jünger\r")
    finish(open_form(), ctrl_e)
    expect rows_of_question(1) == [
      "huːs|volunteered|same word|no|superseded||1|",
      "huːz|volunteered|same word|yes|recorded||1|{remark}",
      "hei|volunteered|different word|no|recorded||2|'-li, jünger",
    ]
  })
}

test "a remark takes 200 letters, and neither it nor a variant comes before an answer"
    with scenarios {
  on_machine(() => {
    process = open_form()
    expect shows(process, "hu:s\r{ctrl_r}", "Record an answer first, and then add a remark.")
    expect shows(process, ctrl_o, "Record an answer first, and then add another variant.")
    expect shows(process, "{up}{ctrl_r}{"ü".repeat(200)}x", "more than 200 characters")
    finish(process, "\r{ctrl_e}")
    expect rows_of_question(1) == ["huːs|volunteered|same word|yes|recorded||1|{"ü".repeat(200)}"]
  })
}

test "withdrawing a variant takes its remark alone, and there's room for nine" with scenarios {
  on_machine(() => {
    process = open_form()
    process.type_text("hu:s\r{up}{ctrl_r}old\r{ctrl_o}hy:s\r{up}{ctrl_r}town\r")
    process.type_text("{ctrl_o}hu~:s\r{up}{ctrl_r}rare\r{down}{up}")
    expect shows(process, "{ctrl_f}{ctrl_f}", "▸ 2   hyːs town")
    expect shows(process, "t{each(ctrl_f, ctrl_o, ctrl_r)}", "record this first")
    expect screen(process).contains("▸ 2") and screen(process).contains("Answer     hyːst")
    expect shows(process, escape, "Answer     hyːs ")
    expect shows(process, ctrl_x, "Take hyːs out of the book? Its remark goes")
    expect shows(process, "1", "Answer     hũːs")

    kept: List<Text> = [
      "huːs|volunteered|same word|yes|recorded||1|old",
      "hũːs|volunteered|same word|yes|recorded||2|rare",
    ]
    finish(process, ctrl_e)
    expect rows_of_question(1) == kept
    reopened = open_form()
    expect shows(reopened, ctrl_e, "Exported") and rows_of_question(1) == kept

    more = "{up}{ctrl_o}hu:z\r".repeat(7)
    expect shows(reopened, "{more}{up}{ctrl_o}", "more than nine variants")
    expect screen(reopened).contains("▸ 9   huːz")
  })
}

test "a remark, a variant or a reference that a signal interrupts is printed, and not saved"
    with scenarios {
  (keys, sign, printed) = each(
    ("{ctrl_r}very old", "very old", "remark not saved for question 1: very old"),
    ("{ctrl_g}li", "huːsli", "reference not saved for question 1: \"huːsli\""),
    ("{ctrl_o}hy:s", "hyːs", "not recorded for question 1, variant 2: \"hyːs\" (volunteered)"),
  )

  on_machine(() => {
    process = open_form(from_file)
    expect shows(process, "hu:s\r{up}", "▸ 1   huːs")
    saved = read_file("anna/book.json")
    expect shows(process, keys, sign)
    process.signal(:term)
    expect process.wait_for_exit(10s) is not none
    expect process.terminal_output().contains(printed) and read_file("anna/book.json") == saved
  })
}

const faulty_csv = "prompt,reference\nhouse,hu:s\nmouse,mu:s\nlouse,lus\nfist,fu:st\n"
const four_answers = "hu:s\rmu:s\rlu:s\rfaus=t\r"
const lengthen_vowel = "{ctrl_g}{left}:\r"

fn check_louse_is_long(process: HostProcess) {
  expect screen(process).contains("3 of 4 ─") and screen(process).contains("Reference  l  uː  s")
  expect screen(process).contains("1 to ask again") and screen(process).contains("? fist")
  finish(process, ctrl_e)
  expect rows_of_sound("u").is_empty()
    and rows_of_sound("uː")
      == ["||uː|non-final|uː|3|pattern|huːs, muːs, luːs", "||uː|non-final|au|1|exception|fauʃt"]
}

test "a corrected reference brings out a pattern, also after reopening" with scenarios {
  on_machine(questions: faulty_csv, () => {
    process = open_form(from_file)
    expect shows(process, "{four_answers}{ctrl_n}", "There's nothing to ask again.")
    expect shows(process, "{up}{lengthen_vowel}", "1 to ask again")
    check_louse_is_long(process)

    reopened = open_form()
    expect shows(reopened, "{down}{down}", "3 of 4 ─")
    check_louse_is_long(reopened)
  })
}

test "a questionnaire is left alone, and is compared with the corrected references" with scenarios {
  on_machine(questions: faulty_csv, () => {
    finish(open_form(from_file), "{four_answers}{up}{lengthen_vowel}")
    saved = read_file("anna/book.json")
    expect run_command("anna --questions q.csv --speaker Anna") == refused(
      "that book was started with other questions, or has had a reference word corrected"
    )
    expect read_file("q.csv") == faulty_csv and read_file("anna/book.json") == saved

    write_file("q.csv", faulty_csv.replace("louse,lus", "louse,lu:s"))
    finish(open_form(from_file))
    expect read_file("anna/book.json") == saved
  })
}

test "a corrected reference can leave nothing to ask again, in this book alone" with scenarios {
  on_machine(() => {
    process = open_form()
    expect shows(process, four_answers, "Ask again")
    expect shows(process, "{ctrl_g}{backspace.repeat(4)}faust\r{ctrl_e}", "Exported")
    expect not screen(process).contains("to ask again")
    expect rows_of_question(4, "reference") == ["faust"]
    expect rows_of_question(4) == ["fauʃt|volunteered|same word|yes|recorded||1|"]
    expect rows_of_sound("uː") == ["||uː|non-final|uː|3|pattern|huːs, muːs, luːs"]
    expect rows_of_sound("au") == ["||au|non-final|au|1|unsettled|fauʃt"]
    finish(process)
    expect shows(start_command("beat", has_terminal: true), down.repeat(3), "f  uː  s  t")
  })
}

test "correcting a reference keeps the variants, and the one that's selected" with scenarios {
  on_machine(questions: faulty_csv, () => {
    process = open_form(from_file)
    process.type_text("{down}{down}lu:s\r{up}{ctrl_r}old\r{ctrl_o}bibi\r2{up}")
    process.type_text("{ctrl_o}\tly:s\r1{up}{ctrl_f}{ctrl_f}")
    expect shows(process, ctrl_e, "Exported")
      and rows_of_question(3, "reference") == ["lus", "lus", "lus"]
    before = rows_of_question(3)
    expect before == [
      "luːs|volunteered|same word|yes|recorded||1|old",
      "bibi|volunteered|different word|no|recorded||2|",
      "lyːs|prompted|same word|no|recorded||3|",
    ]

    expect shows(process, lengthen_vowel, "l  uː  s") and screen(process).contains("▸ 2   ≠bibi")
    finish(process, ctrl_e)
    expect rows_of_question(3, "reference") == ["luːs", "luːs", "luːs"]
      and rows_of_question(3) == before
    expect exported("correspondences") == [
      "||l|word-initial|l|1|unsettled|luːs",
      "||s|word-final|s|1|unsettled|luːs",
      "||uː|non-final|uː|1|unsettled|luːs",
    ]
  })
}

test "an unanswered question's reference can be replaced, and judges the next answer"
    with scenarios {
  on_machine(() => {
    process = open_form()
    keys = "{down.repeat(14)}{ctrl_g}{backspace.repeat(4)}hoube=t \r"
    expect shows(process, keys, "h  ou  b  ə  t") and screen(process).contains("0 of 60 answered")
    expect shows(process, "houbt\r", "1 of 60 answered")
    finish(process, ctrl_e)
    expect rows_of_question(15, "reference") == ["houbət"]
    expect rows_of_sound("ə") == ["||ə|non-final|∅|1|unsettled|houbt"]
  })
}

test "a reference's marks stay on their letter after reopening" with scenarios {
  on_machine(() => {
    finish(open_form(), "{down.repeat(5)}{ctrl_g}{left}{left}~':\r")
    finish(open_form(), ctrl_e)
    expect rows_of_question(6, "reference") == ["hã́ːnd"]
  })
}

test "an unsaved reference is guarded, and Esc leaves the book as it was" with scenarios {
  on_machine(() => {
    process = open_form()
    saved = read_file("anna/book.json")
    expect shows(process, "hu{ctrl_g}", "record this first")
    expect not screen(process).contains("Reference word")
    process.type_text(escape)
    wait(500ms)
    expect shows(process, "{ctrl_g}{backspace.repeat(3)}\r", "A reference word needs a letter")
    expect shows(process, "hus", "│hus ")
    expect shows(process, each(down, "\t", ctrl_d, ctrl_r, ctrl_e), "first, or Esc")
    expect shows(process, ctrl_q, "isn't recorded")
    process.type_text(escape)
    wait(500ms)
    expect screen(process).contains("│hus ") and not screen(process).contains("isn't recorded")
    expect shows(process, escape, "^T")
    expect not screen(process).contains("Reference word") and screen(process).contains("h  uː  s")
    finish(process)
    expect screen(open_form()).contains("h  uː  s") and read_file("anna/book.json") == saved
    expect read_file("anna/transcriptions.csv") is none
  })
}

test "a form of the old reference is no evidence for another word" with scenarios {
  on_machine(() => {
    process = open_form()
    keys = "{down.repeat(14)}xopf\r{up}{ctrl_g}{backspace.repeat(4)}hoube=t\r"
    expect shows(process, keys, "Is xopf a form of houbət?")
    finish(process, "2")
    finish(open_form(), ctrl_e)
    expect rows_of_question(15, "reference") == ["houbət"]
      and exported("correspondences").is_empty()
    expect rows_of_question(15) == ["xopf|volunteered|different word|no|recorded||1|"]
  })
}

test "a reference that can't be saved is shown as that, and tried again" with scenarios {
  on_machine(questions: faulty_csv, () => {
    process = open_form(from_file)
    fill_disk()
    expect shows(process, "{down}{down}{lengthen_vowel}", "Not saved")
    free_disk()
    expect becomes_true(5s, () => not screen(process).contains("Not saved"))
    process.signal(:kill)
    _ = process.wait_for_exit(1s)
    finish(open_form(), ctrl_e)
    expect rows_of_question(3, "reference") == ["luːs"]
  })
}

fn remove_folder() {
  remove_file("anna/book.json")
  expect main_host().edit_disk(disk => disk.folders.swap_remove("anna")) is not none
}

// Returns the book that was printed when the program ended, if one was.
fn printed_book(process: HostProcess) -> Book? {
  output = process.terminal_output()
  start = try output.find_bytes(`{"speaker":`)
  storage.decode(output[start..].lines()[0])
}

test "a book that has been removed is saved again at the end" with scenarios {
  on_machine(() => {
    process = open_form()
    expect shows(process, "hu:s\rmu:s\r", "2 of 60 answered")
    remove_file("anna/book.json")
    if each(true, false) {
      finish(process)
    } else {
      process.signal(:term)
      expect process.wait_for_exit(10s) == 143
    }

    expect screen(open_form()).contains("2 of 60 answered")
    expect saved_spellings() == ["huːs", "muːs"]
  })
}

test "the book is printed at the end if an older copy is back, or its folder has gone"
    with scenarios {
  on_machine(() => {
    process = open_form()
    expect shows(process, "hu:s\r", "1 of 60 answered")
    older = saved_text()
    expect shows(process, "mu:s\r", "2 of 60 answered")
    whole = saved_book()
    is_put_back = each(true, false)
    if is_put_back { write_file("anna/book.json", older) } else { remove_folder() }
    process.type_text(ctrl_q)
    expect process.wait_for_exit(3s) == 1 and printed_book(process) == whole
    expect read_file("anna/book.json") == if is_put_back { some(older) } else { none }
  })
}

// What can happen to the book's folder behind the window's back.
type Mishap = removed | removed_on_full_disk | older_copy | emptied | unreadable | folder_gone

fn befall(mishap: Mishap, older: Str) {
  match mishap {
    :removed => remove_file("anna/book.json")
    :removed_on_full_disk => {
      remove_file("anna/book.json")
      fill_disk()
    }
    :older_copy => write_file("anna/book.json", older)
    :emptied => write_file("anna/book.json", "")
    :unreadable => main_host().edit_disk(disk => disk.denied = ["anna/book.json"])
    :folder_gone => remove_folder()
  }
}

test "however it ends, the whole book is in its file, or else it's printed and the code is 1"
    with scenarios {
  mishap = each([none] + Mishap.all.map(one => some(one)))
  (keys, signal, usual_code): (Text, unix.SignalKind?, Int) = each(
    (ctrl_q, none, 0),
    ("lu{ctrl_c}1", none, 0),
    ("", :hup, 129),
    ("", :int, 130),
    ("", :quit, 131),
    ("", :term, 143),
  )

  on_machine(() => {
    finish(open_form(from_file), "hu:s\r")
    older = saved_text()
    var process = open_form()
    expect shows(process, "mu:s\r", "2 of 2 answered")
    whole = saved_book()

    // A window that has changed nothing has the answers too.
    if each(true, false) {
      finish(process)
      process = open_form()
    }

    if mishap is some(what) { befall(what, older) }
    found = read_file("anna/book.json")
    if signal is some(kind) { process.signal(kind) } else { process.type_text(keys) }
    code = process.wait_for_exit(10s)
    if mishap is none | some(:removed) {
      expect code == usual_code and printed_book(process) is none
      expect read_file("anna/book.json") == storage.encode(whole)
    } else {
      expect code == 1 and printed_book(process) == whole and read_file("anna/book.json") == found
    }
  })
}

test "a book that's as she found it needs no room on the disk at the end" with scenarios {
  on_machine(() => {
    finish(open_form(), "hu:s\r")
    process = open_form()
    fill_disk()
    finish(process)
  })
}

// Returns the keys that go to a question of the built-in ones, by its number.
fn go_to(number: Int) -> Text { page_up.repeat(6) + down.repeat(number - 1) }

// Records each answer at its question. The form mustn't ask whether it's the same word.
fn record_at(process: HostProcess, answers: [(Int, Str)]) {
  for (number, keys) in answers {
    count = saved_spellings().size
    process.type_text("{go_to(number)}{keys}\r")
    expect becomes_true(3s, () => saved_spellings().size == count + 1)
  }
}

test "an s that starts a word before a consonant has a pattern of its own" with scenarios {
  on_machine(() => {
    process = open_form()
    record_at(process, [(26, "s=tier"), (31, "salts"), (35, "s=pe<k:"), (38, "s=tuol")])
    expect shows(process, ctrl_n, "There's nothing to ask again.")
    expect shows(process, ctrl_e, "Exported")
    expect rows_of_sound("s") == [
      "||s|initial before a consonant|ʃ|3|pattern|ʃtier, ʃpɛkː, ʃtuol",
      "||s|word-initial|s|1|unsettled|salts",
    ]

    expect shows(process, ctrl_t, "initial before a consonant ʃ")
    process.type_text(ctrl_t)
    record_at(process, [(51, "stein")])
    finish(process, ctrl_e)
    expect exported("transcriptions").filter(row => row.contains("ask again")) == [
      "||51|stone (Stein)|stein|stein|volunteered|same word|yes|ask again|"
        + "s (initial before a consonant) is s and usually ʃ|1|",
    ]
  })
}

test "any other sound that starts a word has one pattern, whatever follows it" with scenarios {
  on_machine(() => {
    process = open_form()
    record_at(process, [(15, "xopf"), (16, "xind"), (19, "xuo"), (57, "kle:")])
    finish(process, ctrl_e)
    expect rows_of_question(57)
      == ["kleː|volunteered|same word|yes|ask again|k (word-initial) is k and usually x|1|"]
  })
}

test "a different word that's withdrawn doesn't come back as evidence unasked" with scenarios {
  word = each("hunt", "hund")
  on_machine(() => {
    process = open_form()
    expect shows(process, "{go_to(6)}hund{ctrl_d}\r", "≠hund")
    expect shows(process, "{up}{ctrl_x}1", "0 of 60 answered")
    expect shows(process, "{down}{up}{word}\r", "Is {word} a form of hand?")
    expect shows(process, "2{ctrl_e}", "Exported") and exported("correspondences").is_empty()
    expect rows_of_question(6) == ["{word}|volunteered|different word|no|recorded||1|"]

    record_at(process, [(24, "hund")])
    finish(process, ctrl_e)
    expect rows_of_question(24) == ["hund|volunteered|same word|yes|recorded||1|"]
  })
}

test "an l that has become u after a long vowel is regular" with scenarios {
  on_machine(() => {
    process = open_form()
    record_at(process, [(7, "fu:s"), (8, "blu:t"), (17, "bru:de=r"), (38, "s=tu:u")])
    expect shows(process, ctrl_n, "There's nothing to ask again.")
    finish(process, ctrl_e)
    expect rows_of_sound("uo") == ["||uo|non-final|uː|4|pattern|fuːs, bluːt, bruːdər, ʃtuːu"]
    expect rows_of_sound("l").has("||l|word-final|u|1|unsettled|ʃtuːu")
  })
}

test "an article isn't paired in place of its noun" with scenarios {
  on_machine(() => {
    process = open_form()
    record_at(process, [(1, "hu:s="), (2, "mu:s="), (3, "lu:s=")])
    expect shows(process, "{go_to(58)}es i:s=\r", "Is es iːʃ a form of iːs?")
    expect shows(process, "1{ctrl_n}", "There's nothing to ask again.")
    finish(process, ctrl_e)
    expect rows_of_sound("s") == ["||s|word-final|ʃ|4|pattern|huːʃ, muːʃ, luːʃ, es iːʃ"]
    expect rows_of_sound("iː") == ["||iː|non-final|iː|1|unsettled|es iːʃ"]
    expect rows_of_sound("∅")
      == ["||∅|added|e|1|unsettled|es iːʃ", "||∅|added|s|1|unsettled|es iːʃ"]
  })
}

test "a saved book is aligned by today's rules, and keeps its rulings" with scenarios {
  questions = [
    asked("stuol", [answer("ʃtuːu")]),
    asked("seil", [answer("seːu", kinship: :different_word)]),
    asked("dax", [answer("d ax")]),
  ]

  saved = storage.encode(Book { questions })
  on_machine(book: saved, () => {
    finish(open_form(), ctrl_e)
    expect rows_of_sound("s") == ["||s|initial before a consonant|ʃ|1|unsettled|ʃtuːu"]
    expect rows_of_sound("l") == ["||l|word-final|u|1|unsettled|ʃtuːu"]
    expect rows_of_sound("∅") == ["||∅|added|d|1|unsettled|d ax"]
    expect rows_of_question(2) == ["seːu|volunteered|different word|no|recorded||1|"]
    expect read_file("anna/book.json") == saved
  })
}
