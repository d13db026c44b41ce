// Correcting a reference word.
import server/scenarios { HostProcess, read_file, run_command, start_command, wait, write_file }
import ./machine { finish, from_file, on_machine, open_form, refused, screen, shows }
import ./sheets { exported, rows_of_question, rows_of_sound }
import /test/keys {
  backspace, ctrl_d, ctrl_e, ctrl_f, ctrl_g, ctrl_n, ctrl_o, ctrl_q, ctrl_r, down, escape, left, up,
}

pub const faulty_csv = "prompt,reference\nhouse,hu:s\nmouse,mu:s\nlouse,lus\nfist,fu:st\n"
const four_answers = "hu:s\rmu:s\rlu:s\rfaus=t\r"
pub const lengthen_vowel = "{ctrl_g}{left}:\r"

fn check_louse_is_long(process: HostProcess) {
  expect screen(process).contains("3 of 4 ─") and screen(process).contains("Reference  l  uː  s")
  expect screen(process).contains("1 to ask again") and screen(process).contains("? fist")
  finish(process, ctrl_e)
  expect rows_of_sound("u").is_empty()
    and rows_of_sound("uː")
      == ["||uː|non-final|uː|3|pattern|huːs, muːs, luːs", "||uː|non-final|au|1|exception|fauʃt"]
}

test "a corrected reference brings out a pattern, also after reopening" with scenarios {
  on_machine(questions: faulty_csv, () => {
    process = open_form(from_file)
    expect shows(process, "{four_answers}{ctrl_n}", "There's nothing to ask again.")
    expect shows(process, "{up}{lengthen_vowel}", "1 to ask again")
    check_louse_is_long(process)

    reopened = open_form()
    expect shows(reopened, "{down}{down}", "3 of 4 ─")
    check_louse_is_long(reopened)
  })
}

test "a questionnaire is left alone, and is compared with the corrected references" with scenarios {
  on_machine(questions: faulty_csv, () => {
    finish(open_form(from_file), "{four_answers}{up}{lengthen_vowel}")
    saved = read_file("anna/book.json")
    expect run_command("anna --questions q.csv --speaker Anna") == refused(
      "that book was started with other questions, or has had a reference word corrected"
    )
    expect read_file("q.csv") == faulty_csv and read_file("anna/book.json") == saved

    write_file("q.csv", faulty_csv.replace("louse,lus", "louse,lu:s"))
    finish(open_form(from_file))
    expect read_file("anna/book.json") == saved
  })
}

test "a corrected reference can leave nothing to ask again, in this book alone" with scenarios {
  on_machine(() => {
    process = open_form()
    expect shows(process, four_answers, "Ask again")
    expect shows(process, "{ctrl_g}{backspace.repeat(4)}faust\r{ctrl_e}", "Exported")
    expect not screen(process).contains("to ask again")
    expect rows_of_question(4, "reference") == ["faust"]
    expect rows_of_question(4) == ["fauʃt|volunteered|same word|yes|recorded||1|"]
    expect rows_of_sound("uː") == ["||uː|non-final|uː|3|pattern|huːs, muːs, luːs"]
    expect rows_of_sound("au") == ["||au|non-final|au|1|unsettled|fauʃt"]
    finish(process)
    expect shows(start_command("beat", has_terminal: true), down.repeat(3), "f  uː  s  t")
  })
}

test "correcting a reference keeps the variants, and the one that's selected" with scenarios {
  on_machine(questions: faulty_csv, () => {
    process = open_form(from_file)
    process.type_text("{down}{down}lu:s\r{up}{ctrl_r}old\r{ctrl_o}bibi\r2{up}")
    process.type_text("{ctrl_o}\tly:s\r1{up}{ctrl_f}{ctrl_f}")
    expect shows(process, ctrl_e, "Exported")
      and rows_of_question(3, "reference") == ["lus", "lus", "lus"]
    before = rows_of_question(3)
    expect before == [
      "luːs|volunteered|same word|yes|recorded||1|old",
      "bibi|volunteered|different word|no|recorded||2|",
      "lyːs|prompted|same word|no|recorded||3|",
    ]

    expect shows(process, lengthen_vowel, "l  uː  s") and screen(process).contains("▸ 2   ≠bibi")
    finish(process, ctrl_e)
    expect rows_of_question(3, "reference") == ["luːs", "luːs", "luːs"]
      and rows_of_question(3) == before
    expect exported("correspondences") == [
      "||l|word-initial|l|1|unsettled|luːs",
      "||s|word-final|s|1|unsettled|luːs",
      "||uː|non-final|uː|1|unsettled|luːs",
    ]
  })
}

test "an unanswered question's reference can be replaced, and judges the next answer"
    with scenarios {
  on_machine(() => {
    process = open_form()
    keys = "{down.repeat(14)}{ctrl_g}{backspace.repeat(4)}hoube=t \r"
    expect shows(process, keys, "h  ou  b  ə  t") and screen(process).contains("0 of 60 answered")
    expect shows(process, "houbt\r", "1 of 60 answered")
    finish(process, ctrl_e)
    expect rows_of_question(15, "reference") == ["houbət"]
    expect rows_of_sound("ə") == ["||ə|non-final|∅|1|unsettled|houbt"]
  })
}

test "a reference's marks stay on their letter after reopening" with scenarios {
  on_machine(() => {
    finish(open_form(), "{down.repeat(5)}{ctrl_g}{left}{left}~':\r")
    finish(open_form(), ctrl_e)
    expect rows_of_question(6, "reference") == ["hã́ːnd"]
  })
}

test "an unsaved reference is guarded, and Esc leaves the book as it was" with scenarios {
  on_machine(() => {
    process = open_form()
    saved = read_file("anna/book.json")
    expect shows(process, "hu{ctrl_g}", "record this first")
    expect not screen(process).contains("Reference word")
    process.type_text(escape)
    wait(500ms)
    expect shows(process, "{ctrl_g}{backspace.repeat(3)}\r", "A reference word needs a letter")
    expect shows(process, "hus", "│hus ")
    expect shows(process, each(down, "\t", ctrl_d, ctrl_r, ctrl_e), "first, or Esc")
    expect shows(process, ctrl_q, "isn't recorded")
    process.type_text(escape)
    wait(500ms)
    expect screen(process).contains("│hus ") and not screen(process).contains("isn't recorded")
    expect shows(process, escape, "^T")
    expect not screen(process).contains("Reference word") and screen(process).contains("h  uː  s")
    finish(process)
    expect screen(open_form()).contains("h  uː  s") and read_file("anna/book.json") == saved
    expect read_file("anna/transcriptions.csv") is none
  })
}

test "a form of the old reference is no evidence for another word" with scenarios {
  on_machine(() => {
    process = open_form()
    keys = "{down.repeat(14)}xopf\r{up}{ctrl_g}{backspace.repeat(4)}hoube=t\r"
    expect shows(process, keys, "Is xopf a form of houbət?")
    finish(process, "2")
    finish(open_form(), ctrl_e)
    expect rows_of_question(15, "reference") == ["houbət"]
      and exported("correspondences").is_empty()
    expect rows_of_question(15) == ["xopf|volunteered|different word|no|recorded||1|"]
  })
}
