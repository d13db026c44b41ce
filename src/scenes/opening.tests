// Starting and reopening a book: its lock, its names, its questionnaire and its older layouts.
import server/scenarios { becomes_true, read_file, run_command, start_command, write_file }
import ../book { Book }
import ../samples { asked }
import ../storage
import ../symbols { spelled }
import ./machine {
  finish, from_file, on_machine, open_form, refused, saved_book, saved_spellings, saved_text,
  screen, shows,
}
import ./sheets { exported, rows_of_question }
import /test/keys { ctrl_e, up }

test "it says why it can't start" with scenarios {
  on_machine(() => {
    result = run_command("anna")
    expect result.exit_code == 1 and result.stderr.contains("can't use the terminal")
    expect run_command("anna --questions q.csv")
      == refused("that book was started with other questions")
    write_file("q.csv", "prompt,reference\n")
    expect run_command("beat --questions q.csv")
      == refused("can't use the questionnaire: it has no questions")
  })
}

test "keys that are typed before the form is drawn aren't lost" with scenarios {
  on_machine(() => {
    process = start_command("anna {from_file}", has_terminal: true)
    expect shows(process, "hu:s\r", "1 of 2 answered") and saved_spellings() == ["huːs"]
  })
}

test "of two windows on one book, only one opens" with scenarios {
  on_machine(() => {
    windows = [
      start_command("anna {from_file}", has_terminal: true),
      start_command("anna {from_file}", has_terminal: true),
    ]
    expect becomes_true(3s, () => windows.any(window => window.exit_code() == 1))
    expect windows.count(window => screen(window).contains("open in another window")) == 1
    open = windows.first_where(window => window.exit_code() is none) else panic("one is open")
    expect shows(open, "hu:s\r", "1 of 2 answered") and saved_spellings() == ["huːs"]
  })
}

test "a damaged book is left alone" with scenarios {
  damaged =
    each("", "shopping list", `{"questions":[]}`, `{"questions":[{"prompt":"a","reference":[]}]}`)
  on_machine(book: damaged, () => {
    result = run_command("anna --speaker Anna")
    expect result.exit_code == 1 and result.stderr.contains("can't read the book")
    expect read_file("anna/book.json") == damaged
  })
}

test "one speaker's book doesn't get another's name" with scenarios {
  on_machine(() => {
    finish(open_form("--speaker Anna"), "hu:s\r")
    saved = read_file("anna/book.json")
    expect run_command("anna --speaker Beat --village Visp")
      == refused("that book's speaker is “Anna”, not “Beat”. To change that, add --rename")
    expect run_command(`anna --speaker ""`)
      == refused("that book's speaker is “Anna”, not “”. To change that, add --rename")
    expect read_file("anna/book.json") == saved

    finish(open_form("--speaker Anna --village Frutigen"))
    expect run_command("anna --village Visp")
      == refused("that book's village is “Frutigen”, not “Visp”. To change that, add --rename")
    finish(open_form("--speaker Änni --rename"), ctrl_e)
    expect exported("transcriptions")[0].starts_with("Änni|Frutigen|1|house (Haus)|huːs|huːs|")
  })
}

test "a name changes only if it was empty or she asks, and is never refused otherwise"
    with scenarios {
  had: List<Text> = [each("", "Anna"), each("", "Elm")]
  given: List<Text?> = [each(none, "", "Anna", "anna"), each(none, "", "Elm", "Visp")]
  renames = each(false, true)
  var command = if renames { "anna --rename" } else { "anna" }, wanted = copy had
  for at, option in ["speaker", "village"] {
    name = given[at] else continue
    command.add(" --{option} '{name}'")
    wanted[at] = name
  }

  book = Book { speaker: had[0], village: had[1], questions: [asked("huːs")] }
  saved = storage.encode(book)
  on_machine(book: saved, () => {
    // With no terminal, it stops just after it has opened the book.
    message = run_command(command).stderr
    now = saved_text()
    lost = [0, 1].filter(at => had[at] != "" and had[at] != wanted[at])
    if renames or lost.is_empty() {
      expect message.contains("can't use the terminal")
      expect storage.decode(now) == Book { ..book, speaker: wanted[0], village: wanted[1] }
    } else {
      expect now == saved and message.contains("--rename")
      expect lost.all(at => message.contains("“{had[at]}”, not “{wanted[at]}”"))
    }
  })
}

test "a questionnaire whose reference word would be misread starts no book" with scenarios {
  twice = "“:” is already on that letter"
  list = "looks like a list of words. Give one, or write that mark as its symbol"
  (row, reason) = each(
    ("house,hu::s", "{twice}"),
    ("house,huː:s", "{twice}"),
    (`house,"hus, hei"`, "“, ” {list}"),
    ("house,hus; hei", "“; ” {list}"),
  )

  on_machine(() => {
    write_file("q.csv", "prompt,reference\nmouse,mu:s\n{row}\n")
    expect run_command("anna --questions q.csv")
      == refused("can't use the questionnaire: line 3: {reason}")
    expect read_file("anna/book.json") is none
  })
}

test "a comma or a semicolon is still a mark in a reference, and typing is as it was"
    with scenarios {
  on_machine(() => {
    write_file("q.csv", "prompt,reference\ncheese,\"xe,:s\"\nthe house,s hu;s\n")
    process = open_form(from_file)
    expect shows(process, "xe::s", "Answer     xes ")
    book = saved_book()
    expect book.questions.map(question => spelled(question.reference)) == ["xęːs", "s huˑs"]
  })
}

test "a book from before there were variants opens with its answers as variant 1" with scenarios {
  word = `[{"letter":"h","marks":[]},{"letter":"u","marks":["long"]},{"letter":"s","marks":[]}]`
  answers = `{"spelling":`
    + word
    + `,"elicitation":"volunteered","kinship":"same_word"},`
    + `{"spelling":`
    + word.replace(`"s"`, `"z"`)
    + `,"elicitation":"prompted","kinship":"same_word"}`
  question = `{"prompt":"house (Haus)","reference":` + word + `,"answers":[]}`
  questions = [question.replace(`"answers":[`, `"answers":[` + answers)] + List.filled(59, question)
  saved = `{"speaker":"","village":"","questions":[` + questions.join(",") + "]}"
  on_machine(book: saved, () => {
    process = open_form()
    expect shows(process, up, "▸ 1   (huːz)")
    finish(process, ctrl_e)
    expect rows_of_question(1)
      == ["huːs|volunteered|same word|no|superseded||1|", "huːz|prompted|same word|no|recorded||1|"]
    expect exported("transcriptions").count(row => row.ends_with("|no|unanswered|||")) == 59
    expect exported("correspondences").is_empty() and read_file("anna/book.json") == saved
  })
}

test "a refusal gives both names if both differ" with scenarios {
  on_machine(() => {
    finish(open_form("--speaker Anna --village Elm"))
    saved = saved_text()
    expect run_command("anna --speaker Beat --village Visp") == refused(
      "that book's speaker is “Anna”, not “Beat”, and its village is “Elm”, not “Visp”. "
        + "To change that, add --rename"
    )
    expect saved_text() == saved
  })
}

test "a questionnaire's header is read exactly" with scenarios {
  header = each("prompt, reference", "Prompt,Reference")
  on_machine(questions: "{header}\nhouse,hu:s\n", () => {
    expect run_command("anna {from_file}")
      == refused("can't use the questionnaire: it needs the columns prompt and reference")
    expect read_file("anna/book.json") is none
  })
}

test "the spaces around a prompt and a reference are dropped" with scenarios {
  on_machine(questions: "prompt,reference\n house , hu:s \n", () => {
    finish(open_form(from_file), ctrl_e)
    expect rows_of_question(1, "prompt reference") == ["house|huːs"]
  })
}
