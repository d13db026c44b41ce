// Saving while the form is open, whatever happens to the disk or the folder.
import server/scenarios { becomes_true, main_host, read_file, remove_file, write_file }
import ./machine {
  fill_disk, finish, free_disk, from_file, on_machine, open_form, saved_spellings, saved_text,
  screen, shows,
}
import ./references { faulty_csv, lengthen_vowel }
import ./sheets { rows_of_question }
import /test/keys { ctrl_e, ctrl_q, ctrl_x, down, left, up }

fn rename_folder() {
  renamed = main_host()
    .edit_disk(disk => with Fs = edit disk { Fs.rename(:path("anna"), :path("anna-elm")) })
  expect renamed is :done
}

test "marks stay on their symbols through a kill, reopening and more editing" with scenarios {
  on_machine(() => {
    first = open_form("{from_file} --speaker Anna --village Elm")
    expect shows(first, "ho<~':s*\r", "1 of 2 answered")
    first.signal(:kill)
    _ = first.wait_for_exit(1s)

    second = open_form()
    expect screen(second).contains("Anna, Elm") and screen(second).contains("hɔ̃́ːs̥")
    second.type_text("{up}{left}u\r{ctrl_q}")
    expect second.wait_for_exit(3s) == 0
    expect saved_spellings() == ["hɔ̃́ːus̥"]
  })
}

test "whatever fails, the book has each answer that was shown as recorded" with scenarios {
  on_machine(() => {
    process = open_form(from_file)
    expect shows(process, "hu:s\r", "1 of 2 answered")
    looked_saved = simulate(() => {
      shows(process, "mu~:s\r", "2 of 2 answered") and not screen(process).contains("Not saved")
    })

    saved = saved_spellings()
    expect saved == ["huːs", "mũːs"] or (saved == ["huːs"] and not looked_saved)
  })
}

test "a failed save is shown and tried again" with scenarios {
  on_machine(() => {
    process = open_form(from_file)
    expect screen(process).contains("0 of 2")
    fill_disk()
    expect shows(process, "hu:s\rm", "Not saved")
    free_disk()
    expect becomes_true(5s, () => not screen(process).contains("Not saved"))
    expect saved_spellings() == ["huːs"]
  })
}

test "a save that fails after it has replaced the file is still tried again" with scenarios {
  on_machine(() => {
    process = open_form(from_file)
    expect screen(process).contains("0 of 2")
    syncs = each(0, 1)
    main_host().edit_disk(disk => disk.syncs_before_failure = syncs)
    expect shows(process, "hu:s\r", "Not saved") and saved_spellings().size == syncs
    expect shows(process, "mu:s\r", "2 of 2 answered")
    main_host().edit_disk(disk => disk.syncs_before_failure = none)
    expect becomes_true(5s, () => not screen(process).contains("Not saved"))
    expect saved_spellings() == ["huːs", "muːs"]
  })
}

test "a reference that can't be saved is shown as that, and tried again" with scenarios {
  on_machine(questions: faulty_csv, () => {
    process = open_form(from_file)
    fill_disk()
    expect shows(process, "{down}{down}{lengthen_vowel}", "Not saved")
    free_disk()
    expect becomes_true(5s, () => not screen(process).contains("Not saved"))
    process.signal(:kill)
    _ = process.wait_for_exit(1s)
    finish(open_form(), ctrl_e)
    expect rows_of_question(3, "reference") == ["luːs"]
  })
}

test "a window whose folder was renamed leaves a new book of that name alone" with scenarios {
  on_machine(() => {
    first = open_form(from_file)
    expect shows(first, "hu:s\r", "1 of 2 answered")
    rename_folder()
    expect shows(open_form(from_file), "haus\r", "1 of 2 answered")
    expect shows(first, "mu:s\r", "2 of 2 answered")
    expect saved_spellings() == ["haus"] and screen(first).contains("Not saved")
  })
}

test "whatever she does, a book that another program put there is left alone" with scenarios {
  keys = each("mu:s\r", ctrl_e, "{up}\t\r", "{up}{ctrl_x}1")
  on_machine(() => {
    process = open_form(from_file)
    expect shows(process, "hu:s\r", "1 of 2 answered")
    own = saved_text()
    other = each(own.replace("volunteered", "prompted"), own.first_bytes(20))
    write_file("anna/book.json", other)
    process.type_text("{keys}{ctrl_q}")
    expect process.wait_for_exit(3s) == 1
    expect read_file("anna/book.json") == other and read_file("anna/transcriptions.csv") is none
  })
}

test "saving goes on once the book's own file is back, or the other is gone" with scenarios {
  on_machine(() => {
    process = open_form(from_file)
    expect screen(process).contains("0 of 2")
    own = saved_text()
    write_file("anna/book.json", "")
    expect shows(process, "hu:s\r", "Not saved: something else has replaced book.json")
    if each(true, false) {
      write_file("anna/book.json", own)
    } else {
      remove_file("anna/book.json")
    }

    expect becomes_true(5s, () => not screen(process).contains("Not saved"))
    expect saved_spellings() == ["huːs"]
  })
}
