// Ending the program: what's saved once more, what's printed, and the exit code.
import unix
import server/scenarios { HostProcess, main_host, read_file, remove_file, write_file }
import ../book { Book }
import ../storage
import ./machine {
  fill_disk, finish, from_file, on_machine, open_form, saved_book, saved_spellings, saved_text,
  screen, shows,
}
import /test/keys { ctrl_c, ctrl_d, ctrl_g, ctrl_o, ctrl_q, ctrl_r, up }

fn remove_folder() {
  remove_file("anna/book.json")
  expect main_host().edit_disk(disk => disk.folders.swap_remove("anna")) is not none
}

// Returns the book that was printed when the program ended, if one was.
fn printed_book(process: HostProcess) -> Book? {
  output = process.terminal_output()
  start = try output.find_bytes(`{"speaker":`)
  storage.decode(output[start..].lines()[0])
}

// What can happen to the book's folder behind the window's back.
type Mishap = removed | removed_on_full_disk | older_copy | emptied | unreadable | folder_gone

fn befall(mishap: Mishap, older: Str) {
  match mishap {
    :removed => remove_file("anna/book.json")
    :removed_on_full_disk => {
      remove_file("anna/book.json")
      fill_disk()
    }
    :older_copy => write_file("anna/book.json", older)
    :emptied => write_file("anna/book.json", "")
    :unreadable => main_host().edit_disk(disk => disk.denied = ["anna/book.json"])
    :folder_gone => remove_folder()
  }
}

test "a draft that a signal interrupts is printed, and not recorded" with scenarios {
  on_machine(() => {
    process = open_form(from_file)
    expect shows(process, "hu:s\r\tmus", "mus")
    process.signal(:term)
    expect process.wait_for_exit(10s) is not none
    expect process.terminal_output().contains("not recorded for question 2: mus (prompted)")
    expect saved_spellings() == ["huːs"]
  })
}

test "a remark, a variant or a reference that a signal interrupts is printed, and not saved"
    with scenarios {
  (keys, sign, printed) = each(
    ("{ctrl_r}very old", "very old", "remark not saved for question 1: very old"),
    ("{ctrl_g}li", "huːsli", "reference not saved for question 1: \"huːsli\""),
    ("{ctrl_o}hy:s", "hyːs", "not recorded for question 1, variant 2: \"hyːs\" (volunteered)"),
  )

  on_machine(() => {
    process = open_form(from_file)
    expect shows(process, "hu:s\r{up}", "▸ 1   huːs")
    saved = read_file("anna/book.json")
    expect shows(process, keys, sign)
    process.signal(:term)
    expect process.wait_for_exit(10s) is not none
    expect process.terminal_output().contains(printed) and read_file("anna/book.json") == saved
  })
}

test "a book that can't be saved is printed at the end" with scenarios {
  on_machine(() => {
    process = open_form(from_file)
    expect screen(process).contains("0 of 2")
    fill_disk()
    process.type_text("hu:s\r{ctrl_q}")
    expect process.wait_for_exit(3s) == 1
    expect process.terminal_output().contains(`"elicitation":"volunteered"`)
  })
}

test "a book that has been removed is saved again at the end" with scenarios {
  on_machine(() => {
    process = open_form()
    expect shows(process, "hu:s\rmu:s\r", "2 of 60 answered")
    remove_file("anna/book.json")
    if each(true, false) {
      finish(process)
    } else {
      process.signal(:term)
      expect process.wait_for_exit(10s) == 143
    }

    expect screen(open_form()).contains("2 of 60 answered")
    expect saved_spellings() == ["huːs", "muːs"]
  })
}

test "the book is printed at the end if an older copy is back, or its folder has gone"
    with scenarios {
  on_machine(() => {
    process = open_form()
    expect shows(process, "hu:s\r", "1 of 60 answered")
    older = saved_text()
    expect shows(process, "mu:s\r", "2 of 60 answered")
    whole = saved_book()
    is_put_back = each(true, false)
    if is_put_back { write_file("anna/book.json", older) } else { remove_folder() }
    process.type_text(ctrl_q)
    expect process.wait_for_exit(3s) == 1 and printed_book(process) == whole
    expect read_file("anna/book.json") == if is_put_back { some(older) } else { none }
  })
}

test "a book that's as she found it needs no room on the disk at the end" with scenarios {
  on_machine(() => {
    finish(open_form(), "hu:s\r")
    process = open_form()
    fill_disk()
    finish(process)
  })
}

test "however it ends, the whole book is in its file, or else it's printed and the code is 1"
    with scenarios {
  mishap = each([none] + Mishap.all.map(one => some(one)))
  (keys, signal, usual_code): (Text, unix.SignalKind?, Int) = each(
    (ctrl_q, none, 0),
    ("lu{ctrl_c}1", none, 0),
    ("", :hup, 129),
    ("", :int, 130),
    ("", :quit, 131),
    ("", :term, 143),
  )

  on_machine(() => {
    finish(open_form(from_file), "hu:s\r")
    older = saved_text()
    var process = open_form()
    expect shows(process, "mu:s\r", "2 of 2 answered")
    whole = saved_book()

    // A window that has changed nothing has the answers too.
    if each(true, false) {
      finish(process)
      process = open_form()
    }

    if mishap is some(what) { befall(what, older) }
    found = read_file("anna/book.json")
    if signal is some(kind) { process.signal(kind) } else { process.type_text(keys) }
    code = process.wait_for_exit(10s)
    if mishap is none | some(:removed) {
      expect code == usual_code and printed_book(process) is none
      expect read_file("anna/book.json") == storage.encode(whole)
    } else {
      expect code == 1 and printed_book(process) == whole and read_file("anna/book.json") == found
    }
  })
}

test "a draft is printed with both of its notes" with scenarios {
  on_machine(() => {
    process = open_form()
    expect shows(process, "hei\t{ctrl_d}", "different word")
    process.signal(:term)
    expect process.wait_for_exit(10s) == 143
    expect process.terminal_output()
      .contains("not recorded for question 1: hei (prompted, different word)")
    expect screen(open_form()).contains("0 of 60 answered")
  })
}
