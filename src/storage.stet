// A book's folder on the disk.
import io
import json
import ./book { Book, OldBook }
import ./export
import ./findings { Findings }

fn book_file(folder: Path) -> Path { "{folder}/book.json" }

// Each mark is saved inside its symbol and by its name, so no handling of Unicode can move it.
pub fn encode(book: Book) -> Text {
  claim json.spells(result, book)

  json.encode(book)
}

// An old book is read as a type of its own. With a `version` on Question, the claims here and on
// `encode` couldn't be proved, since a question has Sets in it.
pub fn decode(saved: [u8]) -> Book {
  // What `encode` wrote reads back as the same book.
  claim every book: Book {
    if json.spells(saved, book) { succeeds and result == book }
  }

  json.decode_saved<Book>(saved) catch as_new {
    old_book = json.decode_saved<OldBook>(saved) catch as_old {
      // Only the layout that it was saved in says what's wrong with it.
      fail if saved.contains(`"variants":`) { as_new } else { as_old }
    }

    old_book.upgraded()
  }
}

// Makes the folder if it's new, and keeps other runs out of it until the result is dropped.
pub fn reserve(folder: Path) -> io.Lock {
  io.make_folders(folder)
  io.lock("{folder}/", wait: 0s)
}

// The lock keeps out other windows, but not a copy from elsewhere, and it doesn't hold the folder's
// name. So this remembers which contents of book.json are this window's own. They're shared,
// since it's copied at each key.
pub type Shelf {
  pub readonly folder: Path,
  // What the file had when it was last read or saved.
  seen: Frozen<List<u8>>? = none,
  // A save that fails may still have replaced the file.
  tried: Frozen<List<u8>>? = none,
}

pub type Replaced {}

pub Replaced is Shown {
  fn text(self) -> LogLine {
    "something else has replaced book.json. Move that away to save this"
  }
}

pub fn Shelf.new(take folder: Path) -> Shelf { Shelf { folder } }

// Returns none if the folder has no book yet.
pub fn Shelf.load(edit self) -> Book? {
  saved = Frozen.of(try read_book_file(@folder))
  @seen = saved
  decode(saved.value)
}

fn read_book_file(folder: Path) -> List<u8>? {
  io.read(book_file(folder)) catch io.Error { reason: :missing, .. } { return none }
}

// Returns whether the file can be read, and is still as this window last read or saved it.
pub fn Shelf.is_intact(self) -> Bool {
  found = (read_book_file(@folder) catch _ { return false }) else return false
  @seen == Frozen.of(found)
}

// Fails if the folder has a book that this window has neither read nor written.
fn Shelf.check_is_own(edit self) {
  found = Frozen.of(read_book_file(@folder) else return)
  if @seen != found and @tried != found { fail Replaced {} }
  @seen = found
}

pub fn Shelf.save(edit self, book: Book) {
  // It succeeds only once this book is in the file that `load` reads, and would outlast a power
  // cut.
  claim if succeeds {
    any io.save(path, saved, durable) returned _ {
      path == book_file(@folder) and saved == encode(book) and durable
    }
  }

  @check_is_own()
  text = encode(book)
  @tried = Frozen.of(copy text.bytes)
  io.save(book_file(@folder), text)
  @seen = @tried
}

pub fn Shelf.save_export(edit self, book: Book, findings: Findings) {
  claim if succeeds {
    (any io.save(_, saved, _) returned _ { saved == export.transcriptions(book, findings) })
      and any io.save(_, saved, _) returned _ { saved == export.correspondences(book, findings) }
  }

  @check_is_own()
  io.save("{@folder}/transcriptions.csv", export.transcriptions(book, findings))
  io.save("{@folder}/correspondences.csv", export.correspondences(book, findings))
}
