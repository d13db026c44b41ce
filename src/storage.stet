// A book's folder on the disk.
import io
import json
import ./book { Book }
import ./export
import ./form { Findings }

fn book_file(folder: Path) -> Path { "{folder}/book.json" }

// Each mark is saved inside its symbol and by its name, so no handling of Unicode can move it.
pub fn encode(book: Book) -> Text { json.encode(book) }

pub fn decode(saved: [u8]) -> Book { json.decode_saved<Book>(saved) }

pub proof fn reopens_as_saved(book: Book) { claim decode(encode(book)) == book }

// Makes the folder if it's new, and keeps other runs out of it until the result is dropped.
pub fn reserve(folder: Path) -> io.Lock {
  io.make_folders(folder)
  io.lock("{folder}/", wait: 0s)
}

// Returns none if the folder has no book yet.
pub fn load(folder: Path) -> Book? {
  saved = io.read(book_file(folder)) catch io.Error { reason: :missing, .. } { return none }
  decode(saved)
}

pub fn save(folder: Path, book: Book) {
  // It succeeds only once this book is in the file that `load` reads, and would outlast a power
  // cut.
  claim if succeeds {
    any io.save(path, saved, durable) returned _ {
      path == book_file(folder) and saved == encode(book) and durable
    }
  }

  io.save(book_file(folder), encode(book))
}

pub fn save_export(folder: Path, book: Book, findings: Findings) {
  claim if succeeds {
    (any io.save(_, saved, _) returned _ { saved == export.transcriptions(book, findings) })
      and any io.save(_, saved, _) returned _ { saved == export.correspondences(book, findings) }
  }

  io.save("{folder}/transcriptions.csv", export.transcriptions(book, findings))
  io.save("{folder}/correspondences.csv", export.correspondences(book, findings))
}
