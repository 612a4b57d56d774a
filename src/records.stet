// Keeps the record book in its file, which other games may be using too.
import file_details
import io
import ./book { Book, Score }
import ./city { Sun }

// A book takes under 200 bytes. This keeps the game from loading some other, huge file.
const max_book_bytes = 64 * 1024

// How long to wait for another game's save. The screen stands still meanwhile, and a game that's
// been suspended could keep its turn for ever.
const patience = 3s

// What there is to say about one sun's records. Where `now` is more than `was`, this parade broke a
// record, and it's been saved.
pub type Standing =
  | kept(was: Score, now: Score)
  | not_saved(Score)
  | unreadable
  | no_home
  | no_folder

// `file` is none if the player has no home folder, and named no file.
pub fn look_up(file: Path?, sun: Sun) -> Standing {
  path = file else return :no_home
  if is_folder_missing(path) { return :no_folder }
  records = (load(path) else return :unreadable).records(sun)
  :kept(records, records)
}

// Whether the folder that a save would put the book in doesn't exist.
fn is_folder_missing(path: Path) -> Bool {
  // If the book can't even be looked for, `load` says so.
  found = io.stat(path) catch _ { return false }
  if found is not none { return false }

  // A path that ends in a slash names a folder itself.
  if path.display().ends_with("/") { return true }

  // A save follows a link, and is denied one that leads into a missing folder.
  place = file_details.resolve_link(path) catch e {
    return e.reason is :denied | :missing | :not_folder
  }

  // The limits in package.stet allow this, but not a `stat` of the folder.
  FileInfo.open_parent(place, :read) is :failed(:missing | :not_folder)
}

// Returns none if the file can't be read, or isn't a record book.
fn load(path: Path) -> Book? {
  contents = {
    // Reading a pipe or a terminal could wait for ever.
    if io.stat(path) is some(found) and found.kind is not :file { return none }
    io.read(path, max_book_bytes)
  } catch e {
    return if e.reason is :missing { book.decode([]) } else { none }
  }

  book.decode(contents)
}

type NotABook {}

// Measures a finished parade against the book as it stands, and saves any record that it broke.
pub fn enter(file: Path?, sun: Sun, score: Score) -> Standing {
  claim never uses files except [files.read, io.update]

  // No record is announced unless the save went through.
  claim if result is :kept(before, after) and after != before { io.update returned _ }

  path = file else return :no_home
  var was = (load(path) else return :unreadable).records(sun)
  if was.best_of(score) == was { return :kept(was, was) }

  // Another game may have saved since that look, so the book is read again, under a lock.
  io.update(path, max_book_bytes, wait: patience, contents => {
    // Only a record book is ever replaced, and only by one in which no record is lower.
    claim if succeeds {
      book.decode(contents else []) is some(before)
        and book.decode(result) is some(after)
        and book.keeps_records(before, after)
    }

    latest = book.decode(contents else []) else fail NotABook {}
    was = latest.records(sun)
    latest.after(sun, score).encode()
  }) catch e {
    return match e {
      NotABook(_) => :unreadable
      io.Error(_) => :not_saved(was)
    }
  }

  :kept(was, was.best_of(score))
}
