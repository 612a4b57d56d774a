// What the title and the map say of the records. records.tests checks the book's file.
import io
import system { FakeDisk }
import ./backlog { Backlog, Counter }
import ./book
import ./dances
import ./game { Game }
import ./records

with Fs, Disk, FileInfo, FileControl = FakeDisk.new(), Backlog = Counter.new()

const no_folder = "Records can't be kept: the book's folder is missing"

fn Game.records_at_title(edit self) -> Text {
  expect @app.stage == :rehearsing
  @row(11)
}

// Dances a whole parade, and goes back to the title. Returns what the map said about the records.
fn Game.records_after(edit self, dance: Str) -> Text {
  @dance(dance)
  line = @row(3)
  @wait_on_map()
  expect @row(3) == line
  @press("\r")
  line
}

test "each record is marked when it's broken, and only by a parade that's finished" {
  var game = Game.at_morning_title()
  expect game.records_after(dances.three_ribbons)
    == "The morning records: 247 applause NEW RECORD · 3 ribbons NEW RECORD"

  game = Game.at_morning_title()
  for line in [
    "The morning records: 247 applause · 3 ribbons",
    "No midday records yet: 0 applause · 0 ribbons",
    "No evening records yet: 0 applause · 0 ribbons",
  ] {
    expect game.records_at_title() == line
    game.press("t")
  }

  expect game.records_after(dances.three_ribbons) == "The morning records: 247 applause · 3 ribbons"
  expect game.records_after(dances.whirl)
    == "The morning records: 661 applause NEW RECORD · 3 ribbons"

  game.dance(dances.perfect(:morning), until: 95s)
  game.press(" r")
  expect game.records_at_title() == "The morning records: 661 applause · 3 ribbons"
}

test "a record for ribbons is marked by itself, and the title has the medal that it earned" {
  _ = records.enter("records", :morning, book.Score { applause: 2000, ribbons: 18 })
  var game = Game.at_morning_title()
  expect game.records_at_title() == "The morning records: 2000 applause · 18 ribbons silver medal"
  expect game.records_after(dances.perfect(:morning))
    == "The morning records: 2000 applause · 27 ribbons NEW RECORD"
}

test "twelve ribbons earn a bronze medal, on the map and at the next title" {
  var game = Game.at_morning_title()
  game.dance("{dances.opening}, a 36.5, x 38, Up 38.5, s 39, d 40, s 44")
  expect game.row(1) == "643 applause · 122 of 360 cheered · right on time"
  expect game.row(2).starts_with("12 of 27 ribbons · bronze medal")
  game.wait_on_map()
  game.press("\r")
  expect game.records_at_title() == "The morning records: 643 applause · 12 ribbons bronze medal"
}

test "a parade is measured against the book as another game has left it" {
  var first = Game.at_morning_title(), second = Game.at_morning_title()
  _ = first.records_after(dances.perfect(:morning))
  expect second.records_after(dances.three_ribbons)
    == "The morning records: 1250 applause · 27 ribbons"
  second.press("tt")
  _ = second.records_after(dances.perfect(:evening))

  var third = Game.at_morning_title()
  expect third.records_at_title() == "The morning records: 1250 applause · 27 ribbons gold medal"
  third.press("tt")
  expect third.records_at_title() == "The evening records: 896 applause · 27 ribbons gold medal"
  first.press("tt")
  expect first.records_at_title() == third.records_at_title()
}

test "the game says why records can't be kept, and announces none" {
  Fs.files["list"] = copy "eggs, milk, sequins\n".bytes
  unreadable = "Records can't be kept: the file can't be read as a record book"
  no_home = "Records can't be kept: there's no home folder. Try --records FILE"
  blank = "No morning records yet: 0 applause · 0 ribbons"
  files: List<Path?> = ["list", none, "nowhere/records"]
  (index, at_title, on_map) = each(
    (0, unreadable, unreadable),
    (1, no_home, no_home),
    (2, no_folder, "Records weren't saved. {blank}"),
  )

  var game = Game.at_morning_title(files[index])
  expect game.records_at_title() == at_title
  game.dance(dances.three_ribbons)
  expect game.row(1).starts_with("247 applause")
  expect game.row(2).starts_with("3 of 27 ribbons · 9 short of bronze")
  expect game.row(3) == on_map and not game.screen().contains("NEW")
  expect Fs.files.keys() == ["list"] and Fs.files["list"] == "eggs, milk, sequins\n".bytes
}

test "the game makes no folder for the book, but uses one that's made during the march" {
  var game = Game.at_morning_title("nowhere/book")
  expect game.records_after(dances.three_ribbons).starts_with("Records weren't saved")
  expect game.records_at_title() == no_folder and not io.exists("nowhere")

  game.dance(dances.three_ribbons, until: 9s)
  io.make_folders("nowhere")
  game.finish()
  expect game.row(3) == "The morning records: 247 applause NEW RECORD · 3 ribbons NEW RECORD"
  game.wait_on_map()
  game.press("\r")
  expect game.records_at_title() == "The morning records: 247 applause · 3 ribbons"
}

test "a book that was emptied with echo has no records yet, and gets new ones" {
  Fs.files["records"] = copy each("\n", " \t\r\n").bytes
  var game = Game.at_morning_title()
  expect game.records_at_title() == "No morning records yet: 0 applause · 0 ribbons"
  expect game.records_after(dances.three_ribbons)
    == "The morning records: 247 applause NEW RECORD · 3 ribbons NEW RECORD"
  expect game.records_at_title() == "The morning records: 247 applause · 3 ribbons"
}

test "a file that takes the book's place during the march is left alone" {
  var game = Game.at_morning_title()
  game.dance(dances.three_ribbons, until: 9s)
  Fs.files["records"] = copy "eggs".bytes
  game.finish()
  expect game.row(3).starts_with("Records can't be kept") and Fs.files["records"] == "eggs".bytes
}
