import file_details
import sim
import system { FakeDisk }
import tasks
import ./book { no_score }
import ./contest

with Fs, Disk, FileInfo, FileControl = FakeDisk.new()

const file: Path = "records"

fn score(applause: Size, ribbons: contest.Ribbons) -> Score { Score { applause, ribbons } }

fn saved(sun: Sun) -> Score {
  :kept(was, now) = look_up(file, sun) else panic("the book can't be read")
  expect was == now
  now
}

test "a missing or empty file has no records, and looking doesn't make one" {
  is_there = each(false, true)
  if is_there { Fs.files["records"] = [] }
  expect saved(each(Sun.all)) == no_score and Fs.files.has("records") == is_there
  expect enter(file, :morning, score(247, 3)) == :kept(no_score, score(247, 3))
}

table Blank       | byte: u8 {
  space           | ' '
  tab             | '\t'
  line_feed       | '\n'
  carriage_return | '\r'
}

test "a file of blanks is an empty book, but not with any other byte among them" (
  before: List<Blank>,
  after: List<Blank>,
) {
  (head, tail) = (before.map(blank => blank.byte), after.map(blank => blank.byte))
  for byte in 0..256 {
    contents = concat([head, [u8(byte)], tail])
    Fs.files["records"] = contents
    if Blank.all.any(blank => blank.byte == byte) {
      expect saved(:morning) == no_score and Fs.files["records"] == contents
      expect enter(file, :morning, score(247, 3)) == :kept(no_score, score(247, 3))
      expect saved(:morning) == score(247, 3)
    } else {
      expect enter(file, :morning, score(247, 3)) == :unreadable and Fs.files["records"] == contents
    }
  }
}

test "blanks count as empty up to 64 KB, and no further" {
  Fs.files["records"] = List.filled(65_537, u8(' '))
  expect enter(file, :morning, score(247, 3)) == :unreadable and Fs.changes_tried == 0
  Fs.files["records"] = List.filled(65_536, u8(' '))
  expect enter(file, :morning, score(247, 3)) == :kept(no_score, score(247, 3))
}

test "a book that this version wrote still opens" {
  text = `{"morning":{"applause":1250,"ribbons":27},"midday":{"applause":0,"ribbons":0},`
    + `"evening":{"applause":661,"ribbons":3}}`
  Fs.files["records"] = copy text.bytes
  expect Sun.all.map(sun => saved(sun)) == [score(1250, 27), no_score, score(661, 3)]
}

test "each record is the most that any parade under its sun has scored" (
  parades: List<(Sun, Score)>,
) {
  for index, (sun, latest) in parades {
    was = saved(sun)
    expect enter(file, sun, latest) == :kept(was, saved(sun))
    for each_sun in Sun.all {
      scores =
        [no_score] + parades[..index + 1].filter(entry => entry.0 == each_sun).map(entry => entry.1)
      expect saved(each_sun).applause == scores.map(one => one.applause).max()
      expect saved(each_sun).ribbons == scores.map(one => one.ribbons).max()
    }
  }
}

test "a tie isn't a new record, and writes nothing" {
  _ = enter(file, :morning, score(247, 3))
  changes = Fs.changes_tried
  expect enter(file, :morning, score(247, 3)) == :kept(score(247, 3), score(247, 3))
  expect enter(file, :midday, no_score) == :kept(no_score, no_score)
  expect Fs.changes_tried == changes
}

test "a file that isn't a record book is left as it was" {
  good = Book { morning: score(247, 3), midday: no_score, evening: no_score }.encode().utf8_lossy()
  text = each(
    "eggs, milk, sequins\n",
    "\neggs",
    " ".repeat(100_000),
    `{}`,
    `{"name":"sequins"}`,
    good.first_bytes(good.size - 1),
    good + good,
    good.replace("247", "-247"),
    good.replace(":3", ":28"),
    good.replace(`"midday"`, `"night":1,"midday"`),
    good + " ".repeat(max_book_bytes),
  )
  Fs.files["records"] = copy text.bytes
  expect look_up(file, :morning) == :unreadable
  expect enter(file, :morning, score(1250, 27)) == :unreadable
  expect Fs.files["records"] == text.bytes and Fs.changes_tried == 0
}

test "a folder, a device or a file that's off limits can't be read" {
  io.make_folders("folder")
  _ = enter(file, :morning, score(247, 3))
  Fs.denied = ["records"]
  path = each("folder", "/dev/null", file)
  expect look_up(path, :morning) == :unreadable
    and enter(path, :morning, score(9, 9)) == :unreadable
}

test "a save fails in a missing folder, on a full disk, or with no home" {
  expect enter("nowhere/records", :morning, score(247, 3)) == :not_saved(no_score)
  expect enter(none, :morning, score(247, 3)) == :no_home

  _ = enter(file, :morning, score(247, 3))
  Fs.free_bytes = 0
  expect enter(file, :morning, score(661, 0)) == :not_saved(score(247, 3))
  expect saved(:morning) == score(247, 3)
}

// `list` is a file, and each link leads to a book that isn't there yet.
table Name    | text: Str {
  book        | "book"
  folder      | "folder"
  list        | "list"
  link        | "link"
  broken_link | "broken_link"
  here        | "."
}

test "wherever the book is put, the title only offers to keep records if a save would work" {
  io.make_folders("folder/folder")
  Fs.files["list"] = copy "eggs".bytes
  file_details.make_symlink("folder/book", "link")
  file_details.make_symlink("nowhere/book", "broken_link")

  names = List.filled_by(each(1..=3), _ => each(Name.all).text)
  path = system.any_path(names.join("/") + each("", "/"))
  changes = Fs.changes_tried
  at_title = look_up(path, :morning)
  expect Fs.changes_tried == changes
  expect (at_title is :kept(_, _)) == (enter(path, :morning, score(247, 3)) is :kept(_, _))
}

test "games that finish at once keep each other's records, and only one breaks a record they share" {
  parades = [
    (Sun.morning, score(661, 0)),
    (Sun.morning, score(247, 3)),
    (Sun.morning, score(661, 3)),
    (Sun.evening, score(896, 27)),
  ]
  standings =
    simulate(only: [], () => tasks.map(parades, ((sun, latest)) => enter(file, sun, latest)))
  expect saved(:morning) == score(661, 3) and saved(:evening) == score(896, 27)
  expect standings[..3].count(one => one is :kept(was, now) and now.applause == 661 > was.applause)
    == 1
  expect standings[..3].count(one => one is :kept(was, now) and now.ribbons == 3 > was.ribbons) == 1
}

test "whatever fails while two games save, no record is lost, and one that's announced is there" {
  _ = enter(file, :morning, score(247, 3))
  _ = enter(file, :midday, score(794, 27))
  parades = [(Sun.morning, score(661, 0)), (Sun.evening, score(896, 27))]
  standings = simulate(() => sim.with_crashes(() => {
    tasks.map(parades, ((sun, latest)) => enter(file, sun, latest))
  }))

  expect [score(247, 3), score(661, 3)].has(saved(:morning)) and saved(:midday) == score(794, 27)
  for index, standing in standings {
    if standing is :kept(_, now) { expect saved(parades[index].0) == now }
  }
}

test "a power cut at any point leaves the old records or the new, and the new once they're announced" {
  _ = enter(file, :morning, score(247, 3))
  changes = each(0..12)
  Disk.power_loss_after = changes
  standing = enter(file, :morning, score(661, 0))
  Disk.restart(each(0..10))

  // With 0, the power is off before the book has even been read.
  failure: Standing = if changes == 0 { :unreadable } else { :not_saved(score(247, 3)) }
  expect saved(:morning) == score(661, 3)
    or (saved(:morning) == score(247, 3) and standing == failure)

  // Nothing that it left behind stops the next save.
  expect enter(file, :morning, score(1250, 27)) is :kept(_, now) and now == saved(:morning)
}
