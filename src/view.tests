import io
import system { FakeDisk }
import extra/tui
import ./backlog { Backlog, Counter }
import ./book
import ./dances
import ./game { Game, down, left, right, up }
import ./records
import ./route
import ./screens { has_beam, marked_in, place_of }

with Fs, Disk, FileInfo, FileControl = FakeDisk.new(), Backlog = Counter.new()

test "an arrow moves the dancer across the street" {
  var game = Game.in_midday_march()
  expect place_of(game.frame(), "()").1 == 12
  game.press(up)
  expect place_of(game.frame(), "()").1 == 11
}

test "in every block, the two arrows that are offered move her their way, and the others don't" {
  var game = Game.in_midday_march()
  for block in route.Block.all {
    while game.app.parade.step() < 32 * Int(block) + 16 { game.app.tick() }
    for (key, label, columns, rows) in [
      (up, "↑", 0, -1),
      (down, "↓", 0, 1),
      (left, "←", -2, 0),
      (right, "→", 2, 0),
    ] {
      is_across = (rows == 0) == (block.heading is :north | :south)
      expect game.screen().lines()[23].contains(label) == is_across

      (column, row) = place_of(game.frame(), "()")
      game.press(key)
      expect place_of(game.frame(), "()")
        == if is_across { (column + columns, row + rows) } else { (column, row) }
    }
  }
}

test "a and d start a spin, and s stops it" {
  var game = Game.in_midday_march()
  start = game.app.parade.pose.facing
  game.press("d")
  game.wait(5)
  expect game.app.parade.pose.facing == start + 10
  game.press("A")
  game.wait(2)
  game.press("s")
  game.wait(2)
  expect game.app.parade.pose.facing == start + 6
}

test "z and x each open an arm, and close it again" {
  var game = Game.in_midday_march()
  expect game.street().count("◆") == 3
  game.press("z")
  expect game.street().count("◆") == 5 and game.app.parade.pose.is_left_open
  game.press("x")
  expect game.street().count("◆") == 7
  game.press("z")
  expect game.street().count("◆") == 5 and game.app.parade.pose.is_right_open
}

test "every press counts, even among those that arrive at once" {
  var game = Game.in_midday_march()
  (times, is_open) = each((10, false), (11, true))
  game.press("z".repeat(times))
  expect game.app.parade.pose.is_left_open == is_open
}

test "beams are drawn in the sun, and not in a shadow" {
  var game = Game.in_midday_march()
  expect has_beam(game.screen())
  while game.app.parade.step() < 20 { game.wait(1) }
  expect not has_beam(game.screen()) and game.screen().count("◇") == 3
  expect game.screen().contains("In shadow")
}

test "the crowd's faces show a squint and a cheer, and the score follows" {
  var game = Game.in_midday_march()
  expect game.screen().contains("oo") and game.screen().contains("Applause 0 ")
  game.wait(70)
  expect game.screen().contains("><") and not game.screen().contains("^^")
  game.press("a")
  game.wait(15)
  expect game.screen().contains(`\^^/`) and game.app.parade.crowd.applause() > 0
  expect game.screen().contains("Applause {game.app.parade.crowd.applause()} ")
}

test "a dazzled drummer is shown and reported" {
  var game = Game.in_midday_march()
  expect game.screen().count(`\/`) + game.screen().count("||") == 5
  game.press("d")
  while game.app.parade.band.dazzled_count() == 0 { game.wait(1) }
  expect game.screen().count("@@") == 1
    and game.screen().contains("Cheer +1  Groove ♪······  1 drummer dazzled!")
}

// She takes two sidesteps under the evening sun, sets off, and holds her pose.
fn Game.in_outside_lane(arrow: Str) -> Game {
  var game = Game.at_midday_title()
  game.press("t{arrow}{arrow}\r")
  game
}

test "the cape doesn't dazzle a drummer by brushing against him" {
  var game = Game.in_outside_lane(down)
  game.march_to(63.1s)
  expect game.status().ends_with("Groove ♪♪♪♪♪♪·  ◆◆ 2 beams")
  expect game.app.parade.step() == 5 * 32 + 3 and game.street().count("◆") == 2
  expect not game.screen().contains("@@")
  game.march_to(63.45s)
  expect game.status().ends_with("◆◆◆ 3 beams")
  game.march_to(63.8s)
  expect game.status().contains("Groove ♪♪♪♪♪♪♪")
}

test "a panel that a drummer has covered can dazzle once it's clear" {
  var game = Game.in_outside_lane(up)
  game.march_to(23.45s)
  expect game.status().ends_with("Groove ♪♪♪♪♪♪♪  ◆◆ 2 beams")
  expect game.app.parade.step() == 2 * 32 + 3 and game.street().count("◆") == 2
  expect not game.screen().contains("@@")
  game.march_to(24.15s)
  expect game.status().ends_with("Groove ♪······  1 drummer dazzled!")
  expect game.app.parade.step() == 2 * 32 + 5 and game.screen().count("@@") == 1
}

test "a dance ends the same through the view as with no view" {
  var game = Game.at_morning_title()
  game.dance(dances.every_key)
  expect game.app.parade == dances.danced(:morning, dances.every_key)
}

test "the ribbons are shown under the status row, and starting over gives them all back" {
  var game = Game.at_morning_title()
  game.dance(dances.three_ribbons, until: 5s)
  expect game.status().contains("Station Row")
  expect game.row(1) == "Ribbons 2/27 Here ★ cape ☆ left arm ★ right arm RIGHT ARM RIBBON WON!"
  game.press(" r\r")
  expect game.row(1) == "Ribbons 0/27 Here ☆ cape ☆ left arm ☆ right arm"
}

test "the sun is marked where its light comes from, and the player is told to face it" {
  var game = Game.in_midday_march()
  expect place_of(game.frame(), "☼ sun").1 == 22
  game.app.parade.pose.facing = game.app.parade.sun.bearing
  expect game.screen().contains("Spin cape to the sun")
}

test "every cell has its own background, so a light terminal can show the game" {
  var game = Game.in_midday_march()
  if each(false, true) { game.finish() }
  if each(false, true) { game.wait_on_map() }
  for row in game.frame().runs() {
    expect row.sum(run => run.text.char_count()) == 80
      and row.all(run => run.style.background != :usual)
  }
}

test "a pause stops the march and the dance" {
  var game = Game.in_midday_march()
  game.press("d ")
  before = game.screen()
  game.press("az{up}")
  game.wait(20)
  expect before.contains("PAUSED") and game.screen() == before
  game.press(" ")
  game.wait(7)
  expect game.app.parade.ticks == 7 and game.app.parade.pose.spin == :clockwise
}

test "a slip onto q or r doesn't end the march" {
  var game = Game.in_midday_march()
  game.wait(7)
  game.press("rq")
  expect game.app.stage == :paused and game.app.parade.step() == 1 and not game.session.has_quit()
  game.press("q")
  expect game.session.has_quit()
}

test "r starts over from a pause" {
  var game = Game.in_midday_march()
  game.wait(7)
  game.press(" r")
  expect game.app.stage == :rehearsing and game.app.parade.progress == 0
}

test "r does nothing at the title or on the map" {
  var game = Game.at_midday_title()
  game.press("zr")
  expect game.app.parade.pose.is_left_open
  game.press("\r")
  game.finish()
  game.wait_on_map()
  game.press("r")
  expect game.app.stage == :finished
}

test "the title, the street and the pause can be drawn at any size" (columns: u8, rows: u8) {
  set_time_limit(120s)
  var game = Game.at_midday_title((Int(columns), Int(rows)))
  game.press("zx\r")
  game.press(" ")
}

fn Game.records_at_title(edit self) -> Text {
  expect @app.stage == :rehearsing
  @row(11)
}

// Dances a whole parade, and goes back to the title. Returns what the map said about the records.
fn Game.records_after(edit self, dance: Str) -> Text {
  @dance(dance)
  line = @row(3)
  @wait_on_map()
  expect @row(3) == line
  @press("\r")
  line
}

test "each record is marked when it's broken, and only by a parade that's finished" {
  var game = Game.at_morning_title()
  expect game.records_after(dances.three_ribbons)
    == "The morning records: 247 applause NEW RECORD · 3 ribbons NEW RECORD"

  game = Game.at_morning_title()
  for line in [
    "The morning records: 247 applause · 3 ribbons",
    "No midday records yet: 0 applause · 0 ribbons",
    "No evening records yet: 0 applause · 0 ribbons",
  ] {
    expect game.records_at_title() == line
    game.press("t")
  }

  expect game.records_after(dances.three_ribbons) == "The morning records: 247 applause · 3 ribbons"
  expect game.records_after(dances.whirl)
    == "The morning records: 661 applause NEW RECORD · 3 ribbons"

  game.dance(dances.perfect(:morning), until: 95s)
  game.press(" r")
  expect game.records_at_title() == "The morning records: 661 applause · 3 ribbons"
}

test "a record for ribbons is marked by itself, and the title has the medal that it earned" {
  _ = records.enter("records", :morning, book.Score { applause: 2000, ribbons: 18 })
  var game = Game.at_morning_title()
  expect game.records_at_title() == "The morning records: 2000 applause · 18 ribbons silver medal"
  expect game.records_after(dances.perfect(:morning))
    == "The morning records: 2000 applause · 27 ribbons NEW RECORD"
}

test "a parade is measured against the book as another game has left it" {
  var first = Game.at_morning_title(), second = Game.at_morning_title()
  _ = first.records_after(dances.perfect(:morning))
  expect second.records_after(dances.three_ribbons)
    == "The morning records: 1250 applause · 27 ribbons"
  second.press("tt")
  _ = second.records_after(dances.perfect(:evening))

  var third = Game.at_morning_title()
  expect third.records_at_title() == "The morning records: 1250 applause · 27 ribbons gold medal"
  third.press("tt")
  expect third.records_at_title() == "The evening records: 896 applause · 27 ribbons gold medal"
  first.press("tt")
  expect first.records_at_title() == third.records_at_title()
}

const no_folder = "Records can't be kept: the book's folder is missing"

test "the game says why records can't be kept, and announces none" {
  Fs.files["list"] = copy "eggs, milk, sequins\n".bytes
  unreadable = "Records can't be kept: the file can't be read as a record book"
  no_home = "Records can't be kept: there's no home folder. Try --records FILE"
  blank = "No morning records yet: 0 applause · 0 ribbons"
  files: List<Path?> = ["list", none, "nowhere/records"]
  (index, at_title, on_map) = each(
    (0, unreadable, unreadable),
    (1, no_home, no_home),
    (2, no_folder, "Records weren't saved. {blank}"),
  )

  var game = Game.at_morning_title(files[index])
  expect game.records_at_title() == at_title
  game.dance(dances.three_ribbons)
  expect game.row(1).starts_with("247 applause")
  expect game.row(2).starts_with("3 of 27 ribbons · 9 short of bronze")
  expect game.row(3) == on_map and not game.screen().contains("NEW")
  expect Fs.files.keys() == ["list"] and Fs.files["list"] == "eggs, milk, sequins\n".bytes
}

test "the game makes no folder for the book, but uses one that's made during the march" {
  var game = Game.at_morning_title("nowhere/book")
  expect game.records_after(dances.three_ribbons).starts_with("Records weren't saved")
  expect game.records_at_title() == no_folder and not io.exists("nowhere")

  game.dance(dances.three_ribbons, until: 9s)
  io.make_folders("nowhere")
  game.finish()
  expect game.row(3) == "The morning records: 247 applause NEW RECORD · 3 ribbons NEW RECORD"
  game.wait_on_map()
  game.press("\r")
  expect game.records_at_title() == "The morning records: 247 applause · 3 ribbons"
}

test "a book that was emptied with echo has no records yet, and gets new ones" {
  Fs.files["records"] = copy each("\n", " \t\r\n").bytes
  var game = Game.at_morning_title()
  expect game.records_at_title() == "No morning records yet: 0 applause · 0 ribbons"
  expect game.records_after(dances.three_ribbons)
    == "The morning records: 247 applause NEW RECORD · 3 ribbons NEW RECORD"
  expect game.records_at_title() == "The morning records: 247 applause · 3 ribbons"
}

test "a file that takes the book's place during the march is left alone" {
  var game = Game.at_morning_title()
  game.dance(dances.three_ribbons, until: 9s)
  Fs.files["records"] = copy "eggs".bytes
  game.finish()
  expect game.row(3).starts_with("Records can't be kept") and Fs.files["records"] == "eggs".bytes
}

fn pause_row(times: Int) -> Text {
  "PAUSED   Space march on   b back up ({times} left)   r start over   q quit"
}

// Dances in the morning until this time, and pauses.
fn Game.paused_at(time: Duration, dance: Str) -> Game {
  var game = Game.at_morning_title()
  game.dance(dance, until: time)
  game.press(" ")
  game
}

test "b backs up in a pause, which goes on, and shows the new place with its beams" {
  var game = Game.paused_at(9s, dances.second_go)
  expect game.app.parade.step() == 25 and game.keys_offered() == pause_row(3)
  pose = game.app.parade.pose
  game.press(each("b", "B"))
  game.wait(20)
  expect game.app.parade.step() == 9 and game.keys_offered() == pause_row(2)
  expect game.row(0).contains("Applause 106 ") and game.row(1).starts_with("Ribbons 2/27")

  // The picture is that of a parade that has just marched to step 9, but for the crowd's faces.
  var marched = dances.danced(:morning, "", 3.4s)
  marched.pose = pose
  var frame = tui.Frame.new((80, 21))
  street.draw(edit frame, marched)
  expect has_beam(game.street())
  expect without_faces(game.screen().lines()[2..23].join("\n"))
    == without_faces(frame.text().lines().join("\n"))
}

fn without_faces(picture: Str) -> Text {
  picture.replace("^^", "oo").replace("><", "oo").replace("OO", "oo")
}

test "a pause uses up none of the two seconds after a back-up" {
  var game = Game.paused_at(30s, "{dances.opening}, b 29.3, a 29.6")
  game.wait(100)
  game.press(" ")
  game.wait(10)
  game.press("s")
  game.wait(16)
  expect dances.time_of(game.app.parade) == 31.3s and game.row(1).starts_with("Ribbons 9/27")
  game.wait(1)
  expect game.row(1).starts_with("Ribbons 6/27") and game.row(1).ends_with("3 RIBBONS TAKEN BACK!")
}

test "a parade that backed up is late, and sets records like any other" {
  var game = Game.at_morning_title()
  game.dance(dances.second_go)
  expect game.row(1).starts_with("266 applause") and game.row(1).ends_with("· 5.6s late")
  expect game.row(3) == "The morning records: 266 applause NEW RECORD · 3 ribbons NEW RECORD"
}

test "it earns a medal like any other, too" {
  var game = Game.at_morning_title()
  game.dance("{dances.perfect(:morning)}, b 100")
  expect game.row(1).ends_with("· 5.6s late")
  expect game.row(2).starts_with("27 of 27 ribbons · gold medal")
}

test "at the very start, b does nothing and uses none up" {
  var game = Game.paused_at(2s, "")
  game.press("b")
  at_start = game.screen()
  game.press("b")
  expect game.screen() == at_start and game.keys_offered() == pause_row(2)
}

test "all three can be used in one pause, and she keeps her lane and her pose" {
  var game = Game.paused_at(39s, dances.perfect(:morning))
  before = game.app.parade
  expect before.lane != 0 and game.row(0).contains("Bakers Lane")
  for (step, times) in [(95, 2), (79, 1), (63, 0), (63, 0)] {
    game.press("b")
    expect game.app.parade.step() == step and game.keys_offered() == pause_row(times)
  }

  expect game.app.parade.lane == before.lane and game.app.parade.pose == before.pose
  expect game.row(0).contains("Market Ave")
}

test "each new parade has three, after the map or after r" {
  var game = Game.paused_at(37s, "{dances.three_ribbons}, b 20, b 26, b 31")
  game.press("b")
  expect game.app.parade.step() == 57 and game.keys_offered() == pause_row(0)
  if each(true, false) {
    game.press(" ")
    game.finish()
    expect game.row(1).starts_with("247 applause") and game.row(1).ends_with("· 16.8s late")
    game.wait_on_map()
    game.press("\r")
  } else {
    game.press("r")
  }

  game.press("\r ")
  expect game.keys_offered() == pause_row(3)
}

fn Game.ignores(edit self, keys: Str) -> Bool {
  (screen, progress) = (@screen(), @app.parade.progress)
  @press(keys)
  @screen() == screen and @app.parade.progress == progress and @app.parade.back_ups_left == 3
}

test "b does nothing at the title, during the march or on the map" {
  var game = Game.at_morning_title()
  expect game.ignores("bB")
  game.press("\r")
  game.march_to(9s)
  expect game.ignores("bB")
  game.finish()
  expect game.ignores("bB")
  game.wait_on_map()
  expect game.ignores("bB") and game.app.stage == :finished
}
