// The keys and the screen of a march. The view's other topics are in title.tests, metronome.tests,
// backing_up.tests, map.tests and keeping_records.tests.
import system { FakeDisk }
import ./backlog { Backlog, Counter }
import ./dances
import ./game { Game, down, left, right, up }
import ./route
import ./screens { has_beam, place_of }

with Fs, Disk, FileInfo, FileControl = FakeDisk.new(), Backlog = Counter.new()

// She takes two sidesteps under the evening sun, sets off, and holds her pose.
fn Game.in_evening_outside_lane(arrow: Str) -> Game {
  var game = Game.at_midday_title()
  game.press("t{arrow}{arrow}\r")
  game
}

// The keys

test "an arrow moves the dancer across the street" {
  var game = Game.in_midday_march()
  expect place_of(game.frame(), "()").1 == 12
  game.press(up)
  expect place_of(game.frame(), "()").1 == 11
}

test "in every block, the two arrows that are offered move her their way, and the others don't" {
  var game = Game.in_midday_march()
  for block in route.Block.all {
    while game.app.parade.step() < 32 * Int(block) + 16 { game.app.tick() }
    for (key, label, columns, rows) in [
      (up, "↑", 0, -1),
      (down, "↓", 0, 1),
      (left, "←", -2, 0),
      (right, "→", 2, 0),
    ] {
      is_across = (rows == 0) == (block.heading is :north | :south)
      expect game.screen().lines()[23].contains(label) == is_across

      (column, row) = place_of(game.frame(), "()")
      game.press(key)
      expect place_of(game.frame(), "()")
        == if is_across { (column + columns, row + rows) } else { (column, row) }
    }
  }
}

test "a and d start a spin, and s stops it" {
  var game = Game.in_midday_march()
  start = game.app.parade.pose.facing
  game.press("d")
  game.wait(5)
  expect game.app.parade.pose.facing == start + 10
  game.press("A")
  game.wait(2)
  game.press("s")
  game.wait(2)
  expect game.app.parade.pose.facing == start + 6
}

test "z and x each open an arm, and close it again" {
  var game = Game.in_midday_march()
  expect game.street().count("◆") == 3
  game.press("z")
  expect game.street().count("◆") == 5 and game.app.parade.pose.is_left_open
  game.press("x")
  expect game.street().count("◆") == 7
  game.press("z")
  expect game.street().count("◆") == 5 and game.app.parade.pose.is_right_open
}

test "every press counts, even among those that arrive at once" {
  var game = Game.in_midday_march()
  (times, is_open) = each((10, false), (11, true))
  game.press("z".repeat(times))
  expect game.app.parade.pose.is_left_open == is_open
}

test "a dance ends the same through the view as with no view" {
  var game = Game.at_morning_title()
  game.dance(dances.every_key)
  expect game.app.parade == dances.danced(:morning, dances.every_key)
}

test "a pause stops the march and the dance" {
  var game = Game.in_midday_march()
  game.press("d ")
  before = game.screen()
  game.press("az{up}")
  game.wait(20)
  expect before.contains("PAUSED") and game.screen() == before
  game.press(" ")
  game.wait(7)
  expect game.app.parade.ticks == 7 and game.app.parade.pose.spin == :clockwise
}

test "a slip onto q or r doesn't end the march" {
  var game = Game.in_midday_march()
  game.wait(7)
  game.press("rq")
  expect game.app.stage == :paused and game.app.parade.step() == 1 and not game.session.has_quit()
  game.press("q")
  expect game.session.has_quit()
}

test "r starts over from a pause" {
  var game = Game.in_midday_march()
  game.wait(7)
  game.press(" r")
  expect game.app.stage == :rehearsing and game.app.parade.progress == 0
}

test "r does nothing at the title or on the map" {
  var game = Game.at_midday_title()
  game.press("zr")
  expect game.app.parade.pose.is_left_open
  game.press("\r")
  game.finish()
  game.wait_on_map()
  game.press("r")
  expect game.app.stage == :finished
}

// The screen

test "beams are drawn in the sun, and not in a shadow" {
  var game = Game.in_midday_march()
  expect has_beam(game.screen())
  while game.app.parade.step() < 20 { game.wait(1) }
  expect not has_beam(game.screen()) and game.screen().count("◇") == 3
  expect game.screen().contains("In shadow")
}

test "the sun is marked where its light comes from, and the player is told to face it" {
  var game = Game.in_midday_march()
  expect place_of(game.frame(), "☼ sun").1 == 22
  game.app.parade.pose.facing = game.app.parade.sun.bearing
  expect game.screen().contains("Spin cape to the sun")
}

test "the crowd's faces show a squint and a cheer, and the score follows" {
  var game = Game.in_midday_march()
  expect game.screen().contains("oo") and game.screen().contains("Applause 0 ")
  game.wait(70)
  expect game.screen().contains("><") and not game.screen().contains("^^")
  game.press("a")
  game.wait(15)
  expect game.screen().contains(`\^^/`) and game.app.parade.crowd.applause() > 0
  expect game.screen().contains("Applause {game.app.parade.crowd.applause()} ")
}

test "README.md's example wins a cheer within a second, even if d is a second early or late" {
  time = 50ms * each(40..=80)
  var game = Game.at_morning_title()
  game.dance("", until: time)
  expect game.status().contains("Applause 0 ")
  game.press("d")
  game.march_to(time + 1s)
  expect game.street().contains("^^") and not game.status().contains("Applause 0 ")
  game.press("qq")
  expect game.session.has_quit()
}

test "a dazzled drummer is shown and reported" {
  var game = Game.in_midday_march()
  expect game.screen().count(`\/`) + game.screen().count("||") == 5
  game.press("d")
  while game.app.parade.band.dazzled_count() == 0 { game.wait(1) }
  expect game.screen().count("@@") == 1
    and game.screen().contains("Cheer +1  Groove ♪······  1 drummer dazzled!")
}

test "the cape doesn't dazzle a drummer by brushing against him" {
  var game = Game.in_evening_outside_lane(down)
  game.march_to(63.1s)
  expect game.status().ends_with("Groove ♪♪♪♪♪♪·  ◆◆ 2 beams")
  expect game.app.parade.step() == 5 * 32 + 3 and game.street().count("◆") == 2
  expect not game.screen().contains("@@")
  game.march_to(63.45s)
  expect game.status().ends_with("◆◆◆ 3 beams")
  game.march_to(63.8s)
  expect game.status().contains("Groove ♪♪♪♪♪♪♪")
}

test "a panel that a drummer has covered can dazzle once it's clear" {
  var game = Game.in_evening_outside_lane(up)
  game.march_to(23.45s)
  expect game.status().ends_with("Groove ♪♪♪♪♪♪♪  ◆◆ 2 beams")
  expect game.app.parade.step() == 2 * 32 + 3 and game.street().count("◆") == 2
  expect not game.screen().contains("@@")
  game.march_to(24.15s)
  expect game.status().ends_with("Groove ♪······  1 drummer dazzled!")
  expect game.app.parade.step() == 2 * 32 + 5 and game.screen().count("@@") == 1
}

test "the ribbons are shown under the status row, and starting over gives them all back" {
  var game = Game.at_morning_title()
  game.dance(dances.three_ribbons, until: 5s)
  expect game.status().contains("Station Row")
  expect game.row(1) == "Ribbons 2/27 Here ★ cape ☆ left arm ★ right arm RIGHT ARM RIBBON WON!"
  game.press(" r\r")
  expect game.row(1) == "Ribbons 0/27 Here ☆ cape ☆ left arm ☆ right arm"
}

test "every cell has its own background, so a light terminal can show the game" {
  var game = Game.in_midday_march()
  if each(false, true) { game.finish() }
  if each(false, true) { game.wait_on_map() }
  for row in game.frame().runs() {
    expect row.sum(run => run.text.char_count()) == 80
      and row.all(run => run.style.background != :usual)
  }
}

test "the title, the street and the pause can be drawn at any size" (columns: u8, rows: u8) {
  set_time_limit(120s)
  var game = Game.at_midday_title((Int(columns), Int(rows)))
  game.press("zx\r")
  game.press(" ")
}
