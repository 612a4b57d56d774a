// Backing up, through the view.
import system { FakeDisk }
import extra/tui
import ./backlog { Backlog, Counter }
import ./dances
import ./game { Game }
import ./screens { has_beam }
import ./street

with Fs, Disk, FileInfo, FileControl = FakeDisk.new(), Backlog = Counter.new()

// Dances in the morning until this time, and pauses.
fn Game.paused_at(time: Duration, dance: Str) -> Game {
  var game = Game.at_morning_title()
  game.dance(dance, until: time)
  game.press(" ")
  game
}

fn Game.ignores(edit self, keys: Str) -> Bool {
  (screen, progress) = (@screen(), @app.parade.progress)
  @press(keys)
  @screen() == screen and @app.parade.progress == progress and @app.parade.back_ups_left == 3
}

fn pause_row(times: Int) -> Text {
  "PAUSED   Space march on   b back up ({times} left)   r start over   q quit"
}

fn without_faces(picture: Str) -> Text {
  picture.replace("^^", "oo").replace("><", "oo").replace("OO", "oo")
}

test "b backs up in a pause, which goes on, and shows the new place with its beams" {
  var game = Game.paused_at(9s, dances.second_go)
  expect game.app.parade.step() == 25 and game.keys_offered() == pause_row(3)
  pose = game.app.parade.pose
  game.press(each("b", "B"))
  game.wait(20)
  expect game.app.parade.step() == 9 and game.keys_offered() == pause_row(2)
  expect game.row(0).contains("Applause 106 ") and game.row(1).starts_with("Ribbons 2/27")

  // The picture is that of a parade that has just marched to step 9, but for the crowd's faces.
  var marched = dances.danced(:morning, "", 3.4s)
  marched.pose = pose
  var frame = tui.Frame.new((80, 21))
  street.draw(edit frame, marched)
  expect has_beam(game.street())
  expect without_faces(game.screen().lines()[2..23].join("\n"))
    == without_faces(frame.text().lines().join("\n"))
}

test "b does nothing at the title, during the march or on the map" {
  var game = Game.at_morning_title()
  expect game.ignores("bB")
  game.press("\r")
  game.march_to(9s)
  expect game.ignores("bB")
  game.finish()
  expect game.ignores("bB")
  game.wait_on_map()
  expect game.ignores("bB") and game.app.stage == :finished
}

test "at the very start, b does nothing and uses none up" {
  var game = Game.paused_at(2s, "")
  game.press("b")
  at_start = game.screen()
  game.press("b")
  expect game.screen() == at_start and game.keys_offered() == pause_row(2)
}

test "all three back-ups can be used in one pause, and she keeps her lane and her pose" {
  var game = Game.paused_at(39s, dances.perfect(:morning))
  before = game.app.parade
  expect before.lane != 0 and game.row(0).contains("Bakers Lane")
  for (step, times) in [(95, 2), (79, 1), (63, 0), (63, 0)] {
    game.press("b")
    expect game.app.parade.step() == step and game.keys_offered() == pause_row(times)
  }

  expect game.app.parade.lane == before.lane and game.app.parade.pose == before.pose
  expect game.row(0).contains("Market Ave")
}

test "each new parade has three back-ups, after the map or after r" {
  var game = Game.paused_at(37s, "{dances.three_ribbons}, b 20, b 26, b 31")
  game.press("b")
  expect game.app.parade.step() == 57 and game.keys_offered() == pause_row(0)
  if each(true, false) {
    game.press(" ")
    game.finish()
    expect game.row(1).starts_with("247 applause") and game.row(1).ends_with("· 16.8s late")
    game.wait_on_map()
    game.press("\r")
  } else {
    game.press("r")
  }

  game.press("\r ")
  expect game.keys_offered() == pause_row(3)
}

test "each settled block that she backs into shows its own ribbons" {
  var game = Game.paused_at(25s, dances.three_ribbons)
  game.press("b")
  expect game.row(0).contains("Market Ave")
  expect game.row(1) == "Ribbons 3/27 Settled ☆ cape ☆ left arm ☆ right arm"
  game.press("bb")
  expect game.app.parade.step() == 23 and game.keys_offered() == pause_row(0)
  expect game.row(0).contains("Station Row")
  expect game.row(1) == "Ribbons 3/27 Settled ★ cape ★ left arm ★ right arm"
}

test "a flash that passes just after a back-up can win two ribbons at once" {
  var game = Game.at_morning_title()
  game.dance("x 0, Down 1, d 3.4, b 3.85", until: 3.9s)
  expect game.row(1).starts_with("Ribbons 0/27")
  game.wait(1)
  expect game.row(1) == "Ribbons 2/27 Here ★ cape ☆ left arm ★ right arm 2 RIBBONS WON!"
}

test "a pause uses up none of the two seconds after a back-up" {
  var game = Game.paused_at(30s, "{dances.opening}, b 29.3, a 29.6")
  game.wait(100)
  game.press(" ")
  game.wait(10)
  game.press("s")
  game.wait(16)
  expect dances.time_of(game.app.parade) == 31.3s and game.row(1).starts_with("Ribbons 9/27")
  game.wait(1)
  expect game.row(1).starts_with("Ribbons 6/27") and game.row(1).ends_with("3 RIBBONS TAKEN BACK!")
}

test "a parade that backed up is late, and sets records like any other" {
  var game = Game.at_morning_title()
  game.dance(dances.second_go)
  expect game.row(1).starts_with("266 applause") and game.row(1).ends_with("· 5.6s late")
  expect game.row(3) == "The morning records: 266 applause NEW RECORD · 3 ribbons NEW RECORD"
}

test "a parade that backed up earns a medal like any other" {
  var game = Game.at_morning_title()
  game.dance("{dances.perfect(:morning)}, b 100")
  expect game.row(1).ends_with("· 5.6s late")
  expect game.row(2).starts_with("27 of 27 ribbons · gold medal")
}
