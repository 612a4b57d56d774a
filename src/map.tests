// The map as a player meets it, and its first second. finale.tests checks how it's laid out.
import system { FakeDisk }
import ./backlog { Backlog, Counter }
import ./city { Sun }
import ./dances
import ./game { Game, down, left, right, up }
import ./route
import ./screens { place_of }

with Fs, Disk, FileInfo, FileControl = FakeDisk.new(), Backlog = Counter.new()

// Every ASCII key but Ctrl-C, and the arrows.
fn keys_that_dont_interrupt() -> List<Text> {
  ascii = List.filled_by(128, code => "{Char(u8(code))}").filter(key => key != "\x03")
  ascii + [up, down, left, right]
}

test "the route ends with a map that has each block's own applause under its name" {
  var game = Game.in_midday_march()
  game.press("d")
  game.finish()
  lines = game.screen().lines().map(line => line.char_list())
  for block in route.Block.all {
    fans = game.app.parade.crowd.people.values()
      .filter(person => person.block == block and person.cheer is not none)
    score = "{fans.sum(fan => fan.applause())} from {fans.size}/40".char_list()
    (column, row) = place_of(game.frame(), block.title)
    expect lines[row + 1][column..column + score.size] == score
  }

  expect game.screen().contains(" {game.app.parade.crowd.applause()} applause")
  expect game.screen().contains("s late")
}

test "the keys of a perfect dance bring a map with every ribbon and the gold medal" {
  (sun, applause) = each((Sun.morning, 1250), (Sun.midday, 794), (Sun.evening, 896))
  var game = Game.at_morning_title()
  game.press("t".repeat(Int(sun)))
  game.dance(dances.perfect(sun))
  map = game.screen()
  expect map.contains(" {applause} applause · ") and map.contains("right on time")
  expect map.contains("27 of 27 ribbons ·  gold medal") and map.count("★ ★ ★") == 9
}

test "Right and Left in Chapel St each bring their own score" {
  (key, score) = each(
    ("Right", "591 applause · 106 of 360 cheered"),
    ("Left", "581 applause · 107 of 360 cheered"),
  )
  var game = Game.at_morning_title()
  game.dance("{dances.opening}, {key} 23")
  expect game.row(1).starts_with(score) and game.row(2).starts_with("9 of 27 ribbons")
}

test "a beam on a drummer on the very last tick takes the last block's ribbons off the map" {
  (time, held, stars) = each(("100.7", 24, "☆ ☆ ☆"), ("100.75", 27, "★ ★ ★"))
  var game = Game.at_morning_title()
  dance = "{dances.perfect(:morning)}, a {time}"
  expect dances.danced(:morning, dance, 100.75s).contest.total() == 27

  game.dance(dance)
  expect dances.time_of(game.app.parade) == 100.8s
  expect (game.app.parade.band.dazzled_count() > 0) == (held == 24)
  expect game.row(1).starts_with("1250 applause") and game.row(1).ends_with("right on time")
  expect game.row(2).starts_with("{held} of 27 ribbons · gold medal")
  (column, row) = place_of(game.frame(), "Pier Gardens")
  expect game.screen().lines()[row + 2].char_list()[column..column + 5] == stars.char_list()
}

test "a parade that dazzled nobody is on time" {
  var game = Game.in_midday_march()
  game.app.parade.pose.facing = game.app.parade.sun.bearing
  game.finish()
  expect game.screen().contains("0 applause · 0 of 360 cheered · right on time")
  expect game.screen().contains("Was that the parade?")
}

test "a parade that scores nothing gets no medal, and announces no record" {
  var game = Game.at_morning_title()
  game.dance("")
  expect game.row(1).starts_with("0 applause")
  expect game.row(2).starts_with("0 of 27 ribbons · 12 short of bronze")
  expect game.row(3) == "No morning records yet: 0 applause · 0 ribbons"
}

test "the map can be drawn at any size" {
  var game = Game.in_midday_march()
  game.finish()
  if each(false, true) { game.wait_on_map() }
  for columns in [0, 1, 17, 40, 79, 81, 255] {
    for rows in [0, 1, 2, 9, 15, 23, 255] {
      game.session.resize((columns, rows))
      expect game.frame().columns == columns
    }
  }
}

test "a key that comes just after the finish doesn't throw the map away" {
  var game = Game.in_midday_march()
  game.press("d")
  game.finish()
  map = game.above_keys()
  game.wait(4)
  game.press(" ")
  expect game.above_keys() == map

  game.wait(6)
  game.press("\r")
  expect game.keys_offered() == ""
  game.wait(8)
  game.press("q")
  game.wait(12)
  expect game.keys_offered() == "Enter march again   q quit"
  game.wait(30)
  expect game.above_keys() == map and not game.session.has_quit()
}

test "no key does anything in the map's first second, then or later, after any parade" {
  set_time_limit(120s)
  var game = Game.at_midday_title()
  for _ in 0..2 {
    game.press("\rd")
    game.finish()
    map = game.above_keys()

    // These bring it to the last millisecond of that second.
    for pause in [0ms, 1ms, 49ms, 150ms, 300ms, 400ms, 50ms, 49ms] {
      game.session.advance(pause)
      for key in keys_that_dont_interrupt() {
        game.press(key)
        expect game.above_keys() == map and not game.session.has_quit()
      }

      expect game.keys_offered() == ""
    }

    game.session.advance(1ms)
    expect game.keys_offered() == "Enter march again   q quit"
    game.wait(40)
    expect game.above_keys() == map and not game.session.has_quit()
    game.press("\r")
  }
}

test "marching again is a new visit, under the same sun" {
  var game = Game.at_midday_title()
  game.press("t\rd")
  game.finish()
  expect game.app.parade.crowd.applause() > 0
  game.wait_on_map()
  game.press(each("\r", " "))
  expect game.app.stage == :rehearsing and game.app.parade.sun == :evening
  expect game.app.parade.crowd.people.all((_, person) => person.cheer is none)
}
