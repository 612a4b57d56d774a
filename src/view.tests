// A Session runs the view with no terminal.

import extra/tui
import ./route

const up = "\x1b[A"

type Game { parade: Parade, session: ui.Session }

fn Game.new(size: (Int, Int) = (80, 24)) -> Game {
  var game = Game { parade: Parade.new(:midday), session: ui.Session.new(size) }
  _ = game.screen()
  game
}

fn Game.frame(edit self) -> tui.Frame {
  @session.render((edit provider) => with ui.View = edit provider { show(edit @parade) })
}

fn Game.screen(edit self) -> Text { @frame().text() }

// The screen without its status row.
fn Game.street(edit self) -> Text { @screen().lines()[1..].join("\n") }

fn Game.press(edit self, keys: Str) {
  @session.send_keys(keys)
  _ = @screen()
}

fn Game.wait(edit self, ticks: Int) {
  for _ in 0..ticks {
    @session.advance(tick_length)
    _ = @screen()
  }
}

// The row on which this text is first drawn.
fn Game.row_of(edit self, text: Str) -> Int? {
  @screen().lines().find_where(line => line.contains(text))
}

test "the parade marches by itself" {
  var game = Game.new()
  expect game.screen().contains("Station Row")
  game.wait(14)
  expect game.parade.step() == 2
}

test "an arrow moves the dancer across the street" {
  var game = Game.new()
  expect game.row_of("()") == 12
  game.press(up)
  expect game.row_of("()") == 11
}

test "a and d start a spin, and s stops it" {
  var game = Game.new()
  start = game.parade.pose.facing
  game.press("d")
  game.wait(5)
  expect game.parade.pose.facing == start + 10
  game.press("A")
  game.wait(2)
  game.press("s")
  game.wait(2)
  expect game.parade.pose.facing == start + 6
}

test "z and x each open an arm, and close it again" {
  var game = Game.new()
  expect game.street().count("◆") == 3
  game.press("z")
  expect game.street().count("◆") == 5 and game.parade.pose.is_left_open
  game.press("x")
  expect game.street().count("◆") == 7
  game.press("z")
  expect game.street().count("◆") == 5 and game.parade.pose.is_right_open
}

fn has_beam(screen: Str) -> Bool {
  screen.char_list().any(char => char is '\u{2801}'..='\u{28ff}')
}

test "beams are drawn in the sun, and not in a shadow" {
  var game = Game.new()
  expect has_beam(game.screen())
  while game.parade.step() < 20 { game.wait(1) }
  expect not has_beam(game.screen()) and game.screen().count("◇") == 3
  expect game.screen().contains("In shadow")
}

test "the crowd's faces show a squint and a cheer, and the score follows" {
  var game = Game.new()
  expect game.screen().contains("oo") and game.screen().contains("Applause 0 ")
  game.wait(70)
  expect game.screen().contains("><") and not game.screen().contains("^^")
  game.press("a")
  game.wait(15)
  expect game.screen().contains(`\^^/`) and game.parade.crowd.applause() > 0
  expect game.screen().contains("Applause {game.parade.crowd.applause()} ")
}

test "a dazzled drummer is shown and reported" {
  var game = Game.new()
  expect game.screen().count(`\/`) + game.screen().count("||") == 5
  game.press("d")
  while game.parade.band.dazzled_count() == 0 { game.wait(1) }
  expect game.screen().count("@@") == 1 and game.screen().contains("1 drummer dazzled")
}

test "the sun is marked where its light comes from, and the player is told to face it" {
  var game = Game.new()
  expect game.row_of("☼ sun") == 22
  game.parade.pose.facing = game.parade.sun.bearing
  expect game.screen().contains("Spin the cape to the sun")
}

// Marches to the end without drawing each tick.
fn Game.finish(edit self) {
  while not @parade.is_over() { @parade.tick() }
}

test "the route ends with a map that has each block's own applause under its name" {
  var game = Game.new()
  game.press("d")
  game.finish()
  lines = game.screen().lines().map(line => line.char_list())
  for block in route.Block.all {
    fans = game.parade.crowd.people.values()
      .filter(person => person.block == block and person.cheer is not none)
    score = "{fans.sum(fan => fan.applause())} from {fans.size}/40".char_list()
    row = game.row_of(block.title) else panic("every block is named")
    column = game.screen().lines()[row].cut_text(block.title).0.char_count()
    expect lines[row + 1][column..column + score.size] == score
  }

  expect game.screen().contains(" {game.parade.crowd.applause()} applause")
  expect game.screen().contains("s late")
}

test "a parade that dazzled nobody is on time" {
  var game = Game.new()
  game.parade.pose.facing = game.parade.sun.bearing
  game.finish()
  expect game.screen().contains("0 applause · 0 of 360 cheered · right on time")
}

test "every cell has its own background, so a light terminal can show the game" {
  var game = Game.new()
  if each(false, true) { game.finish() }
  for row in game.frame().runs() {
    expect row.sum(run => run.text.char_count()) == 80
      and row.all(run => run.style.background != :usual)
  }
}

test "a screen of any size can be drawn" (columns: u8, rows: u8) {
  _ = Game.new((Int(columns), Int(rows)))
}
