// Plays the game through its view, with no terminal. A file that uses this has to provide a fake
// disk and a Backlog.
import extra/term_ui as ui
import extra/tui
import ./app { App }
import ./backlog { Backlog }
import ./dances { DanceKey }
import ./parade { tick_length }
import ./screens { squeezed }
import ./view

// What a terminal sends for each arrow.
pub const up = DanceKey.up.typed
pub const down = DanceKey.down.typed
pub const right = DanceKey.right.typed
pub const left = DanceKey.left.typed

pub data Game { app: App, session: ui.Session, book: Path? = "records" }

// The game as it opens.
pub fn Game.at_morning_title(book: Path? = "records") -> Game {
  var game = Game { app: App.new(:morning), session: ui.Session.new((80, 24)), book }
  _ = game.screen()
  game
}

// The cape is square on to the sun, which isn't how the game poses her.
pub fn Game.at_midday_title(size: (Int, Int) = (80, 24)) -> Game {
  var game = Game { app: App.new(:midday), session: ui.Session.new(size) }
  game.app.parade.pose.facing = 15
  _ = game.screen()
  game
}

// The parade has just set off from `at_midday_title`.
pub fn Game.in_midday_march() -> Game {
  var game = Game.at_midday_title()
  game.press("\r")
  game
}

// The keys all arrive together.
pub fn Game.press(edit self, keys: Str) {
  Backlog.count_in(keys)
  @session.send_keys(keys)
  _ = @screen()
}

// Lets the clock run, and draws after each tick's time.
pub fn Game.wait(edit self, ticks: Int) {
  for _ in 0..ticks {
    @session.advance(tick_length)
    _ = @screen()
  }
}

// Marches until the parade has lasted this long or is over, without drawing each tick.
pub fn Game.march_to(edit self, time: Duration) {
  while @app.stage is :marching and dances.time_of(@app.parade) < time { @app.tick() }
}

pub fn Game.finish(edit self) {
  while @app.stage is :marching { @app.tick() }
}

// Sets off from the title, and dances until the time is up or the parade is over.
pub fn Game.dance(edit self, dance: Str, until: Duration = 1h) {
  @press("\r")
  for press in dances.presses(dance, until) {
    @march_to(press.at)
    if @app.parade.is_over() { break }
    @press(press.key.typed)
  }

  @march_to(until)
}

// Shows the map until it offers its keys.
pub fn Game.wait_on_map(edit self) {
  _ = @screen()
  @wait(20)
}

pub fn Game.frame(edit self) -> tui.Frame {
  is_save_due = @app.stage is :just_finished and @app.standing is none
  frame =
    @session.render((edit provider) => with ui.View = edit provider { view.show(edit @app, @book) })

  // A session's clock stands still during a save, and a terminal's doesn't.
  if is_save_due { @session.advance(@app.time_to_save) }
  frame
}

pub fn Game.screen(edit self) -> Text { @frame().text() }

// One row of the screen, with its spaces squeezed.
pub fn Game.row(edit self, row: Int) -> Text { squeezed(@screen().lines()[row]) }

// The top row, with its spaces as they're drawn.
pub fn Game.status(edit self) -> Text { @screen().lines()[0] }

// The screen without its two status rows.
pub fn Game.street(edit self) -> Text { @screen().lines()[2..].join("\n") }

// The screen without its bottom row.
pub fn Game.above_keys(edit self) -> List<List<tui.Run>> { @frame().runs()[..23] }

pub fn Game.keys_offered(edit self) -> Text {
  @frame().runs()[23].map(run => run.text).join("").trim()
}
