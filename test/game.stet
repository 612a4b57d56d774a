// The built program, PROGRAM, on a terminal of its own. The scripts beside this one play it.
import exec
import system
import tasks
import extra/tui

// `screen` is a terminal emulator, which shows the output that `wait_for` has read.
pub type Game { child: exec.Child, screen: tui.Pane }

pub fn program() -> system.Setting { Env.get("PROGRAM") else panic("PROGRAM isn't set") }

// Returns once the title is showing.
pub fn Game.start(
  command: exec.Command,
  columns: tui.Dimension = 80,
  rows: tui.Dimension = 24,
) -> Game {
  options = exec.Start {
    input: :terminal,
    output: :terminal,
    rows,
    columns,
    input_permit: exec.any_input(),
    settings: [exec.EnvVar { name: "HOME", value: "/nonexistent" }],
  }

  :started(child) = exec.start(command, options) else panic("it didn't start")
  var game = Game { child, screen: tui.Pane.new(columns, rows, 0) }
  game.wait_for("start the parade")
  game
}

pub fn Game.press(self, keys: Str) {
  terminal = Exec.stream(@child, :input) else panic("it has no terminal")
  terminal.add(keys.bytes)
}

// Returns none once the game has ended.
fn Game.next_output(self) -> List<u8>? {
  terminal = Exec.stream(@child, :input) else panic("it has no terminal")
  tasks.limit_waits(10s, () => terminal.next())
}

pub fn Game.wait_for(edit self, text: Str) {
  while not @screen.frame(0).text().contains(text) {
    output = @next_output() catch _ { none }
    _ = @screen.push(output else panic("it didn't show {text}, but {@screen.frame(0).text()}"))
  }
}

// Sets off, and returns how long Station Row takes by the clock while `key` repeats `rate` times a
// second. It gives up after 20 s.
fn Game.time_station_row(take self, key: Str, rate: Int) -> Duration {
  @press("\r")
  started = Clock.monotonic()
  var presses = 0, latest = List<u8>()
  loop {
    time = Clock.monotonic() - started
    if latest.contains("Market Ave") or time > 20s { return time }

    until_press = 1s * (presses + 1) / rate - time
    if until_press <= 0s {
      @press(key)
      presses += 1
    } else {
      // The emulator would take time from the game, so this searches the bytes as they come.
      output = tasks.limit_waits(until_press, () => @next_output()) catch _ { continue }
      latest = concat([latest.last_items(10), output else panic("the game ended")])
    }
  }
}

pub table HeldKey | bytes: Str {
  s               | "s"
  up              | "\x1b[A"
  z               | "z"
  keypad_5        | "\x1b[E"
  ctrl_l          | "\x0c"
  unused          | "k"
}

// Panics unless the march keeps time on a terminal of this size, with no key held and with each of
// these keys at each of these rates. Station Row's timetable is 11.2 s.
pub fn check_pace(columns: tui.Dimension, rows: tui.Dimension, keys: [HeldKey], rates: [Int]) {
  usual = Game.start("{program()}", columns, rows).time_station_row("", 1)
  if not 11.1s < usual < 11.7s { panic("Station Row took {usual} with no key held") }
  for key in keys {
    for rate in rates {
      time = Game.start("{program()}", columns, rows).time_station_row(key.bytes, rate)
      Console.print(
        "{columns} by {rows}, {key.name} at {rate} a second: {time}, and {usual} without"
      )
      if not 11.1s < time <= usual + 500ms { panic("the march didn't keep time") }
    }
  }
}

// Quits from the title or a pause.
pub fn Game.quit(take self) {
  @press("q")

  // Read to the end, since it can't end while the terminal's buffer is full.
  while @next_output() is not none {}
  if not exec.wait_for_end(@child) is :exited(0) { panic("it didn't end cleanly") }
}
