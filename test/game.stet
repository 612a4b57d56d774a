// The built program, PROGRAM, on a terminal of its own. The scripts beside this one play it.
import exec
import system
import tasks
import extra/tui

// `screen` is a terminal emulator, which shows the output that `wait_for` has read.
pub type Game { child: exec.Child, screen: tui.Pane }

pub fn program() -> system.Setting { Env.get("PROGRAM") else panic("PROGRAM isn't set") }

// Returns once the title is showing.
pub fn Game.start(
  command: exec.Command,
  columns: tui.Dimension = 80,
  rows: tui.Dimension = 24,
) -> Game {
  options = exec.Start {
    input: :terminal,
    output: :terminal,
    rows,
    columns,
    input_permit: exec.any_input(),
    settings: [exec.EnvVar { name: "HOME", value: "/nonexistent" }],
  }

  :started(child) = exec.start(command, options) else panic("it didn't start")
  var game = Game { child, screen: tui.Pane.new(columns, rows, 0) }
  game.wait_for("start the parade")
  game
}

pub fn Game.press(self, keys: Str) {
  terminal = Exec.stream(@child, :input) else panic("it has no terminal")
  terminal.add(keys.bytes)
}

// Returns none once the game has ended.
fn Game.next_output(self) -> List<u8>? {
  terminal = Exec.stream(@child, :input) else panic("it has no terminal")
  tasks.limit_waits(10s, () => terminal.next())
}

pub fn Game.wait_for(edit self, text: Str) {
  while not @screen.frame(0).text().contains(text) {
    output = @next_output() catch _ { none }
    _ = @screen.push(output else panic("it didn't show {text}, but {@screen.frame(0).text()}"))
  }
}

// Quits from the title or a pause.
pub fn Game.quit(take self) {
  @press("q")

  // Read to the end, since it can't end while the terminal's buffer is full.
  while @next_output() is not none {}
  if not exec.wait_for_end(@child) is :exited(0) { panic("it didn't end cleanly") }
}
