// A player sits at a simulated terminal, types into the real main, and reads what it shows.
import extra/tui
import server/scenarios { HostProcess, start_command, wait }
import ./main
import ./parade { Parade }
import ./street
import ./title

// The running game, and what its terminal shows after the first `bytes_shown` of its output.
type Player { game: HostProcess, pane: tui.Pane = tui.Pane.new(80, 24, 0), bytes_shown: Size = 0 }

fn Player.new() -> Player {
  player = Player { game: start_command("", has_terminal: true) }
  wait(100ms)
  player
}

fn Player.frame(edit self) -> tui.Frame {
  output = @game.terminal_output()
  _ = @pane.push(output.bytes[@bytes_shown..])
  @bytes_shown = output.size
  @pane.frame(0)
}

fn Player.screen(edit self) -> Text { @frame().text() }

fn Player.resize(edit self, columns: tui.Dimension, rows: tui.Dimension) {
  _ = @frame()
  @pane.resize(columns, rows)
  @game.resize(columns, rows)
}

fn Player.press_after(self, time: Duration, keys: Str) {
  wait(time)
  @game.type_text(keys)
}

// Returns within 50 ms of the map's appearing. There are thousands of frames on the way, so the
// terminal is tiny until then.
fn Player.march_to_map(edit self) {
  @resize(10, 2)
  @game.type_text("\r")
  wait(100s)
  while @screen().contains("/9") { wait(25ms) }
  @resize(80, 24)
  wait(25ms)
  expect @screen().contains("APPLAUSE BY BLOCK")
}

test "the game opens in the morning sun" with scenarios {
  scenarios.run(main.main, autostart: false, () => {
    var player = Player.new()
    expect player.frame().runs()[10].filter(run => run.style.reverse).map(run => run.text)
      == [" morning "]

    // The shadows, the beams and the sun's label all show in the text.
    var morning = tui.Frame.new((80, 23 - title.rows))
    street.draw(edit morning, Parade.new(:morning))
    expect player.screen().lines()[title.rows..23] == morning.text().lines()
  })
}

test "late keys leave the map on the terminal, and work once they're offered" with scenarios {
  set_time_limit(120s)
  scenarios.run(main.main, autostart: false, () => {
    var player = Player.new()
    player.game.type_text("td")
    player.march_to_map()
    map = player.screen()
    expect not map.contains(" 0 of 360")
    player.press_after(200ms, " ")
    player.press_after(300ms, "\r")
    player.press_after(200ms, "\x1a")  // Ctrl-Z would suspend the game.
    wait(200ms)
    expect player.screen() == map and not map.contains("quit")
    player.game.type_text("q")
    wait(600ms)
    expect player.screen().contains("march again")
    wait(1.5s)
    expect player.screen().lines()[..23] == map.lines()[..23]

    player.game.type_text("\r")
    wait(100ms)
    expect player.screen().contains("start the parade")
    player.march_to_map()
    player.press_after(200ms, " ")
    wait(1.3s)
    expect player.screen().contains("APPLAUSE BY BLOCK")
    player.game.type_text("q")
    expect player.game.wait_for_exit(100ms) == 0
  })
}

test "Ctrl-C and signals still end the game in the map's first second" with scenarios {
  set_time_limit(120s)
  is_ctrl_c = each(true, false)
  scenarios.run(main.main, autostart: false, () => {
    var player = Player.new()
    player.march_to_map()
    wait(200ms)
    if is_ctrl_c { player.game.type_text("\x03") } else { player.game.signal(:term) }
    expect player.game.wait_for_exit(100ms) == if is_ctrl_c { 130 } else { 143 }
    expect player.screen().is_blank()
  })
}
