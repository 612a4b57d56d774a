// A player sits at a simulated terminal, types into the real main, and reads what it shows.
import extra/tui
import server/scenarios { HostProcess, read_file, run_command, set_disk_fault, start_command, wait }
import ./dances
import ./finale
import ./main
import ./parade { Parade, tick_length }
import ./screens { marked_in }
import ./street
import ./title

// The running game, and what its terminal shows after the first `bytes_shown` of its output.
type Player { game: HostProcess, pane: tui.Pane = tui.Pane.new(80, 24, 0), bytes_shown: Size = 0 }

fn Player.new(arguments: Str = "") -> Player {
  player = Player { game: start_command(arguments, has_terminal: true) }
  wait(100ms)
  player
}

fn Player.frame(edit self) -> tui.Frame {
  output = @game.terminal_output()
  _ = @pane.push(output.bytes[@bytes_shown..])
  @bytes_shown = output.size
  @pane.frame(0)
}

fn Player.screen(edit self) -> Text { @frame().text() }

fn Player.resize(edit self, columns: tui.Dimension, rows: tui.Dimension) {
  _ = @frame()
  @pane.resize(columns, rows)
  @game.resize(columns, rows)
}

fn Player.press_after(self, time: Duration, keys: Str) {
  wait(time)
  @game.type_text(keys)
}

// Returns within 50 ms of the map's appearing. There are thousands of frames on the way, so the
// terminal is tiny until then.
fn Player.march_to_map(edit self, dance: Str = "") {
  @resize(10, 2)

  // Keys are typed halfway between two ticks, so that they can't race with either.
  @press_after(tick_length / 2, "\r")
  var time = 0s
  for press in dances.presses(dance) {
    @press_after(press.at - time, press.key.typed)
    time = press.at

    // After a pause, the ticks are counted from the key that ended it.
    if press.key is :b { wait(tick_length / 2) }
  }

  wait(100s - time)
  while @screen().contains("/9") { wait(25ms) }
  @resize(80, 24)
  wait(25ms)
  expect @screen().contains("APPLAUSE BY BLOCK")
}

test "the game opens in the morning sun" with scenarios {
  scenarios.run(main.main, autostart: false, () => {
    var player = Player.new()
    expect marked_in(player.frame(), 10) == [" morning "]

    // The shadows, the beams and the sun's label all show in the text.
    var morning = tui.Frame.new((80, 23 - title.rows))
    street.draw(edit morning, Parade.new(:morning))
    expect player.screen().lines()[title.rows..23] == morning.text().lines()
  })
}

test "a dance that's typed at the terminal brings the map that it does with no view"
    with scenarios {
  set_time_limit(120s)
  var map = tui.Frame.new((80, 23))
  finale.draw(edit map, dances.danced(:morning, dances.every_key), :no_home)
  scenarios.run(main.main, autostart: false, settings: ["HOME="], () => {
    var player = Player.new()
    player.march_to_map(dances.every_key)
    expect player.screen().trim_end() == map.text().trim_end()
  })
}

test "keys that arrive together all count, and odd input never blanks the screen" with scenarios {
  (times, is_open) = each((10, false), (11, true))
  scenarios.run(main.main, autostart: false, () => {
    var player = Player.new()
    player.game.type_text("\r" + "z".repeat(times))
    wait(100ms)
    expect marked_in(player.frame(), 23).has(" z left arm ") == is_open

    player.game.type_text(" ")
    wait(100ms)
    paused = player.screen()
    expect paused.contains("PAUSED")
    for input in [
      "\x1b", "\x1b[A", "\x0c\x0c", "k\x0ck", "\x1b[E", "k\x1b[Ek", "\x1b[1;", "5Ckk",
      "k\x1b[200~b r", "q\x1b[201~k",
    ] {
      player.game.type_text(input)
      wait(100ms)
      expect player.screen() == paused
    }
  })
}

test "late keys leave the map on the terminal, and work once they're offered" with scenarios {
  set_time_limit(120s)
  scenarios.run(main.main, autostart: false, () => {
    var player = Player.new()
    player.game.type_text("td")
    player.march_to_map()
    map = player.screen()
    expect not map.contains(" 0 of 360")
    player.press_after(200ms, " ")
    player.press_after(300ms, "\r")
    player.press_after(200ms, "\x1a")  // Ctrl-Z would suspend the game.
    wait(200ms)
    expect player.screen() == map and not map.contains("quit")
    player.game.type_text("q")
    wait(600ms)
    expect player.screen().contains("march again")
    wait(1.5s)
    expect player.screen().lines()[..23] == map.lines()[..23]

    player.game.type_text("\r")
    wait(100ms)
    expect player.screen().contains("start the parade")
    player.march_to_map()
    player.press_after(200ms, " ")
    wait(1.3s)
    expect player.screen().contains("APPLAUSE BY BLOCK")
    player.game.type_text("q")
    expect player.game.wait_for_exit(100ms) == 0
  })
}

test "Ctrl-C and signals still end the game in the map's first second" with scenarios {
  set_time_limit(120s)
  is_ctrl_c = each(true, false)
  scenarios.run(main.main, autostart: false, () => {
    var player = Player.new()
    player.march_to_map()
    wait(200ms)
    if is_ctrl_c { player.game.type_text("\x03") } else { player.game.signal(:term) }
    expect player.game.wait_for_exit(100ms) == if is_ctrl_c { 130 } else { 143 }
    expect player.screen().is_blank()
  })
}

const home = ["HOME=/here"]
const saved_247 = "The morning records: 247 applause · 3 ribbons"

test "the records are in the home folder by the time that the map appears" with scenarios {
  set_time_limit(120s)
  is_ctrl_c = each(true, false)
  scenarios.run(main.main, autostart: false, settings: home, () => {
    var player = Player.new()
    player.march_to_map(dances.three_ribbons)
    expect player.screen().count("NEW RECORD") == 2
    if is_ctrl_c { player.press_after(200ms, "\x03") } else { player.game.signal(:kill) }
    expect player.game.wait_for_exit(100ms) == if is_ctrl_c { 130 } else { 137 }
    expect read_file(".sequins-records") is not none

    player = Player.new()
    expect player.screen().contains(saved_247)
    player = Player.new("--records elsewhere")
    expect player.screen().contains("No morning records yet")
  })
}

test "--records leaves a shopping list as it was, and the game plays as usual" with scenarios {
  set_time_limit(120s)
  list = "eggs, milk, sequins\n"
  scenarios.run(main.main, autostart: false, settings: home, files: [("list", list.bytes)], () => {
    var player = Player.new("--records list")
    expect player.screen().contains("Records can't be kept")
    player.march_to_map(dances.three_ribbons)
    map = player.screen()
    expect map.contains(" 247 applause") and map.contains(" 3 of 27 ribbons")
    expect map.contains("Records can't be kept") and not map.contains("NEW")
    player.press_after(1s, "q")
    expect player.game.wait_for_exit(100ms) == 0
    expect read_file("list") == list and read_file(".sequins-records") is none
  })
}

test "with no home folder, the map says so, unless a file was named" with scenarios {
  set_time_limit(120s)
  (arguments, words) = each(("", "there's no home folder"), ("--records book", "NEW RECORD"))
  scenarios.run(main.main, autostart: false, settings: ["HOME="], () => {
    var player = Player.new(arguments)
    player.march_to_map(dances.three_ribbons)
    expect player.screen().contains(words)
  })
}

test "under each sun, the title warns if the book's folder is missing" with scenarios {
  missing = "Records can't be kept: the book's folder is missing"
  (arguments, words) = each(
    ("--records nowhere/book", missing),
    ("--records book/", missing),
    ("", missing),
    ("--records book", "records yet"),
  )

  scenarios.run(main.main, autostart: false, settings: ["HOME=/nowhere"], () => {
    var player = Player.new(arguments)
    for _ in 0..3 {
      expect player.screen().lines()[11].contains(words)
      player.game.type_text("t")
      wait(100ms)
    }
  })
}

test "a slow save takes nothing off the map's first second" with scenarios {
  set_time_limit(120s)
  scenarios.run(main.main, autostart: false, settings: home, () => {
    var player = Player.new()
    set_disk_fault(:slow(800ms))
    player.march_to_map(dances.three_ribbons)
    for _ in 0..9 { player.press_after(100ms, "q") }
    expect player.screen().contains("NEW RECORD") and not player.screen().contains("quit")
    wait(200ms)
    expect player.screen().contains("march again")
  })
}

test "a game waits for another's save, but not for ever" with scenarios {
  set_time_limit(120s)
  (sync_time, gets_turn) = each((500ms, true), (5s, false))
  scenarios.run(main.main, autostart: false, settings: home, () => {
    // They dance alike, so the second finishes while the first is saving the same records.
    var first = Player.new(), second = Player.new()
    set_disk_fault(:slow(sync_time))
    first.resize(10, 2)
    second.resize(10, 2)
    first.game.type_text("\rd")
    second.press_after(200ms, "\rd")
    wait(3m)
    first.resize(80, 24)
    second.resize(80, 24)
    wait(100ms)
    expect first.screen().contains("NEW RECORD") and not second.screen().contains("NEW RECORD")
    expect second.screen().contains("Records weren't saved") == not gets_turn
    expect second.screen().contains("march again")
  })
}

test "--help names --records, even with no terminal" with scenarios {
  scenarios.run(main.main, autostart: false, () => {
    help = run_command("--help")
    expect help.exit_code == 0 and help.stdout.contains("--records FILE")
  })
}

test "a wrong argument exits with 2, and points to --help" with scenarios {
  arguments = each("--colour", "--records", "extra")
  scenarios.run(main.main, autostart: false, () => {
    refusal = run_command(arguments)
    expect refusal.exit_code == 2 and refusal.stderr.ends_with("(see --help)\n")
  })
}
