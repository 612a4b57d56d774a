import tasks

with Backlog = Counter.new()

fn admits(bytes: [u8]) -> Bool { Backlog.admit(bytes, Clock.monotonic()) }

// Gives these bytes to a view, in one read. Returns how often it drew, and checks that it's
// on the screen at once, or a moment later if more was counted than it got.
fn drawings_for(bytes: Str, extra_bytes_counted: Str = "") -> Int {
  var session = ui.Session.new((10, 1)), drawings = 0
  for is_read in [false, true, false] {
    if is_read {
      drawings = 0
      expect admits(bytes + extra_bytes_counted)
      session.send_keys(bytes)
    }

    frame = session.render((edit provider) => with ui.View = edit provider {
      _ = ui.is_pressed(:char('z')) or ui.is_pressed(:up)
      if not has_more_keys() {
        drawings += 1
        ui.label("street")
      }
    })

    expect frame.text().contains("street") or (is_read and not extra_bytes_counted.is_empty())
    session.advance(1ms)
  }

  drawings
}

test "a hundred keys that arrive together are drawn no more often than one" {
  key = each("z", "k", "é", "\r", "\x1b[A", "\x1b[1;5C", "\x1bs", "\x01")
  expect drawings_for(key.repeat(100)) <= drawings_for(key)
}

test "Escs that term_ui has already handled don't hold the next drawing back" {
  for _ in 0..each(1..=4) { expect admits("\x1b") }
  expect drawings_for(each("z", "\x1b", "\x1b[A", "\x1b\x1b\x1b")) > 0
}

test "if too many keys were counted, the view is drawn a moment later" {
  expect drawings_for("z", extra_bytes_counted: "zz") > 0
}

test "a held Ctrl-L is passed on once, and again after it has been let go" {
  for _ in 0..2 {
    expect admits("\x0c")
    for gap in [999ms, 16ms, 16ms, 500ms] {
      _ = tasks.sleep(gap - 1ms)
      expect not admits("\x0c\x0c")
    }

    _ = tasks.sleep(1s)
  }
}

test "a key with no name isn't passed on, unless another comes with it" {
  expect not admits("\x1b[E".repeat(20)) and admits("\x1b[Ez")
}

fn known_events(reads: [List<u8>]) -> List<tui.Event> {
  var parser = InputParser.new(max_pending_bytes), events = List<tui.Event>()
  for bytes in reads {
    parser.push(bytes)
    while parser.next() is some(event) {
      if event is not :unknown(_) { events.push(event) }
    }
  }

  events
}

const pieces: List<Text> = [
  "z", "\x1b[A", "\x1b[E", "\x1b", "[", "E", "\x1b[200~", "\x1b[201~", "\x03",
]

test "every other key gets through, in order, however the input is cut into reads" (
  choices: List<List<u8>>,
) {
  reads =
    choices.map(read => read.first_items(3).flat_map(at => copy pieces[at % pieces.size].bytes))
  expect known_events(reads.filter(bytes => admits(bytes))) == known_events(reads)
}
