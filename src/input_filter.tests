import tasks

with InputFilter = Sieve.new()

fn passes(bytes: [u8]) -> Bool { InputFilter.sift(bytes, Clock.monotonic()) is :passed }

test "a held Ctrl-L is passed on once, and again after it has been let go" {
  for _ in 0..2 {
    expect passes("\x0c")
    for gap in [999ms, 16ms, 16ms, 500ms] {
      _ = tasks.sleep(gap - 1ms)
      expect not passes("\x0c\x0c")
    }

    _ = tasks.sleep(1s)
  }
}

test "a key with no name isn't passed on, unless another comes with it" {
  expect not passes("\x1b[E".repeat(20)) and passes("\x1b[Ez")
}

fn known_events(reads: [List<u8>]) -> List<tui.Event> {
  var parser = InputParser.new(max_pending_bytes), events = List<tui.Event>()
  for bytes in reads {
    parser.push(bytes)
    while parser.next() is some(event) {
      if event is not :unknown(_) { events.push(event) }
    }
  }

  events
}

const pieces: List<Text> = [
  "z", "\x1b[A", "\x1b[E", "\x1b", "[", "E", "\x1b[200~", "\x1b[201~", "\x03",
]

test "every key with a name gets through, in order, however the input is cut into reads" (
  choices: List<List<u8>>,
) {
  reads =
    choices.map(read => read.first_items(3).flat_map(at => copy pieces[at % pieces.size].bytes))
  expect known_events(reads.filter(bytes => passes(bytes))) == known_events(reads)
}
