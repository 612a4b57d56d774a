// Drops two kinds of input before term_ui sees them, since holding either would slow the march: a
// repeated Ctrl-L, and keys that term_ui has no name for.
import screen_io { ScreenIo }
import extra/tui { InputParser }
import ./backlog { max_pending_bytes }

const ctrl_l = 0x0c

// A Ctrl-L that comes this soon after another is a repeat.
const repeat_time = 1s

pub shared port InputFilter = Sieve { sift }

pub type Sieve { parser: InputParser, last_ctrl_l: MonotonicTime? = none }

pub fn Sieve.new() -> Sieve { Sieve { parser: InputParser.new(max_pending_bytes) } }

pub type Verdict = passed | dropped

// Takes each read from the terminal in turn. A read is passed on or dropped as a whole.
fn Sieve.sift(edit self, input: [u8], now: MonotonicTime) -> Verdict {
  if @sift_repeated_ctrl_l(input, now) is :dropped { return :dropped }
  @sift_nameless_keys(input)
}

// term_ui stops its clock while it repaints for a Ctrl-L, so one that's held only repaints once.
fn Sieve.sift_repeated_ctrl_l(edit self, input: [u8], now: MonotonicTime) -> Verdict {
  if not input.all(byte => byte == ctrl_l) { return :passed }
  previous = replace(edit @last_ctrl_l, now)
  if previous is some(time) and now - time < repeat_time { :dropped } else { :passed }
}

// A key with no name, such as the keypad's 5, does nothing but run the view. The backlog can't
// count it off, so each one would cost a drawing.
fn Sieve.sift_nameless_keys(edit self, input: [u8]) -> Verdict {
  is_mid_sequence = @parser.is_waiting()
  @parser.push(input)

  var nameless_bytes = 0
  while @parser.next() is some(event) {
    if event is :unknown(sequence) { nameless_bytes += sequence.size }
  }

  // If term_ui has the start of a sequence, it needs the rest.
  if nameless_bytes == input.size and not is_mid_sequence { :dropped } else { :passed }
}

// The terminal, without the reads that are dropped.
pub data FilteredScreen {}

pub FilteredScreen is ScreenIo {
  forward size, palette, is_full_screen, hold, release, draw, write, wait_for_resize, suspend

  fn read(self, max_bytes: Size) -> ScreenIo.read {
    loop {
      match ScreenIo.read(max_bytes) {
        :bytes(input) => if InputFilter.sift(input, Clock.monotonic()) is :passed {
          return :bytes(input)
        }
        other => return other
      }
    }
  }
}
