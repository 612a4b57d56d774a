// Counts the keys that have arrived together and are still waiting for the view.
//
// term_ui runs the view for each of them, but only paints after the last. On a large terminal, a
// view that drew for every one would fall further and further behind a held key.
import colors
import screen_io { ScreenIo }
import extra/term_ui as ui
import extra/tui { InputParser }

// A longer paste is parsed in pieces, and none of them counts as a key.
const max_pending_bytes = 4096

const ctrl_l = 0x0c

// A Ctrl-L that comes this soon after another is a repeat.
const repeat_time = 1s

pub shared port Backlog = Counter { admit, count_off, clear, is_empty }

pub type Counter { parser: InputParser, keys: Size = 0, last_ctrl_l: MonotonicTime? = none }

pub fn Counter.new() -> Counter { Counter { parser: InputParser.new(max_pending_bytes) } }

// Counts the keys in one read from the terminal, and returns whether term_ui should be given it.
fn Counter.admit(edit self, input: [u8], now: MonotonicTime) -> Bool {
  // term_ui stops its clock while it repaints for a Ctrl-L, so one that's held only repaints once.
  if input.all(byte => byte == ctrl_l) {
    previous = replace(edit @last_ctrl_l, now)
    if previous is some(time) and now - time < repeat_time { return false }
  }

  is_mid_sequence = @parser.is_waiting()
  @parser.push(input)

  var keys = 0, unknown_bytes = 0
  while @parser.next() is some(event) {
    if event is :key(_, _) { keys += 1 }
    if event is :unknown(sequence) { unknown_bytes += sequence.size }
  }

  // Up to two Escs can be waiting here that term_ui has timed out and handled. Too low a count only
  // costs a drawing or two.
  @keys = if is_mid_sequence { max(keys - 2, 0) } else { keys }

  // A key that term_ui can't name, such as the keypad's 5, runs the view but can't be counted off.
  is_mid_sequence or unknown_bytes != input.size
}

fn Counter.count_off(edit self) {
  if @keys > 0 { @keys -= 1 }
}

fn Counter.clear(edit self) { @keys = 0 }

fn Counter.is_empty(self) -> Bool { @keys == 0 }

// Whether more keys are waiting, so that this pass won't be painted. Call it once in each pass.
pub fn has_more_keys() -> Bool {
  ui.intercept_keys(event => {
    if event is :key(_, _) { Backlog.count_off() }
    false
  })

  // If term_ui ever finds fewer keys than were counted, the screen mustn't stay blank.
  if not Backlog.is_empty() and ui.after("backlog", 1ms) { Backlog.clear() }
  not Backlog.is_empty()
}

// The terminal, with its input going by way of the backlog.
pub data CountingScreen {}

pub CountingScreen is ScreenIo {
  fn read(self, max_bytes: Size) -> ScreenIo.read {
    loop {
      match ScreenIo.read(max_bytes) {
        :bytes(input) => if Backlog.admit(input, Clock.monotonic()) { return :bytes(input) }
        other => return other
      }
    }
  }

  fn size(self) -> (Int, Int) { ScreenIo.size() }
  fn palette(self) -> colors.ColorSupport { ScreenIo.palette() }
  fn is_full_screen(self) -> Bool { ScreenIo.is_full_screen() }
  fn hold(self) { ScreenIo.hold() }
  fn release(self) { ScreenIo.release() }
  fn draw(self, text: Str) -> ScreenIo.draw { ScreenIo.draw(text) }
  fn write(self, text: Str) { ScreenIo.write(text) }
  fn wait_for_resize(self) -> ScreenIo.wait_for_resize { ScreenIo.wait_for_resize() }
  fn suspend(self) -> ScreenIo.suspend { ScreenIo.suspend() }
}
