// Counts the keys that have arrived together and are still waiting for the view.
//
// term_ui runs the view for each of them, but only paints after the last. On a large terminal, a
// view that drew for every one would fall further and further behind a held key.
//
// Careful: that term_ui paints just once after each read is only measured, and isn't documented.
// ScreenIo is experimental, too. So run slow/pace.stet after a toolchain update.
import screen_io { ScreenIo }
import extra/term_ui as ui
import extra/tui { InputParser }

// A longer paste is parsed in pieces, and none of them counts as a key.
pub const max_pending_bytes = 4096

pub shared port Backlog = Counter { count_in, count_off, clear, is_empty }

pub type Counter { parser: InputParser, keys: Size = 0 }

pub fn Counter.new() -> Counter { Counter { parser: InputParser.new(max_pending_bytes) } }

// Starts the count afresh, with the keys in a read that term_ui is about to get.
fn Counter.count_in(edit self, input: [u8]) {
  is_mid_sequence = @parser.is_waiting()
  @parser.push(input)

  var keys = 0
  while @parser.next() is some(event) {
    if event is :key(_, _) { keys += 1 }
  }

  // Up to two Escs can be waiting here that term_ui has timed out and handled. Too low a count only
  // costs a drawing or two.
  @keys = if is_mid_sequence { max(keys - 2, 0) } else { keys }
}

fn Counter.count_off(edit self) {
  if @keys > 0 { @keys -= 1 }
}

fn Counter.clear(edit self) { @keys = 0 }

// Until it's empty, nothing that the view draws will be painted.
fn Counter.is_empty(self) -> Bool { @keys == 0 }

// Takes the key that this pass of the view is handling, if any, off the backlog. Call it once in
// each pass.
pub fn update() {
  ui.intercept_keys(event => {
    if event is :key(_, _) { Backlog.count_off() }
    false
  })

  clear_if_stuck()
}

// If term_ui ever finds fewer keys than were counted, the screen mustn't stay blank. So this sets a
// timer, which gives up on the rest.
fn clear_if_stuck() {
  if not Backlog.is_empty() and ui.after("backlog", 1ms) { Backlog.clear() }
}

// The terminal, with the keys of each read counted into the backlog.
pub data CountingScreen {}

pub CountingScreen is ScreenIo {
  forward size, palette, is_full_screen, hold, release, draw, write, wait_for_resize, suspend

  fn read(self, max_bytes: Size) -> ScreenIo.read {
    answer = ScreenIo.read(max_bytes)
    if answer is :bytes(input) { Backlog.count_in(input) }
    answer
  }
}
