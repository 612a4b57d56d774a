// Counts out the march's ticks by the clock, however long the keys and the frames take.
import bytes { encode_to, try_decode }
import extra/term_ui as ui
import ./parade { tick_length }

// A full terminal holds term_ui's timers up for at most 500 ms, and a frame takes some time too. If
// a tick is any later than this, as when the game was stopped, she doesn't leap ahead unseen.
const max_lateness = 750ms

// The wait for the next tick. It starts when the latest one came, by `ui.elapsed`, and is shorter
// than a tick if that one was late.
data Wait { start: Duration, length: Duration }

// Returns how many ticks have fallen due, where `ui.every` would skip those that it missed. Like
// that, it starts afresh after a frame that doesn't call it, so a pause doesn't count.
pub fn ticks_due() -> Int {
  now = ui.elapsed()
  first = Wait { start: now, length: tick_length }
  var ticks = 0
  ui.with_state("metronome", "march", first, decode_wait, encode_wait, (edit wait) => {
    if ui.after(wait.timer_name(), wait.length) {
      var late = now - wait.start - wait.length
      if late > max_lateness { late = 0s }
      ticks = 1 + late / tick_length
      wait = Wait { start: now, length: tick_length * ticks - late }
    }
  })

  ticks
}

// A timer only goes off once, and it takes a new name or length to set another. Two waits in a row
// can have the same length, so each is named for its start.
fn Wait.timer_name(self) -> Text { "{@start}" }

// term_ui keeps the wait as bytes. It goes by way of a tuple, since `Wait is Bytes` would make it a
// saved type, with a history in saved/, though it never leaves memory.
fn encode_wait(wait: Wait, edit output: List<u8>) {
  encode_to((wait.start, wait.length), edit output)
}

fn decode_wait(encoded: [u8]) -> Wait? {
  (start, length) = try try_decode<(Duration, Duration)>(encoded)
  Wait { start, length }
}
