// Counts out the march's ticks by the clock, however long the keys and the frames take.
import bytes { encode_to, try_decode }
import extra/term_ui as ui
import ./parade { tick_length }

// A full terminal holds term_ui's timers up for at most 500 ms, and a frame takes some time too. If
// a tick is any later than this, as when the game was stopped, she doesn't leap ahead unseen.
const max_lateness = 750ms

// When the latest tick came, and how long after that the next is due.
type Wait = (Duration, Duration)

// Returns how many ticks have fallen due, where `ui.every` would skip those that it missed. Like
// that, it starts afresh after a frame that doesn't call it, so a pause doesn't count.
pub fn ticks_due() -> Int {
  now = ui.elapsed()
  first: Wait = (now, tick_length)
  var ticks = 0
  ui.with_state("metronome", "march", first, try_decode<Wait>, encode_to<Wait>, (edit wait) => {
    (start, length) = wait
    if ui.after("{start}", length) {
      var late = now - start - length
      if late > max_lateness { late = 0s }
      ticks = 1 + late / tick_length
      wait = (now, tick_length * ticks - late)
    }
  })

  ticks
}
