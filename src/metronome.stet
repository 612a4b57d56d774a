// Counts out the march's ticks by the clock, however long the keys and the frames take.
import bytes { Bytes, encode_to, try_decode }
import extra/term_ui as ui
import ./parade { tick_length }

// This is one step of the march. Any more time that the game has lost stays lost, or she'd march
// through ground that the player never saw.
const max_ticks_at_once = 7

// The next tick is due `length` after `start`.
data Wait { start: Duration, length: Duration }

Wait is Bytes { is_saved = false }

// Returns how many ticks have fallen due, where `ui.every` would skip those that it missed. Like
// that, it starts afresh after a frame that doesn't call it, so a pause doesn't count.
pub fn ticks_due() -> Int {
  now = ui.elapsed()
  first = Wait { start: now, length: tick_length }
  var ticks = 0
  ui.with_state("metronome", "march", first, try_decode<Wait>, encode_to<Wait>, (edit wait) => {
    if ui.after("{wait.start}", wait.length) {
      late = now - wait.start - wait.length
      missed = late / tick_length
      ticks = min(1 + missed, max_ticks_at_once)
      wait = Wait { start: now, length: tick_length * (1 + missed) - late }
    }
  })

  ticks
}
