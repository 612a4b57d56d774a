// What the screen shows, and what each key does.
import extra/term_ui as ui
import ./parade { Parade, tick_length }
import ./route
import ./street

// This runs again after every key or timer, so the state only changes inside a handler.
pub fn show(edit parade: Parade) {
  if ui.every("tick", tick_length) { parade.tick() }
  if ui.is_pressed(:up) { parade.sidestep(:north) }
  if ui.is_pressed(:down) { parade.sidestep(:south) }
  if ui.is_pressed(:left) { parade.sidestep(:west) }
  if ui.is_pressed(:right) { parade.sidestep(:east) }
  if ui.is_pressed(:char('q')) { ui.quit() }

  ui.label(route.block_at(parade.step()).title)
  ui.canvas((edit frame) => street.draw(edit frame, parade))
}
