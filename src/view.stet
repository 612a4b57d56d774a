// What the screen shows, and what each key does.
import extra/term_ui as ui
import ./dashboard
import ./finale
import ./parade { Parade, tick_length }
import ./street

// This runs again after every key or timer, so the state only changes inside a handler.
pub fn show(edit parade: Parade) {
  if is_typed('q') { ui.quit() }
  if parade.is_over() {
    return ui.canvas((edit frame) => finale.draw(edit frame, parade))
  }

  if ui.every("tick", tick_length) { parade.tick() }
  dance(edit parade)

  ui.canvas(height: :fixed(1), (edit frame) => dashboard.draw_status(edit frame, parade))
  ui.canvas((edit frame) => street.draw(edit frame, parade))
  ui.canvas(height: :fixed(1), (edit frame) => dashboard.draw_keys(edit frame, parade))
}

fn dance(edit parade: Parade) {
  if ui.is_pressed(:up) { parade.sidestep(:north) }
  if ui.is_pressed(:down) { parade.sidestep(:south) }
  if ui.is_pressed(:left) { parade.sidestep(:west) }
  if ui.is_pressed(:right) { parade.sidestep(:east) }

  edit pose = parade.pose
  if is_typed('a') { pose.spin = :counterclockwise }
  if is_typed('s') { pose.spin = :still }
  if is_typed('d') { pose.spin = :clockwise }
  if is_typed('z') { pose.is_left_open = not pose.is_left_open }
  if is_typed('x') { pose.is_right_open = not pose.is_right_open }
}

// A letter works with Caps Lock on, too.
fn is_typed(letter: Char) -> Bool {
  ui.is_pressed(:char(letter)) or ui.is_pressed(:char(letter.upper_ascii()))
}
