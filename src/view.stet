// What the screen shows, and what each key does.
import extra/term_ui as ui
import ./app { App }
import ./backlog { Backlog }
import ./dashboard
import ./finale
import ./lettering
import ./metronome
import ./parade { Parade }
import ./street
import ./title

// A key that comes this soon after the finish was meant for the march, so it's dropped.
const map_hold = 1s

// This runs again after every key or timer, so the state only changes inside a handler, or in
// `consult_book`, which does its work once.
pub fn show(edit app: App, book_file: Path?) {
  if app.stage is :rehearsing | :marching {
    keep_time(edit app)
    handle_dance_keys(edit app.parade)
  }

  if app.stage is :just_finished { hold_map(edit app) }
  handle_menu_keys(edit app)
  app.consult_book(book_file)

  backlog.update()
  if Backlog.is_empty() { draw(app) }
}

fn keep_time(edit app: App) {
  for _ in 0..metronome.ticks_due() { app.tick() }
}

// Keeps a new map on the screen until `map_hold` has passed.
fn hold_map(edit app: App) {
  // The timer counts from the last tick, and the map only appears once the save is over.
  if ui.after("map", app.time_to_save + map_hold) { app.release_map() }

  // Unless the view takes Ctrl-Z, it suspends the game, and the map leaves the screen.
  _ = ui.is_pressed(:char('z'), mods: :ctrl)
}

fn handle_dance_keys(edit parade: Parade) {
  if ui.is_pressed(:up) { parade.sidestep(:north) }
  if ui.is_pressed(:down) { parade.sidestep(:south) }
  if ui.is_pressed(:left) { parade.sidestep(:west) }
  if ui.is_pressed(:right) { parade.sidestep(:east) }

  edit pose = parade.pose
  if is_typed('a') { pose.spin = :counterclockwise }
  if is_typed('s') { pose.spin = :still }
  if is_typed('d') { pose.spin = :clockwise }
  if is_typed('z') { pose.is_left_open = not pose.is_left_open }
  if is_typed('x') { pose.is_right_open = not pose.is_right_open }
}

fn handle_menu_keys(edit app: App) {
  if ui.is_pressed(:enter) or ui.is_pressed(:char(' ')) { app.proceed() }
  if app.stage is :rehearsing and is_typed('t') { app.choose_next_sun() }
  if app.stage is :paused and is_typed('r') { app.restart() }
  if is_typed('b') { app.back_up() }

  // q is next to a, so during the march it only pauses.
  if app.stage is not :just_finished and is_typed('q') {
    if app.stage is :marching { app.proceed() } else { ui.quit() }
  }
}

// A letter works with Caps Lock on, too.
fn is_typed(letter: Char) -> Bool {
  ui.is_pressed(:char(letter)) or ui.is_pressed(:char(letter.upper_ascii()))
}

fn draw(app: App) {
  parade = app.parade
  standing = app.standing else panic("the book is consulted before anything is drawn")
  if app.stage is :rehearsing {
    ui.canvas(
      height: :fixed(title.rows),
      (edit frame) => title.draw(edit frame, parade.sun, standing),
    )
  } else if app.stage is :marching | :paused {
    ui.canvas(height: :fixed(1), (edit frame) => dashboard.draw_status(edit frame, parade))
    ui.canvas(height: :fixed(1), (edit frame) => dashboard.draw_ribbons(edit frame, parade))
  }

  ui.canvas((edit frame) => {
    if app.stage is :just_finished | :finished {
      finale.draw(edit frame, parade, standing)
    } else {
      street.draw(edit frame, parade)
    }
  })

  ui.canvas(height: :fixed(1), (edit frame) => match app.stage {
    :rehearsing => dashboard.draw_keys(edit frame, parade, "q quit")
    :marching => dashboard.draw_keys(edit frame, parade, "Space pause")
    :paused => dashboard.draw_menu(edit frame, "PAUSED", [
      ("Space", "march on"),
      ("b", "back up ({parade.back_ups_left} left)"),
      ("r", "start over"),
      ("q", "quit"),
    ])
    :just_finished => lettering.clear(edit frame)
    :finished => dashboard.draw_menu(edit frame, "", [("Enter", "march again"), ("q", "quit")])
  })
}
