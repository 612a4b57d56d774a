// Types into the built program, and checks what it draws.
//
// Keep this to starting, a key or two and quitting. Test whole screens with a ui.Session.
import ./game { Game, program }

fn main() {
  var game = Game.start("{program()}")
  game.press("\r")
  game.wait_for("Station Row")
  game.press("q")
  game.wait_for("PAUSED")
  game.quit()
}
