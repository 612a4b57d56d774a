// Checks the title's warning on a real disk, where the limits in package.stet let the game reach
// the book, but not the folder that it's in.
import exec
import file_details
import io
import ./game { Game, program }

const missing = "Records can't be kept: the book's folder is missing"

fn check_title(command: exec.Command, words: Str) {
  var game = Game.start(command)
  game.wait_for(words)
  game.quit()
}

fn main() {
  io.make_folders("folder")
  file_details.make_symlink("folder/book", "link")
  file_details.make_symlink("nowhere/book", "broken_link")

  check_title("{program()}", missing)
  check_title("{program()} --records nowhere/book", missing)
  check_title("{program()} --records book/", missing)
  check_title("{program()} --records broken_link", missing)
  check_title("{program()} --records book", "No morning records yet")
  check_title("{program()} --records folder/book", "No morning records yet")
  check_title("{program()} --records link", "No morning records yet")
  if io.list_names(".") != ["broken_link", "folder", "link"] { panic("it made a file or a folder") }
}
