// sequins [--records FILE]
//
// Runs the game on the terminal until the player quits.
import cli
import io
import screen_io { ScreenIo }
import settings
import terminal
import extra/term_ui as ui
import ./app { App }
import ./backlog { Backlog, Counter, CountingScreen }
import ./input_filter { FilteredScreen, InputFilter, Sieve }
import ./records
import ./view

// Nothing else writes a file, so what's proved of a save there covers the whole game.
claim never uses files except [files.read, records.enter]
claim never uses records.enter except [App.consult_book]

// Sequins Down the Avenue: sweep sunlight across a parade's crowd, and spare the band.
data Options {
  records: cli.File?,  // keep the record book in FILE, and not in ~/.sequins-records
}

Options is cli.Cli { records as "--records FILE" }

// Returns none if no file was named and there's no home folder to be had.
fn book_file(options: Options) -> Path? {
  if options.records is some(file) { return file.path() }
  settings.path("HOME/.sequins-records") catch _ { none }
}

fn run_view(edit app: App, book: Path?) -> ui.Ending {
  // Input goes through the filter first, so the backlog counts just what term_ui gets.
  with InputFilter = Sieve.new(), ScreenIo = FilteredScreen {} {
    with Backlog = Counter.new(), ScreenIo = CountingScreen {} {
      ui.run(
        edit app,
        ui.Options { uses_mouse: false },
        (edit draft, edit provider) => with ui.View = edit provider { view.show(edit draft, book) },
      )
    }
  }
}

// How long the program has to finish after a signal such as SIGTERM.
const time_to_stop = 5s

// Takes over the terminal, runs the view until it ends, and then puts the terminal back.
fn run_on_screen(edit app: App, book: Path?) -> ui.Ending {
  (ending, received) = terminal.full_screen(time_to_stop, screen => with ScreenIo = screen.io() {
    run_view(edit app, book)
  })

  // If a signal stopped the program, it exits by that signal once main has returned.
  if received is some(signal) { Signals.exit_with_signal(signal) }
  ending
}

fn main() -> u8 {
  options = cli.read<Options>("sequins") catch e { return cli.report(e) }
  var app = App.new(:morning)
  ending = run_on_screen(edit app, book_file(options)) catch e {
    return io.report(1, "sequins: can't use the terminal: {e}")
  }

  match ending {
    :quit => 0
    :interrupted => 130  // as a shell reports Ctrl-C
  }
}
