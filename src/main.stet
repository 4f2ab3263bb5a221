// tiebreak RESULTS RULEBOOK
//
// A full-screen editor for a league's tiebreak rules.
import cli
import io
import screen_io { ScreenIo }
import system
import terminal
import extra/term_ui as ui
import ./app { App }
import ./storage
import ./view

// Edits the tiebreak rules in RULEBOOK, and tries them on the games in RESULTS.
data Options { results: cli.File, rulebook: cli.File }

Options is cli.Cli { results as "RESULTS", rulebook as "RULEBOOK" }

// How long the program has to finish after a signal such as SIGTERM.
const time_to_stop = 5s

// Takes over the terminal, runs the view until it ends, and then puts the terminal back.
fn run_on_screen(edit app: App, file: Path) -> ui.Ending {
  (ending, received) = terminal.full_screen(time_to_stop, screen => with ScreenIo = screen.io() {
    ui.run(edit app, (edit draft, edit provider) => with ui.View = edit provider {
      view.show(edit draft, file)
    })
  })

  // If a signal stopped the program, it exits by that signal once main has returned.
  if received is some(signal) { Signals.exit_with_signal(signal) }
  ending
}

fn load(options: Options) -> App {
  season = storage.load_results(options.results.path())
  App.new(season, storage.load_rulebook(options.rulebook.path(), season.has_divisions()))
}

// However the editor ended, what the commissioner typed can still be copied from the terminal.
fn print_unsaved(app: App) {
  Console.print("These rules weren't saved:")
  for at, sentence in app.rulebook.sentences { Console.print("{at + 1}. {sentence.text}") }
}

fn main() -> u8 {
  options = cli.read<Options>("tiebreak") catch e { return cli.report(e) }
  var app = load(options) catch e {
    return io.report(1, "tiebreak: {system.unquoted_line(e.message)}")
  }

  ending = run_on_screen(edit app, options.rulebook.path()) catch e {
    return io.report(1, "tiebreak: can't use the terminal: {e}")
  }

  if not app.is_saved() { print_unsaved(app) }
  match ending {
    :quit => 0
    :interrupted => 130  // as a shell reports Ctrl-C
  }
}
