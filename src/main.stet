// two-sticks [FILE]
//
// A silent rhythm game for two sticks and a steel pan.
import cli
import io
import screen_io { ScreenIo }
import system
import terminal
import extra/term_ui as ui
import ./app { App }
import ./piece { Piece }
import ./view

// Plays scrolling tunes on a steel pan.
data Options {
  file: cli.File?,  // a list of notes, such as "C E G C5:2", to add to the menu
}

Options is cli.Cli { file as "FILE" }

// How long the program has to finish after a signal such as SIGTERM.
const time_to_stop = 5s

// Takes over the terminal, runs the view until it ends, and then puts the terminal back.
fn run_on_screen(edit app: App) -> ui.Ending {
  (ending, received) = terminal.full_screen(time_to_stop, screen => with ScreenIo = screen.io() {
    // Keys come thick and fast, so an Esc with a letter behind it mustn't be read as Alt.
    options = ui.Options { uses_mouse: false, uses_alt: false }
    ui.run(edit app, options, (edit draft, edit provider) => with ui.View = edit provider {
      view.show(edit draft)
    })
  })

  // If a signal stopped the program, it exits by that signal once main has returned.
  if received is some(signal) { Signals.exit_with_signal(signal) }
  ending
}

fn load(file: cli.File) -> Piece {
  notes = io.read_text(file.path())
  (before, after) = file.text().cut_last('/')

  // Some editors begin a file with a byte-order mark.
  Piece.new(after else before, notes.trim_prefix("\u{feff}"))
}

fn main() -> u8 {
  options = cli.read<Options>("two-sticks") catch e { return cli.report(e) }
  var app = App.new()
  if options.file is some(file) {
    supplied = load(file) catch e {
      return match e {
        io.Error(reason) => io.report(1, "two-sticks: {reason}")
        piece.Unplayable(why) =>
          io.report(1, "two-sticks: {file}: {system.unquoted_line(why.message)}")
      }
    }

    app.add(supplied)
  }

  ending = run_on_screen(edit app) catch e {
    return io.report(1, "two-sticks: can't use the terminal: {e}")
  }

  match ending {
    :quit => 0
    :interrupted => 130  // as a shell reports Ctrl-C
  }
}
