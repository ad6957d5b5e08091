// brackets [FILE]
//
// Edits a spreadsheet formula on the whole screen.
import cli
import io
import screen_io { ScreenIo }
import terminal
import extra/term_ui as ui
import ./editor { Editor }
import ./view

// Edits a nested formula, keeping its brackets and its indentation in agreement.
data Options {
  file: cli.File?,  // a formula to start with; the file is never changed
}

Options is cli.Cli { file as "FILE" }

// How long the program has to finish after a signal such as SIGTERM.
const time_to_stop = 5s

fn load_formula(file: cli.File?) -> Text {
  path = file?.path() else return ""
  io.read_text(path).trim_prefix("\u{feff}")
}

// Takes over the terminal, runs the view until it ends, and then puts the terminal back.
fn run_on_screen(edit state: Editor) -> ui.Ending {
  options = ui.Options { uses_mouse: false }  // The mouse is left to select and paste text.
  (ending, received) = terminal.full_screen(time_to_stop, screen => with ScreenIo = screen.io() {
    ui.run(edit state, options, (edit draft, edit provider) => with ui.View = edit provider {
      view.show(edit draft)
    })
  })

  // If a signal stopped the program, it exits by that signal once main has returned.
  if received is some(signal) { Signals.exit_with_signal(signal) }
  ending
}

fn main() -> u8 {
  options = cli.read<Options>("brackets") catch e { return cli.report(e) }
  text = load_formula(options.file) catch e { return io.report(1, "brackets: {e}") }
  var state = Editor(text)
  ending = run_on_screen(edit state) catch e {
    return io.report(1, "brackets: can't use the terminal: {e}")
  }

  match ending {
    :quit => 0
    :interrupted => 130  // as a shell reports Ctrl-C
  }
}
