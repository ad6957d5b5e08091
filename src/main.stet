// brackets [FILE] [--functions LIST]
//
// Edits a spreadsheet formula on the whole screen, and then prints it as one line.
import cli
import io
import screen_io { ScreenIo }
import terminal
import unix
import extra/term_ui as ui
import extra/tui
import ./editor { Editor }
import ./functions { Functions }
import ./syntax
import ./view

// Edits a nested formula, keeping its brackets and its indentation in agreement.
data Options {
  file: cli.File?,       // a formula to start with; the file is never changed
  functions: cli.File?,  // more functions, with a line such as `MARGIN 2: price cost` for each
}

Options is cli.Cli { file as "FILE", functions as "--functions LIST" }

// How long the program has to finish after a signal such as SIGTERM.
const time_to_stop = 5s

// Returns no text if no file was named.
fn load(file: cli.File?) -> Text {
  path = file?.path() else return ""
  io.read_text(path).trim_prefix("\u{feff}")
}

// Takes over the terminal, runs the view until it ends, and then puts the terminal back.
// `ui.run` takes back a key whose handler panics, and carries on.
fn run_on_screen(
  edit state: Editor,
  show: concurrent fn(edit Editor, edit ui.ViewProvider),
) -> ui.Ending {
  options = ui.Options { uses_mouse: false }  // The mouse is left to select and paste text.
  (ending, received) = terminal.take_over_output(() => {
    terminal.full_screen(time_to_stop, screen => with ScreenIo = screen.io() {
      ui.run(edit state, options, (edit draft, edit provider) => {
        show(edit draft, edit provider)
        if draft.for_clipboard.take() is some(line) { ScreenIo.write(tui.copy_to_clipboard(line)) }
      })
    })
  })

  // If a signal stopped the program, it exits by that signal once main has returned.
  if received is some(signal) { Signals.exit_with_signal(signal) }
  ending
}

// A formula may come from anyone, so a terminal isn't given its control characters to act on.
fn safe_for_terminal(text: Str) -> Text {
  chars = text.char_list()
  var safe = ""
  for at, char in chars {
    is_spacing = char is '\n' | '\t' or (char == '\r' and chars.get(at + 1) == '\n')
    safe.push_char(if char.is_unsafe_to_print() and not is_spacing { '\u{fffd}' } else { char })
  }

  safe
}

// Returns what to print for the text, and warns the user if that isn't the same.
fn printable_on(stream: unix.Stream, text: Str) -> Text {
  shown = if Terminal.is_terminal(stream) { safe_for_terminal(text) } else { copy text }
  if shown != text {
    Log.line("brackets: the formula below isn't exact: \u{fffd} is what a terminal can't show")
  }

  "{shown}\n"
}

// What's printed is the text exactly, unless it's for a terminal and the user has been warned.
spec fn is_faithful(printed: [u8], text: Str, stream: unix.Stream) -> Bool {
  printed == "{text}\n".bytes
    or (Terminal.is_terminal(stream) returned true
      and printed == "{safe_for_terminal(text)}\n".bytes
      and Log.line called)
}

// Leaves the work on standard error, where it can't be mistaken for an export.
fn print_unexported(state: Editor) {
  claim state.formula.cells.is_empty()
    or any Stderr.write(printed) returned _ {
      is_faithful(printed, syntax.text_of(state.formula.plain_cells()), :error)
    }

  if state.formula.cells.is_empty() { return }

  // If this fails, there's nowhere left to say so.
  _ = Stderr.write(printable_on(:error, syntax.text_of(state.formula.plain_cells())))
}

fn export(state: Editor) {
  claim if succeeds { io.write_stdout returned _ }
  claim if succeeds {
    io.printed() is some(printed) and is_faithful(printed, state.one_line(), :output)
  }

  io.write_stdout(printable_on(:output, state.one_line()))
}

// Returns the exit code.
fn edit_and_print(
  take state: Editor,
  show: concurrent fn(edit Editor, edit ui.ViewProvider),
) -> u8 {
  // However the session ends, the formula is exported or else left on standard error.
  claim succeeds
  claim export returned _ or print_unexported called

  // What's printed is the formula as the session left it.
  claim after run_on_screen(edited, _) returned _ {
    (any export(printed) returned _ { printed.formula == edited.formula })
      or any print_unexported(printed) returned _ { printed.formula == edited.formula }
  }

  ending = run_on_screen(edit state, show) catch e {
    print_unexported(state)
    return io.report(1, "brackets: can't use the terminal: {e}")
  }

  if ending is :interrupted {
    print_unexported(state)
    return 130  // as a shell reports Ctrl-C
  }

  export(state) catch e {
    print_unexported(state)
    return io.report(1, "brackets: can't export the formula above: {e}")
  }

  0
}

fn main() -> u8 {
  options = cli.read<Options>("brackets") catch e { return cli.report(e) }
  var known = Functions.built_in()
  known.add_list(load(options.functions)) catch e { return io.report(1, "brackets: {e}") }
  text = load(options.file) catch e { return io.report(1, "brackets: {e}") }

  edit_and_print(Editor(text, known), (edit state, edit provider) => with ui.View = edit provider {
    view.show(edit state)
  })
}
