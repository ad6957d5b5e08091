// These tests run the real main on a fake terminal.
import sim
import sockets { FakeSignals }
import system { FakeDisk, FakeEnv, FakeLog, FakeStdin, FakeStdout }
import unix { FakeTerminal }
import ./keyboard { ctrl_b, ctrl_c, ctrl_e, ctrl_q, ctrl_x, ctrl_z, down, pasted, tab }

shared type FakeStderr { out: List<u8> = [] }

FakeStderr is Stderr {
  fn write(edit self, bytes: [u8]) -> Stderr.write {
    @out.extend(bytes)
    :done
  }
}

with Env = FakeEnv { vars: Map(), arguments: ["formula.txt"] },
  Fs, Disk = FakeDisk.new(),
  Log = FakeLog.new(),
  Signals = FakeSignals.new(),
  Stderr = FakeStderr {},
  Stdin = FakeStdin { input: [], stays_open: true },
  Stdout, Console = FakeStdout.new(),
  Terminal = FakeTerminal.new()

fn given_formula(text: Str) {
  run_as_written()  // If a key were lost, the program would rightly keep running.
  Fs.files["formula.txt"] = copy text.bytes
}

test "the formula is shown, Ctrl-Q quits, and the terminal is put back" {
  given_formula("=Margin")
  Stdin.after(1s, ctrl_q)
  expect main() == 0 and Terminal.mode is :normal
  expect Stdout.out.contains("Margin")
}

test "quitting prints the edited formula as one line, and leaves the file alone" {
  text = "\u{feff}=IF(AND(a), b,\r\n  1, 2)\r\n"
  given_formula(text)
  Stdin.after(1s, "{down}{down}{tab}{ctrl_q}")
  expect main() == 0 and Stdout.out.ends_with("=IF(AND(a,b),1,2)\n")
  expect Fs.files["formula.txt"] == text
}

test "Ctrl-E sends the line to the clipboard, once" {
  given_formula("=F(a, b)")
  Stdin.after(1s, ctrl_e)
  Stdin.after(2s, ctrl_q)
  expect main() == 0
  expect (Stdout.out.utf8() else "").count(tui.copy_to_clipboard("=F(a,b)")) == 1
}

test "a control character is exported to a pipe, but not to a terminal" {
  given_formula("\"\x07\"")
  Terminal.has_piped_output = each(true, false)
  Stdin.after(1s, ctrl_q)
  expect main() == 0
  expect Stdout.out.ends_with(
    if Terminal.has_piped_output { "\"\x07\"\n" } else { "\"\u{fffd}\"\n" }
  )
}

// Analysts strip this invisible mark, which sets the direction of text, out of imported data.
const with_direction_mark = "=A1=\"\u{200e}\""

test "it says so if a terminal is shown something other than the formula" {
  given_formula(with_direction_mark)
  Stdin.after(1s, each(ctrl_q, ctrl_c))
  _ = main()
  expect Log.lines.any(line => line.contains("isn't exact"))
}

test "tabs and line endings are printed to a terminal as they are, with no warning" {
  given_formula("\"a\tb\r\nc\"")
  Stdin.after(1s, each(ctrl_q, ctrl_c))
  printed = if main() == 0 { Stdout.out } else { Stderr.out }
  expect printed.ends_with("\"a\tb\r\nc\"\n") and Log.lines.is_empty()
}

test "work that's left on a terminal can't act on it" {
  given_formula("\"\x1b[8m\r\"")
  Stdin.after(1s, ctrl_c)
  expect main() == 130 and Stderr.out == "\"\u{fffd}[8m\u{fffd}\"\n"
}

test "work that's left on standard error is exact, if that isn't a terminal" {
  given_formula(with_direction_mark)
  Terminal.attached = false
  expect main() == 1 and Stderr.out == "{with_direction_mark}\n"
}

test "work that's left on standard error has plain spaces outside its quotes, once they're finished" {
  given_formula("")
  (typed, printed) = each(("a\u{a0}&\"\u{a0}\"", "a &\"\u{a0}\"\n"), ("a\u{a0}b\"", "a\u{a0}b\"\n"))
  Stdin.after(1s, "{typed}{ctrl_c}")
  expect main() == 130 and Stderr.out == printed
}

test "an unfinished quote isn't exported, and Ctrl-C leaves the work on standard error" {
  given_formula("=F(a,b)")
  Stdin.after(1s, "\"{ctrl_q}")
  Stdin.after(2s, ctrl_c)
  expect main() == 130 and Stdout.out.contains("exporting.")
  expect Stderr.out == "\"=F(\n  a,\n  b)\n"
}

test "after a signal, the terminal is put back and the work is on standard error" {
  given_formula("=1")
  signal: unix.SignalKind = each(:term, :hup, :int, :quit)
  Signals.after(1s, signal)
  _ = main()
  expect Terminal.mode is :normal and Signals.exit_signal == signal
  expect Stderr.out == "=1\n"
}

test "the work is on standard error if the keyboard goes away" {
  given_formula("=1")
  Stdin.stays_open = false
  Stdin.after(1s, "+2")
  expect main() == 130 and Stderr.out == "+2=1\n"
}

test "the work is on standard error if the export can't be written" {
  given_formula("=1")
  Stdin.after(1s, "+2{ctrl_q}")
  Terminal.has_piped_output = true
  Stdout.lost = true
  expect main() == 1 and Stderr.out == "+2=1\n"
}

test "a key that's typed ahead of the export changes nothing" {
  given_formula("=1")
  Stdin.after(1s, ctrl_q + each("\"", ctrl_x))
  expect main() == 0 and Stdout.out.ends_with("=1\n")
}

// The real view, with a bug: Ctrl-B wipes the formula and its history, and then panics.
fn show_with_bug(edit state: Editor, edit provider: ui.ViewProvider) {
  with ui.View = edit provider {
    ui.intercept_keys(event => {
      if event is not :key(:char('b'), :ctrl) { return false }
      state = Editor("")
      panic("a bug in a key's handler")
    })

    view.show(edit state)
  }
}

test "a panic costs only its own key: the work is kept, and can be undone, edited and exported" {
  run_as_written()
  sim.allow_panics(2)
  Stdin.after(1s, "=F(a+b{ctrl_b}{ctrl_z}c{ctrl_b}{ctrl_q}")
  expect edit_and_print(
    Editor(""),
    (edit state, edit provider) => show_with_bug(edit state, edit provider),
  ) == 0
  expect Stdout.out.ends_with("=F(a+c)\n")
}

test "it says so if the file is missing" {
  expect main() == 1 and Log.lines.any(line => line.contains("formula.txt"))
}

test "it says so if there's no terminal" {
  given_formula("=1")
  Terminal.attached = false
  expect main() == 1 and Log.lines.any(line => line.contains("can't use the terminal"))
  expect Stderr.out == "=1\n"
}

test "a mistake in the list of functions is reported with its line" {
  Env.arguments = ["--functions", "ours.txt"]
  mistake = each("MARKUP some", "MARGIN 2-3: price cost")
  Fs.files["ours.txt"] = copy "MARGIN 2\n{mistake}\n".bytes
  expect main() == 1 and Log.lines.any(line => line.contains("line 2 of the list of functions"))
}

test "a list of functions may begin with a byte order mark" {
  run_as_written()
  Env.arguments = ["--functions", "ours.txt"]
  Fs.files["ours.txt"] = copy "\u{feff}MARGIN 2: price cost\n".bytes
  Stdin.after(1s, pasted("=MARGIN(A1,B1)"))
  Stdin.after(2s, ctrl_q)
  expect main() == 0 and Stdout.out.ends_with("=MARGIN(A1,B1)\n")

  places = ["A1", "price", "B1", "cost"].filter_map(word => Stdout.out.find_bytes(word))
  expect places.size == 4 and places.is_sorted()
}

test "it says so if the list of functions is missing, and prints nothing" {
  Env.arguments = ["--functions", "ours.txt"]
  expect main() == 1 and Log.lines.any(line => line.contains("ours.txt"))
  expect Stdout.out.is_empty()
}
