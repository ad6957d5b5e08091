// These tests run the real main on a fake terminal.
import sockets { FakeSignals }
import system { FakeDisk, FakeEnv, FakeLog, FakeStdin, FakeStdout }
import unix { FakeTerminal }

with Env = FakeEnv { vars: Map(), arguments: ["formula.txt"] },
  Fs, Disk = FakeDisk.new(),
  Log = FakeLog.new(),
  Signals = FakeSignals.new(),
  Stdin = FakeStdin { input: [], stays_open: true },
  Stdout, Console = FakeStdout.new(),
  Terminal = FakeTerminal.new()

const ctrl_q = "\x11"

fn given_formula(text: Str) {
  run_as_written()  // If a key were lost, the program would rightly keep running.
  Fs.files["formula.txt"] = copy text.bytes
}

test "the formula is shown, Ctrl-Q quits, and the terminal is put back" {
  given_formula("=Margin")
  Stdin.after(1s, ctrl_q)
  expect main() == 0 and Terminal.mode is :normal
  expect Stdout.out.contains("Margin")
}

test "Ctrl-C isn't a success" {
  given_formula("=1")
  Stdin.after(1s, "\x03")
  expect main() == 130
}

test "the terminal is put back after SIGTERM" {
  given_formula("=1")
  Signals.after(1s, :term)
  _ = main()
  expect Terminal.mode is :normal and Signals.exit_signal == :term
}

test "it says so if the file is missing" {
  expect main() == 1 and Log.lines.any(line => line.contains("formula.txt"))
}

test "it says so if there's no terminal" {
  given_formula("=1")
  Terminal.attached = false
  expect main() == 1 and Log.lines.any(line => line.contains("can't use the terminal"))
}
