// These tests run the real main on a fake terminal. Time is simulated, so waiting takes no time.
import sockets { FakeSignals }
import system { FakeDisk, FakeEnv, FakeLog, FakeStdin, FakeStdout }
import unix { FakeTerminal }

fn env_with_state() -> FakeEnv {
  var env = FakeEnv.new()
  env.vars["XDG_STATE_HOME"] = "state"
  env
}

with Env = env_with_state(),
  Fs, Disk, FileInfo, FileControl = FakeDisk.new(),
  Log = FakeLog.new(),
  Signals = FakeSignals.new(),
  Stdin = FakeStdin { input: [], stays_open: true },
  Stdout, Console = FakeStdout.new(),
  Terminal = FakeTerminal.new()

test "q and y quit, and the terminal is put back" {
  // If the q were lost, the program would rightly keep running.
  run_as_written()
  Stdin.after(1s, "\r ")
  Stdin.after(2s, "qy")
  expect main() == 0 and Terminal.mode is :normal
  expect Stdout.out.contains("The Drizzle Machine")
}

test "Ctrl-C isn't a success" {
  run_as_written()
  Stdin.after(1s, "\x03")
  expect main() == 130
}

test "the terminal is put back after SIGTERM" {
  run_as_written()  // If the signal were lost, the program would rightly keep running.
  Signals.after(1s, :term)
  _ = main()
  expect Terminal.mode is :normal and Signals.exit_signal == :term
}

test "it says so if there's no terminal" {
  Terminal.attached = false
  expect main() == 1 and Log.lines.any(line => line.contains("can't use the terminal"))
}

test "--garden chooses the garden" {
  run_as_written()
  Env.arguments = ["--garden", "31415"]
  Stdin.after(1s, "qy")
  expect main() == 0 and Stdout.out.contains("garden 31415")
}

test "a garden that isn't a number is refused" {
  run_as_written()
  Env.arguments = ["--garden", "kew"]
  expect main() == 2
}

test "keys that were typed on a small terminal don't act once it's large enough" {
  run_as_written()
  Terminal.columns = 79
  Stdin.after(1s, "\rn")
  Terminal.after(2s, 80, 24)
  Signals.after(2s, :winch)
  Stdin.after(3s, "qy")
  expect main() == 0 and Stdout.out.contains("The plot is yours")
  expect not Stdout.out.contains("Spring 1") and not Stdout.out.contains("Notebook")
}

test "Ctrl-C works on a small terminal" {
  run_as_written()
  Terminal.rows = 23
  Stdin.after(1s, "\x03")
  expect main() == 130
}

test "a key that gets ahead of a resize's signal goes by the new size" {
  run_as_written()
  (before, after) = each((80, 79), (79, 80))
  Terminal.columns = before
  Terminal.after(1s, after, 24)
  Stdin.after(2s, "\r")
  Terminal.after(3s, 80, 24)
  Signals.after(3s, :winch)
  Stdin.after(4s, "qy")
  expect main() == 0 and Stdout.out.contains("Spring 1") == (after == 80)
}

test "Ctrl-Z is dropped on a small terminal" {
  run_as_written()
  Terminal.rows = each(23, 24)
  Stdin.after(1s, "\x1a")
  Stdin.after(2s, "qy")
  expect main() == 0

  // After a suspension, the program enters the alternate screen again.
  expect Stdout.out.utf8_lossy().count("\x1b[?1049h") == if Terminal.rows == 24 { 2 } else { 1 }
}
