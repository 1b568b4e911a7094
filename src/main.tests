// These tests run the real main on a fake terminal. Time is simulated, so waiting takes no time.
import sockets { FakeSignals }
import system { FakeEnv, FakeLog, FakeStdin, FakeStdout }
import unix { FakeTerminal }

with Env = FakeEnv.new(),
  Log = FakeLog.new(),
  Signals = FakeSignals.new(),
  Stdin = FakeStdin { input: [], stays_open: true },
  Stdout, Console = FakeStdout.new(),
  Terminal = FakeTerminal.new()

test "q quits, and the terminal is put back" {
  // If the q were lost, the program would rightly keep running.
  run_as_written()
  Stdin.after(1s, "\r\rw")
  Stdin.after(2s, "qy")
  expect main() == 0 and Terminal.mode is :normal
  expect Stdout.out.contains("10:00")
}

test "Ctrl-C isn't a success" {
  run_as_written()
  Stdin.after(1s, "\x03")
  expect main() == 130
}

test "the terminal is put back after SIGTERM" {
  run_as_written()  // If the signal were lost, the program would rightly keep running.
  Signals.after(1s, :term)
  _ = main()
  expect Terminal.mode is :normal and Signals.exit_signal == :term
}

test "with no terminal, the program says so and fails" {
  Terminal.attached = false
  expect main() == 1 and Log.lines.any(line => line.contains("can't use the terminal"))
}

test "--day and --seed choose the game" {
  run_as_written()
  Env.arguments = ["--day", "friday", "--seed", "7"]
  Stdin.after(1s, "\r?")
  Stdin.after(2s, "qy")
  expect main() == 0
  expect Stdout.out.contains("Friday") and Stdout.out.contains("seed is 7.")
}

// Reads the morning's note and the help, takes a few steps and quits. Returns all that was drawn.
fn play_briefly() -> Text {
  Stdout.out = []
  for i, keys in ["\r", "\r", "www", "q", "y"] { Stdin.after(1s * (i + 1), keys) }
  expect main() == 0
  Stdout.out.utf8_lossy()
}

test "with no options, the box for quitting gives the help's seed, which brings the game back" {
  run_as_written()
  first = play_briefly()
  (_, some(rest)) = first.cut_text("seed is ") else panic("the help gives the seed")
  seed = rest.cut('.').0
  expect first.contains("--day monday --seed {seed}")

  Env.arguments = ["--day", "monday", "--seed", seed]
  expect play_briefly() == first
}

test "in a terminal that's too small, q quits at once" {
  run_as_written()
  Terminal.columns = 79
  Stdin.after(1s, "q")
  expect main() == 0 and Stdout.out.contains("80 by 24")
}

test "a day that isn't in the week is refused, with a list of those that are" {
  Env.arguments = ["--day", "saturday"]
  expect main() == 2 and Stdout.out.is_empty()
  expect Log.lines.join("\n").contains("monday, tuesday, wednesday, thursday, friday")
}

test "a seed that's too large is refused, with the range" {
  Env.arguments = ["--seed", "4294967296"]
  expect main() == 2 and Stdout.out.is_empty()
  expect Log.lines.join("\n").contains("--seed must be from 0 to 4294967295")
}
