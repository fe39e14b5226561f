// These tests run the real main on a fake terminal. Time is simulated, so waiting takes no time.
import sockets { FakeSignals }
import system { FakeEnv, FakeLog, FakeStdin, FakeStdout }
import unix { FakeTerminal }

with Env = FakeEnv.new(),
  Log = FakeLog.new(),
  Signals = FakeSignals.new(),
  Stdin = FakeStdin { input: [], stays_open: true },
  Stdout, Console = FakeStdout.new(),
  Terminal = FakeTerminal.new()

test "q twice quits a drill, and the terminal is put back" {
  // If the q were lost, the program would rightly keep running.
  run_as_written()
  Stdin.after(1s, "\r")
  Stdin.after(2s, "qq")
  expect main() == 0 and Terminal.mode is :normal
  expect Stdout.out.contains("GOATS")
}

test "q twice quits from the look ahead" {
  run_as_written()
  Stdin.after(1s, "\rp")
  Stdin.after(2s, "qq")
  expect main() == 0 and Stdout.out.contains("Fewest")
}

test "one q doesn't end a drill or its look ahead, and Ctrl-C does, even at the question" {
  run_as_written()
  Stdin.after(1s, each("\rq", "\rpq"))
  Stdin.after(2s, "\x03")
  expect main() == 130
}

test "Ctrl-Z suspends a drill, but not at the question" {
  run_as_written()
  (keys, suspensions) = each(("\r\x1a", 1), ("\rq\x1a", 0))
  Stdin.after(1s, keys)
  Stdin.after(2s, "qq")
  expect main() == 0
  expect Terminal.set_input_mode.calls.count(call => call.args.mode is :stopped) == suspensions
}

test "Ctrl-C isn't a success" {
  run_as_written()
  Stdin.after(1s, "\x03")
  expect main() == 130
}

test "the terminal is put back after SIGTERM" {
  run_as_written()  // If the signal were lost, the program would rightly keep running.
  Signals.after(1s, :term)
  _ = main()
  expect Terminal.mode is :normal and Signals.exit_signal == :term
}

test "it says so if there's no terminal" {
  Terminal.attached = false
  expect main() == 1 and Log.lines.any(line => line.contains("can't use the terminal"))
}

// Starts a drill and calls it off, which shows where she hid, and returns all that was drawn.
fn drawn_with_seed(seed: Str) -> List<u8> {
  Env.arguments = ["--seed", seed]
  start = Stdout.out.size
  Stdin.after(1s, "\r")
  Stdin.after(2s, "X")
  Stdin.after(3s, "q")
  expect main() == 0
  copy Stdout.out[start..]
}

test "--seed chooses where she hides, and has to be a number" {
  run_as_written()
  first = drawn_with_seed("7")
  expect drawn_with_seed("7") == first and drawn_with_seed("8") != first

  Env.arguments = ["--seed", "zebra"]
  expect main() == 2
}
