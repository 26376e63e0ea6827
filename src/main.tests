// These tests run the real main on a fake terminal. Time is simulated, so waiting takes no time.
import sockets { FakeSignals }
import system { FakeEnv, FakeLog, FakeStdin, FakeStdout }
import unix { FakeTerminal }

with Env = FakeEnv.new(),
  Log = FakeLog.new(),
  Signals = FakeSignals.new(),
  Stdin = FakeStdin { input: [], stays_open: true },
  Stdout, Console = FakeStdout.new(),
  Terminal = FakeTerminal.new()

test "q quits, and the terminal is put back" {
  // If the q were lost, the program would rightly keep running.
  run_as_written()
  Stdin.after(1s, "\rw")
  Stdin.after(2s, "qqyq")
  expect main() == 0 and Terminal.mode is :normal
  expect Stdout.out.contains("steer")
}

test "the marks on the edge show without color" {
  run_as_written()
  Env.arguments = ["--storm", "7"]
  Env.vars["NO_COLOR"] = "1"
  Stdin.after(1s, "\rww")
  Stdin.after(56s, "qqyq")
  expect main() == 0 and not Stdout.out.contains("38;5;")
  expect ["▲", "▼", "◄", "►"].all(mark => Stdout.out.contains(mark))
}

test "Ctrl-C isn't a success" {
  run_as_written()
  Stdin.after(1s, each("\x03", "\r \x03"))
  expect main() == 130
}

test "the terminal is put back after SIGTERM" {
  run_as_written()  // If the signal were lost, the program would rightly keep running.
  Signals.after(1s, :term)
  _ = main()
  expect Terminal.mode is :normal and Signals.exit_signal == :term
}

test "it says so if there's no terminal" {
  Terminal.attached = false
  expect main() == 1 and Log.lines.any(line => line.contains("can't use the terminal"))
}

test "--storm chooses the storm" {
  run_as_written()
  Env.arguments = ["--storm", "4294967295"]
  Stdin.after(1s, "q")
  expect main() == 0 and Stdout.out.contains("4294967295")
}

test "a storm that's out of range is refused" {
  run_as_written()
  Env.arguments = ["--storm", each("-1", "4294967296", "snowy")]
  expect main() == 2
}

test "--grade presets the grade, which is otherwise 1" {
  run_as_written()
  (arguments, chosen) = each(
    ("--storm 7", "grade 1 Snowfall"),
    ("--grade 1", "grade 1 Snowfall"),
    ("--storm 7 --grade 2", "grade 2 Blizzard"),
    ("--grade 3", "grade 3 Whiteout"),
  )

  Env.arguments = arguments.words().map(word => "{word}")
  Stdin.after(1s, "q")
  expect main() == 0 and Stdout.out.contains(chosen)
}

test "any other grade is refused" {
  run_as_written()
  Env.arguments = ["--grade", each("0", "4", "x", "-1", "", "blizzard")]
  expect main() == 2 and Log.lines.any(line => line.contains("--grade"))
}
