// These tests run the real main on a fake terminal. Time is simulated, so waiting takes no time.
import sockets { FakeSignals }
import system { FakeEnv, FakeLog, FakeStdin, FakeStdout }
import unix { FakeTerminal }
import extra/tui { Frame, Pane }
import ./pictures { Glyph, glyphs, legend_sample, view_columns }

with Env = FakeEnv.new(),
  Log = FakeLog.new(),
  Signals = FakeSignals.new(),
  Stdin = FakeStdin { input: [], stays_open: true },
  Stdout, Console = FakeStdout.new(),
  Terminal = FakeTerminal.new()

// Sets out in storm 7, types each of `keys` at its second, and returns what the terminal shows at
// the second `until`.
fn screen_after(grade: Int, keys: [(Int, Str)], until: Int) -> Frame {
  Env.arguments = ["--storm", "7", "--grade", "{grade}"]
  Env.vars["TERM"] = "xterm-256color"
  Stdout.out = []
  Stdin.after(1s, "\r")
  for (second, typed) in keys {
    if second <= until { Stdin.after(1010ms + 1s * second, typed) }
  }

  Stdin.after(1050ms + 1s * until, "\x03")
  expect main() == 130

  // The game's screen is gone once the terminal has been put back.
  var terminal = Pane.new(80, 24, 0)
  _ = terminal.push(Stdout.out.cut_bytes("\x1b[?1049l").0)
  terminal.frame(0)
}

// The flags of this shape, from north to south, on a drive that plants a sure one and a blind one.
fn flags_at(second: Int, shape: Char) -> List<Glyph> {
  screen = screen_after(1, [(0, " w"), (30, " "), (48, "m")], second)
  glyphs(screen).filter(it => it.char == shape)
}

// ## Starting and stopping

test "q quits, and the terminal is put back" {
  // If the q were lost, the program would rightly keep running.
  run_as_written()
  Stdin.after(1s, "\rw")
  Stdin.after(2s, "qqyq")
  expect main() == 0 and Terminal.mode is :normal
  expect Stdout.out.contains("steer")
}

test "Ctrl-C isn't a success" {
  run_as_written()
  Stdin.after(1s, each("\x03", "\r \x03"))
  expect main() == 130
}

test "the terminal is put back after SIGTERM" {
  run_as_written()  // If the signal were lost, the program would rightly keep running.
  Signals.after(1s, :term)
  _ = main()
  expect Terminal.mode is :normal and Signals.exit_signal == :term
}

test "it says so if there's no terminal" {
  Terminal.attached = false
  expect main() == 1 and Log.lines.any(line => line.contains("can't use the terminal"))
}

// ## Options

test "--storm chooses the storm" {
  run_as_written()
  Env.arguments = ["--storm", "4294967295"]
  Stdin.after(1s, "q")
  expect main() == 0 and Stdout.out.contains("4294967295")
}

test "a storm that's out of range is refused" {
  run_as_written()
  Env.arguments = ["--storm", each("-1", "4294967296", "snowy")]
  expect main() == 2
}

test "--grade presets the grade, which is otherwise 1" {
  run_as_written()
  (arguments, chosen) = each(
    ("--storm 7", "grade 1 Snowfall"),
    ("--grade 1", "grade 1 Snowfall"),
    ("--storm 7 --grade 2", "grade 2 Blizzard"),
    ("--grade 3", "grade 3 Whiteout"),
  )

  Env.arguments = arguments.words().map(word => "{word}")
  Stdin.after(1s, "q")
  expect main() == 0 and Stdout.out.contains(chosen)
}

test "any other grade is refused" {
  run_as_written()
  Env.arguments = ["--grade", each("0", "4", "x", "-1", "", "blizzard")]
  expect main() == 2 and Log.lines.any(line => line.contains("--grade"))
}

// ## NO_COLOR

test "the marks on the edge show without color" {
  run_as_written()
  Env.arguments = ["--storm", "7"]
  Env.vars["NO_COLOR"] = "1"
  Stdin.after(1s, "\rww")
  Stdin.after(56s, "qqyq")
  expect main() == 0 and not Stdout.out.contains("38;5;")
  expect ["▲", "▼", "◄", "►"].all(mark => Stdout.out.contains(mark))
}

test "without color, the routes have three looks, as in the legend, and keep all their dots" {
  run_as_written()
  keys: List<(Int, Str)> = [(0, "ww"), (36, "qqy")]
  colored = screen_after(3, keys, 43)
  Env.vars["NO_COLOR"] = "1"
  plain = screen_after(3, keys, 43)
  expect plain.text() == colored.text()

  meanings = ["route you traveled", "route you imagined", "both together"]
  expect Set.of(meanings.map(meaning => legend_sample(plain, meaning).look())).size == 3
  for meaning in meanings {
    (color, look) =
      (legend_sample(colored, meaning).style.color, legend_sample(plain, meaning).look())
    cells =
      glyphs(colored).filter(it => it.is_braille() and it.style.color == color).map(it => it.cell)
    expect cells.any(cell => cell.column < view_columns)
    expect glyphs(plain).all(it => not cells.has(it.cell) or it.look() == look)
  }
}

test "without color, a blind flag differs from a sure one in the circle, as a lamp and remembered" {
  run_as_written()
  Env.vars["NO_COLOR"] = "1"
  (second, shape) = each((3, '⚑'), (10, '✦'), (17, '⚐'))
  expect flags_at(second + 30, shape)[0].look() != flags_at(second, shape)[0].look()
}

test "without color, a blind flag differs from a sure one on the chart" {
  run_as_written()
  Env.vars["NO_COLOR"] = "1"
  [blind, sure] = flags_at(48, '⚐')[..] else panic("there are two flags")
  expect blind.look() != sure.look()
}
