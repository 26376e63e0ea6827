// whiteout [--storm N] [--grade N]
//
// Runs the game on the terminal until the player quits.
import cli
import io
import screen_io { ScreenIo }
import terminal
import extra/term_ui as ui
import ./app { App, random_storm }
import ./palette
import ./view
import ./weather { Grade, GradeNumber }

// Drive a snow tractor out to stranded hikers, and home again.
data Options {
  storm: u32?,             // play this storm, and not a random one
  grade: GradeNumber = 1,  // 1 Snowfall, 2 Blizzard or 3 Whiteout
}

Options is cli.Cli { storm as "--storm N", grade as "--grade N" }

// How long the program has to finish after a signal such as SIGTERM.
const time_to_stop = 5s

// Takes over the terminal, runs the view until it ends, and then puts the terminal back.
fn run_on_screen(storm: u32, grade: Grade) -> ui.Ending {
  (ending, received) = terminal.full_screen(time_to_stop, screen => with ScreenIo = screen.io() {
    has_color = ScreenIo.palette() is not :plain | :no_color
    looks = if has_color { palette.with_color } else { palette.without_color }
    var app = App.new(storm, grade, looks)
    ui.run(
      edit app,
      ui.Options { uses_mouse: false },
      (edit draft, edit provider) => with ui.View = edit provider { view.show(edit draft) },
    )
  })

  // If a signal stopped the program, it exits by that signal once main has returned.
  if received is some(signal) { Signals.exit_with_signal(signal) }
  ending
}

fn main() -> u8 {
  options = cli.read<Options>("whiteout") catch e { return cli.report(e) }
  storm = options.storm else random_storm()
  ending = run_on_screen(storm, Grade.numbered(options.grade)) catch e {
    return io.report(1, "whiteout: can't use the terminal: {e}")
  }

  match ending {
    :quit => 0
    :interrupted => 130  // as a shell reports Ctrl-C
  }
}
