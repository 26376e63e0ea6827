// Until the ending, nothing tells a lost driver where the tractor really is.
import random
import extra/tui { Frame }
import ./chart { Chart }
import ./compass { Heading }
import ./controls { Controls }
import ./drivers { hold }
import ./geometry { Vector, meter }
import ./mountain { Mountain }
import ./palette
import ./pictures { Glyph, glyphs, view_columns, view_rows }
import ./players { Player }
import ./rescue { Rescue, rescue_on }
import ./route_map
import ./weather { Grade }
import ./wind { Wind }

// Drives for `ticks` in high gear, with `delay` of a parked minute before it and the rest after.
// The delay changes which gusts push the tractor, but by the end the weather is the same, and the
// tracks are gone.
fn after_late_start(heading: Heading, ticks: Int, delay: Int, grade: Grade) -> Player {
  var player = Player.new(1, grade)

  // Even with no delay it's parked for a tick, so that each imagined route includes the start.
  player.press("d".repeat(Int(heading)))
  player.fast_forward_to(1 + delay)
  player.press("ww")
  player.fast_forward_to(1 + delay + ticks)
  player.press("ss")
  player.fast_forward_to(751 + ticks)
  player
}

// Every cell and its style. The ripples are left out, since they're the real ground going by.
fn Player.all_but_ripples(edit self) -> List<Glyph> {
  glyphs(@frame())
    .map(glyph => if glyph.char == '~' { Glyph { ..glyph, char: ' ' } } else { glyph })
}

// Drives for a minute with every building out of sight, and then plants a flag and looks at it.
fn blind_drive(wind_seed: Int) -> Rescue {
  far_away = Chart { shelters: [Vector { north: -500 * meter }; 4] }
  var game = rescue_on(Mountain.new(far_away, :snowfall, Wind.new(random.new(wind_seed))))
  hold(edit game, Controls { heading: :n, gear: :high }, 300)
  hold(edit game, Controls { heading: :ene, gear: :low }, 300)
  game.plant_flag()
  hold(edit game, Controls {}, 10)
  game
}

fn chart_text(game: Rescue) -> Text {
  var frame = Frame.new((view_columns, view_rows))
  route_map.draw_belief(edit frame, game, palette.with_color)
  frame.text()
}

test "until the ending, no screen depends on where a lost tractor really is" {
  // These courses pass no building in this storm.
  (heading, ticks) = each((Heading.n, 80), (Heading.nne, 150), (Heading.ne, 400))
  grade = each(Grade.all)
  var one = after_late_start(heading, ticks, 0, grade)
  var other = after_late_start(heading, ticks, 600, grade)
  gap = one.state.game.mountain.tractor.minus(other.state.game.mountain.tractor)
  expect gap.length() > 10 * meter

  // They plant a flag, drive out of its lamp's sight, read the chart, think of giving up and drive
  // on.
  for keys in ["", "f", "ww", "f", "", "", "", "", "", "", "m", "q", "m", "d"] {
    one.press(keys)
    other.press(keys)
    expect one.all_but_ripples() == other.all_but_ripples()
    one.wait(15)
    other.wait(15)
  }
}

test "another wind changes where I am, but not my estimate or my chart" {
  one = blind_drive(0)
  other = blind_drive(each(1..10))
  expect one.mountain.tractor != other.mountain.tractor
  expect one.navigator == other.navigator and chart_text(one) == chart_text(other)
}
