// The last screen. It draws the route that was traveled, and then lays the imagined one over it.
import extra/term_ui as ui
import extra/tui { Run, Style }
import ./chart { trailhead }
import ./controls { ticks_per_second }
import ./geometry { Ring, Vector }
import ./hikers
import ./palette { Looks, on_paper }
import ./panel { gauge }
import ./rescue { Ending, Rescue, Waypoint }
import ./route_map
import ./wording

// How long it takes to draw one route.
const drawing_ticks = 3 * ticks_per_second

pub type Debrief { ending: Ending, ticks: Size = 0, pub is_overlay_lifted: Bool = false }

pub fn Debrief.new(ending: Ending) -> Debrief { Debrief { ending } }

pub fn Debrief.is_drawing(self) -> Bool { @ticks < 2 * drawing_ticks }

pub fn Debrief.tick(edit self) { @ticks += 1 }

pub fn Debrief.show(self, game: Rescue, storm: u32, looks: Looks) {
  actual_ticks = game.route.size * min(@ticks, drawing_ticks) / drawing_ticks
  overlay_progress = if @is_overlay_lifted {
    0
  } else {
    (@ticks - drawing_ticks).clamp(0, drawing_ticks)
  }

  imagined_ticks = game.route.size * overlay_progress / drawing_ticks
  ui.row(height: :fill, () => {
    ui.canvas((edit frame) => {
      route_map.draw_comparison(edit frame, game, actual_ticks, imagined_ticks, looks)
    })

    ui.column(width: :fixed(panel.width), padding: (1, 1), () => {
      ui.text(verdict(@ending), style: Style { bold: true })
      ui.separator()
      show_results(game, storm)
      ui.separator()
      show_legend(looks)
    })
  })
}

table verdict(ending: Ending) -> Str {
  :all_home  => "Everyone is home."
  :nightfall => "Night has fallen."
  :gave_up   => "You called it off."
}

fn show_results(game: Rescue, storm: u32) {
  gauge("Storm", "{storm}")
  gauge("Grade", game.mountain.grade.label())
  gauge("Rescued", "{game.hikers.home} of {hikers.total}")
  gauge("Time", wording.clock(game.route.size))
  gauge("Traveled", wording.distance(length_traveled(trailhead, game.route)))
  gauge("Strayed", "up to {wording.limit(worst_error(game.route))}")
  gauge("Flags", "{game.mountain.flags.planted.size} planted")
}

// There are thousands of steps, so only their sum is rounded.
fn length_traveled(start: Vector, route: [Waypoint]) -> Int {
  var length = 0.0, place = start
  for point in route {
    length += point.actual.minus(place).exact_length()
    place = point.actual
  }

  length.floor().to_int() else panic("a route has a finite length")
}

// Rounded up, since it's shown as a limit.
fn worst_error(route: [Waypoint]) -> Int {
  worst =
    route.map(point => point.actual.minus(point.imagined.center).exact_length()).max() else 0.0
  worst.ceil().to_int() else panic("a gap has a finite length")
}

fn show_legend(looks: Looks) {
  legend("⠤⠒⠒", looks.traveled_route, "route you traveled")
  legend("⠤⠒⠒", looks.imagined_route, "route you imagined")
  legend("⠤⠒⠒", looks.both_routes, "both together")
  legend(" T ", on_paper(palette.actual), "where you were")
  legend(" ? ", on_paper(palette.imagined), "where you thought")
  legend("⚑ x", on_paper(palette.red), "flag, buried flag")
  ui.text("\nThe imagined route breaks where a landmark set you right.", style: Style { dim: true })
}

fn legend(sample: Str, style: Style, meaning: Str) {
  runs: List<Run> = [Run { text: sample, style }, Run { text: " {meaning}" }]
  ui.styled_text(runs, wraps: false)
}

test "the results measure the real route, and its widest gap from the imagined one" {
  imagined = Ring { center: Vector {}, radius: 90 }
  route = [(30, 40), (30, 0)].map(((east, north)) => Waypoint {
    actual: Vector { east, north },
    imagined,
  })

  expect length_traveled(Vector {}, route) == 90 and worst_error(route) == 50
  expect length_traveled(Vector {}, []) == 0 and worst_error([]) == 0
}
