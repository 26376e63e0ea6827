// The instruments in the cab. Every bearing and distance here is measured from the estimate.
import extra/term_ui as ui
import extra/tui { Frame, Style }
import ./chart { Building, buildings_in_order }
import ./compass { Heading, rough_bearing }
import ./geometry { Ring, Vector }
import ./hikers { Hikers }
import ./mountain { Mountain }
import ./palette
import ./panel { gauge }
import ./plot { Sketch, Viewport }
import ./rescue { Rescue }
import ./wording

pub fn show(game: Rescue) {
  flags = game.mountain.flags
  aboard = game.hikers.aboard
  ui.column(width: :fixed(panel.width), padding: (1, 0), () => {
    ui.canvas(height: :fixed(7), (edit frame) => draw_compass(edit frame, game.controls.heading))
    gauge("Heading", game.controls.heading.label())
    gauge("Gear", game.controls.gear.name)
    gauge("Position", wording.certainty(game.navigator.ring.radius))
    gauge("Daylight", wording.clock(game.ticks_until_dark()))
    gauge("Wind", "to {game.mountain.wind.gust.toward.label()}")
    gauge("Squall", forecast(game.mountain))
    gauge("Flags", "{flags.carried} carried")
    gauge("", "{flags.standing()} standing")
    gauge("", "{flags.buried()} buried")
    gauge("Aboard", "● ".repeat(aboard) + "○ ".repeat(hikers.seats - aboard))
    for building in buildings_in_order { destination(game, building) }
  })
}

fn forecast(outside: Mountain) -> Text {
  ticks = outside.ticks_until_weather_changes() else return "none"
  match outside.weather() {
    :steady => "in {wording.clock(ticks)}"
    :squall => "ends in {wording.clock(ticks)}"
  }
}

fn destination(game: Rescue, building: Building) {
  way = game.mountain.chart.locate(building).minus(game.navigator.ring.center)
  course = rough_bearing(way).label().pad_end(3) + wording.distance(way.length()).pad_start(7)
  (remark, is_wanted) = status(building, game.hikers)
  ui.label("{building.short_name().pad_end(4)}{course}  {remark}", style: Style {
    dim: not is_wanted,
  })
}

// Who's at a building, and whether there's a reason to go there.
fn status(building: Building, party: Hikers) -> (Text, Bool) {
  match building {
    :hut => ("{party.home}/{hikers.total} home", party.aboard > 0)
    :shelter(shelter) => {
      waiting = party.waiting_at(shelter)
      if waiting > 0 { ("{waiting} waiting", true) } else { ("empty", false) }
    }
  }
}

fn draw_compass(edit frame: Frame, heading: Heading) {
  // The dial has its own units, in which the letters are 120 from the pivot.
  viewport = Viewport.new(frame.columns, frame.rows, Vector {}, Vector { east: 110, north: 110 })
  rim = Sketch.of_ring(viewport, Ring { center: Vector {}, radius: 120 })
  var needle = Sketch.new(viewport)
  for length in 0..=90 by 10 { needle.add(heading.step(length)) }
  rim.draw(edit frame, Style { dim: true })
  needle.draw(edit frame, Style { color: palette.imagined, bold: true })

  pivot = viewport.cell(Vector {})
  frame.put(pivot.column, pivot.row, "●", Style {})
  for point in [Heading.n, :e, :s, :w] {
    cell = viewport.cell(point.step(120))
    frame.put(cell.column, cell.row, point.label(), Style { bold: true })
  }
}
