// Whole screens without color. main.tests has the tests that set NO_COLOR on a terminal.
import extra/tui { Frame, Style }
import ./drivers { Leg, along }
import ./palette
import ./pictures { glyphs, legend_sample, view_columns, view_rows }
import ./players { Player }
import ./rescue { Rescue }
import ./weather { Grade }

// A rescue every four seconds along some legs, which are long enough to spread the flags out.
fn flagged_drive(storm: u32, grade: Grade, legs: [Leg]) -> List<Rescue> {
  along(Rescue.new(storm, grade), legs.map(leg => leg.lasting(40, 240)), interval: 40)
}

// The screen after these keys, with color and without. Any routes have been drawn.
fn both_screens(game: Rescue, keys: Str) -> (Frame, Frame) {
  var player = Player.joining(game)
  player.press(keys)
  if edit player.state.screen is :debrief(report) {
    while report.is_drawing() { report.tick() }
  }

  colored = player.frame()
  player.state.looks = palette.without_color
  colorless = player.frame()
  expect colorless.text() == colored.text()

  // With color, nothing on the map is dimmed or underlined.
  expect glyphs(colored)
    .filter(it => it.cell.column < view_columns and it.cell.row < view_rows)
    .all(it => not it.style.dim and not it.style.underline)
  (colored, colorless)
}

test "without color, all sure flags have one look, and all blind ones have another" (
  storm: u32,
  grade: Grade,
  legs: [Leg; 6],
) {
  var sure = Set<Style>(), blind = Set<Style>()
  for game in flagged_drive(storm, grade, legs) {
    for keys in ["", "m"] {
      (colored, colorless) = both_screens(game, keys)
      looks = glyphs(colorless).map(it => it.look())
      for at, glyph in glyphs(colored) {
        if glyph.char is not '⚑' | '✦' | '⚐' { continue }
        is_red = [palette.red, palette.in_the_dark(palette.red)].has(glyph.style.color)
        if is_red { sure.add(looks[at]) } else { blind.add(looks[at]) }
      }
    }
  }

  expect sure.size <= 1 and blind.size <= 1 and not sure.has_any(blind)
}

test "without color, each cell of the ending's routes looks like its own sample and no other" (
  storm: u32,
  grade: Grade,
  legs: [Leg; 6],
) {
  game = flagged_drive(storm, grade, legs).last() else panic("there are legs")
  (colored, colorless) = both_screens(game, each("qqy", "qqyo"))
  looks = glyphs(colorless).map(it => it.look())
  for meaning in ["route you traveled", "route you imagined", "both together"] {
    color = legend_sample(colored, meaning).style.color
    look = legend_sample(colorless, meaning).look()
    for at, glyph in glyphs(colored) {
      if glyph.is_braille() { expect (looks[at] == look) == (glyph.style.color == color) }
    }
  }
}

test "the looks without color are kept for another grade, the same storm again or a new one" {
  var player = Player.at_briefing(7, :snowfall)
  player.state.looks = palette.without_color
  player.press(each("1", "2", "3", "\rqqyr", "\rqqyn"))
  player.press("\rqqy")
  expect legend_sample(player.frame(), "route you imagined").style.dim
}
