// The chart, and the map at the ending.
import ./compass { Heading }
import ./controls { Controls }
import ./drivers { Leg, along }
import ./pictures {
  check_ring, dot_size, dots, glyphs, is_beside, magenta, view_columns, view_rows,
}
import ./players { Player }
import ./weather { Grade }

fn comparison(game: Rescue, actual_ticks: Size, imagined_ticks: Size) -> Frame {
  var frame = Frame.new((view_columns, view_rows + 1))
  draw_comparison(edit frame, game, actual_ticks, imagined_ticks, palette.with_color)
  frame
}

// The scale of a sheet that has to show these places. The tests check it against the buildings.
fn scale(picture: Frame, game: Rescue, places: List<Vector>) -> Viewport {
  var scratch = Frame.new((picture.columns, picture.rows))
  blank_sheet(edit scratch, game.mountain.chart, places)
}

type Marks = Map<Cell, Char>

// All that's on the sheet apart from the curves and the scale bar.
fn marks(picture: Frame) -> Marks {
  Map.of(
    glyphs(picture)
      .filter(it => it.char != ' ' and not it.is_braille() and it.cell.row < picture.rows - 1),
    it => (it.cell, it.char),
  )
}

// Adds the buildings' letters, looking all over the sheet for a place for each that's in the way.
fn with_letters(take expected: Marks, game: Rescue, viewport: Viewport) -> Marks {
  buildings = game.mountain.chart.buildings()
  for index, letter in "HABCD".char_list() {
    cell = viewport.cell(buildings[index])
    if not expected.has(cell) { expected[cell] = letter }
  }

  sheet = List.filled_by(viewport.columns * viewport.rows, at => Cell {
    column: at % viewport.columns,
    row: at / viewport.columns,
  })

  for index, letter in "HABCD".char_list() {
    if expected.values().has(letter) { continue }
    home = viewport.cell(buildings[index])
    free = sheet
      .filter(cell => not expected.has(cell))
      .sorted_by(
        cell => (
          (cell.column - home.column).abs() + (cell.row - home.row).abs(),
          (cell.row - home.row).abs(),
          viewport.place(cell).minus(buildings[index]).exact_length(),
        )
      )
    expected[free[0]] = letter
  }

  expected
}

fn cell_of(picture: Frame, char: Char) -> Cell {
  glyphs(picture).first_where(it => it.char == char)?.cell else panic("there's no {char}")
}

fn color_at(picture: Frame, cell: Cell) -> Color? {
  glyphs(picture).first_where(it => it.cell == cell)?.style.color
}

fn cells_colored(frame: Frame, color: Color) -> Int {
  frame.runs()
    .sum(row => row.sum(run => if run.style.color == color { run.text.char_count() } else { 0 }))
}

// How many columns apart the scale bar's ticks are, and the length that it's labeled with.
fn scale_bar(sheet: Frame) -> (Int, Int) {
  [bar, digits, "m"] = sheet.text().lines()[sheet.rows - 1].words().list()[..]
    else panic("the bottom row has more or less than a bar")
  expect bar == "├{"─".repeat(bar.char_count() - 2)}┤"
  (bar.char_count() - 1, (digits.to_int() else panic("it has no number")) * meter)
}

// Expects each dot of `color` to be on the route, and each place on the route to have a dot of that
// color or of both routes, unless a mark covers it.
fn check_route(picture: Frame, viewport: Viewport, route: [Vector], color: Color) {
  own = dots(picture, viewport, color)
  drawn = own + dots(picture, viewport, palette.both_routes)
  covered = marks(picture)
  expect own.all(dot => is_beside(dot, route, viewport))
  expect route.all(place => covered.has(viewport.cell(place)) or is_beside(place, drawn, viewport))
}

// Expects the right mark in each flag's cell, once this many ticks of both routes are drawn.
fn check_flags(game: Rescue, size: (Int, Int), ticks: Size) {
  var sheet = Frame.new(size)
  draw_comparison(edit sheet, game, ticks, ticks, palette.with_color)
  places = game.route.flat_map(point => [point.actual, point.imagined.center])
  viewport = scale(sheet, game, places)
  ends = places[..2 * ticks].last_items(2).map(place => viewport.cell(place))
  (flags, shown) = (game.mountain.flags, marks(sheet))
  standing = flags.planted.filter(it => flags.is_standing(it)).map(it => viewport.cell(it.place))
  for cell in flags.planted.map(it => viewport.cell(it.place)) {
    if ends.has(cell) {
      expect shown[cell] is 'T' | '?'
    } else {
      expect shown[cell] == if standing.has(cell) { '⚑' } else { 'x' }
    }
  }
}

// Plants flags close together on the way out, and shovels some of them on the way back, so that an
// older one can outlast a newer.
fn there_and_back(storm: u32, turns: [(Heading, Bool)]) -> Rescue {
  way_out =
    turns.map(((heading, _)) => Leg { driving: Controls { heading, gear: :low }, ticks: 22 })
  var game = along(Rescue.new(storm), way_out).last() else panic("there are legs")
  for (heading, shovels) in reverse turns {
    drivers.hold(edit game, Controls { heading: heading.turned(8), gear: :low }, 22)
    if shovels { _ = game.shovel_flag() }
  }

  game
}

// ## The chart

test "the chart shows the estimate, its whole ring and the marks of the standing flags" {
  var whole_rings = 0
  for game in drivers.moments(1) {
    var player = Player.joining(game)
    player.press("m")
    picture = player.picture()
    ring = game.navigator.ring
    imagined = game.route.map(point => point.imagined.center)
    corner = Vector { east: ring.radius, north: ring.radius }
    viewport =
      scale(picture, game, imagined + [ring.center.plus(corner), ring.center.minus(corner)])

    var expected = Marks()
    for index, flag in game.mountain.flags.planted {
      if flag.buried_at_depth <= game.route.size { continue }
      expected[viewport.cell(game.navigator.flag_marks[index].center)] = '⚐'
    }

    expected[viewport.cell(ring.center)] = '?'
    expect marks(picture) == with_letters(expected, game, viewport)
    expect dots(picture, viewport, palette.faint).all(dot => is_beside(dot, imagined, viewport))
    expect viewport.shows(viewport.cell(game.mountain.tractor))

    // The marks can cover a smaller ring.
    is_whole = check_ring(picture, viewport, ring)
    if ring.radius >= 5 * dot_size(viewport) {
      expect is_whole
      whole_rings += 1
    }
  }

  expect whole_rings > 20
}

test "the chart shows a sure flag in red, and a blind one in magenta" {
  var game = Rescue.new(1)
  for _ in 0..2 {
    game.plant_flag()
    drivers.hold(edit game, Controls { heading: :ne, gear: :high }, 100)
  }

  var player = Player.joining(game)
  player.press("m")

  // The blind one is further north, so it's read first.
  colors = glyphs(player.picture()).filter(it => it.char == '⚐').map(it => it.style.color)
  expect colors == [magenta, palette.red]
}

// ## The ending's routes and flags

test "the ending draws the real route up to the T, and then the imagined one up to the ?" {
  games = drivers.moments(1)
  game = games[each(20, 31, games.size - 40, games.size - 1)]
  actual = game.route.map(point => point.actual)
  imagined = game.route.map(point => point.imagined.center)
  var player = Player.joining(game)
  player.press("qqy")
  viewport = scale(player.picture(), game, actual + imagined)

  var expected = Marks()
  for flag in game.mountain.flags.planted {
    expected[viewport.cell(flag.place)] = if flag.buried_at_depth > game.route.size {
      '⚑'
    } else {
      'x'
    }
  }

  (truth, estimate) =
    (viewport.cell(game.mountain.tractor), viewport.cell(game.navigator.ring.center))
  expect truth != estimate

  player.wait(30)
  expected[truth] = 'T'
  expect marks(player.picture()) == with_letters(expected, game, viewport)
  check_route(player.picture(), viewport, actual, palette.actual)
  check_route(player.picture(), viewport, [], palette.imagined)

  player.wait(30)
  expected[estimate] = '?'
  expect marks(player.picture()) == with_letters(expected, game, viewport)
  check_route(player.picture(), viewport, actual, palette.actual)
  check_route(player.picture(), viewport, imagined, palette.imagined)
  expect color_at(player.picture(), truth) == palette.actual
  expect color_at(player.picture(), estimate) == palette.imagined
}

test "the imagined route is laid over the real one, and hides none of it" {
  game = drivers.skilled.play(1)
  alone = comparison(game, game.route.size, 0)
  overlaid = comparison(game, game.route.size, game.route.size)
  expect cells_colored(alone, palette.imagined) == 0
  expect cells_colored(overlaid, palette.imagined) > 20
    and cells_colored(overlaid, palette.actual) > 20
  expect cells_colored(overlaid, palette.actual) + cells_colored(overlaid, palette.both_routes)
    == cells_colored(alone, palette.actual)
}

test "the sheet has room for the longest drive that there can be" {
  var game = Rescue.new(1)
  drivers.hold(edit game, Controls { heading: each(:n, :e, :sw), gear: :high }, 3600)
  sheet = comparison(game, 3600, 3600).text()
  expect sheet.contains("T") and sheet.contains("?") and sheet.contains("H")
}

test "at the ending, a flag's cell shows ⚑ if any flag there stands, unless the T or ? is there" (
  storm: u32,
  turns: [(Heading, Bool); 6],
  columns: u8,
  rows: u8,
) {
  size = each((view_columns, view_rows + 1), (2, 3), (2 + Int(columns), 3 + Int(rows / 4)))
  var game = there_and_back(storm, turns)

  // Look each time that another flag has been buried.
  for time in game.mountain.flags.planted.map(flag => flag.buried_at_depth).sorted() {
    drivers.hold(edit game, Controls {}, time - game.route.size)
    for ticks in [0, game.route.size] { check_flags(game, size, ticks) }
  }
}

// ## The buildings' letters

test "the letter of a shelter that I missed is beside the ?, on the chart and at the ending" {
  var game = Rescue.new(0)
  shelter = game.mountain.chart.place(:b)
  while shelter.minus(game.navigator.ring.center).length() > meter {
    heading = compass.rough_bearing(shelter.minus(game.navigator.ring.center))
    drivers.hold(edit game, Controls { heading, gear: :high }, 1)
  }

  expect game.hikers.aboard == 0
  var player = Player.joining(game)
  player.press(each("m", "qqy"))
  player.wait(60)
  (letter, estimate) = (cell_of(player.picture(), 'B'), cell_of(player.picture(), '?'))
  expect letter.row == estimate.row and (letter.column - estimate.column).abs() == 1
}

test "wherever I drive and plant, both maps show all five letters" (
  storm: u32,
  grade: Grade,
  legs: [Leg; 6],
) {
  for game in along(Rescue.new(storm, grade), legs.map(leg => leg.lasting(0, 599))) {
    var belief = Frame.new((view_columns, view_rows))
    draw_belief(edit belief, game, palette.with_color)
    for sheet in [belief, comparison(game, game.route.size, game.route.size)] {
      expect "HABCD".chars.all(letter => sheet.text().count("{letter}") == 1)
    }
  }
}

test "on a map with no room for the letters, they still don't cover a flag" {
  check_flags(there_and_back(0, [(Heading.n, false)]), (2, 3), 0)
}

// ## The scale bar

test "each map's scale bar is right to within a cell" (
  storm: u32,
  driving: Controls,
  ticks: u16,
  wider: u8,
  taller: u8,
) {
  var game = Rescue.new(storm, :whiteout)
  drivers.hold(edit game, driving, ticks % 3601)
  ring = game.navigator.ring
  corner = Vector { east: ring.radius, north: ring.radius }
  var places = game.route.map(point => point.imagined.center)
  var sheet = Frame.new((view_columns + Int(wider), view_rows + Int(taller / 4)))
  if each(true, false) {
    draw_belief(edit sheet, game, palette.with_color)
    places.extend([ring.center.plus(corner), ring.center.minus(corner)])
  } else {
    draw_comparison(edit sheet, game, 0, 0, palette.with_color)
    places.extend(game.route.map(point => point.actual))
  }

  (steps, length) = scale_bar(sheet)
  cell_width = 2 * dot_size(scale(sheet, game, places))
  expect steps >= 6 and steps * cell_width <= length < (steps + 1) * cell_width
}

test "the scale bar agrees with the distance between two letters, on the chart and at the ending" {
  var player = Player.new(7)
  player.press(each("m", "qqy"))
  sheet = player.picture()
  (steps, length) = scale_bar(sheet)
  columns = cell_of(sheet, 'C').column - cell_of(sheet, 'B').column
  plan = player.state.game.mountain.chart
  expect (steps - columns * length / (plan.place(:c).east - plan.place(:b).east)).abs() <= 1
}

test "a narrow map has its whole scale bar or none" {
  var sheet = Frame.new((each(0..20), view_rows))
  draw_belief(edit sheet, Rescue.new(7), palette.with_color)
  expect sheet.text().contains("├") == sheet.text().contains("0 m")
}
