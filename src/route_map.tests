import ./controls { Controls }
import ./drivers
import ./pictures { check_ring, dot_size, dots, glyphs, is_beside }
import ./players { Player }
import ./plot { Cell }

fn comparison(game: Rescue, actual_ticks: Size, imagined_ticks: Size) -> Frame {
  var frame = Frame.new((53, 23))
  draw_comparison(edit frame, game, actual_ticks, imagined_ticks)
  frame
}

fn cells_colored(frame: Frame, color: Color) -> Int {
  frame.runs()
    .sum(row => row.sum(run => if run.style.color == color { run.text.char_count() } else { 0 }))
}

test "the imagined route is laid over the real one, and hides none of it" {
  game = drivers.skilled.play(1)
  alone = comparison(game, game.route.size, 0)
  overlaid = comparison(game, game.route.size, game.route.size)
  expect cells_colored(alone, palette.imagined) == 0
  expect cells_colored(overlaid, palette.imagined) > 20
    and cells_colored(overlaid, palette.actual) > 20
  expect cells_colored(overlaid, palette.actual) + cells_colored(overlaid, palette.both_routes)
    == cells_colored(alone, palette.actual)
}

test "the sheet has room for the longest drive that there can be" {
  var game = Rescue.new(1)
  drivers.hold(edit game, Controls { heading: each(:n, :e, :sw), gear: :high }, 3600)
  sheet = comparison(game, 3600, 3600).text()
  expect sheet.contains("T") and sheet.contains("?") and sheet.contains("H")
}

// The scale of a sheet that has to show these places. The tests check it against the buildings.
fn scale(picture: Frame, game: Rescue, places: List<Vector>) -> Viewport {
  var scratch = Frame.new((picture.columns, picture.rows))
  blank_sheet(edit scratch, game.mountain.chart, places)
}

type Marks = Map<Cell, Char>

// All that's on the sheet apart from the curves.
fn marks(picture: Frame) -> Marks {
  Map.of(
    glyphs(picture).filter(it => it.char != ' ' and not it.is_braille()),
    it => (it.cell, it.char),
  )
}

fn add_buildings(edit expected: Marks, game: Rescue, viewport: Viewport) {
  for index, letter in "ABCD".char_list() {
    expected[viewport.cell(game.mountain.chart.shelters[index])] = letter
  }

  expected[viewport.cell(hut)] = 'H'
}

test "the chart shows the estimate, its whole ring and the marks of the standing flags" {
  var whole_rings = 0
  for game in drivers.moments(1) {
    var player = Player.joining(game)
    player.press("m")
    picture = player.picture()
    ring = game.navigator.ring
    imagined = game.route.map(point => point.imagined.center)
    corner = Vector { east: ring.radius, north: ring.radius }
    viewport =
      scale(picture, game, imagined + [ring.center.plus(corner), ring.center.minus(corner)])

    var expected = Marks()
    for index, flag in game.mountain.flags.planted {
      if flag.buried_at_depth <= game.route.size { continue }
      expected[viewport.cell(game.navigator.flag_marks[index].center)] = '⚐'
    }

    add_buildings(edit expected, game, viewport)
    expected[viewport.cell(ring.center)] = '?'
    expect marks(picture) == expected
    expect dots(picture, viewport, palette.faint).all(dot => is_beside(dot, imagined, viewport))
    expect viewport.shows(viewport.cell(game.mountain.tractor))

    // The marks can cover a smaller ring.
    is_whole = check_ring(picture, viewport, ring)
    if ring.radius >= 5 * dot_size(viewport) {
      expect is_whole
      whole_rings += 1
    }
  }

  expect whole_rings > 20
}

test "the chart shows a sure flag in red, and a blind one in magenta" {
  var game = Rescue.new(1)
  for _ in 0..2 {
    game.plant_flag()
    drivers.hold(edit game, Controls { heading: :ne, gear: :high }, 100)
  }

  var player = Player.joining(game)
  player.press("m")

  // The blind one is further north, so it's read first.
  colors = glyphs(player.picture()).filter(it => it.char == '⚐').map(it => it.style.color)
  expect colors == [Color.numbered(127), palette.red]
}

// Expects each dot of `color` to be on the route, and each place on the route to have a dot of that
// color or of both routes, unless a mark covers it.
fn check_route(picture: Frame, viewport: Viewport, route: [Vector], color: Color) {
  own = dots(picture, viewport, color)
  drawn = own + dots(picture, viewport, palette.both_routes)
  covered = marks(picture)
  expect own.all(dot => is_beside(dot, route, viewport))
  expect route.all(place => covered.has(viewport.cell(place)) or is_beside(place, drawn, viewport))
}

test "the ending draws the real route up to the T, and then the imagined one up to the ?" {
  games = drivers.moments(1)
  game = games[each(20, 31, games.size - 40, games.size - 1)]
  actual = game.route.map(point => point.actual)
  imagined = game.route.map(point => point.imagined.center)
  var player = Player.joining(game)
  player.press("qqy")
  viewport = scale(player.picture(), game, actual + imagined)

  var expected = Marks()
  for flag in game.mountain.flags.planted {
    expected[viewport.cell(flag.place)] = if flag.buried_at_depth > game.route.size {
      '⚑'
    } else {
      'x'
    }
  }

  add_buildings(edit expected, game, viewport)
  (truth, estimate) =
    (viewport.cell(game.mountain.tractor), viewport.cell(game.navigator.ring.center))
  expect truth != estimate

  player.wait(30)
  expected[truth] = 'T'
  expect marks(player.picture()) == expected
  check_route(player.picture(), viewport, actual, palette.actual)
  check_route(player.picture(), viewport, [], palette.imagined)

  player.wait(30)
  expected[estimate] = '?'
  expect marks(player.picture()) == expected
  check_route(player.picture(), viewport, actual, palette.actual)
  check_route(player.picture(), viewport, imagined, palette.imagined)
  expect color_at(player.picture(), truth) == palette.actual
  expect color_at(player.picture(), estimate) == palette.imagined
}

fn color_at(picture: Frame, cell: Cell) -> Color? {
  glyphs(picture).first_where(it => it.cell == cell)?.style.color
}
