// The falling snow in the driving view, in steady weather and in a squall.
import extra/tui { Color, Frame }
import ./compass { Heading }
import ./controls { Controls }
import ./drivers { hold }
import ./geometry { Vector, meter }
import ./palette
import ./pictures { degrees_between, glyphs, ground_color, luminance }
import ./players { Player, windshield }
import ./plot { Cell }
import ./rescue { Rescue }
import ./weather { Grade }

// The cells of one layer of snow: the near streaks, or the far dots.
fn flakes(frame: Frame, shapes: Str) -> Set<Cell> {
  Set.of(glyphs(frame).filter(it => shapes.contains("{it.char}")).map(it => it.cell))
}

// The step that lays the most of the earlier flakes on later ones. A cell is twice as tall as it's
// wide.
fn movement(earlier: Set<Cell>, later: Set<Cell>) -> Vector {
  var best = Vector {}, most = 0
  for right in -16..=16 {
    for up in -8..=8 {
      matches = earlier.count(it => later.has(Cell { column: it.column + right, row: it.row - up }))
      if matches > most {
        (best, most) = (Vector { east: right, north: 2 * up }, matches)
      }
    }
  }

  best
}

test "the snow blows the way that the tractor is pushed" {
  shapes = each(`|/-\`, "•")
  var quarters = Set<(Bool, Bool)>()
  for storm in 0..16 {
    var player = Player.new(u32(storm))
    earlier = flakes(player.picture(), shapes)
    player.press("ww")
    player.wait(15)

    // With no wind, it would have gone 21 meters north.
    drift = player.state.game.mountain.tractor.minus(Vector { north: (45 + 21) * meter })
    blown = movement(earlier, flakes(player.picture(), shapes))

    // The snow moves by whole cells, so its direction is rough.
    expect blown != Vector {} and degrees_between(blown, drift) < 25.0
    quarters.add((drift.east > 0, drift.north > 0))
  }

  expect quarters.size == 4
}

test "the streaks of snow lie along the gust" {
  var gusts = Set<Heading>()
  for game in [1, 2, 3, 4].flat_map(storm => drivers.moments(storm)) {
    (frame, _) = windshield(game)
    gust = game.mountain.wind.gust.toward
    lean = gust.east * gust.north
    shape = if lean > 0 { "/" } else if lean < 0 { `\` } else if gust.east == 0 { "|" } else { "-" }
    expect flakes(frame, shape).size > 20 and flakes(frame, shape) == flakes(frame, `|/-\`)
    gusts.add(gust)
  }

  expect gusts.size == 16
}

test "the streaks stand out from the whiteout, even at dusk" {
  (ticks, least) = each((0, 4.0), (3599, 2.5))
  var game = Rescue.new(1)
  hold(edit game, Controls {}, ticks)
  streaks = glyphs(windshield(game).0).filter(it => it.is_snow() and it.char != '•')
  expect streaks.size > 20 and streaks.all(it => it.contrast() >= least)
}

test "the whiteout darkens through the last minute, in a squall too" {
  (grade, grays) = each<(Grade, List<(Int, u8)>)>(
    (:snowfall, [(3099, 252), (3100, 251), (3300, 249), (3599, 247)]),
    (:whiteout, [(2999, 236), (3300, 249), (3301, 234), (3599, 233)]),
  )

  var player = Player.new(7, grade)
  for (tick, gray) in grays {
    player.fast_forward_to(tick)
    outside = glyphs(player.picture())
      .map(it => it.style.background)
      .filter(color => color != ground_color and color != palette.red)
    expect Set.of(outside).keys() == [Color.numbered(gray)]
  }
}

test "a squall is darker, and its snow is plainly thicker" {
  var game = Rescue.new(7, :whiteout)
  hold(edit game, Controls {}, each(300, 3300))
  before = glyphs(windshield(game).0)
  game.tick()
  during = glyphs(windshield(game).0)
  expect luminance(during[0].style.background) < luminance(before[0].style.background) / 4.0
  expect during.count(it => it.is_snow()) > 2 * before.count(it => it.is_snow())
}

test "in a squall the ring, its marks, the names, the flags and the lamps stand clear of the snow" {
  var shapes = Set<Char>(), lost = Rescue.new(7, :whiteout)
  hold(edit lost, Controls { gear: :high }, 550)
  for game in drivers.moments(1, :whiteout) + drivers.moments(2, :whiteout) + [lost] {
    if game.mountain.weather() is :steady { continue }
    (frame, _) = windshield(game)
    snow = flakes(frame, `•|/-\`)
    for glyph in glyphs(frame) {
      if glyph.char == ' ' or glyph.is_snow() or glyph.style.background == ground_color { continue }
      expect glyph.contrast() >= 3.0
      expect [-1, 1].all(step => not snow.has(Cell {
        ..glyph.cell,
        column: glyph.cell.column + step,
      }))

      shapes.add(
        if glyph.is_braille() and glyph.style.color == palette.imagined { 'o' } else { glyph.char }
      )
    }
  }

  expect "o▲?⚐✦".chars.all(shape => shapes.has(shape))
}
