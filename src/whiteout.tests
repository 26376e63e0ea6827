// The circle, the tracks and the tractor in the driving view. The rest of it is in
// whiteout_landmarks.tests, whiteout_ring.tests and whiteout_snow.tests.
import ./controls { Controls }
import ./drivers { hold }
import ./landmark_model { apparent, circle_radius, is_in_sight }
import ./pictures { degrees_between, dots, glyphs, ground_color, is_beside, uses_color }
import ./players { windshield }

test "the clear circle reaches 40 meters, or 20 in a squall, and the ground shows nowhere else" {
  for game in drivers.moments(1, each(:snowfall, :whiteout)) {
    (frame, viewport) = windshield(game)
    circle = Ring { center: game.navigator.ring.center, radius: circle_radius(game) }
    for glyph in glyphs(frame) {
      if glyph.style.background == palette.red or glyph.style == palette.building { continue }
      if glyph.char == '✦' { continue }
      is_inside = circle.contains(viewport.place(glyph.cell))
      expect (glyph.style.background == ground_color) == is_inside
      expect is_inside or glyph.char != '~'
    }
  }
}

test "the blizzard erases the tracks" {
  var game = Rescue.new(1)
  hold(edit game, Controls { gear: :high }, 60)
  expect uses_color(windshield(game).0, palette.actual)
  hold(edit game, Controls {}, ticks_to_erase_tracks)
  expect not uses_color(windshield(game).0, palette.actual)
}

test "tracks are drawn only where the tractor has really been, and only in sight" {
  var dots_seen = 0
  for game in drivers.moments(1, each(:snowfall, :whiteout)) {
    (frame, viewport) = windshield(game)
    trail = game.route.last_items(150).map(point => point.actual)
    visible = trail.filter(place => is_in_sight(game, place)).map(place => apparent(game, place))
    tracks = dots(frame, viewport, palette.actual) + dots(frame, viewport, :numbered(75))
    expect tracks.all(dot => is_beside(dot, visible, viewport))
    dots_seen += tracks.size
  }

  expect dots_seen > 500
}

test "the tractor's arrow and its dotted course point along the heading" {
  heading = each(Heading.all)
  var game = Rescue.new(1)
  game.controls.heading = heading
  (frame, viewport) = windshield(game)
  course = dots(frame, viewport, palette.faint).map(dot => dot.minus(game.navigator.ring.center))
  expect course.size >= 4
  expect course.all(dot => degrees_between(dot, heading.step(1000)) < 10.0)

  tractor = glyphs(frame).filter(it => it.style.background == palette.red)
  expect tractor.map(it => it.cell) == [Cell { column: 26, row: 11 }]
  eighths = "↑↗→↘↓↙←↖".char_list().find(tractor[0].char) else panic("it isn't an arrow")
  expect (2 * eighths - Int(heading)).abs() <= 1
}
