import ./compass { bearing }
import ./controls { Controls }
import ./drivers { Leg, along, hold, plant_if_possible }
import ./pictures {
  Glyph, check_ring, dot_size, dots, glyphs, ground_color, is_beside, luminance, magenta,
  view_columns, view_rows,
}
import ./players { Player, windshield }
import ./weather { Grade }

fn uses_color(frame: Frame, color: Color) -> Bool {
  frame.runs().any(row => row.any(run => run.style.color == color))
}

test "the hut looms out of the snow and vanishes again, and the ring comes back" {
  var game = Rescue.new(1)
  (before, _) = windshield(game)
  expect before.text().contains("Hut?") and not before.text().contains("◢")

  hold(edit game, Controls { heading: :s, gear: :low }, 30)
  (beside, _) = windshield(game)
  expect beside.text().contains("◢███◣") and not uses_color(beside, palette.imagined)

  hold(edit game, Controls { heading: :n, gear: :high }, 60)
  (after, _) = windshield(game)
  expect after.text().contains("Hut?") and not after.text().contains("◢")
  expect uses_color(after, palette.imagined)
}

test "the blizzard erases the tracks" {
  var game = Rescue.new(1)
  hold(edit game, Controls { gear: :high }, 60)
  expect uses_color(windshield(game).0, palette.actual)
  hold(edit game, Controls {}, ticks_to_erase_tracks)
  expect not uses_color(windshield(game).0, palette.actual)
}

fn flag_glyphs(frame: Frame) -> List<Glyph> {
  glyphs(frame).filter(it => it.char is '⚑' | '✦' | '⚐')
}

fn flag_shapes(frame: Frame) -> List<Char> { flag_glyphs(frame).map(it => it.char) }

test "a flag is solid in the circle, a lamp beyond it, hollow when remembered, and gone when buried" {
  var game = Rescue.new(1)
  hold(edit game, Controls { heading: :e, gear: :low }, 40)
  game.plant_flag()
  hold(edit game, Controls { heading: :e, gear: :low }, 30)
  expect windshield(game).0.text().contains("⚑")
  hold(edit game, Controls { heading: :e, gear: :low }, 60)
  expect flag_shapes(windshield(game).0) == ['✦']
  hold(edit game, Controls { heading: :e, gear: :low }, 80)
  expect flag_shapes(windshield(game).0) == ['⚐']
  hold(edit game, Controls {}, 1500)
  expect not windshield(game).0.text().contains("⚐")
}

test "a lamp keeps me sure for 100 meters, and a blind one turns red when I see the first again" {
  var player = Player.new(7)
  player.press(" w")
  player.wait_until(100)
  expect player.gauge("Position") == "sure"
  expect player.gauge("Squall") == "none" and player.gauge("Wind") == "to ESE"
  expect player.state.game.mountain.sightings().map(it => it.offset.length() / meter) == [64]

  // A row is about 12 meters, and the tractor is on row 11.
  [lamp] = flag_glyphs(player.picture())[..] else panic("there's one flag")
  expect lamp.char == '✦' and lamp.cell == Cell { column: 25, row: 16 }
  expect lamp.style.color == palette.red and lamp.style.background == palette.lamplight

  for tick in 101..=158 {
    player.wait_until(tick)
    expect (player.gauge("Position") == "sure") == (tick <= 157)
    expect flag_shapes(player.picture()) == [if tick <= 157 { '✦' } else { '⚐' }]
  }

  player.wait_until(200)
  expect player.gauge("Position") == "within 7 m"
  player.press(" dddddddd")
  for tick in 201..=229 {
    player.wait_until(tick)
    expect player.gauge("Position") == "within 7 m"
  }

  shown = flag_glyphs(player.picture()).map(it => (it.char, it.style.color))
  expect shown == [('⚑', magenta), ('⚐', palette.red)]
  player.wait_until(230)
  expect player.gauge("Position") == "sure"
  expect flag_glyphs(player.picture()).map(it => (it.char, it.style.color))
    == [('⚑', palette.red), ('✦', palette.red)]
}

test "a lamp goes out when its flag is buried" {
  var player = Player.new(7)
  player.press(" w")
  player.wait_until(100)
  player.press("s")
  player.fast_forward_to(1498)
  player.wait_until(1499)
  expect flag_shapes(player.picture()) == ['✦']
  player.wait_until(1500)
  expect flag_shapes(player.picture()).is_empty()
  player.press("w")
  player.wait(20)
  expect player.gauge("Position") == "within 3 m"
  gap = player.state.game.mountain.tractor.minus(chart.trailhead)
  expect (gap.exact_length() / 100.0).round() == 77.0
}

test "the ring is drawn at its full radius, all around the estimate" {
  var whole_rings = 0
  for game in drivers.moments(1, each(:snowfall, :whiteout)) {
    (frame, viewport) = windshield(game)
    is_whole = check_ring(frame, viewport, game.navigator.ring)

    // The tractor can cover a smaller one, and a larger one runs off the screen.
    if 10 * meter <= game.navigator.ring.radius <= 125 * meter {
      expect is_whole
      whole_rings += 1
    }
  }

  expect whole_rings > 20
}

// Its color as it would be outside a squall.
fn Glyph.usual_color(self) -> Color {
  match @style.color {
    :numbered(255) => palette.ink
    :numbered(196) => palette.red
    :numbered(201) => magenta
    else => @style.color
  }
}

// Whatever is in the ring's orange, but isn't its dots.
fn edge_marks(frame: Frame) -> List<Glyph> {
  glyphs(frame).filter(it => it.style.color == palette.imagined and not it.is_braille())
}

fn has_ring(frame: Frame) -> Bool {
  glyphs(frame).any(it => it.style.color == palette.imagined and it.is_braille())
}

test "a ring that has outgrown the view is marked on all four sides, even when parked" {
  var player = Player.new(7)
  player.press("ww")
  player.wait(200)
  expect has_ring(player.picture()) and edge_marks(player.picture()).is_empty()
  player.wait(350)
  for keys in ["", "ss"] {
    player.press(keys)
    player.wait(1)
    cells = edge_marks(player.picture()).map(it => it.cell)
    expect not has_ring(player.picture())
    expect [0, view_columns - 1].all(column => cells.count(it => it.column == column) == view_rows)
    expect [0, view_rows - 1].all(row => cells.count(it => it.row == row) > 40)
  }

  player.press("m")
  expect has_ring(player.picture())
}

// How far the view reaches from the estimate. No corner is further off than the top left one.
fn reach(viewport: Viewport) -> Int {
  middle = viewport.place(Cell { column: viewport.columns / 2, row: viewport.rows / 2 })
  half_cell = Vector { east: -dot_size(viewport), north: 2 * dot_size(viewport) }
  viewport.place(Cell { column: 0, row: 0 }).plus(half_cell).minus(middle).length()
}

// Expects a mark in each cell of the edge that has no name in it, and nowhere else.
fn check_marked_edge(frame: Frame) {
  free_edge = glyphs(frame)
    .filter(
      it => [0, frame.columns - 1].has(it.cell.column) or [0, frame.rows - 1].has(it.cell.row)
    )
    .filter(it => it.usual_color() != palette.ink)
  expect edge_marks(frame) == free_edge
  expect free_edge.all(it => not ` •|/-\~`.contains("{it.char}"))
}

test "the edge is marked exactly when the ring is too large to be seen" (
  storm: u32,
  grade: Grade,
  heading: Heading,
  wider: u8,
  taller: u8,
) {
  var game = Rescue.new(storm, grade)
  (_, scale) = windshield(game, wider / 2, taller / 8)
  (limit, dot) = (reach(scale), dot_size(scale))
  while game.navigator.ring.radius < limit + 2 * dot {
    (frame, _) = windshield(game, wider / 2, taller / 8)
    radius = game.navigator.ring.radius
    is_marked = not edge_marks(frame).is_empty()
    if is_marked { check_marked_edge(frame) }

    // The ring is dotted, so its last dot can leave the view a little before the circle does.
    if radius < limit - dot { expect not is_marked }
    if radius > limit { expect is_marked }
    if radius >= 10 * meter { expect is_marked != has_ring(frame) }

    // Look at every tick while the ring first appears, and while it leaves.
    ticks = if 2 * dot < radius < limit - 4 * dot { (limit - radius) / 100 } else { 1 }
    hold(edit game, Controls { heading, gear: :high }, ticks)
  }
}

test "the marks go on the tick that a building comes into sight" {
  var player = Player.new(7)
  player.press("ww")
  player.fast_forward_to(550)
  goal = player.state.game.mountain.chart.buildings()[each(0..5)]
  buildings = player.state.game.mountain.chart.buildings()
  while not buildings.any(place => is_in_sight(player.state.game, place)) {
    way = goal.minus(player.state.game.mountain.tractor)
    if way.length() < 45 * meter { check_marked_edge(player.picture()) }
    player.state.game.controls.heading = bearing(way)
    player.wait(1)
  }

  expect player.screen().contains("Position  sure") and edge_marks(player.picture()).is_empty()
}

fn circle_radius(game: Rescue) -> Size {
  if game.mountain.weather() is :squall { 2000 } else { 4000 }
}

test "the clear circle reaches 40 meters, or 20 in a squall, and the ground shows nowhere else" {
  for game in drivers.moments(1, each(:snowfall, :whiteout)) {
    (frame, viewport) = windshield(game)
    circle = Ring { center: game.navigator.ring.center, radius: circle_radius(game) }
    for glyph in glyphs(frame) {
      if glyph.style.background == palette.red or glyph.style == palette.building { continue }
      if glyph.char == '✦' { continue }
      is_inside = circle.contains(viewport.place(glyph.cell))
      expect (glyph.style.background == ground_color) == is_inside
      expect is_inside or glyph.char != '~'
    }
  }
}

// Where something that's really at `place` belongs on a screen that's centered on the estimate.
fn apparent(game: Rescue, place: Vector) -> Vector {
  game.navigator.ring.center.plus(place.minus(game.mountain.tractor))
}

fn is_in_sight(game: Rescue, place: Vector) -> Bool {
  Ring { center: game.mountain.tractor, radius: circle_radius(game) }.contains(place)
}

test "tracks are drawn only where the tractor has really been, and only in sight" {
  var dots_seen = 0
  for game in drivers.moments(1, each(:snowfall, :whiteout)) {
    (frame, viewport) = windshield(game)
    trail = game.route.last_items(150).map(point => point.actual)
    visible = trail.filter(place => is_in_sight(game, place)).map(place => apparent(game, place))
    tracks = dots(frame, viewport, palette.actual) + dots(frame, viewport, :numbered(75))
    expect tracks.all(dot => is_beside(dot, visible, viewport))
    dots_seen += tracks.size
  }

  expect dots_seen > 500
}

// The buildings and flags as they should appear, on an otherwise empty frame. What's out of sight
// is placed by belief alone, and goes underneath. A remembered flag goes under the names too.
fn expected_landmarks(game: Rescue, viewport: Viewport) -> Frame {
  var frame = Frame.new((viewport.columns, viewport.rows))
  for is_seen in [false, true] { add_landmarks(edit frame, game, viewport, is_seen) }

  // The tractor covers whatever is at the center.
  frame.put(viewport.columns / 2, viewport.rows / 2, " ", Style {})
  frame
}

fn add_landmarks(edit frame: Frame, game: Rescue, viewport: Viewport, is_seen: Bool) {
  buildings = game.mountain.chart.buildings()
  for index in [0, 1, 2, 3, 4].sorted_by(it => not viewport.shows(viewport.cell(buildings[it]))) {
    (place, name) = (buildings[index], ["Hut", "A", "B", "C", "D"][index])
    if is_in_sight(game, place) != is_seen { continue }
    ink = Style { color: palette.ink }
    if is_seen {
      cell = viewport.cell(apparent(game, place))
      left = cell.column - (name.size + 1) / 2
      frame.put(left, cell.row - 1, "◢{"█".repeat(name.size)}◣", ink)
      frame.put(left, cell.row, " {name} ", palette.building)
    } else {
      var cell = viewport.cell_toward(place, 2)
      if not viewport.shows(viewport.cell(place)) { cell = slid(frame, viewport, place, name) }
      frame.put(cell.column - name.size / 2, cell.row, "{name}?", ink)
    }
  }

  for index, flag in game.mountain.flags.planted {
    if flag.buried_at_depth <= game.route.size { continue }
    if Ring { center: game.mountain.tractor, radius: 10_000 }.contains(flag.place) != is_seen {
      continue
    }

    mark = game.navigator.flag_marks[index]
    cell = viewport.cell(if is_seen { apparent(game, flag.place) } else { mark.center })
    color = if mark.radius == 0 { palette.red } else { magenta }
    shape = if not is_seen { "⚐" } else if is_in_sight(game, flag.place) { "⚑" } else { "✦" }
    is_on_a_name = glyphs(frame).any(it => it.cell == cell and it.style.color == palette.ink)
    if is_seen or not is_on_a_name { frame.put(cell.column, cell.row, shape, Style { color }) }
  }
}

// Walks both ways around the edge, a cell at a time, until the frame has room for the name.
fn slid(frame: Frame, viewport: Viewport, place: Vector, name: Str) -> Cell {
  (left, right) = (3 - frame.columns % 2, frame.columns - 3)
  (top, bottom) = (1 - frame.rows % 2, frame.rows - 1)
  var lap = List<Cell>()
  for column in left..right { lap.push(Cell { column, row: top }) }
  for row in top..bottom { lap.push(Cell { column: right, row }) }
  for column in reverse left + 1..right + 1 { lap.push(Cell { column, row: bottom }) }
  for row in reverse top + 1..bottom + 1 { lap.push(Cell { column: left, row }) }

  start = lap.find(viewport.cell_toward(place, 2)) else panic("it isn't on the edge")
  used = Set.of(glyphs(frame).filter(it => it.char != ' ').map(it => it.cell))
  for steps in 0..lap.size {
    free = [start - steps, start + steps].map(at => lap[at.floor_mod(lap.size)]).filter(cell => {
      first = cell.column - name.size / 2
      not used.any(it => it.row == cell.row and first - 1 <= it.column <= first + name.size + 1)
    })

    best = free.min_by(it => (viewport.place(it).minus(place).exact_length(), it.row, it.column))
    if best is some(cell) { return cell }
  }

  panic("there's no room")
}

fn Glyph.is_snow(self) -> Bool { `•|/-\`.contains("{@char}") }

// Leaves out the snow, the tractor, which is white, the curves and the marks on the edge.
fn landmarks(frame: Frame) -> List<(Cell, Char, Color)> {
  glyphs(frame)
    .filter(it => it.char != ' ' and it.style.color != palette.white and not it.is_braille())
    .filter(it => it.style.color != palette.imagined and not it.is_snow())
    .map(it => (it.cell, it.char, it.usual_color()))
}

test "a landmark is drawn where it's seen, or else where the driver believes it to be" {
  for game in drivers.moments(each(1..4), each(:snowfall, :whiteout)) {
    (frame, viewport) = windshield(game)
    expect landmarks(frame) == landmarks(expected_landmarks(game, viewport))
  }
}

// The game every five seconds along some straight legs, which can lead far off in any direction.
fn wanderings(storm: u32, headings: [Heading]) -> List<Rescue> {
  legs = headings.map(heading => Leg { driving: Controls { heading, gear: :high }, ticks: 400 })
  along(Rescue.new(storm), legs, interval: 50, plants_flags: false)
}

test "wherever I drive, each building's name can be read, apart from the others" (
  storm: u32,
  headings: [Heading; 3],
  wider: u8,
  taller: u8,
) {
  for game in wanderings(storm, headings) {
    (frame, viewport) = windshield(game, wider / 2, taller / 8)
    words = words_of(frame)
    for index, name in ["Hut", "A", "B", "C", "D"] {
      // The tractor covers what's under it.
      place = game.mountain.chart.buildings()[index]
      cell = viewport.cell(place)
      if cell.row == frame.rows / 2 and (cell.column - frame.columns / 2).abs() <= 2 { continue }
      expect words.has(if is_in_sight(game, place) { name } else { "{name}?" })
    }
  }
}

test "a name at the edge takes the nearest free place, the hut's first and then A to D" (
  storm: u32,
  headings: [Heading; 3],
  wider: u8,
  taller: u8,
) {
  for game in wanderings(storm, headings) {
    (frame, viewport) = windshield(game, wider / 2, taller / 8)
    expect landmarks(frame) == landmarks(expected_landmarks(game, viewport))
  }
}

// Each unbroken run of letters and question marks.
fn words_of(frame: Frame) -> List<Text> {
  var text = ""
  for char in frame.text().chars {
    text.push_char(if char is 'A'..='Z' | 'a'..='z' | '?' { char } else { ' ' })
  }

  text.words().map(word => "{word}")
}

test "a shelter that lies beyond the hut is named beside it" {
  var player = Player.new(7)
  player.press("ww")
  player.wait(each(300, 400, 550))
  expect ["Hut?", "A?", "B?", "C?", "D?"].all(name => player.screen().contains(name))
  bottom = player.picture().text().lines()[view_rows - 1].char_list()
  expect bottom[25..29] == "Hut?".char_list() and bottom[30..32] == "D?".char_list()
}

test "a name is drawn over a flag that's only remembered, which the chart still shows" {
  var player = Player.new(7)
  player.press(" w")
  player.wait_until(190)
  player.press("s")
  expect player.picture().text().lines()[view_rows - 1].contains("Hut?")
  expect flag_shapes(player.picture()).is_empty()
  player.press("m")
  expect flag_shapes(player.picture()) == ['⚐']
}

// The cells of one layer of snow: the near streaks, or the far dots.
fn flakes(frame: Frame, shapes: Str) -> Set<Cell> {
  Set.of(glyphs(frame).filter(it => shapes.contains("{it.char}")).map(it => it.cell))
}

// The step that lays the most of the earlier flakes on later ones. A cell is twice as tall as it's
// wide.
fn movement(earlier: Set<Cell>, later: Set<Cell>) -> Vector {
  var best = Vector {}, most = 0
  for right in -16..=16 {
    for up in -8..=8 {
      matches = earlier.count(it => later.has(Cell { column: it.column + right, row: it.row - up }))
      if matches > most {
        (best, most) = (Vector { east: right, north: 2 * up }, matches)
      }
    }
  }

  best
}

fn degrees_between(one: Vector, other: Vector) -> F64 {
  cross = one.east * other.north - one.north * other.east
  dot = one.east * other.east + one.north * other.north
  F64(cross).atan2(F64(dot)).to_degrees().abs()
}

test "the snow blows the way that the tractor is pushed" {
  shapes = each(`|/-\`, "•")
  var quarters = Set<(Bool, Bool)>()
  for storm in 0..16 {
    var player = Player.new(u32(storm))
    earlier = flakes(player.picture(), shapes)
    player.press("ww")
    player.wait(15)

    // With no wind, it would have gone 21 meters north.
    drift = player.state.game.mountain.tractor.minus(Vector { north: (45 + 21) * meter })
    blown = movement(earlier, flakes(player.picture(), shapes))

    // The snow moves by whole cells, so its direction is rough.
    expect blown != Vector {} and degrees_between(blown, drift) < 25.0
    quarters.add((drift.east > 0, drift.north > 0))
  }

  expect quarters.size == 4
}

test "the streaks of snow lie along the gust" {
  var gusts = Set<Heading>()
  for game in [1, 2, 3, 4].flat_map(storm => drivers.moments(storm)) {
    (frame, _) = windshield(game)
    gust = game.mountain.wind.gust.toward
    lean = gust.east * gust.north
    shape = if lean > 0 { "/" } else if lean < 0 { `\` } else if gust.east == 0 { "|" } else { "-" }
    expect flakes(frame, shape).size > 20 and flakes(frame, shape) == flakes(frame, `|/-\`)
    gusts.add(gust)
  }

  expect gusts.size == 16
}

test "the streaks stand out from the whiteout, even at dusk" {
  (ticks, least) = each((0, 4.0), (3599, 2.5))
  var game = Rescue.new(1)
  hold(edit game, Controls {}, ticks)
  streaks = glyphs(windshield(game).0).filter(it => it.is_snow() and it.char != '•')
  expect streaks.size > 20 and streaks.all(it => it.contrast() >= least)
}

test "a squall is darker, and its snow is plainly thicker" {
  var game = Rescue.new(7, :whiteout)
  hold(edit game, Controls {}, each(300, 3300))
  before = glyphs(windshield(game).0)
  game.tick()
  during = glyphs(windshield(game).0)
  expect luminance(during[0].style.background) < luminance(before[0].style.background) / 4.0
  expect during.count(it => it.is_snow()) > 2 * before.count(it => it.is_snow())
}

test "in a squall the ring, its marks, the names, the flags and the lamps stand clear of the snow" {
  var shapes = Set<Char>(), lost = Rescue.new(7, :whiteout)
  hold(edit lost, Controls { gear: :high }, 550)
  for game in drivers.moments(1, :whiteout) + drivers.moments(2, :whiteout) + [lost] {
    if game.mountain.weather() is :steady { continue }
    (frame, _) = windshield(game)
    snow = flakes(frame, `•|/-\`)
    for glyph in glyphs(frame) {
      if glyph.char == ' ' or glyph.is_snow() or glyph.style.background == ground_color { continue }
      expect glyph.contrast() >= 3.0
      expect [-1, 1].all(step => not snow.has(Cell {
        ..glyph.cell,
        column: glyph.cell.column + step,
      }))

      shapes.add(
        if glyph.is_braille() and glyph.style.color == palette.imagined { 'o' } else { glyph.char }
      )
    }
  }

  expect "o▲?⚐✦".chars.all(shape => shapes.has(shape))
}

test "the tractor's arrow and its dotted course point along the heading" {
  heading = each(Heading.all)
  var game = Rescue.new(1)
  game.controls.heading = heading
  (frame, viewport) = windshield(game)
  course = dots(frame, viewport, palette.faint).map(dot => dot.minus(game.navigator.ring.center))
  expect course.size >= 4
  expect course.all(dot => degrees_between(dot, heading.step(1000)) < 10.0)

  tractor = glyphs(frame).filter(it => it.style.background == palette.red)
  expect tractor.map(it => it.cell) == [Cell { column: 26, row: 11 }]
  eighths = "↑↗→↘↓↙←↖".char_list().find(tractor[0].char) else panic("it isn't an arrow")
  expect (2 * eighths - Int(heading)).abs() <= 1
}

// Races to where a shelter should be, and marks the spot with a flag.
fn mark_the_spot(edit game: Rescue, place: Vector) {
  while place.minus(game.navigator.ring.center).length() > 150 {
    hold(
      edit game,
      Controls { heading: bearing(place.minus(game.navigator.ring.center)), gear: :high },
      1,
    )
  }

  _ = plant_if_possible(edit game)
}

fn creep_toward(edit game: Rescue, place: Vector) {
  hold(edit game, Controls { heading: bearing(place.minus(game.mountain.tractor)), gear: :low }, 1)
}

test "a shelter that's found isn't hidden by the flag that was planted in search of it" {
  var game = Rescue.new(0)
  shelter = game.mountain.chart.place(:b)
  mark_the_spot(edit game, shelter)
  while not is_in_sight(game, shelter) { creep_toward(edit game, shelter) }
  (frame, _) = windshield(game)
  expect frame.text().contains(" B ")
}

test "nothing that's in sight is hidden by what's only believed" (storm: u32, detour: Heading) {
  var game = Rescue.new(storm)
  game.plant_flag()
  own_flag = game.mountain.tractor
  goal = each(own_flag, hut, game.mountain.chart.place(:a))
  hold(edit game, Controls { heading: detour, gear: :high }, 150)
  mark_the_spot(edit game, goal)
  while not game.mountain.is_near(goal, 10 * meter) {
    creep_toward(edit game, goal)
    if game.route.size % 10 != 0 or not is_in_sight(game, goal) { continue }

    // The tractor, a flag, a lamp or a roof may be in front of it, since those are really there.
    (frame, viewport) = windshield(game)
    cell = viewport.cell(apparent(game, goal))
    shown = glyphs(frame).first_where(it => it.cell == cell) else panic("it's off the screen")
    expect shown.style == palette.building
      or shown.style.background == palette.red
      or "⚑✦◢█◣".contains("{shown.char}")
  }
}
