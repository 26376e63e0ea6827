// Buildings, their names, flags and lamps in the driving view.
import extra/tui { Color, Frame }
import ./chart { hut }
import ./compass { Heading, rough_bearing }
import ./controls { Controls }
import ./drivers { Leg, along, hold, plant_if_possible }
import ./geometry { Vector, meter }
import ./landmark_model { apparent, expected_landmarks, is_in_sight }
import ./palette
import ./pictures { flag_glyphs, flag_shapes, glyphs, magenta, uses_color, view_rows }
import ./players { Player, windshield }
import ./plot { Cell }
import ./rescue { Rescue }

// Leaves out the snow, the tractor, which is white, the curves and the marks on the edge.
fn landmarks(frame: Frame) -> List<(Cell, Char, Color)> {
  glyphs(frame)
    .filter(it => it.char != ' ' and it.style.color != palette.white and not it.is_braille())
    .filter(it => it.style.color != palette.imagined and not it.is_snow())
    .map(it => (it.cell, it.char, it.usual_color()))
}

// Each unbroken run of letters and question marks.
fn words_of(frame: Frame) -> List<Text> {
  var text = ""
  for char in frame.text().chars {
    text.push_char(if char is 'A'..='Z' | 'a'..='z' | '?' { char } else { ' ' })
  }

  text.words().map(word => "{word}")
}

// The game every five seconds along some straight legs, which can lead far off in any direction.
fn wanderings(storm: u32, headings: [Heading]) -> List<Rescue> {
  legs = headings.map(heading => Leg { driving: Controls { heading, gear: :high }, ticks: 400 })
  along(Rescue.new(storm), legs, interval: 50, plants_flags: false)
}

// Races to where a shelter should be, and marks the spot with a flag.
fn mark_the_spot(edit game: Rescue, place: Vector) {
  while place.minus(game.navigator.ring.center).length() > 150 {
    hold(
      edit game,
      Controls { heading: rough_bearing(place.minus(game.navigator.ring.center)), gear: :high },
      1,
    )
  }

  _ = plant_if_possible(edit game)
}

fn creep_toward(edit game: Rescue, place: Vector) {
  hold(
    edit game,
    Controls { heading: rough_bearing(place.minus(game.mountain.tractor)), gear: :low },
    1,
  )
}

// ## Seen and believed

test "the hut looms out of the snow and vanishes again, and the ring comes back" {
  var game = Rescue.new(1)
  (before, _) = windshield(game)
  expect before.text().contains("Hut?") and not before.text().contains("◢")

  hold(edit game, Controls { heading: :s, gear: :low }, 30)
  (beside, _) = windshield(game)
  expect beside.text().contains("◢███◣") and not uses_color(beside, palette.imagined)

  hold(edit game, Controls { heading: :n, gear: :high }, 60)
  (after, _) = windshield(game)
  expect after.text().contains("Hut?") and not after.text().contains("◢")
  expect uses_color(after, palette.imagined)
}

test "a landmark is drawn where it's seen, or else where the driver believes it to be" {
  for game in drivers.moments(each(1..4), each(:snowfall, :whiteout)) {
    (frame, viewport) = windshield(game)
    expect landmarks(frame) == landmarks(expected_landmarks(game, viewport))
  }
}

test "a shelter that's found isn't hidden by the flag that was planted in search of it" {
  var game = Rescue.new(0)
  shelter = game.mountain.chart.place(:b)
  mark_the_spot(edit game, shelter)
  while not is_in_sight(game, shelter) { creep_toward(edit game, shelter) }
  (frame, _) = windshield(game)
  expect frame.text().contains(" B ")
}

test "nothing that's in sight is hidden by what's only believed" (storm: u32, detour: Heading) {
  var game = Rescue.new(storm)
  game.plant_flag()
  own_flag = game.mountain.tractor
  goal = each(own_flag, hut, game.mountain.chart.place(:a))
  hold(edit game, Controls { heading: detour, gear: :high }, 150)
  mark_the_spot(edit game, goal)
  while not game.mountain.is_near(goal, 10 * meter) {
    creep_toward(edit game, goal)
    if game.route.size % 10 != 0 or not is_in_sight(game, goal) { continue }

    // The tractor, a flag, a lamp or a roof may be in front of it, since those are really there.
    (frame, viewport) = windshield(game)
    cell = viewport.cell(apparent(game, goal))
    shown = glyphs(frame).first_where(it => it.cell == cell) else panic("it's off the screen")
    expect shown.style == palette.building
      or shown.style.background == palette.red
      or "⚑✦◢█◣".contains("{shown.char}")
  }
}

// ## Flags and lamps

test "a flag is solid in the circle, a lamp beyond it, hollow when remembered, and gone when buried" {
  var game = Rescue.new(1)
  hold(edit game, Controls { heading: :e, gear: :low }, 40)
  game.plant_flag()
  hold(edit game, Controls { heading: :e, gear: :low }, 30)
  expect windshield(game).0.text().contains("⚑")
  hold(edit game, Controls { heading: :e, gear: :low }, 60)
  expect flag_shapes(windshield(game).0) == ['✦']
  hold(edit game, Controls { heading: :e, gear: :low }, 80)
  expect flag_shapes(windshield(game).0) == ['⚐']
  hold(edit game, Controls {}, 1500)
  expect not windshield(game).0.text().contains("⚐")
}

test "a lamp keeps me sure for 100 meters, and a blind one turns red when I see the first again" {
  var player = Player.new(7)
  player.press(" w")
  player.wait_until(100)
  expect player.gauge("Position") == "sure"
  expect player.gauge("Squall") == "none" and player.gauge("Wind") == "to ESE"
  expect player.state.game.mountain.sightings().map(it => it.offset.length() / meter) == [64]

  // A row is about 12 meters, and the tractor is on row 11.
  [lamp] = flag_glyphs(player.picture())[..] else panic("there's one flag")
  expect lamp.char == '✦' and lamp.cell == Cell { column: 25, row: 16 }
  expect lamp.style.color == palette.red and lamp.style.background == palette.lamplight

  for tick in 101..=158 {
    player.wait_until(tick)
    expect (player.gauge("Position") == "sure") == (tick <= 157)
    expect flag_shapes(player.picture()) == [if tick <= 157 { '✦' } else { '⚐' }]
  }

  player.wait_until(200)
  expect player.gauge("Position") == "within 7 m"
  player.press(" dddddddd")
  for tick in 201..=229 {
    player.wait_until(tick)
    expect player.gauge("Position") == "within 7 m"
  }

  shown = flag_glyphs(player.picture()).map(it => (it.char, it.style.color))
  expect shown == [('⚑', magenta), ('⚐', palette.red)]
  player.wait_until(230)
  expect player.gauge("Position") == "sure"
  expect flag_glyphs(player.picture()).map(it => (it.char, it.style.color))
    == [('⚑', palette.red), ('✦', palette.red)]
}

test "a lamp goes out when its flag is buried" {
  var player = Player.new(7)
  player.press(" w")
  player.wait_until(100)
  player.press("s")
  player.fast_forward_to(1498)
  player.wait_until(1499)
  expect flag_shapes(player.picture()) == ['✦']
  player.wait_until(1500)
  expect flag_shapes(player.picture()).is_empty()
  player.press("w")
  player.wait(20)
  expect player.gauge("Position") == "within 3 m"
  gap = player.state.game.mountain.tractor.minus(chart.trailhead)
  expect (gap.exact_length() / 100.0).round() == 77.0
}

// ## Names

test "wherever I drive, each building's name can be read, apart from the others" (
  storm: u32,
  headings: [Heading; 3],
  wider: u8,
  taller: u8,
) {
  for game in wanderings(storm, headings) {
    (frame, viewport) = windshield(game, wider / 2, taller / 8)
    words = words_of(frame)
    for index, name in ["Hut", "A", "B", "C", "D"] {
      // The tractor covers what's under it.
      place = game.mountain.chart.buildings()[index]
      cell = viewport.cell(place)
      if cell.row == frame.rows / 2 and (cell.column - frame.columns / 2).abs() <= 2 { continue }
      expect words.has(if is_in_sight(game, place) { name } else { "{name}?" })
    }
  }
}

test "a name at the edge takes the nearest free place, the hut's first and then A to D" (
  storm: u32,
  headings: [Heading; 3],
  wider: u8,
  taller: u8,
) {
  for game in wanderings(storm, headings) {
    (frame, viewport) = windshield(game, wider / 2, taller / 8)
    expect landmarks(frame) == landmarks(expected_landmarks(game, viewport))
  }
}

test "a shelter that lies beyond the hut is named beside it" {
  var player = Player.new(7)
  player.press("ww")
  player.wait(each(300, 400, 550))
  expect ["Hut?", "A?", "B?", "C?", "D?"].all(name => player.screen().contains(name))
  bottom = player.picture().text().lines()[view_rows - 1].char_list()
  expect bottom[25..29] == "Hut?".char_list() and bottom[30..32] == "D?".char_list()
}

test "a name is drawn over a flag that's only remembered, which the chart still shows" {
  var player = Player.new(7)
  player.press(" w")
  player.wait_until(190)
  player.press("s")
  expect player.picture().text().lines()[view_rows - 1].contains("Hut?")
  expect flag_shapes(player.picture()).is_empty()
  player.press("m")
  expect flag_shapes(player.picture()) == ['⚐']
}
