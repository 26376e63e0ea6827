import random
import ./compass { Heading }
import ./controls { Controls, Gear }
import ./drivers { Driver, Leg }

// What happened in one tick, and what the player could read at the end of it.
data Beat { happened: List<Text>, shown: List<Text> }

// Plays a whole rescue, and presses Space and c at random, each about once in `rarity` ticks.
fn broadcast(storm: u32, grade: Grade, gear: Gear, rarity: Int) -> List<Beat> {
  var state = App.new(storm, grade), driver = Driver { gear, allows_for_wind: true }
  var rng = random.new(storm), beats = List<Beat>()
  while state.game.ending() is none {
    if rng.below(rarity) == 0 { state.plant_flag() }
    if rng.below(rarity) == 0 { state.shovel_flag() }
    state.game.controls = driver.choose(state.game)
    before = news.snapshot(state.game)
    state.tick()
    beats.push(Beat { happened: news.of_tick(before, state.game), shown: state.headlines.lines() })
  }

  beats
}

test "all news gets two seconds on the screen, within ten of happening" (storm: u32, grade: Grade) {
  beats = broadcast(storm, grade, each(Gear.low, :high), each(5, 40, 200))
  for tick in 0..beats.size - 100 {
    for line in beats[tick].happened {
      showings = beats[tick..tick + 100].chunks_by(beat => beat.shown.has(line))
      expect showings.any(showing => showing[0].shown.has(line) and showing.size >= 20)
    }
  }
}

test "whatever else is news, each squall's warning is five seconds ahead, and its passing is told" (
  storm: u32,
) {
  (grade, warned_at) = each<(Grade, Int?)>((:snowfall, none), (:blizzard, 400), (:whiteout, 250))
  var was_warning = false
  for index, beat in broadcast(storm, grade, each(Gear.low, :high), 40) {
    tick = index + 1
    is_warning = beat.shown.any(line => line.starts_with("A squall is coming"))
    expect (is_warning and not was_warning) == (warned_at == tick % 600)
    was_warning = is_warning

    has_passed = grade != :snowfall and tick > 600 and tick % 600 == 1
    expect beat.happened.has("The squall has passed.") == has_passed
  }
}

// What the shovel should say of a flag that's this far from the tractor.
fn answer_for(way: Vector) -> Text {
  meters = (way.exact_length() / 100.0).floor()
  if meters == 0.0 { return "Flag shoveled clear. It will stand for 2:30." }
  point = Heading.all.max_by(point => {
    angle = (22.5 * F64(Int(point))).to_radians()
    F64(way.east) * angle.sin() + F64(way.north) * angle.cos()
  }) else panic("the compass has points")

  "Flag {meters} m {point.label()} shoveled clear. It will stand for 2:30."
}

// The drives are short and the waits are long, so that buried flags often lie among standing ones.
test "the shovel's answer goes by the flag that got more time, and by no other" (
  storm: u32,
  grade: Grade,
  legs: [(Leg, u8); 8],
) {
  var state = App.new(storm, grade)
  for (leg, pause) in legs {
    (ticks, wait) = (Int(leg.lasting(0, 47).ticks), 7 * Int(pause))
    if state.game.ticks_until_dark() <= ticks + wait { break }
    state.plant_flag()
    drivers.hold(edit state.game, Controls {}, wait)
    for _ in 0..ticks {
      drivers.hold(edit state.game, leg.driving, 1)
      before = state.game.mountain
      state.shovel_flag()
      renewed =
        state.game.mountain.flags.planted.first_where(it => not before.flags.planted.has(it))
      answer = match renewed {
        some(flag) => answer_for(flag.place.minus(before.tractor))
        none => "No standing flag within reach."
      }

      expect state.headlines.lines() == [answer]
    }
  }
}

test "a flag that's almost halfway between two points of the compass is given the nearer" {
  var state = App.new(0, :blizzard)
  state.plant_flag()
  drivers.hold(edit state.game, Controls {}, 35)
  drivers.hold(edit state.game, Controls { heading: :wsw, gear: :high }, 4)
  drivers.hold(edit state.game, Controls {}, 35)
  drivers.hold(edit state.game, Controls { heading: :e, gear: :low }, 3)
  state.shovel_flag()
  expect state.headlines.lines() == ["Flag 2 m NNE shoveled clear. It will stand for 2:30."]
}
