import random
import ./controls { Gear }
import ./drivers { Driver }

// What happened in one tick, and what the player could read at the end of it.
data Beat { happened: List<Text>, shown: List<Text> }

// Plays a whole rescue, and presses Space and c at random, each about once in `rarity` ticks.
fn broadcast(storm: u32, grade: Grade, gear: Gear, rarity: Int) -> List<Beat> {
  var state = App.new(storm, grade), driver = Driver { gear, allows_for_wind: true }
  var rng = random.new(storm), beats = List<Beat>()
  while state.game.ending() is none {
    if rng.below(rarity) == 0 { state.plant_flag() }
    if rng.below(rarity) == 0 { state.shovel_flag() }
    state.game.controls = driver.choose(state.game)
    before = news.snapshot(state.game)
    state.tick()
    beats.push(Beat { happened: news.of_tick(before, state.game), shown: state.headlines.lines() })
  }

  beats
}

test "all news gets two seconds on the screen, within ten of happening" (storm: u32, grade: Grade) {
  beats = broadcast(storm, grade, each(Gear.low, :high), each(5, 40, 200))
  for tick in 0..beats.size - 100 {
    for line in beats[tick].happened {
      showings = beats[tick..tick + 100].chunks_by(beat => beat.shown.has(line))
      expect showings.any(showing => showing[0].shown.has(line) and showing.size >= 20)
    }
  }
}

test "whatever else is news, each squall's warning is five seconds ahead, and its passing is told" (
  storm: u32,
) {
  (grade, warned_at) = each<(Grade, Int?)>((:snowfall, none), (:blizzard, 400), (:whiteout, 250))
  var was_warning = false
  for index, beat in broadcast(storm, grade, each(Gear.low, :high), 40) {
    tick = index + 1
    is_warning = beat.shown.any(line => line.starts_with("A squall is coming"))
    expect (is_warning and not was_warning) == (warned_at == tick % 600)
    was_warning = is_warning

    has_passed = grade != :snowfall and tick > 600 and tick % 600 == 1
    expect beat.happened.has("The squall has passed.") == has_passed
  }
}
