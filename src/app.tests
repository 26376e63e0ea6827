import random
import ./controls { Gear }
import ./drivers { Driver }

// What happened in one tick, and what the player was reading at the end of it.
data Beat { has_pressed: Bool, happened: List<Text>, shown: Text }

// Plays a whole rescue, and presses Space at random, about once in `rarity` ticks.
fn broadcast(storm: u32, gear: Gear, rarity: Int) -> List<Beat> {
  var state = App.new(storm), driver = Driver { gear, allows_for_wind: true }
  var rng = random.new(storm), beats = List<Beat>()
  while state.game.ending() is none {
    has_pressed = rng.below(rarity) == 0
    if has_pressed { state.plant_flag() }
    state.game.controls = driver.choose(state.game)
    before = news.snapshot(state.game)
    state.tick()
    happened = news.of_tick(before, state.game)
    beats.push(Beat { has_pressed, happened, shown: state.fresh_news() else "" })
  }

  beats
}

// The end of the first ten seconds in which Space isn't pressed, unless the rescue ends first.
fn end_of_lull(beats: [Beat]) -> Int? {
  var quiet = 0
  for tick, beat in beats {
    quiet = if beat.has_pressed { 0 } else { quiet + 1 }
    if quiet == 100 { return tick }
  }

  none
}

test "all news gets two seconds on the screen, as soon as the keys allow" (storm: u32) {
  beats = broadcast(storm, each(Gear.low, :high), each(5, 40, 200))
  for tick, beat in beats {
    for line in beat.happened {
      deadline = tick + (end_of_lull(beats[tick..]) else continue)
      showings = beats[tick..=deadline].chunks_by(it => it.shown == line)
      expect showings.any(showing => showing[0].shown == line and showing.size >= 20)
    }
  }
}
