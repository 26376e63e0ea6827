// When each piece of news is on the screen, and for how long. news.tests has what it says.
import random
import ./app { App }
import ./controls { Controls, Gear }
import ./drivers { Driver }
import ./news
import ./palette
import ./players { Player }
import ./rescue { Rescue }
import ./weather { Grade }

// A player who will pick up hikers on the next tick, and whose flag has `ticks_left` to stand.
fn about_to_board(ticks_left: Int) -> Player {
  var game = Rescue.new(1), driver = drivers.skilled
  game.plant_flag()

  // Stop just short of the first shelter, and wait.
  shelters = game.mountain.chart.shelters
  while not shelters.any(place => game.mountain.is_near(place, 2080)) {
    drivers.hold(edit game, Controls { ..driver.choose(game), gear: :low }, 1)
  }

  last_stretch = driver.choose(game)
  drivers.hold(edit game, Controls {}, 1500 - ticks_left - game.route.size)
  game.controls = last_stretch
  Player.joining(game)
}

// What happened in one tick, and what the player could read at the end of it.
data Beat { happened: List<Text>, shown: List<Text> }

// Plays a whole rescue, and presses Space and c at random, each about once in `rarity` ticks.
fn broadcast(storm: u32, grade: Grade, gear: Gear, rarity: Int) -> List<Beat> {
  var state = App.new(storm, grade, palette.with_color)
  var driver = Driver { gear, allows_for_wind: true }
  var rng = random.new(storm), beats = List<Beat>()
  while state.game.ending() is none {
    if rng.below(rarity) == 0 { state.plant_flag() }
    if rng.below(rarity) == 0 { state.shovel_flag() }
    state.game.controls = driver.choose(state.game)
    before = news.snapshot(state.game)
    state.tick()
    beats.push(Beat { happened: news.of_tick(before, state.game), shown: state.headlines.lines() })
  }

  beats
}

test "news takes the place of the hint for five seconds" {
  var player = Player.new()
  player.press("f")
  expect player.screen().contains("Flag planted on a sure position.")
  player.press("f")
  player.wait(49)
  expect player.screen().contains("There's already a flag here.")
  player.wait(1)
  expect player.screen().contains("Press ↑ to drive.")
}

test "a burial is still told when it comes on the same tick as other news" {
  var player = about_to_board(1)
  player.wait(1)
  player.press("ss")
  expect player.screen().contains("aboard at") and player.screen().contains("1 buried")
  player.wait(50)
  expect player.screen().contains("The drifts have buried a flag.")
  player.wait(50)
  expect player.screen().contains("Press ↑ to drive.")
}

test "a burial just after a boarding doesn't wipe it off the screen" {
  var player = about_to_board(2)
  player.wait(1)
  player.press("ss")
  player.wait(15)
  expect player.screen().contains("aboard at") and player.screen().contains("1 buried")
  player.wait(15)
  expect player.screen().contains("The drifts have buried a flag.")
}

test "a burial is still told when a flag is planted just after it" {
  var player = Player.new()
  player.press("f")
  player.fast_forward_to(1499)
  player.wait(1)
  player.press("f")
  expect player.screen().contains("Flag planted on a sure position.")
  player.wait(30)
  expect player.screen().contains("The drifts have buried a flag.")
}

test "all news gets two seconds on the screen, within ten of happening" (storm: u32, grade: Grade) {
  beats = broadcast(storm, grade, each(Gear.low, :high), each(5, 40, 200))
  for tick in 0..beats.size - 100 {
    for line in beats[tick].happened {
      showings = beats[tick..tick + 100].chunks_by(beat => beat.shown.has(line))
      expect showings.any(showing => showing[0].shown.has(line) and showing.size >= 20)
    }
  }
}

test "whatever else is news, each squall's warning is five seconds ahead, and its passing is told" (
  storm: u32,
) {
  (grade, warned_at) = each<(Grade, Int?)>((:snowfall, none), (:blizzard, 400), (:whiteout, 250))
  var was_warning = false
  for index, beat in broadcast(storm, grade, each(Gear.low, :high), 40) {
    tick = index + 1
    is_warning = beat.shown.any(line => line.starts_with("A squall is coming"))
    expect (is_warning and not was_warning) == (warned_at == tick % 600)
    was_warning = is_warning

    has_passed = grade != :snowfall and tick > 600 and tick % 600 == 1
    expect beat.happened.has("The squall has passed.") == has_passed
  }
}

test "the news warns of a squall five seconds ahead, and says when it has passed" {
  (tick, words) = each((250, "A squall is coming"), (601, "The squall has passed."))
  var player = Player.new(7, :whiteout)
  player.wait_until(tick - 1)
  expect not player.screen().contains(words)
  player.wait_until(tick)
  expect player.screen().contains(words) and not player.screen().contains("…")
}
