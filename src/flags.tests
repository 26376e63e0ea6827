// Planting flags, and finding the way by them. shovel.tests has the shovel.
import ./chart { trailhead }
import ./controls { Controls }
import ./drivers { hold }
import ./players { Player }
import ./rescue { Rescue }

test "a line of flags carries a sure position out from the start, until it's buried" (seed: u8) {
  var game = Rescue.new(seed)
  game.plant_flag()
  for _ in 0..4 {
    hold(edit game, Controls { heading: :e, gear: :low }, 35)
    game.plant_flag()
  }

  expect game.navigator.ring == Ring { center: game.mountain.tractor }
  expect game.navigator.flag_marks
    == game.mountain.flags.planted.map(flag => Ring { center: flag.place })

  hold(edit game, Controls {}, 1500)
  hold(edit game, Controls { heading: :w, gear: :low }, 10)
  expect game.navigator.ring.radius == 140
}

test "a flag is refused beside another, and when there are none left" {
  var game = Rescue.new(1)
  for _ in 0..7 {
    game.plant_flag()
    expect game.plant_flag() fails :too_close
    hold(edit game, Controls { gear: :high }, 20)
  }

  game.plant_flag()
  expect game.plant_flag() fails :none_left
}

test "a flag is refused within 12 meters of a standing one, but not beside a buried one" {
  var game = Rescue.new(each(0..5))
  game.plant_flag()
  for _ in 0..30 {
    hold(edit game, Controls { heading: :e, gear: :low }, 1)
    var trial = copy game
    if game.mountain.tractor.minus(trailhead).length() < 1200 {
      expect trial.plant_flag() fails :too_close
      hold(edit trial, Controls {}, 1500)
    }

    expect trial.plant_flag() succeeds
  }
}

test "holding the key plants just one flag" {
  var player = Player.new()
  player.press(each("    ", "ffff"))
  expect player.state.game.mountain.flags.carried == 7
}
