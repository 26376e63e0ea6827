// What the news and the hints say. headlines.tests has when they're shown.
import ./controls { Controls }
import ./drivers
import ./players { Player }

// Each tick in high gear adds 49 cm to the ring.
fn player_after(ticks: Int) -> Player {
  var game = Rescue.new(1)
  drivers.hold(edit game, Controls { gear: :high }, ticks)
  Player.joining(game)
}

test "a whole rescue is told as it happens" {
  var game = Rescue.new(1), driver = drivers.skilled, told = List<Text>()
  while game.ending() is none {
    game.controls = driver.choose(game)
    before = snapshot(game)
    game.tick()
    told.append(of_tick(before, game))
  }

  expect told.any(line => line.starts_with("A landmark! It puts you"))
  expect Shelter.all.all(shelter => told.any(line => line.contains("aboard at {shelter.title}")))
  expect told.any(line => line.contains("The seats are full"))
  expect told.has("5 hikers safe by the stove. Go back for the rest.")
  expect told.all(line => line.char_count() < 80)
}

test "a boarding's news names the shelter, and counts only those who got on there" {
  var game = Rescue.new(each(1..4)), driver = drivers.skilled, boarded = 0
  while game.ending() is none {
    game.controls = driver.choose(game)
    before = snapshot(game)
    game.tick()
    for shelter in Shelter.all {
      count = before.hikers.waiting_at(shelter) - game.hikers.waiting_at(shelter)
      if count == 0 { continue }
      line = of_tick(before, game)[0]
      expect line.starts_with("{count} hiker") and line.contains("aboard at {shelter.title}.")
      boarded += count
    }
  }

  expect boarded == 8
}

test "a burial is told once" {
  var game = Rescue.new(1)
  game.plant_flag()
  drivers.hold(edit game, Controls {}, 1498)
  for is_told in [false, true, false] {
    before = snapshot(game)
    game.tick()
    expect of_tick(before, game).has("The drifts have buried a flag.") == is_told
  }
}

test "a landmark's news says how far the reckoning was out, and which way" {
  var game = Rescue.new(each(1..4)), driver = drivers.skilled, corrections = 0
  while game.ending() is none {
    game.controls = driver.choose(game)
    reckoning = game.navigator.after_driving(game.controls, :steady).ring.center
    before = snapshot(game)
    game.tick()

    // This driver plants no flags, so each landmark gives the true position.
    error = game.mountain.tractor.minus(reckoning)
    told = of_tick(before, game).filter(line => line.starts_with("A landmark!"))
    if game.navigator.ring.radius == 0 and error.length() >= 500 {
      way = "{error.length() / 100} m {rough_bearing(error).label()}"
      expect told == ["A landmark! It puts you {way} of your reckoning."]
      corrections += 1
    } else {
      expect told.is_empty()
    }
  }

  expect corrections > 0
}

test "the hint and a new flag are never surer than the ring" {
  (ticks, advice, report) = each(
    (0, "You know just where you are.", "Flag planted on a sure position."),
    (1, "The wind pushes you", "Flag planted blind. It can only place you within 1 m."),
    (81, "The wind pushes you", "It can only place you within 40 m."),
    (82, "Your ring is wider than you can see.", "It can only place you within 41 m."),
  )

  var player = player_after(ticks)
  expect player.screen().contains(advice)
  player.press("f")
  expect player.screen().contains(report)
}

test "the hint that the ring is wider than I can see goes by the present circle" {
  // In low gear, the ring has grown to 19.88 or 20.02 meters by tick 300.
  (ticks, is_wider) = each((142, false), (143, true))
  var game = Rescue.new(7, :whiteout)
  drivers.hold(edit game, Controls {}, 300 - ticks)
  drivers.hold(edit game, Controls { gear: :low }, ticks)
  expect hint(game).starts_with("The wind pushes you")
  for (wait, is_squall) in [(1, true), (299, true), (1, false)] {
    drivers.hold(edit game, Controls {}, wait)
    game.controls.gear = :low
    expect hint(game).starts_with("Your ring is wider") == (is_wider and is_squall)
  }
}

test "a ninth flag is refused, and the player is told" {
  var player = Player.new()
  player.press("ww")
  for flag in 1..=9 {
    player.fast_forward_to(20 * flag)
    expect not player.screen().contains("You have no flags left.")
    player.press("f")
  }

  expect player.screen().contains("You have no flags left.")
    and player.screen().contains("8 standing")
}
