import ./controls { Controls }
import ./drivers { hold }
import ./geometry { Vector }
import ./players { Player }
import ./rescue { Rescue, daylight_ticks }

// How far the wind pushes the tractor in one more tick.
fn next_push(edit game: Rescue, driving: Controls) -> Vector {
  start = game.mountain.tractor
  hold(edit game, driving, 1)
  game.mountain.tractor.minus(start).minus(driving.stride())
}

test "a squall fills ticks 451 to 600 of each 600 at grade 2, and 301 to 600 at grade 3" {
  (grade, first) = each((Grade.snowfall, 601), (Grade.blizzard, 451), (Grade.whiteout, 301))
  expect grade.weather_on(0) == :steady
  for minute in 0..6 {
    for tick in 1..=600 {
      expect (grade.weather_on(600 * minute + tick) is :squall) == (tick >= first)
    }
  }
}

test "the ring grows twice as fast in a squall" {
  (grade, limits) = each(
    (Grade.snowfall, [42, 84, 98]),
    (Grade.blizzard, [42, 105, 119]),
    (Grade.whiteout, [42, 126, 140]),
  )

  var player = Player.new(7, grade)
  player.press("w")
  for index, tick in [300, 600, 700] {
    player.wait_until(tick)
    expect player.gauge("Position") == "within {limits[index]} m"
  }
}

test "the ring grows twice as fast in high gear too" {
  var player = Player.new(7, :whiteout)
  player.press("ww")
  player.wait_until(400)
  expect player.gauge("Position") == "within 245 m"
}

test "a squall hides a hut that's 30 meters off, and gives it back when it passes" {
  var player = Player.new(7, :whiteout)
  player.press("ddddddddw")
  player.wait_until(20)
  player.press("s")
  expect 25 * meter < player.state.game.mountain.tractor.length() < 35 * meter
  for tick in [300, 301, 350] {
    player.wait_until(tick)
    expect player.screen().contains("Hut?") == (tick > 300)
    expect player.screen().contains("◢███◣") == (tick <= 300)
    expect player.gauge("Position") == "sure"
  }

  player.press("ddddw")
  player.wait(10)
  player.press("s")
  for tick in 360..=600 {
    player.wait_until(tick)
    expect player.gauge("Position") == "within 3 m"
  }

  player.wait_until(601)
  expect player.gauge("Position") == "sure" and player.screen().contains("◢███◣")
}

test "a lamp is seen as far in a squall" {
  var player = Player.new(7, :whiteout)
  player.press(" ")
  player.wait_until(310)
  player.press("w")
  player.wait_until(500)
  [lamp] = player.state.game.mountain.sightings()[..] else panic("only the lamp is in sight")
  expect (lamp.offset.exact_length() / 100.0).round() == 98.0
  expect player.gauge("Position") == "sure" and player.screen().contains("✦")
}

test "a storm has the same shelters, hikers and gusts at every grade, and a squall doubles the push" (
  storm: u32,
  grade: Grade,
  driving: Controls,
) {
  var easy = Rescue.new(storm, :snowfall), game = Rescue.new(storm, grade)
  expect game.mountain.chart == easy.mountain.chart and game.hikers == easy.hikers
  for tick in 1..=daylight_ticks {
    (usual, push) = (next_push(edit easy, driving), next_push(edit game, driving))
    expect game.mountain.wind.gust == easy.mountain.wind.gust
    if grade.weather_on(tick) is :steady or driving.gear is :parked {
      expect push == usual
    } else {
      // Each push is rounded to whole centimeters.
      expect (push.east - 2 * usual.east).abs() <= 2 and (push.north - 2 * usual.north).abs() <= 2
    }
  }
}

test "a parked driver watches a squall come and go, and pausing stops it" {
  var player = Player.new(7, :whiteout)
  readings = [
    (0, "in 0:30"),
    (100, "in 0:20"),
    (299, "in 0:01"),
    (300, "in 0:00"),
    (301, "ends in 0:30"),
    (400, "ends in 0:20"),
    (600, "ends in 0:00"),
    (601, "in 0:30"),
    (700, "in 0:20"),
  ]

  for (tick, reading) in readings {
    player.wait_until(tick)
    for keys in ["m", "m"] {
      expect player.gauge("Squall") == reading and player.gauge("Position") == "sure"
      player.press(keys)
      if player.screen().contains("Paused") { player.wait(50) }
    }

    expect player.gauge("Squall") == reading
  }
}
