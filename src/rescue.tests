import extra/tui { Frame }
import ./controls { Gear }
import ./drivers { Driver, Leg, hold, plant_if_possible }
import ./pictures { view_columns, view_rows }
import ./route_map

fn wins(driver: Driver, grade: Grade) -> Int {
  var count = 0
  for seed in 0..20 {
    if driver.play(seed, grade).ending() == :all_home { count += 1 }
  }

  count
}

test "a driver who allows for the wind brings everyone home" {
  expect wins(drivers.skilled, each(Grade.all)) == 20
}

test "there's daylight enough to do it all in low gear" {
  expect wins(Driver { gear: :low, allows_for_wind: true }, each(Grade.all)) == 20
}

test "a driver who races along the estimate gets lost" {
  expect wins(Driver { gear: :high, allows_for_wind: false }, each(Grade.all)) == 0
}

// The numbers were recorded before there were lamps or squalls.
test "a rescue in fair weather without flags runs as it always has" {
  var won = 0, checksum = 0
  for storm in 1..=60 {
    game = Driver { gear: :low, allows_for_wind: false }.play(storm)
    if game.ending() == :all_home { won += 1 }
    for point in game.route {
      (actual, ring) = (point.actual, point.imagined)
      for number in [actual.east, actual.north, ring.center.east, ring.center.north, ring.radius] {
        checksum = (31 * checksum + number).floor_mod(1_000_000_007)
      }
    }
  }

  expect won == 35 and checksum == 184_365_038
}

test "night falls after six minutes" {
  var game = Rescue.new(1)
  hold(edit game, Controls {}, 3599)
  expect game.ending() is none
  game.tick()
  expect game.ending() == :nightfall
}

test "a line of flags carries a sure position out from the start, until it's buried" (seed: u8) {
  var game = Rescue.new(seed)
  game.plant_flag()
  for _ in 0..4 {
    hold(edit game, Controls { heading: :e, gear: :low }, 35)
    game.plant_flag()
  }

  expect game.navigator.ring == Ring { center: game.mountain.tractor }
  expect game.navigator.flag_marks
    == game.mountain.flags.planted.map(flag => Ring { center: flag.place })

  hold(edit game, Controls {}, 1500)
  hold(edit game, Controls { heading: :w, gear: :low }, 10)
  expect game.navigator.ring.radius == 140
}

test "a flag is refused beside another, and when there are none left" {
  var game = Rescue.new(1)
  for _ in 0..7 {
    game.plant_flag()
    expect game.plant_flag() fails :too_close
    hold(edit game, Controls { gear: :high }, 20)
  }

  game.plant_flag()
  expect game.plant_flag() fails :none_left
}

test "hikers board within 20 meters of a shelter, and get off within 20 of the hut" {
  var game = Rescue.new(each(0..5)), driver = drivers.skilled
  while game.ending() is none {
    before = game.hikers
    game.controls = driver.choose(game)
    game.tick()
    expect (game.hikers.home > before.home)
      == (before.aboard > 0 and game.mountain.is_near(hut, 2000))
    for shelter in Shelter.all {
      can_board = before.waiting_at(shelter) > 0 and before.aboard < 5
      is_there = game.mountain.is_near(game.mountain.chart.place(shelter), 2000)
      expect (game.hikers.waiting_at(shelter) < before.waiting_at(shelter))
        == (can_board and is_there)
    }
  }
}

// Drives for a minute with every building out of sight, and then plants a flag and looks at it.
fn blind_drive(wind_seed: Int) -> Rescue {
  far_away = Chart { shelters: [Vector { north: -500 * meter }; 4] }
  var game = Rescue {
    ..Rescue.new(1),
    mountain: Mountain.new(far_away, :snowfall, Wind.new(random.new(wind_seed))),
  }

  hold(edit game, Controls { heading: :n, gear: :high }, 300)
  hold(edit game, Controls { heading: :ene, gear: :low }, 300)
  game.plant_flag()
  hold(edit game, Controls {}, 10)
  game
}

fn chart_text(game: Rescue) -> Text {
  var frame = Frame.new((view_columns, view_rows))
  route_map.draw_belief(edit frame, game, has_color: true)
  frame.text()
}

test "another wind changes where I am, but not my estimate or my chart" {
  one = blind_drive(0)
  other = blind_drive(each(1..10))
  expect one.mountain.tractor != other.mountain.tractor
  expect one.navigator == other.navigator and chart_text(one) == chart_text(other)
}

test "however it's driven, the route stays in its rings and no flag is lost" (
  seed: Int,
  grade: Grade,
  legs: List<(Leg, Bool)>,
) {
  var game = Rescue.new(seed, grade), planted_at = List<Vector>()
  for (leg, plants_flag) in legs {
    game.controls = leg.driving
    for _ in 0..leg.lasting(0, 255).ticks {
      if game.ending() is none { game.tick() }
    }

    if plants_flag and plant_if_possible(edit game) { planted_at.push(game.mountain.tractor) }
  }

  flags = game.mountain.flags
  expect game.route.all(point => point.imagined.contains(point.actual))
  expect flags.planted.map(flag => flag.place) == planted_at
  expect flags.carried + flags.standing() + flags.buried() == 8
}

test "a flag is refused within 12 meters of a standing one, but not beside a buried one" {
  var game = Rescue.new(each(0..5))
  game.plant_flag()
  for _ in 0..30 {
    hold(edit game, Controls { heading: :e, gear: :low }, 1)
    var trial = copy game
    if game.mountain.tractor.minus(trailhead).length() < 1200 {
      expect trial.plant_flag() fails :too_close
      hold(edit trial, Controls {}, 1500)
    }

    expect trial.plant_flag() succeeds
  }
}

test "a buried flag can't be shoveled, and isn't in the way of one that's standing" {
  var game = Rescue.new(7)
  game.plant_flag()
  hold(edit game, Controls {}, 1500)
  expect game.shovel_flag() is none and game.mountain.flags.buried() == 1

  // The buried flag is as near as the new one, or nearer.
  ticks_away = each(0, 20)
  hold(edit game, Controls { gear: :low }, ticks_away)
  game.plant_flag()
  hold(edit game, Controls { heading: :s, gear: :low }, ticks_away)
  hold(edit game, Controls {}, 100)
  expect game.shovel_flag() is not none
  expect game.mountain.flags.planted.map(flag => flag.buried_at_depth)
    == [1500, game.route.size + 1500]
}

test "the shovel works in any gear and any weather, with no flags left to plant" {
  var game = Rescue.new(7, each(Grade.all))
  hold(edit game, Controls {}, 300)
  for _ in 0..8 {
    hold(edit game, Controls { gear: :high }, 30)
    game.plant_flag()
  }

  driving = Controls { gear: each(Gear.all) }
  hold(edit game, driving, 5)
  expect game.shovel_flag() is not none and game.controls == driving
  expect game.mountain.flags.planted.map(flag => flag.buried_at_depth)
    == [1830, 1860, 1890, 1920, 1950, 1980, 2010, 2045]
}

// The drives are short and the waits are long, so that flags are often in reach, and often buried.
test "each flag stands for 150 seconds from when it was last planted or shoveled" (
  seed: Int,
  grade: Grade,
  legs: [(Leg, u8, Bool); 12],
) {
  var game = Rescue.new(seed, grade), places = List<Vector>(), cleared_at = List<Int>()
  for (leg, pause, plants_flag) in legs {
    (ticks, wait) = (Int(leg.lasting(0, 31).ticks), 3 * Int(pause))
    if game.ticks_until_dark() <= ticks + wait { break }
    hold(edit game, leg.driving, ticks)
    hold(edit game, Controls {}, wait)
    (now, tractor, belief) = (game.route.size, game.mountain.tractor, game.navigator)

    var nearest: Size? = none, least = 2000 * 2000 + 1
    for index, place in places {
      square = (place.east - tractor.east).pow(2) + (place.north - tractor.north).pow(2)
      if now - cleared_at[index] < 1500 and square < least { (nearest, least) = (index, square) }
    }

    expect game.shovel_flag() == nearest.map(index => places[index].minus(tractor))
    if nearest is some(index) { cleared_at[index] = now }
    expect game.navigator == belief and game.mountain.flags.carried == 8 - places.size
    expect game.mountain.flags.planted.map(flag => (flag.place, flag.buried_at_depth))
      == List.filled_by(places.size, index => (places[index], cleared_at[index] + 1500))

    if plants_flag and plant_if_possible(edit game) {
      places.push(tractor)
      cleared_at.push(now)
    }
  }
}
