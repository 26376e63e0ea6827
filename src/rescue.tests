import extra/tui { Frame }
import ./drivers { Driver, Leg, hold, plant_if_possible }
import ./pictures { view_columns, view_rows }
import ./route_map

fn wins(driver: Driver, grade: Grade) -> Int {
  var count = 0
  for seed in 0..20 {
    if driver.play(seed, grade).ending() == :all_home { count += 1 }
  }

  count
}

test "a driver who allows for the wind brings everyone home" {
  expect wins(drivers.skilled, each(Grade.all)) == 20
}

test "there's daylight enough to do it all in low gear" {
  expect wins(Driver { gear: :low, allows_for_wind: true }, each(Grade.all)) == 20
}

test "a driver who races along the estimate gets lost" {
  expect wins(Driver { gear: :high, allows_for_wind: false }, each(Grade.all)) == 0
}

// The numbers were recorded before there were lamps or squalls.
test "a rescue in fair weather without flags runs as it always has" {
  var won = 0, checksum = 0
  for storm in 1..=60 {
    game = Driver { gear: :low, allows_for_wind: false }.play(storm)
    if game.ending() == :all_home { won += 1 }
    for point in game.route {
      (actual, ring) = (point.actual, point.imagined)
      for number in [actual.east, actual.north, ring.center.east, ring.center.north, ring.radius] {
        checksum = (31 * checksum + number).floor_mod(1_000_000_007)
      }
    }
  }

  expect won == 35 and checksum == 184_365_038
}

test "night falls after six minutes" {
  var game = Rescue.new(1)
  hold(edit game, Controls {}, 3599)
  expect game.ending() is none
  game.tick()
  expect game.ending() == :nightfall
}

test "a line of flags carries a sure position out from the start, until it's buried" (seed: u8) {
  var game = Rescue.new(seed)
  game.plant_flag()
  for _ in 0..4 {
    hold(edit game, Controls { heading: :e, gear: :low }, 35)
    game.plant_flag()
  }

  expect game.navigator.ring == Ring { center: game.mountain.tractor }
  expect game.navigator.flag_marks
    == game.mountain.flags.planted.map(flag => Ring { center: flag.place })

  hold(edit game, Controls {}, 1500)
  hold(edit game, Controls { heading: :w, gear: :low }, 10)
  expect game.navigator.ring.radius == 140
}

test "a flag is refused beside another, and when there are none left" {
  var game = Rescue.new(1)
  for _ in 0..7 {
    game.plant_flag()
    expect game.plant_flag() fails :too_close
    hold(edit game, Controls { gear: :high }, 20)
  }

  game.plant_flag()
  expect game.plant_flag() fails :none_left
}

test "hikers board within 20 meters of a shelter, and get off within 20 of the hut" {
  var game = Rescue.new(each(0..5)), driver = drivers.skilled
  while game.ending() is none {
    before = game.hikers
    game.controls = driver.choose(game)
    game.tick()
    expect (game.hikers.home > before.home)
      == (before.aboard > 0 and game.mountain.is_near(hut, 2000))
    for shelter in Shelter.all {
      can_board = before.waiting_at(shelter) > 0 and before.aboard < 5
      is_there = game.mountain.is_near(game.mountain.chart.place(shelter), 2000)
      expect (game.hikers.waiting_at(shelter) < before.waiting_at(shelter))
        == (can_board and is_there)
    }
  }
}

// Drives for a minute with every building out of sight, and then plants a flag and looks at it.
fn blind_drive(wind_seed: Int) -> Rescue {
  far_away = Chart { shelters: [Vector { north: -500 * meter }; 4] }
  var game = Rescue {
    ..Rescue.new(1),
    mountain: Mountain.new(far_away, :snowfall, Wind.new(random.new(wind_seed))),
  }

  hold(edit game, Controls { heading: :n, gear: :high }, 300)
  hold(edit game, Controls { heading: :ene, gear: :low }, 300)
  game.plant_flag()
  hold(edit game, Controls {}, 10)
  game
}

fn chart_text(game: Rescue) -> Text {
  var frame = Frame.new((view_columns, view_rows))
  route_map.draw_belief(edit frame, game, has_color: true)
  frame.text()
}

test "another wind changes where I am, but not my estimate or my chart" {
  one = blind_drive(0)
  other = blind_drive(each(1..10))
  expect one.mountain.tractor != other.mountain.tractor
  expect one.navigator == other.navigator and chart_text(one) == chart_text(other)
}

test "however it's driven, the route stays in its rings and no flag is lost" (
  seed: Int,
  grade: Grade,
  legs: List<(Leg, Bool)>,
) {
  var game = Rescue.new(seed, grade), planted_at = List<Vector>()
  for (leg, plants_flag) in legs {
    game.controls = leg.driving
    for _ in 0..leg.lasting(0, 255).ticks {
      if game.ending() is none { game.tick() }
    }

    if plants_flag and plant_if_possible(edit game) { planted_at.push(game.mountain.tractor) }
  }

  flags = game.mountain.flags
  expect game.route.all(point => point.imagined.contains(point.actual))
  expect flags.planted.map(flag => flag.place) == planted_at
  expect flags.carried + flags.standing() + flags.buried() == 8
}

test "a flag is refused within 12 meters of a standing one, but not beside a buried one" {
  var game = Rescue.new(each(0..5))
  game.plant_flag()
  for _ in 0..30 {
    hold(edit game, Controls { heading: :e, gear: :low }, 1)
    var trial = copy game
    if game.mountain.tractor.minus(trailhead).length() < 1200 {
      expect trial.plant_flag() fails :too_close
      hold(edit trial, Controls {}, 1500)
    }

    expect trial.plant_flag() succeeds
  }
}
