import ./drivers { Driver, Leg, hold, plant_if_possible }

// A new rescue on a mountain that a test has made. Only this module can build one.
pub fn rescue_on(take mountain: Mountain) -> Rescue { Rescue { ..Rescue.new(1), mountain } }

fn wins(driver: Driver, grade: Grade) -> Int {
  var count = 0
  for seed in 0..20 {
    if driver.play(seed, grade).ending() == :all_home { count += 1 }
  }

  count
}

test "a driver who allows for the wind brings everyone home" {
  expect wins(drivers.skilled, each(Grade.all)) == 20
}

test "there's daylight enough to do it all in low gear" {
  expect wins(Driver { gear: :low, allows_for_wind: true }, each(Grade.all)) == 20
}

test "a driver who races along the estimate gets lost" {
  expect wins(Driver { gear: :high, allows_for_wind: false }, each(Grade.all)) == 0
}

// The numbers were recorded before there were lamps or squalls.
test "a rescue in fair weather without flags runs as it always has" {
  var won = 0, checksum = 0
  for storm in 1..=60 {
    game = Driver { gear: :low, allows_for_wind: false }.play(storm)
    if game.ending() == :all_home { won += 1 }
    for point in game.route {
      (actual, ring) = (point.actual, point.imagined)
      for number in [actual.east, actual.north, ring.center.east, ring.center.north, ring.radius] {
        checksum = (31 * checksum + number).floor_mod(1_000_000_007)
      }
    }
  }

  expect won == 35 and checksum == 184_365_038
}

test "night falls after six minutes" {
  var game = Rescue.new(1)
  hold(edit game, Controls {}, 3599)
  expect game.ending() is none
  game.tick()
  expect game.ending() == :nightfall
}

test "hikers board within 20 meters of a shelter, and get off within 20 of the hut" {
  var game = Rescue.new(each(0..5)), driver = drivers.skilled
  while game.ending() is none {
    before = game.hikers
    game.controls = driver.choose(game)
    game.tick()
    expect (game.hikers.home > before.home)
      == (before.aboard > 0 and game.mountain.is_near(hut, 2000))
    for shelter in Shelter.all {
      can_board = before.waiting_at(shelter) > 0 and before.aboard < 5
      is_there = game.mountain.is_near(game.mountain.chart.place(shelter), 2000)
      expect (game.hikers.waiting_at(shelter) < before.waiting_at(shelter))
        == (can_board and is_there)
    }
  }
}

test "however it's driven, the route stays in its rings and no flag is lost" (
  seed: Int,
  grade: Grade,
  legs: List<(Leg, Bool)>,
) {
  var game = Rescue.new(seed, grade), planted_at = List<Vector>()
  for (leg, plants_flag) in legs {
    game.controls = leg.driving
    for _ in 0..leg.lasting(0, 255).ticks {
      if game.ending() is none { game.tick() }
    }

    if plants_flag and plant_if_possible(edit game) { planted_at.push(game.mountain.tractor) }
  }

  flags = game.mountain.flags
  expect game.route.all(point => point.imagined.contains(point.actual))
  expect flags.planted.map(flag => flag.place) == planted_at
  expect flags.carried + flags.standing() + flags.buried() == 8
}
