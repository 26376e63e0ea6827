// Ways for the tests to drive a bare Rescue: by a robot, with steady controls, or along legs.
import ./chart { Shelter, hut }
import ./compass { Heading, rough_bearing }
import ./controls { Controls, Gear }
import ./geometry { Vector, meter }
import ./hikers
import ./rescue { NotPlanted, Rescue, daylight_ticks }
import ./weather { Grade }

// A robot that uses only what a player can see: the estimate, the chart and the way that the snow
// is blowing.
pub data Driver { gear: Gear, allows_for_wind: Bool, guessed_drift: Vector = Vector {} }

pub const skilled = Driver { gear: :high, allows_for_wind: true }

// The nearest shelter where someone waits, or the hut if there's none or the seats are full.
fn next_stop(game: Rescue) -> Vector {
  if game.hikers.aboard == hikers.seats { return hut }
  places = Shelter.all
    .filter(shelter => game.hikers.waiting_at(shelter) > 0)
    .map(shelter => game.mountain.chart.place(shelter))
  places.min_by(place => place.minus(game.navigator.ring.center).length()) else hut
}

// Call this once before each tick.
pub fn Driver.choose(edit self, game: Rescue) -> Controls {
  ring = game.navigator.ring
  if ring.radius == 0 { @guessed_drift = Vector {} }
  if @allows_for_wind {
    slip = game.mountain.weather().slip(@gear)
    @guessed_drift = @guessed_drift.plus(game.mountain.wind.gust.toward.step(slip * 3 / 4))
  }

  Controls {
    heading: rough_bearing(next_stop(game).minus(ring.center.plus(@guessed_drift))),
    gear: @gear,
  }
}

pub fn Driver.play(take self, seed: Int, grade: Grade = :snowfall) -> Rescue {
  var game = Rescue.new(seed, grade)
  while game.ending() is none {
    game.controls = @choose(game)
    game.tick()
  }

  game
}

// Keeps the controls steady for a while. A bare Rescue has no news, so none is told.
pub fn hold(edit game: Rescue, driving: Controls, ticks: Int) {
  game.controls = driving
  for _ in 0..ticks { game.tick() }
}

// Returns whether a flag was planted.
pub fn plant_if_possible(edit game: Rescue) -> Bool {
  game.plant_flag() catch NotPlanted(_) { return false }
  true
}

// One stretch of a drive.
pub data Leg { driving: Controls, ticks: u16 }

// Brings a generated leg's ticks within these limits.
pub fn Leg.lasting(self, least: u16, most: u16) -> Leg {
  Leg { ..self, ticks: least + @ticks % (most - least + 1) }
}

// The game after every `interval` ticks of each leg, and at its end. By default the driver tries to
// plant a flag wherever a leg begins.
pub fn along(
  take game: Rescue,
  legs: [Leg],
  interval: Int = daylight_ticks,
  plants_flags: Bool = true,
) -> List<Rescue> {
  var found = List<Rescue>()
  for leg in legs {
    if plants_flags { _ = plant_if_possible(edit game) }
    var ticks_left = Int(leg.ticks)
    loop {
      hold(edit game, leg.driving, min(ticks_left, interval))
      found.push(game)
      ticks_left -= interval
      if ticks_left <= 0 { break }
    }
  }

  found
}

// The game every five seconds through two rescues: a careful one, and one that gets badly lost.
// Each driver plants a flag now and then, so there are sure, blind and buried ones.
pub fn moments(seed: Int, grade: Grade = :snowfall) -> List<Rescue> {
  var found = List<Rescue>()
  for gear in [Gear.low, :high] {
    var game = Rescue.new(seed, grade), driver = Driver { gear, allows_for_wind: gear is :low }
    while game.ending() is none {
      if game.route.size % 300 == 0 { _ = plant_if_possible(edit game) }
      game.controls = driver.choose(game)
      if game.route.size % 50 == 0 { found.push(game) }
      game.tick()
    }
  }

  found
}
