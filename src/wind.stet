// The crosswind. It comes in gusts around a prevailing direction, which slowly wanders.
import random { Rng }
import ./compass { Heading }
import ./controls { ticks_per_second }
import ./geometry { Vector, is_within }

pub type Percent = Int where 0 <= it <= 100

pub data Gust { toward: Heading, strength: Percent }

pub type Wind { pub readonly gust: Gust, gust_ticks_left: Size = 0, prevailing: Heading, rng: Rng }

pub fn Wind.new(take rng: Rng) -> Wind {
  prevailing = Heading.all[rng.below(Heading.all.size)]
  Wind { gust: Gust { toward: prevailing, strength: 100 }, prevailing, rng }
}

pub fn Wind.tick(edit self) {
  if @gust_ticks_left == 0 { @start_gust() } else { @gust_ticks_left -= 1 }
}

fn Wind.start_gust(edit self) {
  @prevailing = @prevailing.turned(@rng.between(-1, 1))
  @gust = Gust { toward: @prevailing.turned(@rng.between(-2, 2)), strength: @rng.between(55, 100) }
  @gust_ticks_left = @rng.between(2 * ticks_per_second, 6 * ticks_per_second)
}

// How far the wind moves something that its strongest gust would move by `limit`.
pub fn Wind.push(self, limit: Size) -> Vector {
  claim is_within(result.east, result.north, limit)

  length = limit * @gust.strength / 100
  @gust.toward.step(length)
}

// Whatever the wind moves, such as the snow and the tractor, it never moves in opposite ways.
pub proof fn pushes_agree(wind: Wind, one_limit: u16, other_limit: u16) {
  claim wind.push(one_limit).east * wind.push(other_limit).east >= 0
  claim wind.push(one_limit).north * wind.push(other_limit).north >= 0
}

test "the gusts don't cancel out over a drive, but they do change direction" (seed: u32) {
  var wind = Wind.new(random.new(seed)), drift = Vector {}, directions = Set<Heading>()
  for tick in 0..120 * ticks_per_second {
    wind.tick()
    directions.add(wind.gust.toward)
    if tick < 100 { drift = drift.plus(wind.push(100)) }
  }

  expect 2_000 <= drift.length() <= 10_000
  expect directions.size > 1
}
