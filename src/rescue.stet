// One rescue, from start to end. It's the only go-between for the mountain, which holds
// the truth, and the navigator, which holds the driver's belief.
import random
import ./chart { Chart, Shelter, hut, trailhead }
import ./controls { Controls, ticks_per_second }
import ./flags { Flag, ticks_to_bury }
import ./geometry { Ring, Vector, are_within, meter, squared_distance }
import ./hikers { Hikers }
import ./mountain { Mountain, lamp_range }
import ./navigator { Navigator, leads_to }
import ./weather { Grade }
import ./wind { Wind }

pub const daylight_ticks = 6 * 60 * ticks_per_second

// How far hikers will walk between a building and the tractor.
const reach = 20 * meter

// This stops a key that's held down from planting the whole supply in one spot.
const flag_spacing = 12 * meter

// How far from the tractor a flag can be shoveled.
pub const shovel_reach = 20 * meter

pub type Ending = all_home | nightfall | gave_up

pub type NotPlanted = none_left | too_close

// Where the tractor was at one tick, and where the driver thought it was.
pub data Waypoint { actual: Vector, imagined: Ring }

pub type Rescue {
  pub controls: Controls = Controls {},
  pub readonly mountain: Mountain,
  pub readonly navigator: Navigator,
  pub readonly hikers: Hikers,
  // One waypoint for each tick so far.
  pub readonly route: List<Waypoint> = [],
  has_given_up: Bool = false,
}
  // The tractor is inside the uncertainty ring, and each flag is inside the ring that marks it.
  claim @navigator.is_right(@mountain.tractor, @mountain.flags.planted)

  // No flag moves or is dug out, and the driver never gets less sure of where one is.
  claim every method { @mountain.flags.follows(old @mountain.flags) }
  claim every method { @navigator.is_as_sure_of_flags(old @navigator) }

  // Nothing that the driver does gets a flag buried any sooner.
  claim every method {
    every index, flag in old @mountain.flags.planted {
      @mountain.flags.planted[index].buried_at_depth >= flag.buried_at_depth
    }
  }

  // A new flag is where the tractor really is, and the snow and squalls keep time with the route.
  claim every method {
    every index, flag in @mountain.flags.planted {
      index < old @mountain.flags.planted.size or flag.place == @mountain.tractor
    }
  }

  claim @mountain.flags.snow_depth == @route.size
  claim @mountain.ticks == @route.size

  // Hikers get on only at their shelter, and off only at the hut. No building ever moves.
  claim every method { moved_only_at_buildings(old @hikers, @hikers, @mountain) }
  claim every method { @mountain.chart == old @mountain.chart }

  // The grade is settled before the rescue begins.
  claim every method { @mountain.grade == old @mountain.grade }

  // Neither the tractor nor the ring can move without the route recording it.
  claim match @route.last() {
    some(point) => point.actual == @mountain.tractor and point.imagined == @navigator.ring
    none => @mountain.tractor == trailhead and @navigator.ring == Ring { center: trailhead }
  }

  // Nobody drives in the dark.
  claim @route.size <= daylight_ticks

  // What's been recorded never changes, and never shows the tractor outside its ring.
  claim every method {
    @route.size >= old @route.size and @route[..old @route.size] == old @route
  }

  claim every point in @route {
    are_within(point.actual, point.imagined.center, point.imagined.radius)
  }

pub proof fn flags_are_buried_on_time(game: Rescue) {
  claim every flag in game.mountain.flags.planted {
    game.mountain.flags.is_standing(flag) == (game.route.size < flag.buried_at_depth)
  }
}

// The weather, its countdown and the circle go by the grade and the time, and nothing else.
pub proof fn squalls_keep_time(game: Rescue) {
  claim game.mountain.weather() == game.mountain.grade.weather_on(game.route.size)
  claim game.mountain.ticks_until_weather_changes()
    == game.mountain.grade.ticks_until_change(game.route.size)
  claim game.mountain.sight()
    == if game.mountain.weather() is :squall { 20 * meter } else { 40 * meter }
}

// The same seed gives the same shelters, hikers and gusts, at every grade.
pub fn Rescue.new(seed: Int, grade: Grade = :snowfall) -> Rescue {
  claim result.mountain.grade == grade

  var rng = random.new(seed)
  plan = Chart.scatter(edit rng)
  Rescue {
    hikers: Hikers.scatter(edit rng),
    mountain: Mountain.new(plan, grade, Wind.new(rng)),
    navigator: Navigator.new(trailhead),
  }
}

pub fn Rescue.ending(self) -> Ending? {
  claim (result == :all_home) == @hikers.are_all_home()
  claim (result == :nightfall) == (@route.size == daylight_ticks and not @hikers.are_all_home())
  claim if result == :gave_up { @has_given_up }

  if @hikers.are_all_home() { return :all_home }
  if @ticks_until_dark() <= 0 { return :nightfall }
  if @has_given_up { :gave_up } else { none }
}

pub fn Rescue.ticks_until_dark(self) -> Int { daylight_ticks - @route.size }

// Each standing flag's index, and the ring in which the driver believes it to be. The driver is
// told of every burial, so this gives nothing away.
pub fn Rescue.marks_of_standing_flags(self) -> List<(Size, Ring)> {
  var marks = List<(Size, Ring)>()
  for index, flag in @mountain.flags.planted {
    if @mountain.flags.is_standing(flag) { marks.push((index, @navigator.flag_marks[index])) }
  }

  marks
}

pub fn Rescue.give_up(edit self) { @has_given_up = true }

pub fn Rescue.tick(edit self) {
  require @ending() is none

  claim @mountain.has_drifted(old @mountain.tractor, @controls)

  // The estimate follows from the last one, the controls, the weather and what's in sight, and
  // nothing else.
  claim @navigator
    == (old @navigator).after_driving(old @controls, @mountain.weather())
      .after_seeing(@mountain.sightings())

  // A huge ring would hold the tractor too, so this one grows by no more than the wind could push.
  claim @navigator.ring.radius
    <= old @navigator.ring.radius + @mountain.weather().slip(@controls.gear)
  claim @has_used_landmarks(old @navigator.flag_marks)

  // However bad the weather, it can't move a parked tractor, or hide a building that's in reach.
  claim if @controls.gear is :parked {
    @mountain.tractor == old @mountain.tractor
      and @navigator.ring.radius <= old @navigator.ring.radius
  }

  claim every place in @mountain.chart.buildings() {
    if can_reach(@mountain, place) { @navigator.ring.radius == 0 }
  }

  // A tick plants nothing, and adds one true waypoint.
  claim @mountain.flags.planted == old @mountain.flags.planted
  claim @route == old @route + [Waypoint { actual: @mountain.tractor, imagined: @navigator.ring }]

  // Everyone who can get off or on does so.
  claim if can_reach(@mountain, hut) { @hikers.home == old @hikers.home + old @hikers.aboard }
  claim @has_left_no_hiker_behind()

  drive(edit @mountain, edit @navigator, @controls)
  @navigator = @navigator.after_seeing(@mountain.sightings())
  @route.push(Waypoint { actual: @mountain.tractor, imagined: @navigator.ring })
  @exchange_hikers()
}

// This isn't a method of Rescue, because it leaves the route a tick behind.
fn drive(edit truth: Mountain, edit belief: Navigator, driving: Controls) {
  proved require belief.is_right(truth.tractor, truth.flags.planted)

  claim belief.is_right(truth.tractor, truth.flags.planted)
  claim truth.has_drifted(old truth.tractor, driving)
  claim belief == (old belief).after_driving(driving, truth.weather())

  spec start = truth.tractor
  spec ring = belief.ring
  truth.tick(driving)
  belief = belief.after_driving(driving, truth.weather())

  // The error so far fits the old ring, and this tick's push fits what the ring has grown by.
  proof geometry.triangle_inequality(
    start.east - ring.center.east,
    start.north - ring.center.north,
    ring.radius,
    truth.tractor.east - start.east - driving.stride().east,
    truth.tractor.north - start.north - driving.stride().north,
    truth.weather().slip(driving.gear),
  )
}

// A building in sight has left no doubt, and a standing flag no more than its mark had.
pub spec fn Rescue.has_used_landmarks(self, marks: [Ring]) -> Bool {
  radius = @navigator.ring.radius
  used_buildings = every place in @mountain.chart.buildings() {
    if are_within(place, @mountain.tractor, @mountain.sight()) { radius == 0 }
  }

  used_buildings and every index, flag in @mountain.flags.planted {
    if @mountain.flags.is_standing(flag) and are_within(flag.place, @mountain.tractor, lamp_range) {
      index < marks.size and radius <= marks[index].radius
    }
  }
}

pub spec fn can_reach(truth: Mountain, building: Vector) -> Bool {
  are_within(building, truth.tractor, reach)
}

pub spec fn moved_only_at_buildings(before: Hikers, after: Hikers, truth: Mountain) -> Bool {
  arrived = after.home - before.home
  got_off_at_hut = arrived == 0 or (arrived == before.aboard and can_reach(truth, hut))
  got_off_at_hut and every shelter: Shelter {
    boarded = before.waiting_at(shelter) - after.waiting_at(shelter)
    boarded == 0 or (boarded > 0 and can_reach(truth, truth.chart.place(shelter)))
  }
}

// Nobody is left in a shelter that's in reach while there's a free seat.
pub spec fn Rescue.has_left_no_hiker_behind(self) -> Bool {
  every shelter: Shelter {
    if can_reach(@mountain, @mountain.chart.place(shelter)) {
      @hikers.waiting_at(shelter) == 0 or @hikers.aboard == hikers.seats
    }
  }
}

fn Rescue.exchange_hikers(edit self) {
  claim if can_reach(@mountain, hut) { @hikers.home == old @hikers.home + old @hikers.aboard }
  claim @has_left_no_hiker_behind()

  if @mountain.is_near(hut, reach) { _ = @hikers.unload() }
  for shelter in Shelter.all {
    if @mountain.is_near(@mountain.chart.place(shelter), reach) { _ = @hikers.board(shelter) }
  }
}

pub fn Rescue.plant_flag(edit self) {
  // Planting tells the driver nothing, and the flag is marked with the ring as it is now.
  claim @navigator.ring == old @navigator.ring
  claim if succeeds {
    @navigator.flag_marks == old @navigator.flag_marks + [@navigator.ring]
  }

  // It goes in where the tractor really is, and will stand for its full time.
  claim if succeeds {
    @mountain.flags.planted
      == old @mountain.flags.planted
        + [Flag { place: old @mountain.tractor, buried_at_depth: @route.size + ticks_to_bury }]
  }

  claim succeeds == (old @mountain.flags.carried > 0 and not (old self).is_crowded_by_a_flag())
  claim if fails { identical(self, old self) }

  if @mountain.flags.carried == 0 { fail NotPlanted.none_left }
  if @is_beside_a_flag() { fail NotPlanted.too_close }
  @mountain.plant_flag()
  @navigator = @navigator.after_planting()
}

pub spec fn Rescue.is_crowded_by_a_flag(self) -> Bool {
  any flag in @mountain.flags.planted {
    east = flag.place.east - @mountain.tractor.east
    north = flag.place.north - @mountain.tractor.north
    @mountain.flags.is_standing(flag) and east * east + north * north < flag_spacing * flag_spacing
  }
}

// This goes by what's in sight, so that a refusal can't give away a flag that the driver doesn't
// see. It misses none, since a lamp shows from much further than the flags' spacing.
fn Rescue.is_beside_a_flag(self) -> Bool {
  claim result == @is_crowded_by_a_flag()

  @mountain.sightings()
    .any(seen => seen.landmark is :flag(_) and seen.offset.length() < flag_spacing)
}

// Gives the nearest standing flag its full time again, and returns the step from the tractor to it.
// It returns none if there's no standing flag in reach.
//
// The claims spell out the 150 seconds and the 20 meters, and don't use the code's constants, so
// that a wrong constant fails the proof.
pub fn Rescue.shovel_flag(edit self) -> Vector? {
  // The rule: the nearest flag will stand for exactly 150 seconds, and every other is as it was.
  claim every index, flag in old @mountain.flags.planted {
    @mountain.flags.planted[index]
      == if (old self).is_first_to_shovel(index) {
        Flag { ..flag, buried_at_depth: @route.size + 150 * ticks_per_second }
      } else {
        flag
      }
  }

  // The step leads to that flag. Only one can be first, so the driver is never told of another.
  claim if result is some(way) {
    any index, flag in old @mountain.flags.planted {
      (old self).is_first_to_shovel(index) and leads_to(@mountain.tractor, way, flag.place)
    }
  }

  // It's refused only if no standing flag is in reach, and then nothing changes.
  claim (result is not none)
    == any flag in old @mountain.flags.planted { (old self).can_shovel(flag) }
  claim if result is none { identical(self, old self) }

  // It costs no flag and no time, doesn't stop the tractor, and makes the driver no surer.
  claim @mountain.flags.carried == old @mountain.flags.carried
    and @route == old @route
    and @controls == old @controls
    and @navigator == old @navigator

  area = Ring { center: @mountain.tractor, radius: shovel_reach }
  index = try @mountain.flags.nearest_standing(area)
  @mountain.shovel_flag(index)
  @mountain.flags.planted[index].place.minus(@mountain.tractor)
}

pub spec fn Rescue.can_shovel(self, flag: Flag) -> Bool {
  @route.size < flag.buried_at_depth and are_within(flag.place, @mountain.tractor, 20 * meter)
}

// Whether this flag can be shoveled, and any other that can is further off, or as far and newer.
pub spec fn Rescue.is_first_to_shovel(self, index: Size) -> Bool {
  planted = @mountain.flags.planted
  index < planted.size and @can_shovel(planted[index]) and every other, flag in planted {
    lead = squared_distance(flag.place, @mountain.tractor)
      - squared_distance(planted[index].place, @mountain.tractor)
    if @can_shovel(flag) { lead > 0 or (lead == 0 and index <= other) }
  }
}

pub proof fn only_one_flag_is_first_to_shovel(game: Rescue, one: Size, other: Size) {
  require game.is_first_to_shovel(one) and game.is_first_to_shovel(other)

  claim one == other
}
