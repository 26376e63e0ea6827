// What's really so: where the tractor is, what the wind does to it, and what can be seen from it.
import ./chart { Chart, trailhead }
import ./controls { Controls }
import ./flags { Flags }
import ./geometry { Ring, Vector, are_within, is_within, meter }
import ./navigator { Sighting }
import ./weather { Grade, Weather }
import ./wind { Wind }

// How far off a standing flag's lamp can be seen, in any weather.
pub const lamp_range = 100 * meter

pub type Mountain {
  pub readonly chart: Chart,
  pub readonly grade: Grade,
  pub readonly wind: Wind,
  pub readonly flags: Flags,
  pub readonly tractor: Vector,
  pub readonly ticks: Size = 0,
}

pub fn Mountain.new(plan: Chart, grade: Grade, take wind: Wind) -> Mountain {
  Mountain { chart: plan, grade, wind, flags: Flags.new(), tractor: trailhead }
}

// The weather of the latest tick.
pub fn Mountain.weather(self) -> Weather { @grade.weather_on(@ticks) }

pub fn Mountain.ticks_until_weather_changes(self) -> Int? { @grade.ticks_until_change(@ticks) }

// The radius of the circle of visibility.
pub fn Mountain.sight(self) -> Size { @weather().sight }

pub fn Mountain.tick(edit self, driving: Controls) {
  // The tractor ends up no further from its course than its gear can slip in this weather.
  claim is_within(
    @tractor.east - old @tractor.east - driving.stride().east,
    @tractor.north - old @tractor.north - driving.stride().north,
    @weather().slip(driving.gear),
  )
  claim @has_drifted(old @tractor, driving)

  @ticks += 1
  @wind.tick()
  @flags.let_snow_fall()
  @tractor = @tractor.plus(driving.stride()).plus(@wind.push(@weather().slip(driving.gear)))
}

// Whether the tractor got here from `start` by one stride, and one push of the gust that's blowing.
pub spec fn Mountain.has_drifted(self, start: Vector, driving: Controls) -> Bool {
  (stride, push) = (driving.stride(), @wind.push(@weather().slip(driving.gear)))
  @tractor.east == start.east + stride.east + push.east
    and @tractor.north == start.north + stride.north + push.north
}

pub fn Mountain.plant_flag(edit self) {
  require @flags.carried > 0

  @flags.plant(@tractor)
}

pub fn Mountain.shovel_flag(edit self, index: Size) {
  require index < @flags.planted.size and @flags.is_standing(@flags.planted[index])

  @flags.shovel(index)
}

pub fn Mountain.is_near(self, place: Vector, distance: Size) -> Bool {
  Ring { center: @tractor, radius: distance }.contains(place)
}

pub fn Mountain.is_in_circle(self, place: Vector) -> Bool { @is_near(place, @sight()) }

pub fn Mountain.sightings(self) -> List<Sighting> {
  // All that's reported is really there to be seen.
  claim navigator.are_true(result, @tractor, @flags.planted)
  claim every seen in result {
    match seen.landmark {
      :building(place) =>
        @chart.buildings().has(place) and is_within(seen.offset.east, seen.offset.north, @sight())
      :flag(index) => @flags.is_standing(@flags.planted[index])
        and is_within(seen.offset.east, seen.offset.north, lamp_range)
    }
  }

  // Nothing that's in sight is missed.
  claim every place in @chart.buildings() {
    if are_within(place, @tractor, @sight()) {
      result.any(seen => seen.landmark == :building(place))
    }
  }

  claim every index, flag in @flags.planted {
    if @flags.is_standing(flag) and are_within(flag.place, @tractor, lamp_range) {
      result.any(seen => seen.landmark == :flag(index))
    }
  }

  var sightings = List<Sighting>()
  for place in @chart.buildings() {
    if @is_in_circle(place) {
      sightings.push(Sighting { landmark: :building(place), offset: place.minus(@tractor) })
    }
  }

  for index, flag in @flags.planted {
    if @flags.is_standing(flag) and @is_near(flag.place, lamp_range) {
      sightings.push(Sighting { landmark: :flag(index), offset: flag.place.minus(@tractor) })
    }
  }

  sightings
}
