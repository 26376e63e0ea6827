// What the driver believes. It's worked out from the controls, from sightings and from whether
// there's a squall. This module is never given the gusts or a true position.
import ./controls { Controls }
import ./flags { Flag }
import ./geometry { Ring, Vector, are_within }
import ./weather { Weather }

// A building is known by its place on the chart, and a flag by the order of its planting.
pub type Landmark = building(Vector) | flag(Size)

// `offset` leads from the tractor to the landmark.
pub data Sighting { landmark: Landmark, offset: Vector }

pub type Navigator {
  // The estimate is its center.
  pub readonly ring: Ring,
  // For each flag that's been planted, the ring that it must be in.
  pub readonly flag_marks: List<Ring> = [],
}

pub fn Navigator.new(start: Vector) -> Navigator { Navigator { ring: Ring { center: start } } }

// Where the driver believes a landmark to be.
pub fn Navigator.mark(self, landmark: Landmark) -> Ring {
  match landmark {
    :building(place) => Ring { center: place }
    :flag(index) => @flag_marks[index]
  }
}

// Dead reckoning: the ring moves as the controls say, and grows by the most the wind could do.
pub fn Navigator.after_driving(take self, controls: Controls, weather: Weather) -> Navigator {
  claim leads_to(old @ring.center, controls.stride(), result.ring.center)
  claim result.ring.radius == old @ring.radius + weather.slip(controls.gear)
  claim result.flag_marks == old @flag_marks

  @ring.center = @ring.center.plus(controls.stride())
  @ring.radius += weather.slip(controls.gear)
  self
}

pub fn Navigator.after_planting(take self) -> Navigator {
  @flag_marks.push(@ring)
  self
}

// Takes the position from the surest landmark in sight, and then corrects the marks of the others.
pub fn Navigator.after_seeing(self, sightings: [Sighting]) -> Navigator {
  claim if sightings.is_empty() { result == self }
  claim result.ring.radius <= @ring.radius and result.is_as_sure_of_flags(self)
  claim every sighting in sightings { result.ring.radius <= @mark(sighting.landmark).radius }

  // A flag that's seen again becomes as sure as the driver is now.
  claim every sighting in sightings {
    if sighting.landmark is :flag(index) { result.flag_marks[index].radius <= result.ring.radius }
  }

  claim every tractor: Vector, planted: List<Flag> {
    if @is_right(tractor, planted) and are_true(sightings, tractor, planted) {
      result.is_right(tractor, planted)
    }
  }

  ring = @tightest_ring(sightings)
  var flag_marks = copy @flag_marks
  for sighting in sightings {
    if sighting.landmark is :flag(index) and ring.radius < flag_marks[index].radius {
      flag_marks[index] = Ring { ..ring, center: ring.center.plus(sighting.offset) }
    }
  }

  Navigator { ring, flag_marks }
}

fn Navigator.tightest_ring(self, sightings: [Sighting]) -> Ring {
  claim if sightings.is_empty() { result == @ring }
  claim result.radius <= @ring.radius
  claim every sighting in sightings { result.radius <= @mark(sighting.landmark).radius }
  claim every tractor: Vector, planted: List<Flag> {
    if @is_right(tractor, planted) and are_true(sightings, tractor, planted) {
      are_within(tractor, result.center, result.radius)
    }
  }

  var ring = @ring
  for sighting in sightings {
    mark = @mark(sighting.landmark)
    if mark.radius < ring.radius {
      ring = Ring { ..mark, center: mark.center.minus(sighting.offset) }
    }
  }

  ring
}

// Whether the tractor and the flags really are inside their rings.
pub spec fn Navigator.is_right(self, tractor: Vector, planted: [Flag]) -> Bool {
  are_within(tractor, @ring.center, @ring.radius) and marks_are_right(@flag_marks, planted)
}

pub spec fn marks_are_right(marks: [Ring], planted: [Flag]) -> Bool {
  marks.size == planted.size
    and every index, mark in marks { are_within(planted[index].place, mark.center, mark.radius) }
}

pub spec fn Navigator.is_as_sure_of_flags(self, earlier: Navigator) -> Bool {
  @flag_marks.size >= earlier.flag_marks.size
    and every index, mark in earlier.flag_marks { @flag_marks[index].radius <= mark.radius }
}

// Whether each landmark really is where its sighting says.
pub spec fn are_true(sightings: [Sighting], tractor: Vector, planted: [Flag]) -> Bool {
  every sighting in sightings {
    match sighting.landmark {
      :building(place) => leads_to(tractor, sighting.offset, place)
      :flag(index) =>
        index < planted.size and leads_to(tractor, sighting.offset, planted[index].place)
    }
  }
}

pub spec fn leads_to(from: Vector, step: Vector, to: Vector) -> Bool {
  from.east + step.east == to.east and from.north + step.north == to.north
}
