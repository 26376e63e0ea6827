fn at(east: Int, north: Int) -> Vector { Vector { east, north } }

// Each tick goes 70 north, and adds 14 to the ring.
fn Navigator.driven_north(self, ticks: Int) -> Navigator {
  var driven = self
  for _ in 0..ticks {
    driven = driven.after_driving(Controls { heading: :n, gear: :low }, :steady)
  }

  driven
}

fn start() -> Navigator { Navigator.new(at(0, 0)) }

test "the ring moves and grows while driving, and not while parked" {
  driven = start().driven_north(10)
  expect driven.ring == Ring { center: at(0, 700), radius: 140 }
  expect driven.after_driving(Controls { heading: :e, gear: :parked }, each(:steady, :squall))
    == driven
}

test "a building gives the exact position" {
  shelter = Sighting { landmark: :building(at(0, 1000)), offset: at(-100, 300) }
  expect start().driven_north(10).after_seeing([shelter]).ring == Ring { center: at(100, 700) }
}

test "a flag planted by a sure driver gives the exact position" {
  flag = Sighting { landmark: :flag(0), offset: at(-90, -650) }
  seen = start().after_planting().driven_north(10).after_seeing([flag])
  expect seen.ring == Ring { center: at(90, 650) }
}

test "a flag planted blind gives back the ring that it was planted with" {
  planted = start().driven_north(10).after_planting()
  expect planted.after_seeing([Sighting { landmark: :flag(0), offset: at(0, 0) }]) == planted

  flag = Sighting { landmark: :flag(0), offset: at(-90, -650) }
  seen = planted.driven_north(10).after_seeing([flag])
  expect seen.ring == Ring { center: at(90, 1350), radius: 140 }
}

test "a blind flag becomes sure when it's seen with a building, in either order" {
  flag = Sighting { landmark: :flag(0), offset: at(0, 0) }
  shelter = Sighting { landmark: :building(at(0, 1000)), offset: at(-100, 300) }
  planted = start().driven_north(10).after_planting()
  seen = planted.after_seeing(each([flag, shelter], [shelter, flag]))
  expect seen.ring == Ring { center: at(100, 700) }
  expect seen.flag_marks == [Ring { center: at(100, 700) }]
}
