// The driver's chart, which has the exact place of every building.
import random { Rng }
import ./compass { Heading }
import ./geometry { Vector, meter }

pub const hut = Vector {}

// The rescue starts here, where the hut has just gone out of sight.
pub const trailhead = Vector { north: 45 * meter }

pub table Shelter | letter: Str | title: Str {
  a               | "A"         | "Alder Bothy"
  b               | "B"         | "Bear Hollow"
  c               | "C"         | "Crow's Rest"
  d               | "D"         | "Drover's Shed"
}

pub type Building = hut | shelter(Shelter)

// The dashboard lists the buildings in this order, and their names and letters choose their places
// in it. The way home matters most, so the hut comes first.
pub const buildings_in_order: [Building; 5] = [
  :hut,
  :shelter(:a),
  :shelter(:b),
  :shelter(:c),
  :shelter(:d),
]

// What it's called in the driving view and on the dashboard.
pub fn Building.short_name(self) -> Str {
  match self {
    :hut => "Hut"
    :shelter(shelter) => shelter.letter
  }
}

// What stands for it on the maps.
pub fn Building.letter(self) -> Str { @short_name()[..1] }

pub data Chart { shelters: [Vector; 4] }

// Puts the shelters about a quarter turn apart around the hut, some near and some far.
pub fn Chart.scatter(edit rng: Rng) -> Chart {
  first = Heading.all[rng.below(Heading.all.size)]
  var meters_out = [180, 230, 280, 330], shelters = [hut; 4]
  rng.shuffle(edit meters_out)
  for index, meters in meters_out {
    heading = first.turned(4 * index + rng.between(-1, 1))
    shelters[index] = hut.plus(heading.step((meters + rng.below(40)) * meter))
  }

  Chart { shelters }
}

pub fn Chart.place(self, shelter: Shelter) -> Vector { @shelters[Int(shelter)] }

pub fn Chart.locate(self, building: Building) -> Vector {
  match building {
    :hut => hut
    :shelter(shelter) => @place(shelter)
  }
}

// The place of every building.
pub fn Chart.buildings(self) -> [Vector; 5] {
  claim every spot: Vector { result.has(spot) == (spot == hut or @shelters.has(spot)) }

  var places = [hut; 5]
  for index, building in buildings_in_order { places[index] = @locate(building) }
  places
}

test "the buildings are well apart" (seed: u32) {
  var rng = random.new(seed)
  chart = Chart.scatter(edit rng)
  for index, place in chart.shelters {
    expect 175 * meter <= place.minus(hut).length() <= 370 * meter
    expect chart.shelters[..index].all(other => other.minus(place).length() > 150 * meter)
  }
}
