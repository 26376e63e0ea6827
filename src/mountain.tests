import random
import ./chart { hut }

fn mountain_with_tractor_at(east: Int, north: Int) -> Mountain {
  var rng = random.new(1)
  plan = Chart.scatter(edit rng)
  Mountain { ..Mountain.new(plan, :snowfall, Wind.new(rng)), tractor: Vector { east, north } }
}

test "the hut is seen from 40 meters and no further" {
  expect mountain_with_tractor_at(2400, 3200).sightings()
    == [Sighting { landmark: :building(hut), offset: Vector { east: -2400, north: -3200 } }]
  expect mountain_with_tractor_at(2400, 3201).sightings().is_empty()
}

test "in a squall, the hut is seen from 20 meters and no further" {
  (north, count) = each((1600, 1), (1601, 0))
  mountain = Mountain { ..mountain_with_tractor_at(1200, north), grade: :whiteout, ticks: 301 }
  expect mountain.sightings().size == count
}

test "a flag is seen from 100 meters and no further, and the hut beside it isn't" {
  var planted = Mountain { ..mountain_with_tractor_at(0, 0), grade: :whiteout, ticks: each(0, 301) }
  planted.plant_flag()
  expect Mountain { ..planted, tractor: Vector { east: 6000, north: 8000 } }.sightings()
    == [Sighting { landmark: :flag(0), offset: Vector { east: -6000, north: -8000 } }]
  expect Mountain { ..planted, tractor: Vector { east: 6000, north: 8001 } }.sightings().is_empty()
}

test "a parked tractor stays put, and sees its flag until that's buried" {
  var mountain = mountain_with_tractor_at(5000, 0)
  mountain.plant_flag()
  for _ in 0..flags.ticks_to_bury {
    expect mountain.sightings() == [Sighting { landmark: :flag(0), offset: Vector {} }]
    mountain.tick(Controls {})
  }

  expect mountain.sightings().is_empty()
}

test "the wind pushes a moving tractor off its course" {
  var mountain = mountain_with_tractor_at(0, 0)
  for _ in 0..100 { mountain.tick(Controls { heading: :n, gear: :high }) }
  expect 15 * meter < mountain.tractor.minus(Vector { north: 140 * meter }).length() <= 49 * meter
}
