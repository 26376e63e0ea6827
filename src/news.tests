import ./controls { Controls }
import ./drivers

test "a whole rescue is told as it happens" {
  var game = Rescue.new(1), driver = drivers.skilled, told = List<Text>()
  while game.ending() is none {
    game.controls = driver.choose(game)
    before = snapshot(game)
    game.tick()
    told.append(of_tick(before, game))
  }

  expect told.any(line => line.starts_with("A landmark! It puts you"))
  expect Shelter.all.all(shelter => told.any(line => line.contains("aboard at {shelter.title}")))
  expect told.any(line => line.contains("The seats are full"))
  expect told.has("5 hikers safe by the stove. Go back for the rest.")
  expect told.all(line => line.char_count() < 80)
}

test "a burial is told once" {
  var game = Rescue.new(1)
  game.plant_flag()
  drivers.hold(edit game, Controls {}, 1498)
  for is_told in [false, true, false] {
    before = snapshot(game)
    game.tick()
    expect of_tick(before, game).has("The drifts have buried a flag.") == is_told
  }
}
