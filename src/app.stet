// The state of the interface, and what the player can do to it.
import ./geometry { Vector, meter }
import ./rescue { Rescue }

pub data App {
  storm: u32,
  game: Rescue,
  // How far the wind has carried the falling snow.
  snow_blown: Vector = Vector {},
}

pub fn App.new(storm: u32) -> App { App { storm, game: Rescue.new(storm) } }

pub fn App.tick(edit self) {
  if @game.ending() is not none { return }
  @game.tick()
  @snow_blown = @snow_blown.plus(@game.mountain.wind.push(meter))
}

pub fn App.plant_flag(edit self) {
  @game.plant_flag() catch rescue.NotPlanted(_) {}
}
