// The state of the interface, and what the player can do to it.
import ./controls { ticks_per_second }
import ./geometry { Vector, meter }
import ./news
import ./rescue { Rescue }

const ticks_to_read = 5 * ticks_per_second

pub type App {
  pub readonly storm: u32,
  pub game: Rescue,
  // How far the wind has carried the falling snow.
  pub readonly snow_blown: Vector = Vector {},
  headline: Text = "",
  headline_ticks_left: Size = 0,
}

pub fn App.new(storm: u32) -> App { App { storm, game: Rescue.new(storm) } }

pub fn App.tick(edit self) {
  if @game.ending() is not none { return }
  before = copy @game
  @game.tick()
  @snow_blown = @snow_blown.plus(@game.mountain.wind.push(meter))
  if @headline_ticks_left > 0 { @headline_ticks_left -= 1 }
  if news.of_tick(before, @game) is some(line) { @announce(line) }
}

pub fn App.plant_flag(edit self) {
  @game.plant_flag() catch reason { return @announce(news.of_refusal(reason)) }
  @announce(news.of_planting(@game.navigator.ring.radius))
}

fn App.announce(edit self, line: Str) {
  @headline = line
  @headline_ticks_left = ticks_to_read
}

pub fn App.fresh_news(self) -> Str? {
  if @headline_ticks_left > 0 { @headline[..] } else { none }
}
