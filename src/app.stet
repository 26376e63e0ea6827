// The state of the interface, and what the player can do to it.
import ./controls { ticks_per_second }
import ./debrief { Debrief }
import ./geometry { Vector, meter }
import ./navigator { leads_to }
import ./news
import ./rescue { Rescue }

const ticks_to_read = 5 * ticks_per_second

pub type Screen = briefing | driving | reading_chart | debrief(Debrief)

pub type App {
  pub readonly storm: u32,
  pub game: Rescue,
  pub screen: Screen = :briefing,
  // How far the wind has carried the falling snow.
  pub readonly snow_blown: Vector = Vector {},
  headline: Text = "",
  headline_ticks_left: Size = 0,
  // News that came with something more important, and waits until the headline is free.
  held_news: Deque<Text> = Deque(),
}

// The number is short, so that it's easy to pass on.
pub fn random_storm() -> u32 { u32(Random.below(100_000)) }

pub fn App.new(storm: u32) -> App { App { storm, game: Rescue.new(storm) } }

pub fn App.tick(edit self) {
  // The snow is the player's sign of the wind, so it moves the way that the tractor is pushed.
  claim @game.mountain.has_drifted(old @game.mountain.tractor, @game.controls)
  claim leads_to(old @snow_blown, @game.mountain.wind.push(meter), @snow_blown)

  before = news.snapshot(@game)
  @game.tick()
  @snow_blown = @snow_blown.plus(@game.mountain.wind.push(meter))
  if @headline_ticks_left > 0 { @headline_ticks_left -= 1 }
  for index, line in news.of_tick(before, @game) {
    if index == 0 { @announce(line) } else { @held_news.push_back(line) }
  }

  if @headline_ticks_left == 0 and @held_news.pop_front() is some(line) { @announce(line) }
  @debrief_if_over()
}

pub fn App.give_up(edit self) {
  @game.give_up()
  @debrief_if_over()
}

fn App.debrief_if_over(edit self) {
  if @game.ending() is some(ending) { @screen = :debrief(Debrief.new(ending)) }
}

pub fn App.plant_flag(edit self) {
  @game.plant_flag() catch reason { return @announce(news.of_refusal(reason)) }
  @announce(news.of_planting(@game.navigator.ring.radius))
}

fn App.announce(edit self, line: Str) {
  @headline = line
  @headline_ticks_left = ticks_to_read
}

pub fn App.fresh_news(self) -> Str? {
  if @headline_ticks_left > 0 { @headline[..] } else { none }
}
