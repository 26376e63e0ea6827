// The state of the interface, and what the player can do to it.
import ./debrief { Debrief }
import ./geometry { Vector, meter }
import ./headlines { Headlines }
import ./navigator { leads_to }
import ./news
import ./palette { Looks }
import ./rescue { Rescue }
import ./weather { Grade }

pub type Screen = briefing | driving | reading_chart | asking_to_give_up | debrief(Debrief)

pub type App {
  pub readonly storm: u32,
  pub game: Rescue,
  // Chosen once, to suit the terminal.
  pub looks: Looks,
  pub screen: Screen = :briefing,
  // How far the wind has carried the falling snow.
  pub readonly snow_blown: Vector = Vector {},
  pub readonly headlines: Headlines = Headlines.new(),
}

// The number is short, so that it's easy to pass on.
pub fn random_storm() -> u32 { u32(Random.below(100_000)) }

pub fn App.new(storm: u32, grade: Grade, looks: Looks) -> App {
  App { storm, game: Rescue.new(storm, grade), looks }
}

// Goes to the briefing of a new rescue. Only the looks are kept.
pub fn App.start_over(edit self, storm: u32, grade: Grade) { self = App.new(storm, grade, @looks) }

pub fn App.grade(self) -> Grade { @game.mountain.grade }

pub fn App.tick(edit self) {
  // The snow is the player's sign of the wind, so it moves the way that the tractor is pushed.
  claim @game.mountain.has_drifted(old @game.mountain.tractor, @game.controls)
  claim leads_to(old @snow_blown, @game.mountain.wind.push(meter), @snow_blown)

  before = news.snapshot(@game)
  @game.tick()
  @snow_blown = @snow_blown.plus(@game.mountain.wind.push(meter))
  @headlines.tick(news.of_tick(before, @game))
  if news.squall_warning(@game) is some(warning) { @headlines.interrupt(warning) }
  @debrief_if_over()
}

pub fn App.give_up(edit self) {
  @game.give_up()
  @debrief_if_over()
}

fn App.debrief_if_over(edit self) {
  if @game.ending() is some(ending) { @screen = :debrief(Debrief.new(ending)) }
}

pub fn App.plant_flag(edit self) {
  @game.plant_flag() catch reason { return @headlines.reply(news.of_refusal(reason)) }
  @headlines.reply(news.of_planting(@game.navigator.ring.radius))
}

pub fn App.shovel_flag(edit self) {
  way_to_flag = @game.shovel_flag()
  @headlines.reply(news.of_shoveling(way_to_flag))
}
