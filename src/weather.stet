// The squalls, which go by the grade and the clock alone.
import ./controls { Gear, ticks_per_second }
import ./geometry { meter }

const ticks_per_minute = 60 * ticks_per_second

// A squall fills the last `squall_ticks` of every minute.
pub table Grade | title: Str | squall_ticks: Size {
  snowfall      | "Snowfall" | 0
  blizzard      | "Blizzard" | 15 * ticks_per_second
  whiteout      | "Whiteout" | 30 * ticks_per_second
}

// What the player calls a grade, on the command line and on the keyboard.
pub type GradeNumber = Int where 1 <= it <= 3

pub fn Grade.numbered(number: GradeNumber) -> Grade { Grade.all[number - 1] }

pub fn Grade.label(self) -> Text { "{Int(self) + 1} {@title}" }

// `sight` is the radius of the circle of visibility.
pub table Weather | sight: Size {
  steady          | 40 * meter
  squall          | 20 * meter
}

// The furthest that the wind can push the tractor in one tick.
pub fn Weather.slip(self, gear: Gear) -> Size {
  claim 100 * result == gear.speed * slip_percent(self, gear)

  if self is :squall { 2 * gear.slip } else { gear.slip }
}

pub spec fn slip_percent(weather: Weather, gear: Gear) -> Int {
  match weather {
    :steady => if gear is :high { 35 } else { 20 }
    :squall => if gear is :high { 70 } else { 40 }
  }
}

// Ticks count from 1, and tick 0 is the moment of setting out.
pub fn Grade.weather_on(self, tick: Int) -> Weather {
  claim (result is :squall) == match self {
    :snowfall => false
    :blizzard => tick > 0 and (tick % 600 >= 451 or tick % 600 == 0)
    :whiteout => tick > 0 and (tick % 600 >= 301 or tick % 600 == 0)
  }

  if ticks_left_in_minute(tick) < @squall_ticks { :squall } else { :steady }
}

// How many more ticks will have the same weather as this one, unless it will never change.
pub fn Grade.ticks_until_change(self, tick: Size) -> Int? {
  claim (result is none) == (self is :snowfall)
  claim if result is some(left) {
    left >= 0
      and @weather_on(tick + left + 1) != @weather_on(tick)
      and every later in tick..=tick + left { @weather_on(later) == @weather_on(tick) }
  }

  if @squall_ticks == 0 { return none }
  match @weather_on(tick) {
    :steady => ticks_left_in_minute(tick) - @squall_ticks
    :squall => ticks_left_in_minute(tick)
  }
}

// How many ticks of its minute come after this one.
fn ticks_left_in_minute(tick: Int) -> Int {
  max(tick.round_up(ticks_per_minute), ticks_per_minute) - tick
}

expect Grade.numbered(1).label() == "1 Snowfall" and Grade.numbered(3).label() == "3 Whiteout"
