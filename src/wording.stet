// Puts the game's numbers into words.
import ./controls { ticks_per_second }
import ./geometry { meter }

pub fn distance(length: Int) -> Text { "{length / meter} m" }

// This rounds up, so that what it's a limit on is never further.
pub fn limit(length: Int) -> Text { "{length.ceil_div(meter)} m" }

pub fn certainty(radius: Size) -> Text {
  if radius == 0 { "sure" } else { "within {limit(radius)}" }
}

pub fn clock(ticks: Int) -> Text {
  seconds = ticks.ceil_div(ticks_per_second)
  "{seconds / 60}:{(seconds % 60).zero_pad(2)}"
}

expect certainty(0) == "sure" and certainty(1) == "within 1 m" and certainty(201) == "within 3 m"
expect clock(0) == "0:00" and clock(1) == "0:01" and clock(650) == "1:05"
