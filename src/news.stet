// The line that tells the player what has just happened.
import ./chart { Shelter }
import ./compass { exact_bearing, rough_bearing }
import ./controls { ticks_per_second }
import ./flags { ticks_to_bury }
import ./geometry { Vector, meter }
import ./hikers { Hikers, seats }
import ./rescue { NotPlanted, Rescue }
import ./weather { Weather }
import ./wording

// A smaller correction than this isn't worth a message.
const notable_error = 5 * meter

// How long before a squall the player is warned.
const warning_ticks = 5 * ticks_per_second

// What's noted before a tick, to compare afterward.
pub type Snapshot { hikers: Hikers, flags_buried: Size, expected_place: Vector, weather: Weather }

pub fn snapshot(game: Rescue) -> Snapshot {
  Snapshot {
    hikers: game.hikers,
    flags_buried: game.mountain.flags.buried(),
    expected_place: game.navigator.ring.center.plus(game.controls.stride()),
    weather: game.mountain.weather(),
  }
}

// The changes in one tick, with the most important first.
pub fn of_tick(before: Snapshot, after: Rescue) -> List<Text> {
  lines = [
    of_clearing(before, after),
    of_hikers(before, after),
    of_correction(before, after),
    of_burial(before, after),
  ]
  lines.filter_map(line => line)
}

// It's kept apart from the other news, since it would be no use if it were late.
pub fn squall_warning(game: Rescue) -> Str? {
  is_due = game.mountain.weather() is :steady
    and game.mountain.ticks_until_weather_changes() == warning_ticks
  if is_due {
    "A squall is coming! You'll see half as far, and drift twice as much."
  } else {
    none
  }
}

fn of_clearing(before: Snapshot, after: Rescue) -> Text? {
  has_passed = before.weather is :squall and after.mountain.weather() is :steady
  if has_passed { "The squall has passed." } else { none }
}

fn of_hikers(before: Snapshot, after: Rescue) -> Text? {
  arrived = after.hikers.home - before.hikers.home
  if arrived > 0 {
    return "{arrived.with_noun("hiker", "hikers")} safe by the stove. Go back for the rest."
  }

  shelter =
    try Shelter.all.first_where(it => after.hikers.waiting_at(it) < before.hikers.waiting_at(it))
  boarded = (after.hikers.aboard - before.hikers.aboard).with_noun("hiker climbs", "hikers climb")
  advice = if after.hikers.aboard == seats { " The seats are full: make for the hut." } else { "" }
  "{boarded} aboard at {shelter.title}.{advice}"
}

fn of_correction(before: Snapshot, after: Rescue) -> Text? {
  error = after.navigator.ring.center.minus(before.expected_place)
  if error.length() < notable_error { return none }
  "A landmark! It puts you {wording.distance(error.length())} {rough_bearing(error).label()} of your reckoning."
}

fn of_burial(before: Snapshot, after: Rescue) -> Text? {
  if after.mountain.flags.buried() == before.flags_buried { return none }
  "The drifts have buried a flag."
}

pub fn of_planting(radius: Size) -> Text {
  if radius == 0 { return "Flag planted on a sure position." }
  "Flag planted blind. It can only place you {wording.certainty(radius)}."
}

pub table of_refusal(reason: NotPlanted) -> Str {
  :none_left => "You have no flags left."
  :too_close => "There's already a flag here."
}

// `way_to_flag` leads from the tractor to the flag that was shoveled, if one was.
pub fn of_shoveling(way_to_flag: Vector?) -> Text {
  way = way_to_flag else return "No standing flag within reach."
  flag = if way.length() < meter {
    "Flag"
  } else {
    "Flag {wording.distance(way.length())} {exact_bearing(way).label()}"
  }

  "{flag} shoveled clear. It will stand for {wording.clock(ticks_to_bury)}."
}

// What to say when nothing has happened for a while.
pub fn hint(game: Rescue) -> Str {
  radius = game.navigator.ring.radius
  if game.controls.gear is :parked {
    return "Parked, and the daylight is going. Press ↑ to drive."
  }

  if radius == 0 {
    return "You know just where you are. A flag planted now would be a sure one."
  }

  if radius <= game.mountain.sight() { return "The wind pushes you the way that the snow blows." }
  "Your ring is wider than you can see. If a building isn't there, try upwind."
}
