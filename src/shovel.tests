// The shovel: which flag it takes, how long that flag then stands, its key and its answer.
import ./app { App }
import ./compass { Heading }
import ./controls { Controls, Gear }
import ./drivers { Leg, hold, plant_if_possible }
import ./geometry { Vector }
import ./palette
import ./pictures { glyphs, magenta }
import ./players { Player }
import ./rescue { Rescue }
import ./weather { Grade }

const shoveled = "Flag shoveled clear. It will stand for 2:30."
const out_of_reach = "No standing flag within reach."
const burial = "The drifts have buried a flag."

fn shoveled_at(way: Str) -> Text { "Flag {way} shoveled clear. It will stand for 2:30." }

// Parks, and expects the flag with this index to be buried on this very tick.
fn Player.check_burial(edit self, index: Size, ticks: Int) {
  @press("ss")
  @fast_forward_to(ticks - 1)
  before = @state.game.mountain.flags
  expect before.is_standing(before.planted[index]) and not @screen().contains(burial)
  @wait(1)
  after = @state.game.mountain.flags
  expect not after.is_standing(after.planted[index])
  expect @screen().contains("{before.buried() + 1} buried")
}

// How far off each flag really is, to this many decimal places.
fn Player.meters_to_flags(self, places: Int) -> List<Text> {
  mountain = @state.game.mountain
  gaps = mountain.flags.planted.map(flag => flag.place.minus(mountain.tractor))
  gaps.map(gap => (gap.exact_length() / 100.0).to_fixed(places))
}

// A player who's parked beside the first of two flags, with the second to the north.
fn between_two_flags() -> Player {
  var player = Player.new(7)
  player.press(" w")
  player.wait_until(25)
  player.press(" dddddddd")
  player.wait_until(45)
  player.press("s")
  expect player.meters_to_flags(2) == ["1.56", "15.99"]
  player
}

// What the shovel should say of a flag that's this far from the tractor.
fn answer_for(way: Vector) -> Text {
  meters = (way.exact_length() / 100.0).floor()
  if meters == 0.0 { return "Flag shoveled clear. It will stand for 2:30." }
  point = Heading.all.max_by(point => {
    angle = (22.5 * F64(Int(point))).to_radians()
    F64(way.east) * angle.sin() + F64(way.north) * angle.cos()
  }) else panic("the compass has points")

  "Flag {meters} m {point.label()} shoveled clear. It will stand for 2:30."
}

// ## Which flag is shoveled

test "the shovel reaches 20 meters, and doesn't stop the tractor" {
  (ticks, places, meters, answer, buried_on) =
    each((31, 1, "19.4", shoveled_at("19 m S"), 1531), (32, 2, "20.01", "{out_of_reach}", 1500))

  var player = Player.new(7)
  player.press(" w")
  player.wait_until(ticks)
  expect player.meters_to_flags(places) == [meters]
  player.press("c")
  expect player.footer()[0] == answer and player.gauge("Gear") == "low"
  expect player.state.game.route.size == ticks
  player.check_burial(0, buried_on)
}

test "of two flags in reach, only the nearer is shoveled" {
  var player = Player.new(7)
  player.press(" w")
  player.wait_until(25)
  player.press(" s")
  expect player.meters_to_flags(0) == ["16", "0"]
  player.fast_forward_to(600)
  player.press("c")
  player.check_burial(0, 1500)
  player.check_burial(1, 2100)
}

test "the nearer flag is shoveled even if it's the older" {
  var player = between_two_flags()
  player.fast_forward_to(600)
  player.press("c")
  expect player.footer()[0] == shoveled_at("1 m W")
  player.check_burial(1, 1525)
  player.check_burial(0, 2100)
}

test "a buried flag can't be shoveled, and isn't in the way of one that's standing" {
  var game = Rescue.new(7)
  game.plant_flag()
  hold(edit game, Controls {}, 1500)
  expect game.shovel_flag() is none and game.mountain.flags.buried() == 1

  // The buried flag is as near as the new one, or nearer.
  ticks_away = each(0, 20)
  hold(edit game, Controls { gear: :low }, ticks_away)
  game.plant_flag()
  hold(edit game, Controls { heading: :s, gear: :low }, ticks_away)
  hold(edit game, Controls {}, 100)
  expect game.shovel_flag() is not none
  expect game.mountain.flags.planted.map(flag => flag.buried_at_depth)
    == [1500, game.route.size + 1500]
}

test "the shovel works in any gear and any weather, with no flags left to plant" {
  var game = Rescue.new(7, each(Grade.all))
  hold(edit game, Controls {}, 300)
  for _ in 0..8 {
    hold(edit game, Controls { gear: :high }, 30)
    game.plant_flag()
  }

  driving = Controls { gear: each(Gear.all) }
  hold(edit game, driving, 5)
  expect game.shovel_flag() is not none and game.controls == driving
  expect game.mountain.flags.planted.map(flag => flag.buried_at_depth)
    == [1830, 1860, 1890, 1920, 1950, 1980, 2010, 2045]
}

// ## What it does to that flag

test "a flag that's shoveled at 100 seconds stands until 250" {
  var player = Player.new(7)
  player.press(" ")
  player.fast_forward_to(1000)
  player.press("c")
  expect player.footer()[0] == shoveled
  for ticks in 1000..2500 {
    player.wait_until(ticks)
    screen = player.screen()
    expect ["7 carried", "1 standing", "0 buried"].all(count => screen.contains(count))
    expect not screen.contains(burial)
  }

  player.wait_until(2500)
  expect ["7 carried", "0 standing", "1 buried", burial].all(it => player.screen().contains(it))
}

test "a flag that's shoveled on its last tick, and again later, is standing at nightfall" {
  var player = Player.new(7)
  player.press(" ")
  for ticks in [1499, 2900] {
    player.fast_forward_to(ticks)
    player.press("c")
    expect player.footer()[0] == shoveled
  }

  player.fast_forward_to(3599)
  expect player.screen().contains("1 standing")
  player.wait(1)
  expect player.screen().contains("Night has fallen.") and player.gauge("Flags") == "1 planted"

  // The T covers it once the route is drawn.
  expect player.picture().text().contains("⚑") and not player.picture().text().contains("x")
}

test "a blind flag can be shoveled in a squall, and is no surer for it" {
  var player = Player.new(7, :whiteout)
  player.press("w")
  player.wait_until(100)
  player.press(" s")
  player.fast_forward_to(400)
  expect player.gauge("Squall").starts_with("ends in")
  player.press("c")
  expect player.footer().has(shoveled) and player.gauge("Position") == "within 14 m"

  // The tractor covers the flag, so look back at it from a little way off.
  var leaver = Player.joining(player.state.game)
  leaver.press("w")
  leaver.wait(20)
  expect glyphs(leaver.picture()).filter(it => it.char == '⚑').map(it => it.style.color)
    == [magenta]
  player.check_burial(0, 1900)
}

// The drives are short and the waits are long, so that flags are often in reach, and often buried.
test "each flag stands for 150 seconds from when it was last planted or shoveled" (
  seed: Int,
  grade: Grade,
  legs: [(Leg, u8, Bool); 12],
) {
  var game = Rescue.new(seed, grade), places = List<Vector>(), cleared_at = List<Int>()
  for (leg, pause, plants_flag) in legs {
    (ticks, wait) = (Int(leg.lasting(0, 31).ticks), 3 * Int(pause))
    if game.ticks_until_dark() <= ticks + wait { break }
    hold(edit game, leg.driving, ticks)
    hold(edit game, Controls {}, wait)
    (now, tractor, belief) = (game.route.size, game.mountain.tractor, game.navigator)

    var nearest: Size? = none, least = 2000 * 2000 + 1
    for index, place in places {
      square = (place.east - tractor.east).pow(2) + (place.north - tractor.north).pow(2)
      if now - cleared_at[index] < 1500 and square < least { (nearest, least) = (index, square) }
    }

    expect game.shovel_flag() == nearest.map(index => places[index].minus(tractor))
    if nearest is some(index) { cleared_at[index] = now }
    expect game.navigator == belief and game.mountain.flags.carried == 8 - places.size
    expect game.mountain.flags.planted.map(flag => (flag.place, flag.buried_at_depth))
      == List.filled_by(places.size, index => (places[index], cleared_at[index] + 1500))

    if plants_flag and plant_if_possible(edit game) {
      places.push(tractor)
      cleared_at.push(now)
    }
  }
}

// ## Where its key does nothing

test "c does nothing on the chart or at the question" {
  var player = Player.new(7)
  player.press("c")
  expect player.footer()[0] == out_of_reach
  player.press(" ")
  expect player.footer()[0] == "Flag planted on a sure position."
  expect not player.screen().contains(out_of_reach)
  player.wait_until(100)
  player.press("mcqc")
  expect player.screen().contains("Give up the rescue?")
  player.press("m")
  expect player.footer()[0].starts_with("Parked")
  player.check_burial(0, 1500)
}

test "c does nothing on the briefing or the ending" {
  var player = Player.at_briefing(7, :snowfall)
  if each(false, true) {
    player.press("\r ")
    player.wait(10)
    player.press("qqy")
  }

  (screen, flags) = (player.screen(), player.state.game.mountain.flags)
  player.press("c")
  expect player.screen() == screen and player.state.game.mountain.flags == flags
}

// ## Its answer

test "c's answer replaces Space's, and shows for five seconds" {
  var player = Player.new(7)
  player.press(" ")
  player.wait(30)
  player.press("c")
  keys = "←→ steer   ↑↓ gear   Space plant a flag   c shovel   m chart and pause   q stop"
  for _ in 0..50 {
    expect player.footer() == [shoveled, keys]
    player.wait(1)
  }

  expect player.footer()[0].starts_with("Parked")
}

test "the answer says where the flag was when I pressed c, unless that's under a meter off" {
  var player = Player.new(7)
  player.press(" w")
  for (ticks, meters, answer) in [(1, "0.63", "{shoveled}"), (2, "1.26", shoveled_at("1 m S"))] {
    player.wait_until(ticks)
    player.press("c")
    expect player.meters_to_flags(2) == [meters] and player.footer()[0] == answer
  }

  player.wait_until(31)
  player.press("c")
  for _ in 0..50 {
    expect player.footer()[0] == shoveled_at("19 m S")
    player.wait(1)
  }
}

test "a flag that has just been buried is out of reach, and the news of it is still told" {
  var player = Player.new(7)
  player.press(" ")
  player.fast_forward_to(1500)
  player.press("c")
  expect player.footer() == [burial, out_of_reach]
  player.wait(1)
  expect player.screen().contains("0 standing") and player.screen().contains("1 buried")
}

test "beside a buried flag, the answer says that it was another that I shoveled" {
  var player = between_two_flags()
  player.fast_forward_to(1510)
  player.press("c")
  expect player.footer() == [burial, shoveled_at("15 m N")]
  expect ["6 carried", "1 standing", "1 buried"].all(count => player.screen().contains(count))
  player.check_burial(1, 3010)
}

test "the refusal is the same with no flag as it is on top of a buried one" {
  var player = Player.new(7)
  player.press("c")
  expect player.footer()[0] == out_of_reach
  player.press(" ")
  player.fast_forward_to(1600)
  player.press("c")
  expect player.footer()[0] == out_of_reach
  expect ["7 carried", "0 standing", "1 buried"].all(count => player.screen().contains(count))
}

// The drives are short and the waits are long, so that buried flags often lie among standing ones.
// Only the bare Rescue is ticked, so no news is shown beside the answer.
test "the shovel's answer goes by the flag that got more time, and by no other" (
  storm: u32,
  grade: Grade,
  legs: [(Leg, u8); 8],
) {
  var state = App.new(storm, grade, palette.with_color)
  for (leg, pause) in legs {
    (ticks, wait) = (Int(leg.lasting(0, 47).ticks), 7 * Int(pause))
    if state.game.ticks_until_dark() <= ticks + wait { break }
    state.plant_flag()
    hold(edit state.game, Controls {}, wait)
    for _ in 0..ticks {
      hold(edit state.game, leg.driving, 1)
      before = state.game.mountain
      state.shovel_flag()
      renewed =
        state.game.mountain.flags.planted.first_where(it => not before.flags.planted.has(it))
      answer = match renewed {
        some(flag) => answer_for(flag.place.minus(before.tractor))
        none => "No standing flag within reach."
      }

      expect state.headlines.lines() == [answer]
    }
  }
}

test "a flag that's almost halfway between two points of the compass is given the nearer" {
  var state = App.new(0, :blizzard, palette.with_color)
  state.plant_flag()
  hold(edit state.game, Controls {}, 35)
  hold(edit state.game, Controls { heading: :wsw, gear: :high }, 4)
  hold(edit state.game, Controls {}, 35)
  hold(edit state.game, Controls { heading: :e, gear: :low }, 3)
  state.shovel_flag()
  expect state.headlines.lines() == ["Flag 2 m NNE shoveled clear. It will stand for 2:30."]
}

// ## The ending

test "at the ending, a shoveled flag isn't hidden by its buried neighbor" {
  (ticks, shown, hidden) = each((1600, "⚑", "x"), (2200, "x", "⚑"))
  var player = between_two_flags()
  player.fast_forward_to(600)
  player.press("cw")
  player.fast_forward_to(800)
  player.press("s")
  player.fast_forward_to(ticks)
  player.press("mqy")
  player.wait(60)
  expect player.picture().text().count(shown) == 1 and not player.picture().text().contains(hidden)
}
