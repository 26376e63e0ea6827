// The ending. route_map.tests has where its routes and marks are drawn.
import ./drivers { Driver, Leg, hold }
import ./geometry { meter }
import ./pictures { glyphs, uses_color }
import ./players { Player }

// A player who drove north for 30 seconds, waited for 15 and gave up.
fn quitter() -> Player {
  var player = Player.new(7)
  player.press("fww")
  player.fast_forward_to(300)
  player.press("ss")
  player.fast_forward_to(450)
  player.press("qqy")
  player
}

fn meters_between(one: Vector, other: Vector) -> F64 {
  (east, north) = (F64(one.east - other.east), F64(one.north - other.north))
  (east * east + north * north).sqrt() / 100.0
}

// ## How the drive ends

test "nightfall ends the drive" {
  var player = Player.new()
  player.press("ww")
  player.fast_forward_to(3598)
  player.wait(3)
  expect player.screen().contains("Night has fallen.") and player.screen().contains("0 of 8")
}

test "a key that comes with the last tick doesn't restart the drive" {
  var player = Player.new()
  player.fast_forward_to(3599)
  player.session.advance(100ms)
  player.press(each("mm", "f", "w"))
  player.wait(3)
  expect player.screen().contains("Night has fallen.")
}

// ## The map and its legend

test "the debrief draws the real route, and then an overlay that can be lifted" {
  var player = Player.new()
  player.press("ddww")
  player.fast_forward_to(300)
  player.press("qqy")
  blank = player.screen()
  player.wait(30)
  traveled = player.screen()
  player.wait(30)
  expect blank != traveled and traveled != player.screen()
  player.press("o")
  expect player.screen() == traveled
}

test "an overlay that's lifted early goes on being drawn, unseen" {
  var player = Player.new(7)
  player.press("ww")
  player.wait_until(300)
  player.press("qqy")
  var untouched = copy player
  player.wait(10)
  player.press("o")
  player.wait(50)

  // After three seconds the traveled route is whole, and the imagined one hasn't begun.
  untouched.wait(30)
  sheet = player.picture()
  expect glyphs(sheet) == glyphs(untouched.picture())
  expect sheet.text().contains("T") and uses_color(sheet, palette.actual)
  expect not sheet.text().contains("?")
  expect not uses_color(sheet, palette.imagined) and not uses_color(sheet, palette.both_routes)

  untouched.wait(30)
  player.press("o")
  expect glyphs(player.frame()) == glyphs(untouched.frame())
  expect player.picture().text().contains("?")
}

test "a rescue that's given up before its first tick has a whole ending, with no route" {
  var player = Player.new(7)
  player.press("qqy")
  player.wait(60)
  expect player.gauge("Time") == "0:00" and player.gauge("Traveled") == "0 m"
  expect player.gauge("Strayed") == "up to 0 m" and player.gauge("Flags") == "0 planted"

  sheet = player.picture()
  marks = glyphs(sheet).filter(it => it.char != ' ' and it.cell.row < sheet.rows - 1)
  expect marks.map(it => it.char).sorted() == "ABCDH".char_list()
  expect sheet.text().lines()[sheet.rows - 1].ends_with("┤ 200 m")

  words = player.panel().filter(row => not row.is_empty()).join(" ")
  expect words.ends_with(
    "⚑ x flag, buried flag The imagined route breaks where a landmark set you right."
  )
  expect player.footer()[1] == "o lift or lay the overlay   r same storm   n new storm   q quit"
}

test "the legend gives each route and mark the color that it has on the sheet" {
  (sample, meaning, color) = each(
    ("⠤⠒⠒", "route you traveled", palette.actual),
    ("⠤⠒⠒", "route you imagined", palette.imagined),
    ("⠤⠒⠒", "both together", palette.both_routes),
    (" T ", "where you were", palette.actual),
    (" ? ", "where you thought", palette.imagined),
  )

  var player = quitter()
  row = player.frame().runs().first_where(runs => runs.any(run => run.text.contains(meaning)))
    else panic("it isn't in the legend")
  expect row.any(run => run.text == sample and run.style.color == color)
}

// ## The results

test "the results are those of the rescue that was played" {
  var player = quitter()
  game = player.state.game
  for words in ["You called it off.", "Storm     7", "0 of 8", "Time      0:45", "1 planted"] {
    expect player.screen().contains(words)
  }

  strayed = game.route.map(point => point.actual.minus(point.imagined.center).length()).max() else 0
  expect strayed > 50 * meter
    and player.screen().contains("Strayed   up to {strayed.ceil_div(meter)} m")
  expect player.screen().contains("Traveled  {length_traveled(trailhead, game.route) / meter} m")
}

test "hikers who are still aboard don't count as rescued" {
  var game = Rescue.new(1), driver = drivers.skilled
  while game.hikers.home == 0 or game.hikers.aboard == 0 { hold(edit game, driver.choose(game), 1) }
  var player = Player.joining(game)
  player.press("qqy")
  expect player.screen().contains("Rescued   5 of 8")
}

test "the distance traveled is the whole of it" {
  // This route is 1,719.1 meters long.
  var player = Player.joining(Driver { gear: :low, allows_for_wind: true }.play(0))
  player.state.give_up()
  expect player.screen().contains("Traveled  1719 m")
}

test "the driver strayed at least as far as a landmark said" {
  // On the way, the news says "A landmark! It puts you 80 m" from the reckoning.
  var player = Player.joining(drivers.skilled.play(2))
  player.state.give_up()
  expect player.screen().contains("Strayed   up to 80 m")
}

test "on any drive, the results are true to the meter, and \"up to\" is never exceeded" (
  storm: u32,
  legs: [Leg; 12],
) {
  var game = Rescue.new(storm), odometer = 0.0, widest_gap = 0.0
  for leg in legs {
    for _ in 0..leg.lasting(0, 255).ticks {
      if game.ending() is not none { break }
      start = game.mountain.tractor
      hold(edit game, leg.driving, 1)
      odometer += meters_between(start, game.mountain.tractor)
      gap = meters_between(game.mountain.tractor, game.navigator.ring.center)
      widest_gap = max(widest_gap, gap)
    }
  }

  var player = Player.joining(game)
  player.state.give_up()
  traveled = player.gauge("Traveled").trim_suffix(" m").to_float() else panic("it isn't in meters")
  expect (traveled - odometer).abs() < 1.0
  expect player.gauge("Strayed") == "up to {widest_gap.ceil()} m"
}

// ## Playing again

test "r starts the same storm afresh" {
  var player = Player.new()
  player.press("fww")
  player.wait(5)
  player.press("qqyr\r")
  expect player.screen() == Player.new().screen()
}

test "n starts another storm afresh" {
  // No random storm has a number this large.
  var player = Player.new(100_000)
  player.press("fww")
  player.wait(5)
  player.press("qqyn\r")
  expect player.state.storm != 100_000
  expect player.screen() == Player.new(player.state.storm).screen()
}

test "r and n keep the grade" {
  var player = Player.at_briefing(7, :blizzard)
  expect player.screen().contains("● 2 Blizzard")
  player.press("3\r1qqy")
  expect player.gauge("Grade") == "3 Whiteout"
  player.press(each("r", "n"))
  expect player.screen().contains("● 3 Whiteout")
}
