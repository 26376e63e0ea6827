// These tests read the dashboard off the whole screen, both while driving and beside the chart.
import ./drivers
import ./pictures { degrees_between, glyphs, view_columns }
import ./players { Player, gauge_in }
import ./weather { Grade }

const points = "N NNE NE ENE E ESE SE SSE S SSW SW WSW W WNW NW NNW"

// A player who has taken over this game, and pressed these keys.
fn looking_at(game: Rescue, keys: Str) -> Player {
  var player = Player.joining(game)
  player.press(keys)
  player
}

fn number(word: Str) -> Int { word.to_int() else panic("{word} isn't a number") }

// Adds up the numbers that come just before `noun`.
fn total_of(rows: [Text], noun: Str) -> Int {
  rows.filter(row => row.ends_with(" {noun}")).sum(row => {
    words = row.words().list()
    number(words[words.size - 2])
  })
}

// The names of the buildings whose rows are dim. Each of those rows is dim all over, or not at all.
fn Player.dim_buildings(edit self) -> List<Text> {
  (rows, shown) = (@panel(), glyphs(@frame()))
  names: List<Text> = ["Hut", "A", "B", "C", "D"]
  names.filter(name => {
    row = rows.find_where(line => line.starts_with("{name} ")) else panic("no row has {name}")
    cells =
      shown.filter(it => it.cell.row == row and it.cell.column >= view_columns and it.char != ' ')
    expect cells.all(it => it.style.dim == cells[0].style.dim)
    cells[0].style.dim
  })
}

test "the dashboard fits 80 by 24, and follows the drive" {
  var player = Player.new()
  for words in ["Position  sure", "Daylight  6:00", "8 carried", "0/8 home", "○ ○ ○ ○ ○"] {
    expect player.screen().contains(words)
  }

  expect player.screen().count("waiting") == 4 and not player.screen().contains("…")
  player.press("fddww")
  player.wait(100)
  for words in ["Heading   NE", "Gear      high", "within", "5:50", "7 carried", "1 standing"] {
    expect player.screen().contains(words)
  }
}

test "the Position gauge gives the ring's radius, and the tractor is never further off" {
  keys = each("", "m")
  for game in drivers.moments(1) {
    var player = looking_at(game, keys)
    meters = match player.gauge("Position").words().list()[..] {
      ["sure"] => 0
      ["within", digits, "m"] => number(digits)
      else => panic("the gauge can't be read")
    }

    ring = game.navigator.ring
    expect 100 * (meters - 1) < ring.radius <= 100 * meters
    expect Ring { ..ring, radius: 100 * meters }.contains(game.mountain.tractor)
  }
}

test "bearings and distances are measured from the estimate" {
  keys = each("", "m")
  for game in drivers.moments(1) {
    var player = looking_at(game, keys)
    panel = player.panel()
    estimate = game.navigator.ring.center
    for index, name in ["Hut", "A", "B", "C", "D"] {
      place = game.mountain.chart.buildings()[index]
      (east, north) = (F64(place.east - estimate.east), F64(place.north - estimate.north))
      reading = gauge_in(panel, name)
      [point, meters, "m", ..] = reading.words().list()[..] else panic("{name} can't be read")
      expect F64(number(meters)) == ((east * east + north * north).sqrt() / 100.0).floor()

      // The points are 22.5 degrees apart, and the compass's table is rounded to thousandths.
      turns = points.words().list().find(point) else panic("{point} isn't on the compass")
      error = (22.5 * F64(turns)).to_radians() - east.atan2(north)
      expect error.cos() >= 11.5.to_radians().cos()
    }
  }
}

test "a bearing can turn to the next point just short of halfway" {
  var player = Player.new(7)
  player.press("w")
  player.wait_until(15)
  expect player.gauge("C").starts_with("ENE  269 m")
  player.wait_until(16)
  expect player.gauge("C").starts_with("E    269 m")

  // Halfway from ENE to E is 78.75 degrees.
  way = player.state.game.mountain.chart.place(:c).minus(player.state.game.navigator.ring.center)
  expect degrees_between(way, Vector { north: 1 }).to_fixed(2) == "78.64"
}

test "the three counts of flags are right, and add up to eight" {
  keys = each("", "m")
  var has_seen_all_differ = false
  for game in drivers.moments(1) {
    var player = looking_at(game, keys)
    rows = player.panel()
    carried = total_of(rows, "carried")
    standing = total_of(rows, "standing")
    buried = total_of(rows, "buried")
    planted = game.mountain.flags.planted
    expect carried + standing + buried == 8 and carried == 8 - planted.size
    expect buried == planted.count(flag => flag.buried_at_depth <= game.route.size)
    if 0 < carried < buried < standing { has_seen_all_differ = true }
  }

  expect has_seen_all_differ
}

test "each hiker is shown in the right place, and they add up to eight" {
  keys = each("", "m")
  for game in drivers.moments(1) {
    var player = looking_at(game, keys)
    panel = player.panel()
    seats = gauge_in(panel, "Aboard").words().map(seat => "{seat}")
    aboard = seats.count(seat => seat == "●")
    expect aboard == game.hikers.aboard and seats.size == 5
    expect gauge_in(panel, "Hut").ends_with(" m  {game.hikers.home}/8 home")
    expect total_of(panel, "waiting") + aboard + game.hikers.home == 8
    for index, name in ["A", "B", "C", "D"] {
      waiting = game.hikers.waiting_at(chart.Shelter.all[index])
      remark = if waiting == 0 { "empty" } else { "{waiting} waiting" }
      expect gauge_in(panel, name).ends_with(" m  {remark}")
    }
  }
}

test "a building's row is dim while there's no reason to go there" {
  var player = Player.new(7)
  player.press("aaww")
  player.wait_until(261)
  expect player.dim_buildings() == ["Hut"]
  player.wait_until(262)
  expect player.footer()[0] == "1 hiker climbs aboard at Bear Hollow."
  expect player.gauge("B").ends_with(" empty") and player.dim_buildings() == ["B"]
}

test "the Wind gauge gives the point that the present gust blows to" {
  keys = each("", "m")
  for game in drivers.moments(1, :whiteout) {
    point = points.words().list()[Int(game.mountain.wind.gust.toward)]
    var player = looking_at(game, keys)
    panel = player.panel()
    expect gauge_in(panel, "Wind") == "to {point}" and not panel.any(row => row.contains("…"))
  }
}

test "the Squall gauge counts down to the next change in the weather" {
  (grade, calm_seconds) = each((Grade.blizzard, 45), (Grade.whiteout, 30))
  keys = each("", "m")
  for game in drivers.moments(1, grade) {
    // These moments are whole seconds, and each belongs to the second that it ends.
    seconds = if game.route.is_empty() { 0 } else { (game.route.size / 10 - 1) % 60 + 1 }
    var player = looking_at(game, keys)
    expect player.gauge("Squall")
      == if seconds <= calm_seconds {
        "in 0:{(calm_seconds - seconds).zero_pad(2)}"
      } else {
        "ends in 0:{(60 - seconds).zero_pad(2)}"
      }
  }
}

test "there's never a squall to count down to at grade 1" {
  for game in drivers.moments(1) {
    var player = Player.joining(game)
    expect player.gauge("Squall") == "none"
  }
}

test "the compass has its letters in place, and its needle points along the heading" {
  var player = Player.new()
  turns = each(0..16)
  player.press("d".repeat(turns))
  dial = glyphs(player.frame()).filter(it => it.cell.column >= view_columns and it.cell.row < 7)
  pivot = dial.first_where(it => it.char == '●') else panic("there's no pivot")

  // A cell is twice as tall as it's wide.
  ways = dial.map(
    it => (
      it,
      Vector {
        east: it.cell.column - pivot.cell.column,
        north: 2 * (pivot.cell.row - it.cell.row),
      },
    )
  )
  for (letter, point) in [('N', Heading.n), ('E', :e), ('S', :s), ('W', :w)] {
    expect ways.any(((glyph, way)) => glyph.char == letter and rough_bearing(way) == point)
  }

  needle = ways.filter_map(((glyph, way)) => if glyph.style.color == palette.imagined {
    way
  } else {
    none
  })

  tip = needle.max_by(way => way.length()) else panic("there's no needle")
  heading = Heading.all[turns]
  expect [heading.turned(-1), heading, heading.turned(1)].has(rough_bearing(tip))
  expect player.gauge("Heading") == points.words().list()[turns]
}
