import clock { FakeRandom }
import extra/tui { Mods }
import ./compass { Heading }
import ./controls { Controls }
import ./drivers
import ./flags { Flags }
import ./geometry { meter }
import ./pictures { Glyph, glyphs }
import ./players { Player }
import ./weather { Grade }

const up = "\x1b[A"
const down = "\x1b[B"
const right = "\x1b[C"
const left = "\x1b[D"

test "the arrows and the letters both drive" {
  var player = Player.new()
  player.press(each("{up}{up}{down}{right}{right}{right}{left}", "wwsddda"))
  expect player.state.game.controls == Controls { heading: :ne, gear: :low }
}

test "the tractor moves with time, and not with keys" {
  var player = Player.new()
  player.press("wwww")
  expect player.state.game.route.is_empty()
  player.wait(10)
  expect player.state.game.route.size == 10
}

test "holding the key plants just one flag" {
  var player = Player.new()
  player.press(each("    ", "ffff"))
  expect player.state.game.mountain.flags.carried == 7
}

test "the dashboard fits 80 by 24, and follows the drive" {
  var player = Player.new()
  for words in ["Position  sure", "Daylight  6:00", "8 carried", "0/8 home", "○ ○ ○ ○ ○"] {
    expect player.screen().contains(words)
  }

  expect player.screen().count("waiting") == 4 and not player.screen().contains("…")
  player.press("fddww")
  player.wait(100)
  for words in ["Heading   NE", "Gear      high", "within", "5:50", "7 carried", "1 standing"] {
    expect player.screen().contains(words)
  }
}

test "news takes the place of the hint for five seconds" {
  var player = Player.new()
  player.press("f")
  expect player.screen().contains("Flag planted on a sure position.")
  player.press("f")
  player.wait(49)
  expect player.screen().contains("There's already a flag here.")
  player.wait(1)
  expect player.screen().contains("Press ↑ to drive.")
}

// A player who will pick up hikers on the next tick, and whose flag has `ticks_left` to stand.
fn about_to_board(ticks_left: Int) -> Player {
  var game = Rescue.new(1), driver = drivers.skilled
  game.plant_flag()

  // Stop just short of the first shelter, and wait.
  shelters = game.mountain.chart.shelters
  while not shelters.any(place => game.mountain.is_near(place, 2080)) {
    drivers.hold(edit game, Controls { ..driver.choose(game), gear: :low }, 1)
  }

  last_stretch = driver.choose(game)
  drivers.hold(edit game, Controls {}, 1500 - ticks_left - game.route.size)
  game.controls = last_stretch
  Player.joining(game)
}

test "a burial is still told when it comes on the same tick as other news" {
  var player = about_to_board(1)
  player.wait(1)
  player.press("ss")
  expect player.screen().contains("aboard at") and player.screen().contains("1 buried")
  player.wait(50)
  expect player.screen().contains("The drifts have buried a flag.")
  player.wait(50)
  expect player.screen().contains("Press ↑ to drive.")
}

test "a burial just after a boarding doesn't wipe it off the screen" {
  var player = about_to_board(2)
  player.wait(1)
  player.press("ss")
  player.wait(15)
  expect player.screen().contains("aboard at") and player.screen().contains("1 buried")
  player.wait(15)
  expect player.screen().contains("The drifts have buried a flag.")
}

test "a burial is still told when a flag is planted just after it" {
  var player = Player.new()
  player.press("f")
  player.fast_forward_to(1499)
  player.wait(1)
  player.press("f")
  expect player.screen().contains("Flag planted on a sure position.")
  player.wait(30)
  expect player.screen().contains("The drifts have buried a flag.")
}

test "a whole rescue can be won from the keyboard" {
  set_time_limit(120s)
  var player = Player.new(), driver = drivers.skilled
  player.press("ww")
  while player.state.screen is :driving {
    wanted = driver.choose(player.state.game).heading
    turns = (Int(wanted) - Int(player.state.game.controls.heading)).floor_mod(16)
    player.session.send_keys(if turns <= 8 { right.repeat(turns) } else { left.repeat(16 - turns) })
    player.wait(1)
  }

  expect player.screen().contains("Everyone is home.") and player.screen().contains("8 of 8")
  expect not player.screen().contains("…")
}

test "nightfall ends the drive" {
  var player = Player.new()
  player.press("ww")
  player.fast_forward_to(3598)
  player.wait(3)
  expect player.screen().contains("Night has fallen.") and player.screen().contains("0 of 8")
}

test "the debrief draws the real route, and then an overlay that can be lifted" {
  var player = Player.new()
  player.press("ddww")
  player.fast_forward_to(300)
  player.press("qqy")
  blank = player.screen()
  player.wait(30)
  traveled = player.screen()
  player.wait(30)
  expect blank != traveled and traveled != player.screen()
  player.press("o")
  expect player.screen() == traveled
}

test "r starts the same storm afresh" {
  var player = Player.new()
  player.press("fww")
  player.wait(5)
  player.press("qqyr\r")
  expect player.screen() == Player.new().screen()
}

test "n starts another storm afresh" {
  // No random storm has a number this large.
  var player = Player.new(100_000)
  player.press("fww")
  player.wait(5)
  player.press("qqyn\r")
  expect player.state.storm != 100_000
  expect player.screen() == Player.new(player.state.storm).screen()
}

test "the briefing fits 80 by 24, and the clock waits for it" {
  var player = Player.at_briefing(each<u32>(1, 4_294_967_295), :snowfall)
  player.wait(5)
  for words in ["get on or off", "lamp ✦", "100 m", "In a squall", "○ 3 Whiteout", "q quit"] {
    expect player.screen().contains(words)
  }

  expect not player.screen().contains("…")
  expect player.state.game.route.is_empty()
}

test "the briefing explains the shovel, and no other topic is cut short for it" {
  var player = Player.at_briefing(7, each(Grade.all))
  words = player.screen().words().list().join(" ")
  for ending in [
    "and they'll get on or off. The ring",
    "until you see a landmark. The wind",
    "and skids much further. The flags",
    "to come back to. Shovel a standing flag with c, within 20 m, to restart its 2:30. Squalls",
    "the last 30 at grade 3. The grade",
    "3 Whiteout Enter set out",
  ] {
    expect words.contains(ending)
  }
}

test "the briefing says so exactly when the terminal is smaller than 80 by 24" {
  var player = Player.at_briefing(1, :snowfall)
  (columns, rows) = (each(20, 40, 79, 80, 81, 200), each(5, 23, 24, 25, 60))
  player.session.resize((columns, rows))
  words = player.screen().words().list().join(" ")
  expect words.contains("smaller than 80 by 24") == (columns < 80 or rows < 24)
  expect words.contains("Enter set out")

  player.session.resize((80, 24))
  expect player.screen() == Player.at_briefing(1, :snowfall).screen()
}

test "1, 2 and 3 choose the grade on the briefing, and keep the storm" {
  var player = Player.at_briefing(7, each(Grade.all))
  (key, label) = each(("1", "1 Snowfall"), ("2", "2 Blizzard"), ("3", "3 Whiteout"))
  player.press("{key}04")
  expect player.screen().contains("storm 7   grade {label}")
  expect player.screen().contains("● {label}") and player.screen().count("●") == 1
  player.press("\rqqy")
  expect player.gauge("Grade") == label and not player.screen().contains("…")
}

test "the grade's keys do nothing on any other screen" {
  var player = Player.new(7, :blizzard)
  player.press(each("", "m", "qq", "qqy"))
  before = player.screen()
  player.press(each("1", "2", "3"))
  expect player.screen() == before and player.state.grade() == :blizzard
}

test "r and n keep the grade" {
  var player = Player.at_briefing(7, :blizzard)
  expect player.screen().contains("● 2 Blizzard")
  player.press("3\r1qqy")
  expect player.gauge("Grade") == "3 Whiteout"
  player.press(each("r", "n"))
  expect player.screen().contains("● 3 Whiteout")
}

test "reading the chart pauses the drive" {
  var player = Player.new()
  player.press(each("wm", "wq"))
  player.wait(5)
  expect player.screen().contains("Paused") and player.state.game.route.is_empty()
  player.press("m")
  player.wait(5)
  expect player.state.game.route.size == 5
}

test "Esc drives on from the chart, and from the question" {
  var player = Player.new(7)
  player.press(each("wm", "wqq"))
  player.press("\x1b")
  player.wait(10)
  expect player.screen().contains("steer") and player.screen().contains("Daylight  5:59")
}

test "holding q only asks whether to give up, and time waits for the answer" {
  var player = Player.new(7)
  player.press("w")
  player.wait(30)
  player.press("q".repeat(30))
  expect not player.session.has_quit() and player.screen().contains("Give up the rescue?")
  player.wait(50)
  expect player.screen().contains("Daylight  5:57")
  player.press("m")
  player.wait(10)
  for words in ["Heading   N\n", "Gear      low", "Daylight  5:56", "steer"] {
    expect player.screen().contains(words)
  }
}

test "the question lists its answers: n goes back to the chart, and y shows the ending" {
  var player = Player.new(7)
  player.press("wq")
  chart = player.screen()
  player.press("q")
  expect player.screen().contains("y give up   n back to the chart   m or Esc drive on")
  for key in ["n", "y"] {
    player.press(key)
    expect player.screen() == chart
  }

  player.press("qy")
  expect player.screen().contains("You called it off.")
  expect player.screen().contains("Rescued   0 of 8") and not player.session.has_quit()
  player.press("q")
  expect player.session.has_quit()
}

type Stage = under_way | paused | asked | over

// What the player can tell from the screen.
fn Player.stage(edit self) -> Stage {
  screen = @screen()
  if screen.contains("You called it off.") { return :over }
  if screen.contains("Give up the rescue?") { return :asked }
  if screen.contains("Paused") { :paused } else { :under_way }
}

table after_key(stage: Stage, key: Char) -> Stage {
  :under_way        | 'm' or 'q'    => :paused
  :paused           | 'q'           => :asked
  :asked            | 'y' or 'Y'    => :over
  :asked            | 'n'           => :paused
  :paused or :asked | 'm' or '\x1b' => :under_way
  _                 | _             => stage
}

// There are extra q's, so that the question comes up often.
const likely_keys = "qqqqqynm\x1bYwsadf cro\r\t"

test "whatever keys are pressed or held, only y to the question gives up" (choices: [u8; 24]) {
  var player = Player.new(), stage = Stage.under_way, ticks = 0
  for choice in choices {
    key = Char(likely_keys[choice % likely_keys.size])
    is_stopped = stage != :under_way
    (controls, flags) = (player.state.game.controls, player.state.game.mountain.flags.carried)

    // The key may repeat once or twice.
    for _ in 0..=choice / 100 {
      player.press("{key}")
      stage = after_key(stage, key)
      expect player.stage() == stage and not player.session.has_quit()
      if stage is :over { return }
    }

    if is_stopped {
      expect player.state.game.controls == controls
      expect player.state.game.mountain.flags.carried == flags
    }

    player.wait(1)
    if stage is :under_way { ticks += 1 }
    expect player.state.game.route.size == ticks
  }
}

test "a key that comes with the last tick doesn't restart the drive" {
  var player = Player.new()
  player.fast_forward_to(3599)
  player.session.advance(100ms)
  player.press(each("mm", "f", "w"))
  player.wait(3)
  expect player.screen().contains("Night has fallen.")
}

test "any keys can be pressed on a screen of any size" (columns: u8, rows: u8, choices: [u8; 24]) {
  var player = Player.new()
  player.session.resize((Int(columns), Int(rows / 4)))
  for choice in choices {
    events = player.session.active_events()
    player.session.send_event(events[choice % events.size])
    player.wait(1)
    expect (player.state.screen is :debrief(_)) == (player.state.game.ending() is not none)
  }
}

// Drives for `ticks` in high gear, with `delay` of a parked minute before it and the rest after.
// The delay changes which gusts push the tractor, but by the end the weather is the same, and the
// tracks are gone.
fn after_late_start(heading: Heading, ticks: Int, delay: Int, grade: Grade) -> Player {
  var player = Player.new(1, grade)

  // Even with no delay it's parked for a tick, so that each imagined route includes the start.
  player.press("d".repeat(Int(heading)))
  player.fast_forward_to(1 + delay)
  player.press("ww")
  player.fast_forward_to(1 + delay + ticks)
  player.press("ss")
  player.fast_forward_to(751 + ticks)
  player
}

// Every cell and its style. The ripples are left out, since they're the real ground going by.
fn Player.all_but_ripples(edit self) -> List<Glyph> {
  glyphs(@frame())
    .map(glyph => if glyph.char == '~' { Glyph { ..glyph, char: ' ' } } else { glyph })
}

test "until the ending, no screen depends on where a lost tractor really is" {
  // These courses pass no building in this storm.
  (heading, ticks) = each((Heading.n, 80), (Heading.nne, 150), (Heading.ne, 400))
  grade = each(Grade.all)
  var one = after_late_start(heading, ticks, 0, grade)
  var other = after_late_start(heading, ticks, 600, grade)
  gap = one.state.game.mountain.tractor.minus(other.state.game.mountain.tractor)
  expect gap.length() > 10 * meter

  // They plant a flag, drive out of its lamp's sight, read the chart, think of giving up and drive
  // on.
  for keys in ["", "f", "ww", "f", "", "", "", "", "", "", "m", "q", "m", "d"] {
    one.press(keys)
    other.press(keys)
    expect one.all_but_ripples() == other.all_but_ripples()
    one.wait(15)
    other.wait(15)
  }
}

test "a rescue can be played with Caps Lock on" {
  var player = Player.new(7)
  player.press("WD")
  expect player.gauge("Gear") == "low" and player.gauge("Heading") == "NNE"
  player.press("F")
  expect player.screen().contains("1 standing")
  player.press("C")
  expect player.footer()[0] == "Flag shoveled clear. It will stand for 2:30."
  player.press("AS")
  expect player.gauge("Gear") == "parked" and player.gauge("Heading") == "N"

  // The last two are Alt-y and Ctrl-Y.
  steps: List<(Str, Stage)> = [
    ("M", :paused),
    ("Q", :asked),
    ("N", :paused),
    ("Q", :asked),
    ("\x1by", :asked),
    ("\x19", :asked),
  ]
  for (key, stage) in steps {
    player.press(key)
    expect player.stage() == stage
  }

  player.press("Y")
  expect player.stage() == :over
  player.press("O")
  expect player.state.screen is :debrief(report) and report.is_overlay_lifted
  player.press("R")
  expect player.screen() == Player.at_briefing(7, :snowfall).screen()
  expect not player.session.has_quit()
  player.press("Q")
  expect player.session.has_quit()
}

// A player on each of the screens, for whom every key there would make a difference.
fn on_each_screen() -> Player {
  if each(true, false) { return Player.at_briefing(7, :snowfall) }
  var player = Player.new(7)
  player.press(" w")
  player.fast_forward_to(25)
  player.press(each("", "m", "qq", "qqy"))
  if player.state.screen is :debrief(_) { player.wait(60) }
  player
}

// Presses a key, and returns all that came of it.
fn Player.outcome(take self, key: Char, mods: Mods) -> (List<Glyph>, Flags, Bool) {
  @session.send_event(:key(:char(key), mods))

  // A new storm is the same one each time.
  shown = with Random = FakeRandom.new() { glyphs(@frame()) }
  (shown, @state.game.mountain.flags, @session.has_quit())
}

const alphabet = "abcdefghijklmnopqrstuvwxyz"

test "on every screen, each capital letter does just what its small letter does" {
  player = on_each_screen()
  unlike = alphabet.char_list().filter(
    letter => player.outcome(letter.upper_ascii(), :plain) != player.outcome(letter, :plain)
  )
  expect unlike == []
}

test "no screen takes a letter that's held with Alt or Ctrl, and only Ctrl-C quits" {
  (player, mods) = (on_each_screen(), each(Mods.alt, :ctrl))
  (shown, flags, _) = player.outcome('.', :plain)
  for letter in (alphabet + alphabet.upper_ascii()).chars {
    expect player.outcome(letter, mods) == (shown, flags, letter == 'c' and mods == :ctrl)
  }
}
