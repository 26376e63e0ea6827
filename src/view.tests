import clock { FakeRandom }
import extra/tui { Mods }
import ./compass { Heading }
import ./controls { Controls }
import ./drivers
import ./flags { Flags }
import ./geometry { meter }
import ./pictures { Glyph, glyphs }
import ./players { Player, Stage }
import ./weather { Grade }

const up = "\x1b[A"
const down = "\x1b[B"
const right = "\x1b[C"
const left = "\x1b[D"

test "the arrows and the letters both drive" {
  var player = Player.new()
  player.press(each("{up}{up}{down}{right}{right}{right}{left}", "wwsddda"))
  expect player.state.game.controls == Controls { heading: :ne, gear: :low }
}

test "the tractor moves with time, and not with keys" {
  var player = Player.new()
  player.press("wwww")
  expect player.state.game.route.is_empty()
  player.wait(10)
  expect player.state.game.route.size == 10
}

test "holding the key plants just one flag" {
  var player = Player.new()
  player.press(each("    ", "ffff"))
  expect player.state.game.mountain.flags.carried == 7
}

test "the dashboard fits 80 by 24, and follows the drive" {
  var player = Player.new()
  for words in ["Position  sure", "Daylight  6:00", "8 carried", "0/8 home", "○ ○ ○ ○ ○"] {
    expect player.screen().contains(words)
  }

  expect player.screen().count("waiting") == 4 and not player.screen().contains("…")
  player.press("fddww")
  player.wait(100)
  for words in ["Heading   NE", "Gear      high", "within", "5:50", "7 carried", "1 standing"] {
    expect player.screen().contains(words)
  }
}

test "a whole rescue can be won from the keyboard" {
  set_time_limit(120s)
  var player = Player.new(), driver = drivers.skilled
  player.press("ww")
  while player.state.screen is :driving {
    wanted = driver.choose(player.state.game).heading
    turns = (Int(wanted) - Int(player.state.game.controls.heading)).floor_mod(16)
    player.session.send_keys(if turns <= 8 { right.repeat(turns) } else { left.repeat(16 - turns) })
    player.wait(1)
  }

  expect player.screen().contains("Everyone is home.") and player.screen().contains("8 of 8")
  expect not player.screen().contains("…")
}

test "nightfall ends the drive" {
  var player = Player.new()
  player.press("ww")
  player.fast_forward_to(3598)
  player.wait(3)
  expect player.screen().contains("Night has fallen.") and player.screen().contains("0 of 8")
}

test "the debrief draws the real route, and then an overlay that can be lifted" {
  var player = Player.new()
  player.press("ddww")
  player.fast_forward_to(300)
  player.press("qqy")
  blank = player.screen()
  player.wait(30)
  traveled = player.screen()
  player.wait(30)
  expect blank != traveled and traveled != player.screen()
  player.press("o")
  expect player.screen() == traveled
}

test "r starts the same storm afresh" {
  var player = Player.new()
  player.press("fww")
  player.wait(5)
  player.press("qqyr\r")
  expect player.screen() == Player.new().screen()
}

test "n starts another storm afresh" {
  // No random storm has a number this large.
  var player = Player.new(100_000)
  player.press("fww")
  player.wait(5)
  player.press("qqyn\r")
  expect player.state.storm != 100_000
  expect player.screen() == Player.new(player.state.storm).screen()
}

test "r and n keep the grade" {
  var player = Player.at_briefing(7, :blizzard)
  expect player.screen().contains("● 2 Blizzard")
  player.press("3\r1qqy")
  expect player.gauge("Grade") == "3 Whiteout"
  player.press(each("r", "n"))
  expect player.screen().contains("● 3 Whiteout")
}

test "a key that comes with the last tick doesn't restart the drive" {
  var player = Player.new()
  player.fast_forward_to(3599)
  player.session.advance(100ms)
  player.press(each("mm", "f", "w"))
  player.wait(3)
  expect player.screen().contains("Night has fallen.")
}

test "any keys can be pressed on a screen of any size" (columns: u8, rows: u8, choices: [u8; 24]) {
  var player = Player.new()
  player.session.resize((Int(columns), Int(rows / 4)))
  for choice in choices {
    events = player.session.active_events()
    player.session.send_event(events[choice % events.size])
    player.wait(1)
    expect (player.state.screen is :debrief(_)) == (player.state.game.ending() is not none)
  }
}

// Drives for `ticks` in high gear, with `delay` of a parked minute before it and the rest after.
// The delay changes which gusts push the tractor, but by the end the weather is the same, and the
// tracks are gone.
fn after_late_start(heading: Heading, ticks: Int, delay: Int, grade: Grade) -> Player {
  var player = Player.new(1, grade)

  // Even with no delay it's parked for a tick, so that each imagined route includes the start.
  player.press("d".repeat(Int(heading)))
  player.fast_forward_to(1 + delay)
  player.press("ww")
  player.fast_forward_to(1 + delay + ticks)
  player.press("ss")
  player.fast_forward_to(751 + ticks)
  player
}

// Every cell and its style. The ripples are left out, since they're the real ground going by.
fn Player.all_but_ripples(edit self) -> List<Glyph> {
  glyphs(@frame())
    .map(glyph => if glyph.char == '~' { Glyph { ..glyph, char: ' ' } } else { glyph })
}

test "until the ending, no screen depends on where a lost tractor really is" {
  // These courses pass no building in this storm.
  (heading, ticks) = each((Heading.n, 80), (Heading.nne, 150), (Heading.ne, 400))
  grade = each(Grade.all)
  var one = after_late_start(heading, ticks, 0, grade)
  var other = after_late_start(heading, ticks, 600, grade)
  gap = one.state.game.mountain.tractor.minus(other.state.game.mountain.tractor)
  expect gap.length() > 10 * meter

  // They plant a flag, drive out of its lamp's sight, read the chart, think of giving up and drive
  // on.
  for keys in ["", "f", "ww", "f", "", "", "", "", "", "", "m", "q", "m", "d"] {
    one.press(keys)
    other.press(keys)
    expect one.all_but_ripples() == other.all_but_ripples()
    one.wait(15)
    other.wait(15)
  }
}

test "a rescue can be played with Caps Lock on" {
  var player = Player.new(7)
  player.press("WD")
  expect player.gauge("Gear") == "low" and player.gauge("Heading") == "NNE"
  player.press("F")
  expect player.screen().contains("1 standing")
  player.press("C")
  expect player.footer()[0] == "Flag shoveled clear. It will stand for 2:30."
  player.press("AS")
  expect player.gauge("Gear") == "parked" and player.gauge("Heading") == "N"

  // The last two are Alt-y and Ctrl-Y.
  steps: List<(Str, Stage)> = [
    ("M", :paused),
    ("Q", :asked),
    ("N", :paused),
    ("Q", :asked),
    ("\x1by", :asked),
    ("\x19", :asked),
  ]
  for (key, stage) in steps {
    player.press(key)
    expect player.stage() == stage
  }

  player.press("Y")
  expect player.stage() == :over
  player.press("O")
  expect player.state.screen is :debrief(report) and report.is_overlay_lifted
  player.press("R")
  expect player.screen() == Player.at_briefing(7, :snowfall).screen()
  expect not player.session.has_quit()
  player.press("Q")
  expect player.session.has_quit()
}

// A player on each of the screens, for whom every key there would make a difference.
fn on_each_screen() -> Player {
  if each(true, false) { return Player.at_briefing(7, :snowfall) }
  var player = Player.new(7)
  player.press(" w")
  player.fast_forward_to(25)
  player.press(each("", "m", "qq", "qqy"))
  if player.state.screen is :debrief(_) { player.wait(60) }
  player
}

// Presses a key, and returns all that came of it.
fn Player.outcome(take self, key: Char, mods: Mods) -> (List<Glyph>, Flags, Bool) {
  @session.send_event(:key(:char(key), mods))

  // A new storm is the same one each time.
  shown = with Random = FakeRandom.new() { glyphs(@frame()) }
  (shown, @state.game.mountain.flags, @session.has_quit())
}

const alphabet = "abcdefghijklmnopqrstuvwxyz"

test "on every screen, each capital letter does just what its small letter does" {
  player = on_each_screen()
  unlike = alphabet.char_list().filter(
    letter => player.outcome(letter.upper_ascii(), :plain) != player.outcome(letter, :plain)
  )
  expect unlike == []
}

test "no screen takes a letter that's held with Alt or Ctrl, and only Ctrl-C quits" {
  (player, mods) = (on_each_screen(), each(Mods.alt, :ctrl))
  (shown, flags, _) = player.outcome('.', :plain)
  for letter in (alphabet + alphabet.upper_ascii()).chars {
    expect player.outcome(letter, mods) == (shown, flags, letter == 'c' and mods == :ctrl)
  }
}
