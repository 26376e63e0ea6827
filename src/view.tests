// The keyboard. A key that belongs to one rule, such as the shovel's, is tested with that rule.
import clock { FakeRandom }
import extra/tui { Mods }
import ./controls { Controls }
import ./drivers
import ./flags { Flags }
import ./pictures { Glyph, glyphs }
import ./players { Player, Stage }

const up = "\x1b[A"
const down = "\x1b[B"
const right = "\x1b[C"
const left = "\x1b[D"
const alphabet = "abcdefghijklmnopqrstuvwxyz"

// A player on each of the screens, for whom every key there would make a difference.
fn on_each_screen() -> Player {
  if each(true, false) { return Player.at_briefing(7, :snowfall) }
  var player = Player.new(7)
  player.press(" w")
  player.fast_forward_to(25)
  player.press(each("", "m", "qq", "qqy"))
  if player.state.screen is :debrief(_) { player.wait(60) }
  player
}

// Presses a key, and returns all that came of it.
fn Player.outcome(take self, key: Char, mods: Mods) -> (List<Glyph>, Flags, Bool) {
  @session.send_event(:key(:char(key), mods))

  // A new storm is the same one each time.
  shown = with Random = FakeRandom.new() { glyphs(@frame()) }
  (shown, @state.game.mountain.flags, @session.has_quit())
}

// ## Driving

test "the arrows and the letters both drive" {
  var player = Player.new()
  player.press(each("{up}{up}{down}{right}{right}{right}{left}", "wwsddda"))
  expect player.state.game.controls == Controls { heading: :ne, gear: :low }
}

test "the tractor moves with time, and not with keys" {
  var player = Player.new()
  player.press("wwww")
  expect player.state.game.route.is_empty()
  player.wait(10)
  expect player.state.game.route.size == 10
}

test "the first rescue in README.md goes as shown, even for a player who takes ten seconds" {
  var player = Player.new(7)
  expect player.panel().last_items(5) == [
    "Hut S     45 m  0/8 home",
    "A   WSW  218 m  2 waiting",
    "B   NW   303 m  1 waiting",
    "C   ENE  271 m  2 waiting",
    "D   SSE  300 m  3 waiting",
  ]

  player.press(" ")
  expect player.footer()[0] == "Flag planted on a sure position."
  start = each(0..=10) * 10
  player.fast_forward_to(start)
  player.press("aaw")
  expect player.gauge("Heading") == "NW" and player.gauge("Gear") == "low"
  player.fast_forward_to(start + 470)
  expect player.footer()[0] == "1 hiker climbs aboard at Bear Hollow."
  player.press("qqyq")
  expect player.session.has_quit()
}

test "a whole rescue can be won from the keyboard" {
  set_time_limit(120s)
  var player = Player.new(), driver = drivers.skilled
  player.press("ww")
  while player.state.screen is :driving {
    wanted = driver.choose(player.state.game).heading
    turns = (Int(wanted) - Int(player.state.game.controls.heading)).floor_mod(16)
    player.session.send_keys(if turns <= 8 { right.repeat(turns) } else { left.repeat(16 - turns) })
    player.wait(1)
  }

  expect player.screen().contains("Everyone is home.") and player.screen().contains("8 of 8")
  expect not player.screen().contains("…")
}

// ## Every screen

test "any keys can be pressed on a screen of any size" (columns: u8, rows: u8, choices: [u8; 24]) {
  var player = Player.new()
  player.session.resize((Int(columns), Int(rows / 4)))
  for choice in choices {
    events = player.session.active_events()
    player.session.send_event(events[choice % events.size])
    player.wait(1)
    expect (player.state.screen is :debrief(_)) == (player.state.game.ending() is not none)
  }
}

test "a rescue can be played with Caps Lock on" {
  var player = Player.new(7)
  player.press("WD")
  expect player.gauge("Gear") == "low" and player.gauge("Heading") == "NNE"
  player.press("F")
  expect player.screen().contains("1 standing")
  player.press("C")
  expect player.footer()[0] == "Flag shoveled clear. It will stand for 2:30."
  player.press("AS")
  expect player.gauge("Gear") == "parked" and player.gauge("Heading") == "N"

  // The last two are Alt-y and Ctrl-Y.
  steps: List<(Str, Stage)> = [
    ("M", :paused),
    ("Q", :asked),
    ("N", :paused),
    ("Q", :asked),
    ("\x1by", :asked),
    ("\x19", :asked),
  ]
  for (key, stage) in steps {
    player.press(key)
    expect player.stage() == stage
  }

  player.press("Y")
  expect player.stage() == :over
  player.press("O")
  expect player.state.screen is :debrief(report) and report.is_overlay_lifted
  player.press("R")
  expect player.screen() == Player.at_briefing(7, :snowfall).screen()
  expect not player.session.has_quit()
  player.press("Q")
  expect player.session.has_quit()
}

test "on every screen, each capital letter does just what its small letter does" {
  player = on_each_screen()
  unlike = alphabet.char_list().filter(
    letter => player.outcome(letter.upper_ascii(), :plain) != player.outcome(letter, :plain)
  )
  expect unlike == []
}

test "no screen takes a letter that's held with Alt or Ctrl, and only Ctrl-C quits" {
  (player, mods) = (on_each_screen(), each(Mods.alt, :ctrl))
  (shown, flags, _) = player.outcome('.', :plain)
  for letter in (alphabet + alphabet.upper_ascii()).chars {
    expect player.outcome(letter, mods) == (shown, flags, letter == 'c' and mods == :ctrl)
  }
}
