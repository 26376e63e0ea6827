// Pausing to read the chart, and giving up.
import ./players { Player, Stage }

table after_key(stage: Stage, key: Char) -> Stage {
  :under_way        | 'm' or 'q'    => :paused
  :paused           | 'q'           => :asked
  :asked            | 'y' or 'Y'    => :over
  :asked            | 'n'           => :paused
  :paused or :asked | 'm' or '\x1b' => :under_way
  _                 | _             => stage
}

// There are extra q's, so that the question comes up often.
const likely_keys = "qqqqqynm\x1bYwsadf cro\r\t"

test "reading the chart pauses the drive" {
  var player = Player.new()
  player.press(each("wm", "wq"))
  player.wait(5)
  expect player.screen().contains("Paused") and player.state.game.route.is_empty()
  player.press("m")
  player.wait(5)
  expect player.state.game.route.size == 5
}

test "the chart says what it shows, and lists its keys" {
  var player = Player.new(7)
  player.press("m")
  expect player.footer() == [
    "Paused. You think that you're at the ?, and you can't be outside its ring.",
    "m drive on   q give up the rescue",
  ]
}

test "Esc drives on from the chart, and from the question" {
  var player = Player.new(7)
  player.press(each("wm", "wqq"))
  player.press("\x1b")
  player.wait(10)
  expect player.screen().contains("steer") and player.screen().contains("Daylight  5:59")
}

test "holding q only asks whether to give up, and time waits for the answer" {
  var player = Player.new(7)
  player.press("w")
  player.wait(30)
  player.press("q".repeat(30))
  expect not player.session.has_quit() and player.screen().contains("Give up the rescue?")
  player.wait(50)
  expect player.screen().contains("Daylight  5:57")
  player.press("m")
  player.wait(10)
  for words in ["Heading   N\n", "Gear      low", "Daylight  5:56", "steer"] {
    expect player.screen().contains(words)
  }
}

test "the question lists its answers: n goes back to the chart, and y shows the ending" {
  var player = Player.new(7)
  player.press("wq")
  chart = player.screen()
  player.press("q")
  expect player.screen().contains("y give up   n back to the chart   m or Esc drive on")
  for key in ["n", "y"] {
    player.press(key)
    expect player.screen() == chart
  }

  player.press("qy")
  expect player.screen().contains("You called it off.")
  expect player.screen().contains("Rescued   0 of 8") and not player.session.has_quit()
  player.press("q")
  expect player.session.has_quit()
}

test "whatever keys are pressed or held, only y to the question gives up" (choices: [u8; 24]) {
  var player = Player.new(), stage = Stage.under_way, ticks = 0
  for choice in choices {
    key = Char(likely_keys[choice % likely_keys.size])
    is_stopped = stage != :under_way
    (controls, flags) = (player.state.game.controls, player.state.game.mountain.flags.carried)

    // The key may repeat once or twice.
    for _ in 0..=choice / 100 {
      player.press("{key}")
      stage = after_key(stage, key)
      expect player.stage() == stage and not player.session.has_quit()
      if stage is :over { return }
    }

    if is_stopped {
      expect player.state.game.controls == controls
      expect player.state.game.mountain.flags.carried == flags
    }

    player.wait(1)
    if stage is :under_way { ticks += 1 }
    expect player.state.game.route.size == ticks
  }
}
