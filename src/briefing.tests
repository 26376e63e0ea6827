// The briefing, and the choice of grade that's made there.
import ./players { Player }

test "the briefing fits 80 by 24, and the clock waits for it" {
  var player = Player.at_briefing(each<u32>(1, 4_294_967_295), :snowfall)
  player.wait(5)
  for words in ["get on or off", "lamp ✦", "100 m", "In a squall", "○ 3 Whiteout", "q quit"] {
    expect player.screen().contains(words)
  }

  expect not player.screen().contains("…")
  expect player.state.game.route.is_empty()
}

test "the briefing explains the shovel, and no other topic is cut short for it" {
  var player = Player.at_briefing(7, each(Grade.all))
  words = player.screen().words().list().join(" ")
  for ending in [
    "and they'll get on or off. The ring",
    "until you see a landmark. The wind",
    "and skids much further. The flags",
    "to come back to. Shovel a standing flag with c, within 20 m, to restart its 2:30. Squalls",
    "the last 30 at grade 3. The grade",
    "3 Whiteout Enter set out",
  ] {
    expect words.contains(ending)
  }
}

test "the briefing says so exactly when the terminal is smaller than 80 by 24" {
  var player = Player.at_briefing(1, :snowfall)
  (columns, rows) = (each(20, 40, 79, 80, 81, 200), each(5, 23, 24, 25, 60))
  player.session.resize((columns, rows))
  words = player.screen().words().list().join(" ")
  expect words.contains("smaller than 80 by 24") == (columns < 80 or rows < 24)
  expect words.contains("Enter set out")

  player.session.resize((80, 24))
  expect player.screen() == Player.at_briefing(1, :snowfall).screen()
}

test "1, 2 and 3 choose the grade on the briefing, and keep the storm" {
  var player = Player.at_briefing(7, each(Grade.all))
  (key, label) = each(("1", "1 Snowfall"), ("2", "2 Blizzard"), ("3", "3 Whiteout"))
  player.press("{key}04")
  expect player.screen().contains("storm 7   grade {label}")
  expect player.screen().contains("● {label}") and player.screen().count("●") == 1
  player.press("\rqqy")
  expect player.gauge("Grade") == label and not player.screen().contains("…")
}

test "the grade's keys do nothing on any other screen" {
  var player = Player.new(7, :blizzard)
  player.press(each("", "m", "qq", "qqy"))
  before = player.screen()
  player.press(each("1", "2", "3"))
  expect player.screen() == before and player.state.grade() == :blizzard
}
