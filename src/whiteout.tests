import ./controls { Controls }
import ./drivers { hold }

fn picture(game: Rescue) -> Frame {
  var frame = Frame.new((54, 22))
  draw(edit frame, game, Vector {})
  frame
}

fn has_color(frame: Frame, color: Color) -> Bool {
  frame.runs().any(row => row.any(run => run.style.color == color))
}

test "the hut looms out of the snow and vanishes again, and the ring comes back" {
  var game = Rescue.new(1)
  expect picture(game).text().contains("Hut?") and not picture(game).text().contains("◢")

  hold(edit game, Controls { heading: :s, gear: :low }, 30)
  expect picture(game).text().contains("◢███◣") and not has_color(picture(game), palette.imagined)

  hold(edit game, Controls { heading: :n, gear: :high }, 60)
  expect picture(game).text().contains("Hut?") and not picture(game).text().contains("◢")
  expect has_color(picture(game), palette.imagined)
}

test "the blizzard erases the tracks" {
  var game = Rescue.new(1)
  hold(edit game, Controls { gear: :high }, 60)
  expect has_color(picture(game), palette.actual)
  hold(edit game, Controls {}, ticks_to_erase_tracks)
  expect not has_color(picture(game), palette.actual)
}

test "a flag is solid in sight, hollow when remembered, and gone when buried" {
  var game = Rescue.new(1)
  hold(edit game, Controls { heading: :e, gear: :low }, 40)
  game.plant_flag()
  hold(edit game, Controls { heading: :e, gear: :low }, 30)
  expect picture(game).text().contains("⚑")
  hold(edit game, Controls { heading: :e, gear: :low }, 60)
  expect picture(game).text().contains("⚐") and not picture(game).text().contains("⚑")
  hold(edit game, Controls {}, 1500)
  expect not picture(game).text().contains("⚐")
}
