import ./controls { Controls }
import ./drivers

fn comparison(game: Rescue, actual_ticks: Size, imagined_ticks: Size) -> Frame {
  var frame = Frame.new((53, 23))
  draw_comparison(edit frame, game, actual_ticks, imagined_ticks)
  frame
}

fn cells_colored(frame: Frame, color: Color) -> Int {
  frame.runs()
    .sum(row => row.sum(run => if run.style.color == color { run.text.char_count() } else { 0 }))
}

test "the imagined route is laid over the real one, and hides none of it" {
  game = drivers.skilled.play(1)
  alone = comparison(game, game.route.size, 0)
  overlaid = comparison(game, game.route.size, game.route.size)
  expect cells_colored(alone, palette.imagined) == 0
  expect cells_colored(overlaid, palette.imagined) > 20
    and cells_colored(overlaid, palette.actual) > 20
  expect cells_colored(overlaid, palette.actual) + cells_colored(overlaid, palette.both_routes)
    == cells_colored(alone, palette.actual)
}

test "the sheet has room for the longest drive that there can be" {
  var game = Rescue.new(1)
  drivers.hold(edit game, Controls { heading: each(:n, :e, :sw), gear: :high }, 3600)
  sheet = comparison(game, 3600, 3600).text()
  expect sheet.contains("T") and sheet.contains("?") and sheet.contains("H")
}
