// What the screen shows, and what each key does.
import extra/term_ui as ui
import extra/tui
import ./app { App }
import ./controls { ticks_per_second }
import ./dashboard
import ./news
import ./whiteout

// This runs again after every key or timer, so the state changes only inside a handler.
pub fn show(edit state: App) {
  ui.row(height: :fill, () => {
    ui.canvas((edit frame) => whiteout.draw(edit frame, state.game, state.snow_blown))
    dashboard.show(state.game)
  })

  if state.fresh_news() is some(line) {
    ui.label(" {line}", style: tui.Style { color: :yellow, bold: true })
  } else {
    ui.label(" {news.hint(state.game)}")
  }

  ui.label(" ←→ steer   ↑↓ gear   Space plant a flag   q quit")

  if is_either_pressed(:left, 'a') { state.game.controls.steer(-1) }
  if is_either_pressed(:right, 'd') { state.game.controls.steer(1) }
  if is_either_pressed(:up, 'w') { state.game.controls.shift_up() }
  if is_either_pressed(:down, 's') { state.game.controls.shift_down() }
  if is_either_pressed(:char(' '), 'f') { state.plant_flag() }
  if ui.is_pressed(:char('q')) { ui.quit() }
  if ui.every("drive", 1s / ticks_per_second) { state.tick() }
}

fn is_either_pressed(key: tui.Key, letter: Char) -> Bool {
  ui.is_pressed(key) or ui.is_pressed(:char(letter))
}
