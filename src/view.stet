// Which screen is shown, and what each key does there.
import extra/term_ui as ui
import extra/tui { Style }
import ./app { App }
import ./briefing
import ./controls { ticks_per_second }
import ./dashboard
import ./debrief { Debrief }
import ./news
import ./rescue { Rescue }
import ./route_map
import ./whiteout

const tick = 1s / ticks_per_second

// This runs again after every key or timer, so the state changes only inside a handler.
pub fn show(edit state: App) {
  // Only y or Y to the question gives up, and no key of ours quits while there's a rescue to lose.
  claim before Rescue.give_up(_) {
    last ui.is_pressed(:char('y'), :plain, _) returned true
      or last ui.is_pressed(:char('Y'), :plain, _) returned true
  }

  claim if Rescue.give_up called { old state.screen is :asking_to_give_up }
  claim if ui.quit called { old state.screen is :briefing | :debrief(_) }

  // Only the briefing can change the grade.
  claim if old state.screen is not :briefing { state.grade() == (old state).grade() }

  // Only c or C shovels, and only while driving. Nothing else in a rescue changes a planted flag's
  // time.
  claim before Rescue.shovel_flag(_) {
    last ui.is_pressed(:char('c'), :plain, _) returned true
      or last ui.is_pressed(:char('C'), :plain, _) returned true
  }

  claim if Rescue.shovel_flag called { old state.screen is :driving }
  claim if old state.screen is not :briefing | :debrief(_) and Rescue.shovel_flag never called {
    every index, flag in old state.game.mountain.flags.planted {
      state.game.mountain.flags.planted[index] == flag
    }
  }

  match state.screen {
    :briefing => show_briefing(edit state)
    :driving => show_drive(edit state)
    :reading_chart => show_chart(edit state)
    :asking_to_give_up => show_question(edit state)
    :debrief(report) => show_debrief(edit state, report)
  }
}

fn show_briefing(edit state: App) {
  ui.with_size((columns, rows) => {
    briefing.show(state.storm, state.grade(), columns, rows)
    show_keys("Enter set out   1 2 3 choose the grade   q quit")
  })

  if ui.is_pressed(:char('1')) { state.start_over(state.storm, :snowfall) }
  if ui.is_pressed(:char('2')) { state.start_over(state.storm, :blizzard) }
  if ui.is_pressed(:char('3')) { state.start_over(state.storm, :whiteout) }
  if ui.is_pressed(:enter) { state.screen = :driving }
  if is_letter_pressed('q') { ui.quit() }
}

fn show_drive(edit state: App) {
  ui.row(height: :fill, () => {
    ui.canvas((edit frame) => whiteout.draw(edit frame, state.game, state.snow_blown, state.looks))
    dashboard.show(state.game)
  })

  // The first headline takes the place of the hint, and a second that of the keys.
  lines = state.headlines.lines()
  if lines.get(0) is some(line) {
    show_headline(line)
  } else {
    ui.label(" {news.hint(state.game)}")
  }

  if lines.get(1) is some(line) {
    show_headline(line)
  } else {
    show_keys("←→ steer   ↑↓ gear   Space plant a flag   c shovel   m chart and pause   q stop")
  }

  if is_either_pressed(:left, 'a') { state.game.controls.steer(-1) }
  if is_either_pressed(:right, 'd') { state.game.controls.steer(1) }
  if is_either_pressed(:up, 'w') { state.game.controls.shift_up() }
  if is_either_pressed(:down, 's') { state.game.controls.shift_down() }
  if is_either_pressed(:char(' '), 'f') { state.plant_flag() }
  if is_letter_pressed('c') { state.shovel_flag() }

  // q is next to the driving keys, so it only pauses, however long it's held.
  if is_letter_pressed('m') or is_letter_pressed('q') { state.screen = :reading_chart }
  if ui.every("drive", tick) { state.tick() }
}

fn show_chart(edit state: App) {
  show_belief(state)
  ui.label(" Paused. You think that you're at the ?, and you can't be outside its ring.")
  show_keys("m drive on   q give up the rescue")
  if is_either_pressed(:escape, 'm') { state.screen = :driving }
  if is_letter_pressed('q') { state.screen = :asking_to_give_up }
}

fn show_question(edit state: App) {
  show_belief(state)
  show_headline("Give up the rescue?")
  show_keys("y give up   n back to the chart   m or Esc drive on")
  if is_letter_pressed('y') { state.give_up() }
  if is_letter_pressed('n') { state.screen = :reading_chart }
  if is_either_pressed(:escape, 'm') { state.screen = :driving }
}

fn show_belief(state: App) {
  ui.row(height: :fill, () => {
    ui.canvas((edit frame) => route_map.draw_belief(edit frame, state.game, state.looks))
    dashboard.show(state.game)
  })
}

fn show_debrief(edit state: App, take report: Debrief) {
  report.show(state.game, state.storm, state.looks)
  show_keys("o lift or lay the overlay   r same storm   n new storm   q quit")
  if report.is_drawing() and ui.every("debrief", tick) { report.tick() }
  if is_letter_pressed('o') { report.is_overlay_lifted = not report.is_overlay_lifted }
  state.screen = :debrief(report)

  if is_letter_pressed('r') { state.start_over(state.storm, state.grade()) }
  if is_letter_pressed('n') { state.start_over(app.random_storm(), state.grade()) }
  if is_letter_pressed('q') { ui.quit() }
}

fn show_headline(line: Str) {
  ui.label(" {line}", style: Style { color: :yellow, bold: true })
}

fn show_keys(help: Str) { ui.label(" {help}", style: Style { dim: true }) }

// `letter` is the small one. Its capital counts too, so that Caps Lock makes no difference.
fn is_letter_pressed(letter: Char) -> Bool {
  ui.is_pressed(:char(letter)) or ui.is_pressed(:char(letter.upper_ascii()))
}

fn is_either_pressed(key: tui.Key, letter: Char) -> Bool {
  ui.is_pressed(key) or is_letter_pressed(letter)
}
