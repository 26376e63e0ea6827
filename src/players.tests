// A player for the tests, who presses keys and looks at whole screens. A Session runs the view with
// no terminal.
//
// However time passes for a player, the news is told. For a game with no news waiting, drive a bare
// Rescue with `drivers.hold`, and then hand it to `Player.joining`.
import extra/term_ui as ui
import extra/tui { Frame }
import ./app { App }
import ./geometry { Vector, meter }
import ./palette
import ./pictures { view_columns, view_rows }
import ./plot { Viewport }
import ./rescue { Rescue }
import ./view
import ./weather { Grade }

pub data Player { state: App, session: ui.Session }

pub fn Player.at_briefing(storm: u32, grade: Grade) -> Player {
  Player { state: App.new(storm, grade, palette.with_color), session: ui.Session.new((80, 24)) }
}

// A player who has just set out.
pub fn Player.new(storm: u32 = 1, grade: Grade = :snowfall) -> Player {
  var player = Player.at_briefing(storm, grade)
  player.press("\r")
  player
}

// A player who takes over a rescue that's under way.
pub fn Player.joining(game: Rescue) -> Player {
  var player = Player.new()
  player.state.game = game
  player
}

pub fn Player.press(edit self, keys: Str) {
  @session.send_keys(keys)
  _ = @frame()
}

// Lets time pass as it does on a terminal, with a screen drawn after each tick.
pub fn Player.wait(edit self, ticks: Int) {
  for _ in 0..ticks {
    @session.advance(100ms)
    _ = @frame()
  }
}

// Waits until this many ticks have passed since setting out.
pub fn Player.wait_until(edit self, tick: Int) { @wait(tick - @state.game.route.size) }

// Like `wait_until`, but quicker, since nothing is drawn on the way. It's only for the drive.
pub fn Player.fast_forward_to(edit self, tick: Int) {
  require @state.screen is :driving

  while @state.game.route.size < tick { @state.tick() }
}

pub fn Player.frame(edit self) -> Frame {
  @session.render((edit provider) => with ui.View = edit provider { view.show(edit @state) })
}

pub fn Player.screen(edit self) -> Text { @frame().text() }

fn Player.picture_size(self, screen: Frame) -> (Size, Size) {
  rows = if @state.screen is :debrief(_) { view_rows + 1 } else { view_rows }
  (view_columns + screen.columns - 80, rows + screen.rows - 24)
}

// The part of the screen that's left of the panel, and above the lines of text.
pub fn Player.picture(edit self) -> Frame {
  screen = @frame()
  var picture = Frame.new(@picture_size(screen))
  picture.put_frame(0, 0, screen)
  picture
}

// The rows that are right of the picture, without their margins: the dashboard, or the ending's
// results and legend.
pub fn Player.panel(edit self) -> List<Text> {
  screen = @frame()
  (columns, rows) = @picture_size(screen)
  screen.text().lines().first_items(rows).map(line => {
    var row = ""
    for column, char in line.char_list() {
      if column >= columns { row.push_char(char) }
    }

    "{row.trim()}"
  })
}

// What follows this name on its row of the panel.
pub fn Player.gauge(edit self, name: Str) -> Text { gauge_in(@panel(), name) }

// The same, for a test that reads many gauges off one screen. A building's name has four columns,
// and any other has ten.
pub fn gauge_in(panel: [Text], name: Str) -> Text {
  label = name.pad_end(if name.size < 4 { 4 } else { 10 })
  row = panel.first_where(line => line.starts_with(label)) else panic("there's no {name} gauge")
  "{row[label.size..]}"
}

// The two lines at the bottom of the screen.
pub fn Player.footer(edit self) -> List<Text> {
  @screen().lines().last_items(2).map(line => "{line.trim()}")
}

pub type Stage = under_way | paused | asked | over

// What the player can tell from the screen.
pub fn Player.stage(edit self) -> Stage {
  screen = @screen()
  if screen.contains("You called it off.") { return :over }
  if screen.contains("Give up the rescue?") { return :asked }
  if screen.contains("Paused") { :paused } else { :under_way }
}

// The driving view that a player has of this game, and the scale that it should have. The terminal
// is this much larger than 80 by 24.
pub fn windshield(game: Rescue, wider: u8 = 0, taller: u8 = 0) -> (Frame, Viewport) {
  var player = Player.joining(game)
  player.session.resize((80 + Int(wider), 24 + Int(taller)))
  picture = player.picture()
  extent = Vector { east: 125 * meter, north: 125 * meter }
  (picture, Viewport.new(picture.columns, picture.rows, game.navigator.ring.center, extent))
}
