// The first screen, which explains the game.
import extra/term_ui as ui
import extra/tui { Style }
import ./controls { ticks_per_second }
import ./flags
import ./hikers
import ./mountain
import ./palette
import ./rescue
import ./weather { Grade }
import ./wording

// The smallest terminal that everything fits on.
const least_columns = 80
const least_rows = 24

// `columns` and `rows` are the terminal's.
pub fn show(storm: u32, grade: Grade, columns: Size, rows: Size) {
  // This comes first, since it's the end that's cut off.
  if columns < least_columns or rows < least_rows {
    ui.text(
      "This terminal is smaller than {least_columns} by {least_rows}. Enlarge it to see everything.",
      style: Style { color: :yellow, bold: true },
    )
  }

  ui.column(width: :fixed(least_columns), height: :fill, gap: 1, padding: (2, 0), () => {
    title = "⚑ FLAGS IN THE WHITEOUT   storm {storm}   grade {grade.label()}"

    // There's no row to spare for a gap under the title.
    ui.column(() => {
      ui.label(title, style: Style { bold: true })
      ui.text(
        "{hikers.total} hikers are stranded in four shelters. Your snow tractor has {hikers.seats} "
          + "seats, and night falls in {wording.clock(rescue.daylight_ticks)}. "
          + "Bring them all home to the hut, which has vanished behind you. "
          + "Drive right up to a building, and they'll get on or off."
      )
    })

    topic(
      "The ring",
      "You can see only a small circle. Your position is a guess from your compass and speed, "
        + "and you're really somewhere inside the orange ring. It grows until you see a landmark.",
    )
    topic(
      "The wind",
      "It pushes you the way that the snow blows, so aim upwind. High gear is twice as fast, "
        + "and skids much further.",
    )
    topic(
      "The flags",
      "You have {flags.supply}, and each is buried after {wording.clock(flags.ticks_to_bury)}. "
        + "Its lamp ✦ shows from {wording.distance(mountain.lamp_range)} in any weather, and "
        + "seeing it makes you as sure as you were when you planted it. Plant while a building or "
        + "a red lamp is in sight, to make a line of sure marks to come back to. "
        + "Shovel a standing flag with c, within {wording.distance(rescue.shovel_reach)}, "
        + "to restart its {wording.clock(flags.ticks_to_bury)}.",
    )
    topic(
      "Squalls",
      "In a squall you see half as far, and the wind pushes twice as hard. Grade 1 has none. "
        + "One fills the last {squall_seconds(:blizzard)} seconds of every minute at grade 2, "
        + "and the last {squall_seconds(:whiteout)} at grade 3.",
    )
    topic("The grade", grade_menu(grade))
  })
}

fn squall_seconds(grade: Grade) -> Int { grade.squall_ticks / ticks_per_second }

fn grade_menu(chosen: Grade) -> Text {
  Grade.all.map(grade => "{if grade == chosen { "●" } else { "○" }} {grade.label()}").join("    ")
}

fn topic(title: Str, explanation: Str) {
  ui.row(() => {
    ui.label(title, style: Style { color: palette.imagined, bold: true }, width: :fixed(12))
    ui.text(explanation, width: :fill)
  })
}
