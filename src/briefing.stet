// The first screen, which explains the game.
import extra/term_ui as ui
import extra/tui { Style }
import ./flags
import ./hikers
import ./palette
import ./rescue
import ./weather { Grade }
import ./wording

pub fn show(storm: u32, grade: Grade) {
  ui.column(width: :fixed(80), height: :fill, gap: 1, padding: (3, 1), () => {
    title = "⚑ FLAGS IN THE WHITEOUT   storm {storm}   grade {grade.label()}"
    ui.label(title, style: Style { bold: true })
    ui.text(
      "{hikers.total} hikers are stranded in four shelters. Your snow tractor has {hikers.seats} "
        + "seats, and night falls in {wording.clock(rescue.daylight_ticks)}. "
        + "Bring them all home to the hut, which has already vanished behind you."
    )
    topic(
      "The ring",
      "You can see only a small circle. Your position is a guess from your compass and speed, "
        + "and you're really somewhere inside the orange ring. It grows until you see a landmark.",
    )
    topic(
      "The wind",
      "It pushes you the way that the snow blows, so aim upwind. High gear is twice as fast, "
        + "and skids much further.",
    )
    topic(
      "The flags",
      "You have {flags.supply}, and each is buried after {wording.clock(flags.ticks_to_bury)}. "
        + "Seeing one makes you as sure as you were when you planted it. Plant while a building "
        + "or a red flag is still in sight, and you'll make a line of sure marks to come back to.",
    )
    ui.text("Drive right up to a building, and the hikers will get on or off.")
    topic("The grade", grade_menu(grade))
  })
}

fn grade_menu(chosen: Grade) -> Text {
  Grade.all.map(grade => "{if grade == chosen { "●" } else { "○" }} {grade.label()}").join("    ")
}

fn topic(title: Str, explanation: Str) {
  ui.row(() => {
    ui.label(title, style: Style { color: palette.imagined, bold: true }, width: :fixed(12))
    ui.text(explanation, width: :fill)
  })
}
