// The column on the right of the screen. It holds the dashboard, and at the ending the results.
import extra/term_ui as ui
import extra/tui { Run, Style }

pub const width = 27

pub fn gauge(name: Str, reading: Str) {
  runs: List<Run> = [
    Run { text: name.pad_end(10) },
    Run { text: reading, style: Style { bold: true } },
  ]
  ui.styled_text(runs, wraps: false)
}
