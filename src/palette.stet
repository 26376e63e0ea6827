// The colors that the screens share. They're chosen to show on snow. A terminal without color
// leaves them out, and keeps the rest of a style.
import extra/tui { Color, Style }

pub const ink = Color.numbered(235)
pub const faint = Color.numbered(242)
pub const white = Color.numbered(231)
pub const streak = Color.numbered(24)
pub const red = Color.numbered(160)
const magenta = Color.numbered(127)

// All that the driver believes is orange, and the tractor's real tracks are blue.
pub const imagined = Color.numbered(202)
pub const actual = Color.numbered(19)
pub const both_routes = Color.numbered(244)

// Lamplight on timber.
pub const building = Style { color: :numbered(228), background: :numbered(94), bold: true }

// The glow around a flag's lamp.
pub const lamplight = Color.numbered(229)

// A sure flag is red. One that was planted blind is magenta, or underlined if there's no color.
pub fn flag(uncertainty: Size, has_color: Bool) -> Style {
  if uncertainty == 0 { return Style { color: red } }
  Style { color: magenta, underline: not has_color }
}

// The shade of a color that shows against a squall. The snow is dulled, so that the rest stand out.
// It's all one shade, or the terminal would be sent a change of color for almost every flake.
pub fn in_the_dark(color: Color) -> Color {
  shades: List<(Color, u8)> = [
    (ink, 255),
    (faint, 248),
    (red, 196),
    (magenta, 201),
    (actual, 75),
    (streak, 67),
    (white, 67),
  ]

  (_, shade) = shades.first_where(((by_day, _)) => by_day == color) else return color
  :numbered(shade)
}
