// The colors and styles that the screens share. They're chosen to show on snow.
import extra/tui { Color, Style }

pub const ink = Color.numbered(235)
pub const faint = Color.numbered(242)
pub const white = Color.numbered(231)
pub const streak = Color.numbered(24)
pub const red = Color.numbered(160)
const magenta = Color.numbered(127)

// All that the driver believes is orange, and the tractor's real tracks are blue.
pub const imagined = Color.numbered(202)
pub const actual = Color.numbered(19)
pub const both_routes = Color.numbered(244)

// Lamplight on timber.
pub const building = Style { color: :numbered(228), background: :numbered(94), bold: true }

// The glow around a flag's lamp.
pub const lamplight = Color.numbered(229)

// For what's drawn on a map, and for its sample in the legend.
pub fn on_paper(color: Color) -> Style { Style { color, background: white, bold: true } }

// The styles of all that only its color tells apart. A terminal without color leaves the colors
// out, and keeps the rest of a style, so it needs other looks for these.
pub data Looks {
  sure_flag: Style,
  blind_flag: Style,
  traveled_route: Style,
  imagined_route: Style,
  both_routes: Style,
}

pub const with_color = Looks {
  sure_flag: Style { color: red },
  blind_flag: Style { color: magenta },
  traveled_route: on_paper(actual),
  imagined_route: on_paper(imagined),
  both_routes: on_paper(both_routes),
}

// What's dim isn't bold too, since terminals disagree about which of those wins.
pub const without_color = Looks {
  ..with_color,
  blind_flag: Style { ..with_color.blind_flag, underline: true },
  imagined_route: Style { ..with_color.imagined_route, bold: false, dim: true },
  both_routes: Style { ..with_color.both_routes, underline: true },
}

// `uncertainty` is the radius of the flag's mark.
pub fn Looks.flag(self, uncertainty: Size) -> Style {
  if uncertainty == 0 { @sure_flag } else { @blind_flag }
}

// The shade of a color that shows against a squall. The snow is dulled, so that the rest stand out.
// It's all one shade, or the terminal would be sent a change of color for almost every flake.
pub fn in_the_dark(color: Color) -> Color {
  shades: List<(Color, u8)> = [
    (ink, 255),
    (faint, 248),
    (red, 196),
    (magenta, 201),
    (actual, 75),
    (streak, 67),
    (white, 67),
  ]

  (_, shade) = shades.first_where(((by_day, _)) => by_day == color) else return color
  :numbered(shade)
}
