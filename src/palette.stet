// The colors that the screens share. They're chosen to show on snow.
import extra/tui { Color }

pub const ink = Color.numbered(235)
pub const faint = Color.numbered(242)
pub const white = Color.numbered(231)
pub const timber = Color.numbered(94)
pub const lamplight = Color.numbered(228)
pub const sure_flag = Color.numbered(160)
pub const blind_flag = Color.numbered(127)

// All that the driver believes is orange, and the tractor's real tracks are blue.
pub const imagined = Color.numbered(202)
pub const actual = Color.numbered(19)
