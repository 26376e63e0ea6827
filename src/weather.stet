// How bad the weather is.

pub table Grade | title: Str {
  snowfall      | "Snowfall"
  blizzard      | "Blizzard"
  whiteout      | "Whiteout"
}

// What the player calls a grade, on the command line and on the keyboard.
pub type GradeNumber = Int where 1 <= it <= 3

pub fn Grade.numbered(number: GradeNumber) -> Grade { Grade.all[number - 1] }

pub fn Grade.label(self) -> Text { "{Int(self) + 1} {@title}" }

expect Grade.numbered(1).label() == "1 Snowfall" and Grade.numbered(3).label() == "3 Whiteout"
