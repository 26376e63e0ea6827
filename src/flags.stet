// The supply of flags: where each one truly stands, and the snow that buries it.
import ./controls { ticks_per_second }
import ./geometry { Vector }

pub const supply = 8

// How long the drifts take to cover a flag.
pub const ticks_to_bury = 150 * ticks_per_second

pub data Flag { place: Vector, buried_at_depth: Int }

pub type Flags {
  pub readonly carried: Size = supply,
  // In the order that they were planted. A buried flag stays here, so a flag's index never changes.
  pub readonly planted: List<Flag> = [],
  // Counted in ticks of snowfall.
  pub readonly snow_depth: Size = 0,
}
  claim @carried + @planted.size == supply

  // A planted flag never moves, and a buried one never comes back.
  claim every method { @follows(old self) }

pub spec fn Flags.follows(self, earlier: Flags) -> Bool {
  @planted.size >= earlier.planted.size and every index, flag in earlier.planted {
    @planted[index] == flag and (earlier.is_standing(flag) or not @is_standing(flag))
  }
}

pub proof fn flags_add_up(flags: Flags) {
  claim flags.carried + flags.standing() + flags.buried() == supply
}

pub fn Flags.new() -> Flags {
  claim result.carried == supply

  Flags {}
}

pub fn Flags.is_standing(self, flag: Flag) -> Bool { @snow_depth < flag.buried_at_depth }

pub fn Flags.standing(self) -> Size { @planted.count(flag => @is_standing(flag)) }

pub fn Flags.buried(self) -> Size { @planted.count(flag => not @is_standing(flag)) }

pub fn Flags.plant(edit self, place: Vector) {
  require @carried > 0

  @carried -= 1
  @planted.push(Flag { place, buried_at_depth: @snow_depth + ticks_to_bury })
}

pub fn Flags.let_snow_fall(edit self) { @snow_depth += 1 }

test "each flag is buried 150 seconds after it was planted" {
  var flags = Flags.new()
  flags.plant(Vector {})
  flags.let_snow_fall()
  flags.plant(Vector { east: 5 })
  for _ in 0..1498 { flags.let_snow_fall() }

  for counts in [(6, 2, 0), (6, 1, 1), (6, 0, 2), (6, 0, 2)] {
    expect (flags.carried, flags.standing(), flags.buried()) == counts
    flags.let_snow_fall()
  }
}
