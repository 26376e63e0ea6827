// The supply of flags: where each one truly stands, and the snow that buries it.
import ./controls { ticks_per_second }
import ./geometry { Ring, Vector }

pub const supply = 8

// How long the drifts take to cover a flag, after it's planted or shoveled.
pub const ticks_to_bury = 150 * ticks_per_second

pub data Flag { place: Vector, buried_at_depth: Int }

pub type Flags {
  pub readonly carried: Size = supply,
  // In the order that they were planted. A buried flag stays here, so a flag's index never changes.
  pub readonly planted: List<Flag> = [],
  // Counted in ticks of snowfall.
  pub readonly snow_depth: Size = 0,
}
  claim @carried + @planted.size == supply

  // No flag has more than its full time left, so shoveling one never shortens its life.
  claim every flag in @planted { flag.buried_at_depth <= @snow_depth + ticks_to_bury }

  // A planted flag never moves, and a buried one never comes back.
  claim every method { @follows(old self) }

// Each earlier flag is as it was, unless it was standing and has just been given its full time.
pub spec fn Flags.follows(self, earlier: Flags) -> Bool {
  @planted.size >= earlier.planted.size and every index, flag in earlier.planted {
    now = @planted[index]
    is_renewed = earlier.is_standing(flag) and now.buried_at_depth == @snow_depth + ticks_to_bury
    now.place == flag.place
      and (now == flag or is_renewed)
      and (earlier.is_standing(flag) or not @is_standing(now))
  }
}

pub proof fn flags_add_up(flags: Flags) {
  claim flags.carried + flags.standing() + flags.buried() == supply
}

pub fn Flags.new() -> Flags {
  claim result.carried == supply

  Flags {}
}

pub fn Flags.is_standing(self, flag: Flag) -> Bool { @snow_depth < flag.buried_at_depth }

pub fn Flags.standing(self) -> Size { @planted.count(flag => @is_standing(flag)) }

pub fn Flags.buried(self) -> Size { @planted.count(flag => not @is_standing(flag)) }

pub fn Flags.plant(edit self, place: Vector) {
  require @carried > 0

  @carried -= 1
  @planted.push(Flag { place, buried_at_depth: @snow_depth + ticks_to_bury })
}

// The index of the standing flag in `area` that's nearest to its center. Of two that are equally
// near, it's the one that was planted first.
pub fn Flags.nearest_standing(self, area: Ring) -> Size? {
  nearest = try @planted.find_min_by(
    flag => (not @is_standing(flag), flag.place.minus(area.center).squared_length())
  )

  flag = @planted[nearest]
  if @is_standing(flag) and area.contains(flag.place) { nearest } else { none }
}

pub fn Flags.shovel(edit self, index: Size) {
  require index < @planted.size and @is_standing(@planted[index])

  @planted[index].buried_at_depth = @snow_depth + ticks_to_bury
}

pub fn Flags.let_snow_fall(edit self) { @snow_depth += 1 }

test "each flag is buried 150 seconds after it was planted" {
  var flags = Flags.new()
  flags.plant(Vector {})
  flags.let_snow_fall()
  flags.plant(Vector { east: 5 })
  for _ in 0..1498 { flags.let_snow_fall() }

  for counts in [(6, 2, 0), (6, 1, 1), (6, 0, 2), (6, 0, 2)] {
    expect (flags.carried, flags.standing(), flags.buried()) == counts
    flags.let_snow_fall()
  }
}

// Plants a flag at each of these places, and looks for the nearest within 20 m of the hut.
fn nearest_of(places: [(Int, Int)]) -> Size? {
  var flags = Flags.new()
  for (east, north) in places { flags.plant(Vector { east, north }) }
  flags.nearest_standing(Ring { center: Vector {}, radius: 2000 })
}

test "the edge of the area counts, and nothing beyond it does" {
  expect nearest_of([(1200, -1600)]) == 0
  expect nearest_of([(2000, 1)]) is none and nearest_of([]) is none
}

test "the nearest flag is found without rounding, and a tie goes to the one planted first" {
  expect nearest_of([(1000, 1), (-1000, 0)]) == 1
  expect nearest_of([(1500, 0), (600, 800), (-1000, 0), (0, -1000)]) == 1
}
