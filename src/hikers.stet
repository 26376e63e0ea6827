// Where the hikers are: waiting in a shelter, aboard the tractor, or home in the hut.
import random { Rng }
import ./chart { Shelter }

pub const total = 8
pub const seats = 5

pub type Hikers { waiting: [Size; 4], pub readonly aboard: Size = 0, pub readonly home: Size = 0 }
  // No hiker goes missing.
  claim @waiting.sum() + @aboard + @home == total
  claim @aboard <= seats

pub fn Hikers.scatter(edit rng: Rng) -> Hikers {
  var parties: [Size; 4] = [1, 2, 2, 3]
  rng.shuffle(edit parties)
  Hikers.new(parties)
}

pub fn Hikers.new(waiting: [Size; 4]) -> Hikers {
  require waiting[0] + waiting[1] + waiting[2] + waiting[3] == total

  Hikers { waiting }
}

pub fn Hikers.waiting_at(self, shelter: Shelter) -> Size { @waiting[Int(shelter)] }

pub fn Hikers.are_all_home(self) -> Bool {
  claim result == (@aboard == 0 and Shelter.all.all(shelter => @waiting_at(shelter) == 0))

  @home == total
}

// Takes on as many as there are seats for, and returns that number.
pub fn Hikers.board(edit self, shelter: Shelter) -> Size {
  claim @waiting_at(shelter) == 0 or @aboard == seats

  boarding = min(@waiting_at(shelter), seats - @aboard)
  @waiting[Int(shelter)] -= boarding
  @aboard += boarding
  boarding
}

// Returns how many got off.
pub fn Hikers.unload(edit self) -> Size {
  @home += @aboard
  replace(edit @aboard, 0)
}

test "those who don't fit wait for the next trip" {
  var hikers = Hikers.new([3, 3, 2, 0])
  expect hikers.board(:a) == 3 and hikers.board(:b) == 2 and hikers.board(:c) == 0
  expect hikers.unload() == 5 and hikers.waiting_at(:b) == 1
  expect hikers.board(:b) == 1 and hikers.board(:c) == 2 and not hikers.are_all_home()
  expect hikers.unload() == 3 and hikers.are_all_home()
}

test "someone waits in every shelter" (seed: u32) {
  var rng = random.new(seed)
  hikers = Hikers.scatter(edit rng)
  expect Shelter.all.all(shelter => hikers.waiting_at(shelter) > 0)
}
