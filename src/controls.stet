// What the driver sets, and so knows for certain: a heading and a gear.
import ./compass { Heading }
import ./geometry { Vector }

pub const ticks_per_second = 10

// In each tick the tractor drives `speed` centimeters, and the wind can push it up to `slip` more,
// or further in a squall. High gear saves daylight, but skids further for each meter that it
// covers.
pub table Gear | speed: Size | slip: Size {
  parked       | 0           | 0
  low          | 70          | 14
  high         | 140         | 49
}

pub data Controls { heading: Heading = :n, gear: Gear = :parked }

pub fn Controls.steer(edit self, points: Int) { @heading = @heading.turned(points) }

pub fn Controls.shift_up(edit self) {
  @gear = if @gear is :parked { :low } else { :high }
}

pub fn Controls.shift_down(edit self) {
  @gear = if @gear is :high { :low } else { :parked }
}

// How far the tractor would go in one tick if there were no wind.
pub fn Controls.stride(self) -> Vector {
  // It's along the heading and at the gear's speed, to the centimeter. The tractor and the estimate
  // both move by this, so no other claim would notice if it were wrong.
  claim (1000 * result.east - @heading.east * @gear.speed).abs() < 1000
  claim (1000 * result.north - @heading.north * @gear.speed).abs() < 1000

  @heading.step(@gear.speed)
}

expect Controls {}.stride() == Vector {}
expect Controls { heading: :w, gear: :high }.stride() == Vector { east: -140 }

test "the gears shift one at a time, and stop at each end" {
  var controls = Controls {}
  for gear in [Gear.low, :high, :high] {
    controls.shift_up()
    expect controls.gear == gear
  }

  for gear in [Gear.low, :parked, :parked] {
    controls.shift_down()
    expect controls.gear == gear
  }
}
