// Where on the head the sticks are pointed.
import ./stroke { Hand, Spot, zone_of }

// Half the distance between the two tips.
const spread = 0.09

// A place on the head, whose center is at 0, 0 and whose rim is 1 from there.
pub data Aim { x: F64 = 0.0, y: F64 = 0.0 }

fn Aim.distance(self) -> F64 { @x.hypot(@y) }

fn Aim.on_rim(self) -> Aim { Aim { x: @x / @distance(), y: @y / @distance() } }

// The sticks stop at the rim if the pointer goes past it.
pub fn Aim.toward(x: F64, y: F64) -> Aim {
  aim = Aim { x, y }
  if aim.distance() > 1.0 { aim.on_rim() } else { aim }
}

// With no direction to go by, the sticks move away from the drummer.
pub fn Aim.at(spot: Spot) -> Aim { Aim { y: -F64(spot) / 100.0 } }

pub fn Aim.spot(self) -> Spot { (100.0 * @distance()).round().to_int_clamped(0, 100) }

// The tips are side by side at the center, and turn to lie along the rim as they near it.
pub fn Aim.tip(self, hand: Hand) -> Aim {
  along_rim = (if @y > 0.0 { -@x } else { @x }).atan2(@y.abs())
  turn = along_rim * @distance() * @distance()
  offset = if hand == :left { -spread } else { spread }
  tip = Aim { x: @x + offset * turn.cos(), y: @y + offset * turn.sin() }
  if zone_of(@spot()) == :rim { tip.on_rim() } else { tip }
}

test "the sticks stay on the drum and apart, wherever the pointer is" (x: i8, y: i8) {
  aim = Aim.toward(F64(x) / 90.0, F64(y) / 90.0)
  (left, right) = (aim.tip(:left), aim.tip(:right))
  expect max(left.distance(), right.distance()) < 1.001
  expect (left.x - right.x).hypot(left.y - right.y) > 0.17
}
