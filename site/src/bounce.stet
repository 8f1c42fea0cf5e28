// How a stick bounces once it has been thrown at the head. Times are in milliseconds.

pub const full_height = 10_000
pub const quickest_rebound = 100
pub const slowest_rebound = 260
pub const usual_rebound = 160

// Even a stick that starts on the head gets a flick of the wrist.
pub const weakest_drop = 2000

// A bounce that would be over sooner than this doesn't happen, and the stick lies on the head.
const shortest_flight = 13

// How far a stick's tip is above the head.
pub type Height = Int where 0 <= it <= full_height

// How long a stick is in the air between the two notes of a double.
pub type Rebound = Int where quickest_rebound <= it <= slowest_rebound

// The stick lands, `at` so long after the stroke, and then flies up to `peak` and back.
pub data Bounce { at: Int, fell_from: Height, peak: Height, flight: Int } where flight > 0

// The percentage of its height and of its time in the air that a stick keeps at a landing. It
// bounces freely twice, and then the hand presses it into the head.
table Landing | height_kept: Int | flight_kept: Int {
  thrown      | 55               | 100
  free        | 75               | 90
  squeezed    | 45               | 30
  buzzing     | 88               | 95
}

table landing_after(earlier_landings: Size) -> Landing {
  0    => :thrown
  1    => :free
  2    => :squeezed
  else => :buzzing
}

// Whether the bounces come one after another, and each is lower than all those before it.
pub spec fn dies_away(path: [Bounce]) -> Bool {
  every later in 0..path.size {
    every earlier in 0..later {
      path[later].peak < path[earlier].peak
        and path[earlier].at + path[earlier].flight <= path[later].at
    }
  }
}

// Every bounce of a stick that falls from `drop`, and is never lifted or thrown again.
pub fn bounces(drop: Height, rebound: Rebound) -> List<Bounce> {
  claim dies_away(result)
  claim every bounce in result { bounce.peak < bounce.fell_from <= drop }
  claim every i in 1..result.size { result[i].fell_from == result[i - 1].peak }
  claim result.is_empty() == (drop == 0)

  // The first landing is the stroke itself, and each of the others ends the bounce before it.
  claim if result.first() is some(first) { first.at == 0 and first.fell_from == drop }
  claim every i in 1..result.size { result[i].at == result[i - 1].at + result[i - 1].flight }

  // How hard a stroke is makes no difference to when it lands again.
  claim if drop >= weakest_drop {
    result.size >= 3 and result[1].at == rebound and result[2].at == 19 * rebound / 10
  }

  var found = List<Bounce>()
  var at = 0, height: Height = drop, flight: Int = rebound
  while height > 0 and flight > shortest_flight {
    invariant if found.is_empty() {
      at == 0 and height == drop
    } else {
      found[0].at == 0 and found[0].fell_from == drop
    }

    invariant if found.size <= 1 { flight == rebound and height >= drop / 2 }

    // Even the weakest stroke is still high enough to land a third time.
    invariant if found.size == 2 { flight == 9 * rebound / 10 and height >= drop / 8 }
    invariant if found.size >= 1 { found[0].flight == rebound }
    invariant if found.size >= 2 { found[1].flight == 9 * rebound / 10 }

    landing = landing_after(found.size)
    peak = height * landing.height_kept / 100
    flight = flight * landing.flight_kept / 100
    found.push(Bounce { at, fell_from: height, peak, flight })
    at += flight
    height = peak
  }

  found
}

pub fn Bounce.end(self) -> Int { @at + @flight }

// The parabola that the tip follows, which is on the head before and after this bounce.
pub fn Bounce.height_at(self, time: Int) -> Height {
  claim result <= @peak
  claim if time <= @at or time >= @at + @flight { result == 0 }
  claim if 2 * (time - @at) == @flight { result == @peak }
  claim if @flight <= 4 * (time - @at) <= 3 * @flight { result >= 3 * @peak / 4 }

  if time <= @at or time >= @end() { return 0 }
  flown = time - @at
  4 * flown * (@flight - flown) * @peak / (@flight * @flight)
}
