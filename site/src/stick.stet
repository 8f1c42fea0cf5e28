// One stick, which is either bouncing under a held key or being lifted by its hand.
import ./bounce { Bounce, Height, Rebound, bounces, dies_away, full_height, weakest_drop }

// A hand takes this many milliseconds to bring its stick all the way up.
pub const lift_time = 450

pub type Stick =
  | ready
  | thrown(at: Int, path: List<Bounce>)
  | lifting(since: Int, from: Height, landed: List<Bounce>)

pub fn Stick.height_at(self, now: Int) -> Height {
  claim if self is :ready { result == full_height }

  // A lift starts where the stick was caught, never dips below that, and ends at the top.
  claim if self is :lifting(since, from, _) {
    result >= from
      and (now > since or result == from)
      and (now < since + lift_time or result == full_height)
  }

  // A thrown stick follows each bounce in turn, and then lies on the head.
  claim if self is :thrown(at, path) and dies_away(path) {
    every hop in path {
      if hop.at <= now - at < hop.at + hop.flight { result == hop.height_at(now - at) }
    }
  }

  claim if self is :thrown(at, path) and every hop in path { hop.at + hop.flight <= now - at } {
    result == 0
  }

  // Once it has landed, it never again goes above the peak of that bounce.
  claim if self is :thrown(at, path) and dies_away(path) {
    every hop in path { now - at < hop.at or result <= hop.peak }
  }

  match self {
    :ready => full_height
    :thrown(at, path) => path.last_where(it => it.at <= now - at)?.height_at(now - at) else 0
    :lifting(since, from, _) => {
      left = lift_time - (now - since).clamp(0, lift_time)
      full_height - (full_height - from) * left * left / (lift_time * lift_time)
    }
  }
}

// After any landing, an undriven stick is never again as high as it fell from.
pub proof fn stays_lower(thrown_at: Int, drop: Height, rebound: Rebound, now: Int) {
  claim if bounces(drop, rebound) returns path
      and Stick.thrown(thrown_at, path).height_at(now) returns height {
    every hop in path { now < thrown_at + hop.at or height < hop.fell_from }
  }
}

// A key can't tell how hard it's hit, so a stroke is as strong as its stick is high. This returns
// the height that it fell from.
pub fn Stick.throw(edit self, now: Int, rebound: Rebound) -> Height {
  claim self == :thrown(now, bounces(result, rebound))
  claim result == max(old @height_at(now), weakest_drop)

  drop = max(@height_at(now), weakest_drop)
  self = :thrown(now, bounces(drop, rebound))
  drop
}

// The hand catches the stick wherever it has bounced to, and starts to raise it from there.
pub fn Stick.lift(edit self, now: Int) {
  claim self is not :thrown(_, _)
  claim if old self is :thrown(_, _) {
    @height_at(now) == old @height_at(now)
  } else {
    self == old self
  }

  if self is :thrown(_, _) { self = :lifting(now, @height_at(now), @landings(now)) }
}

// The landings of the latest stroke so far, with their times on the same clock as `now`.
pub fn Stick.landings(self, now: Int) -> List<Bounce> {
  match self {
    :ready => []
    :thrown(at, path) => path.map(it => Bounce { ..it, at: at + it.at }).filter(it => it.at <= now)
    :lifting(_, _, landed) => landed
  }
}
