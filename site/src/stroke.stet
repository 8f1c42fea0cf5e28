// A stroke is what one press of a key plays. Times are in milliseconds.
import ./bounce { Bounce, Height, Rebound, bounces, dies_away, full_height, weakest_drop }

pub table Hand | letter: Str | title: Str {
  left         | "L"         | "Left"
  right        | "R"         | "Right"
}

pub fn Hand.other(self) -> Hand {
  claim result != self

  if self == :left { :right } else { :left }
}

// How far out a stick lands, from 0 at the center to 100 on the rim.
pub type Spot = Int where 0 <= it <= 100

pub table Zone | title: Str {
  center       | "Center"
  halfway      | "Halfway"
  edge         | "Edge"
  rim          | "Rim"
}

pub table zone_of(spot: Spot) -> Zone {
  0..=33  => :center
  34..=66 => :halfway
  67..=93 => :edge
  else    => :rim
}

// A double has the time and the strength of its second note. A buzz has the time from its first
// landing to its latest.
pub type Kind = single | double(at: Int, drop: Height) | buzz(length: Size)

pub data Stroke {
  hand: Hand,
  at: Int,
  drop: Height = full_height,
  spot: Spot = 0,
  kind: Kind = :single,
  // The other stick landed just after this one.
  opens_flam: Bool = false,
}

pub fn without_grace_notes(strokes: [Stroke]) -> List<Stroke> {
  strokes.filter(stroke => not stroke.opens_flam)
}

// What a stroke has become if its key stays down until `now`, going by how often it has landed.
pub fn kind_by(now: Int, thrown_at: Int, path: [Bounce]) -> Kind {
  spec landed_twice = path.size > 1 and thrown_at + path[1].at <= now
  spec landed_thrice = path.size > 2 and thrown_at + path[2].at <= now
  claim if dies_away(path) {
    match result {
      :single => not landed_twice
      :double(at, drop) => landed_twice
        and not landed_thrice
        and at == thrown_at + path[1].at
        and drop == path[1].fell_from
      :buzz(length) => landed_thrice
        and thrown_at + length <= now
        and (any hop in path { hop.at == length })
        and every hop in path { hop.at <= length or thrown_at + hop.at > now }
    }
  }

  match path.filter(it => thrown_at + it.at <= now) {
    [] | [_] => :single
    [_, second] => :double(thrown_at + second.at, second.fell_from)
    [.., latest] => :buzz(latest.at)
  }
}

// A press is a single until one rebound has passed, and a buzz from 1.9 rebounds on. Between those
// it's a double, whose second note is the weaker.
pub proof fn longer_presses_bounce_more(now: Int, thrown_at: Int, drop: Height, rebound: Rebound) {
  require drop >= weakest_drop

  spec held = now - thrown_at
  claim if bounces(drop, rebound) returns path and kind_by(now, thrown_at, path) returns kind {
    match kind {
      :single => held < rebound
      :double(at, second_drop) =>
        rebound <= held < 19 * rebound / 10 and at == thrown_at + rebound and second_drop < drop
      :buzz(_) => held >= 19 * rebound / 10
    }
  }
}
