// A stroke is what one press of a key plays. Times are in milliseconds.
import ./bounce { Bounce, Height, full_height }

pub table Hand | letter: Str | title: Str {
  left         | "L"         | "Left"
  right        | "R"         | "Right"
}

pub fn Hand.other(self) -> Hand {
  claim result != self

  if self == :left { :right } else { :left }
}

// How far out a stick lands, from 0 at the center to 100 on the rim.
pub type Spot = Int where 0 <= it <= 100

pub table Zone | title: Str {
  center       | "Center"
  halfway      | "Halfway"
  edge         | "Edge"
  rim          | "Rim"
}

pub table zone_of(spot: Spot) -> Zone {
  0..=33  => :center
  34..=66 => :halfway
  67..=93 => :edge
  else    => :rim
}

// A double has the time and the strength of its second note.
pub type Kind = single | double(at: Int, drop: Height) | buzz

pub data Stroke {
  hand: Hand,
  at: Int,
  drop: Height = full_height,
  spot: Spot = 0,
  kind: Kind = :single,
  // The other stick landed just after this one.
  opens_flam: Bool = false,
}

// What a stroke has become if its key stays down until `now`, going by how often it has landed.
pub fn kind_by(now: Int, thrown_at: Int, path: [Bounce]) -> Kind {
  match path.filter(it => thrown_at + it.at <= now) {
    [] | [_] => :single
    [_, second] => :double(thrown_at + second.at, second.fell_from)
    else => :buzz
  }
}
