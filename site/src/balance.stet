// Compares the two hands over the latest strokes. Times are in milliseconds.
import ./bounce { full_height }
import ./notes
import ./stroke { Hand, Stroke }
import ./turns

pub const strokes_judged = 32

// With fewer measurements than this, a verdict would mostly be luck.
const fewest_measurements = 4

// Hands that differ by less than these count as even.
pub const noticeable_lead = 8
const noticeable_percent = 8

pub type Verdict = unknown | even | blames(Hand)

pub type Balance {
  // How early the left hand was at each change of hands. A negative one means that the right was.
  pub readonly leads: List<Int>,
  strokes: List<Stroke>,
}

// A grace note is meant to be early, so it's left out.
pub fn Balance.new(all: [Stroke]) -> Balance {
  strokes = latest(all, strokes_judged).filter(stroke => not stroke.opens_flam)

  // Whether a gap is a breath depends on the notes before it, so this looks further back.
  breaths = turns.breaths(notes.write(latest(all, 2 * strokes_judged)))
  Balance { leads: turns.leads(turns.measure(strokes, breaths)), strokes }
}

fn latest(all: [Stroke], count: Size) -> [Stroke] { all[max(0, all.size - count)..] }

pub fn Balance.left_lead(self) -> Int? {
  if @leads.size < fewest_measurements { none } else { @leads.sum() / @leads.size }
}

pub fn Balance.rushing(self) -> Verdict {
  lead = @left_lead() else return :unknown
  if lead.abs() < noticeable_lead {
    :even
  } else {
    :blames(if lead > 0 { :left } else { :right })
  }
}

// The average height that a hand's strokes fell from, as a percentage of the highest.
pub fn Balance.strength(self, hand: Hand) -> Int? {
  own = @strokes.filter(stroke => stroke.hand == hand)
  if own.is_empty() { return none }
  100 * own.sum(stroke => stroke.drop) / (own.size * full_height)
}

pub fn Balance.weakness(self) -> Verdict {
  if Hand.all.any(hand => @strokes.count(stroke => stroke.hand == hand) < fewest_measurements) {
    return :unknown
  }

  (some(left), some(right)) = (@strength(:left), @strength(:right)) else return :unknown
  if (left - right).abs() < noticeable_percent { return :even }
  :blames(if left < right { :left } else { :right })
}
