// Compares the two hands over the latest strokes. Times are in milliseconds.
import ./bounce { full_height }
import ./notes
import ./stroke { Hand, Stroke }
import ./turns

pub const strokes_judged = 32

// With fewer measurements than this, a verdict would mostly be luck.
const fewest_measurements = 4

// If this many strokes from each hand bring no verdict, then more of the same won't help.
const plenty_of_strokes = 8

// Hands that differ by less than these count as even.
pub const noticeable_lead = 8
const noticeable_percent = 8

// It's unknown while there are too few strokes, and incomparable if their rhythm can't be judged.
pub type Verdict = unknown | incomparable | even | blames(Hand)

pub type Balance {
  // How early the left hand was at each change of hands. A negative one means that the right was.
  pub readonly leads: List<Int>,
  strokes: List<Stroke>,
  has_plenty: Bool,
}

// A grace note is meant to be early, so it's left out, except as a stroke that its hand has played.
pub fn Balance.new(all: [Stroke]) -> Balance {
  counted = latest(all, strokes_judged)
  has_plenty = Hand.all.all(hand => counted.count(it => it.hand == hand) >= plenty_of_strokes)
  strokes = counted.filter(stroke => not stroke.opens_flam)

  // Whether a gap is a breath depends on the notes before it, so this looks further back.
  breaths = turns.breaths(notes.write(latest(all, 2 * strokes_judged)))
  Balance { leads: turns.leads(turns.measure(strokes, breaths)), strokes, has_plenty }
}

fn latest(all: [Stroke], count: Size) -> [Stroke] { all[max(0, all.size - count)..] }

pub fn Balance.left_lead(self) -> Int? {
  if @leads.size < fewest_measurements { none } else { @leads.sum() / @leads.size }
}

pub fn Balance.rushing(self) -> Verdict {
  lead = @left_lead() else return if @has_plenty { :incomparable } else { :unknown }
  if lead.abs() < noticeable_lead {
    :even
  } else {
    :blames(if lead > 0 { :left } else { :right })
  }
}

// The average height that a hand's strokes fell from, as a percentage of the highest.
pub fn Balance.strength(self, hand: Hand) -> Int? {
  own = @strokes.filter(stroke => stroke.hand == hand)
  if own.is_empty() { return none }
  100 * own.sum(stroke => stroke.drop) / (own.size * full_height)
}

pub fn Balance.weakness(self) -> Verdict {
  if Hand.all.any(hand => @strokes.count(stroke => stroke.hand == hand) < fewest_measurements) {
    return :unknown
  }

  (some(left), some(right)) = (@strength(:left), @strength(:right)) else return :unknown
  if (left - right).abs() < noticeable_percent { return :even }
  :blames(if left < right { :left } else { :right })
}
