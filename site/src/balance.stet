// Compares the two hands over the latest strokes. Times are in milliseconds.
import ./bounce { full_height }
import ./notes { longest_gap }
import ./stroke { Hand, Kind, Stroke }

pub const strokes_judged = 32

// With fewer measurements than this, a verdict would mostly be luck.
const fewest_measurements = 4

// Hands that differ by less than these count as even.
pub const noticeable_lead = 8
const noticeable_percent = 8

pub type Verdict = unknown | even | blames(Hand)

pub type Balance {
  // How early the left hand was at each change of hands. A negative one means that the right was.
  pub readonly leads: List<Int>,
  strokes: List<Stroke>,
}

// A grace note is meant to be early, so it's left out.
pub fn Balance.new(all: [Stroke]) -> Balance {
  strokes = all[max(0, all.size - strokes_judged)..].filter(stroke => not stroke.opens_flam)
  Balance { leads: leads_in(strokes), strokes }
}

// A hand that rushes leaves a short gap before its turn, and a long one after. That needs no
// metronome, and a change of tempo counts against both hands alike.
fn leads_in(strokes: [Stroke]) -> List<Int> {
  var leads = List<Int>(), turn_start = 0
  for i in 1..strokes.size {
    if strokes[i].hand == strokes[i - 1].hand { continue }
    if turn_start > 0 and earliness(strokes, turn_start, i) is some(early) {
      leads.push(if strokes[turn_start].hand == :left { early } else { -early })
    }

    turn_start = i
  }

  leads
}

// How early the strokes from `start` up to `end` were. It's none if the gaps on their two sides
// don't seem meant to be equal.
fn earliness(strokes: [Stroke], start: Size, end: Size) -> Int? {
  before = strokes[start].at - strokes[start - 1].at
  after = strokes[end].at - strokes[end - 1].at
  (shorter, longer) = (min(before, after), max(before, after))
  if longer > longest_gap or 10 * longer >= 17 * shorter { return none }
  if not are_alike(strokes[start - 1].kind, strokes[end - 1].kind) { return none }
  (after - before) / 2
}

table are_alike(first: Kind, second: Kind) -> Bool {
  :single       | :single       => true
  :double(_, _) | :double(_, _) => true
  :buzz         | :buzz         => true
  _             | _             => false
}

pub fn Balance.left_lead(self) -> Int? {
  if @leads.size < fewest_measurements { none } else { @leads.sum() / @leads.size }
}

pub fn Balance.rushing(self) -> Verdict {
  lead = @left_lead() else return :unknown
  if lead.abs() < noticeable_lead {
    :even
  } else {
    :blames(if lead > 0 { :left } else { :right })
  }
}

// The average height that a hand's strokes fell from, as a percentage of the highest.
pub fn Balance.strength(self, hand: Hand) -> Int? {
  own = @strokes.filter(stroke => stroke.hand == hand)
  if own.is_empty() { return none }
  100 * own.sum(stroke => stroke.drop) / (own.size * full_height)
}

pub fn Balance.weakness(self) -> Verdict {
  if Hand.all.any(hand => @strokes.count(stroke => stroke.hand == hand) < fewest_measurements) {
    return :unknown
  }

  (some(left), some(right)) = (@strength(:left), @strength(:right)) else return :unknown
  if (left - right).abs() < noticeable_percent { return :even }
  :blames(if left < right { :left } else { :right })
}
