// Compares the two hands over the latest strokes. Times are in milliseconds.
//
// Timing takes four steps. It excuses some gaps (excuses.stet), measures the turns that are left
// (turns.stet), judges those (judging.stet), and then gives its verdict here.
import ./bounce { full_height }
import ./excuses { excused_gaps }
import ./judging { judge }
import ./stroke { Hand, Stroke, without_grace_notes }
import ./turns { earliness, ends_turn, measure }

pub const strokes_judged = 32

// With fewer measurements than this, a verdict would mostly be luck.
const fewest_measurements = 4

// If this many strokes from each hand bring no verdict, then more of the same won't help.
const plenty_of_strokes = 8

// Hands that differ by less than these count as even.
pub const noticeable_earliness = 8
const noticeable_percent = 8

// It's unknown while there are too few strokes, and incomparable if their rhythm can't be judged.
pub type Verdict = unknown | incomparable | even | blames(Hand)

pub type Balance {
  // How early the left hand was at each judged turn. It's negative if the right was early.
  pub readonly left_earliness: List<Int>,
  strokes: List<Stroke>,
  has_plenty: Bool,
}
  // Each comes from a turn that was really played.
  claim every early in @left_earliness {
    any end in 1..@strokes.size {
      ends_turn(@strokes, end) and early == earliness(:left, @strokes, end)
    }
  }

// A grace note is meant to be early, so it's left out, except as a stroke that its hand has played.
pub fn Balance.new(all: [Stroke]) -> Balance {
  spec last_32 = all[max(0, all.size - 32)..]
  claim result.strokes == last_32.filter(stroke => not stroke.opens_flam)
  claim result.has_plenty
    == (last_32.count(it => it.hand == :left) >= 8 and last_32.count(it => it.hand == :right) >= 8)
  spec last_64 = all[max(0, all.size - 64)..]
  claim result.left_earliness == judge(measure(result.strokes, excused_gaps(last_64)))

  counted = latest(all, strokes_judged)
  has_plenty = Hand.all.all(hand => counted.count(it => it.hand == hand) >= plenty_of_strokes)
  strokes = without_grace_notes(counted)

  // Whether a gap is excused depends on the notes before it, so this looks further back.
  excused = excused_gaps(latest(all, 2 * strokes_judged))
  measured = measure(strokes, excused)
  Balance { left_earliness: judge(measured), strokes, has_plenty }
}

fn latest(all: [Stroke], count: Size) -> [Stroke] { all[max(0, all.size - count)..] }

// How early the left hand was on average, if enough turns were judged.
pub fn Balance.average_earliness(self) -> Int? {
  claim if result is some(average) {
    @left_earliness.size >= 4 and average == @left_earliness.sum() / @left_earliness.size
  } else {
    @left_earliness.size < 4
  }

  if @left_earliness.size < fewest_measurements {
    none
  } else {
    @left_earliness.sum() / @left_earliness.size
  }
}

// Whether the hand is at least 8 ms early, on average over the judged turns.
spec fn Balance.is_early(self, hand: Hand) -> Bool {
  (if hand == :left { @left_earliness.sum() } else { -@left_earliness.sum() })
    >= 8 * @left_earliness.size
}

// What to say when there's too little to measure.
fn Balance.no_verdict(self) -> Verdict {
  if @has_plenty { :incomparable } else { :unknown }
}

pub fn Balance.rushing(self) -> Verdict {
  claim match result {
    :unknown => @left_earliness.size < 4 and not @has_plenty
    :incomparable => @left_earliness.size < 4 and @has_plenty
    :even => @left_earliness.size >= 4 and not @is_early(:left) and not @is_early(:right)
    :blames(hand) => @left_earliness.size >= 4 and @is_early(hand)
  }

  // A hand that never came early is never blamed, whichever turns are judged.
  claim if result is :blames(hand) {
    any end in 1..@strokes.size { earliness(hand, @strokes, end) >= 8 }
  }

  average = @average_earliness() else return @no_verdict()
  if average.abs() < noticeable_earliness {
    :even
  } else {
    :blames(if average > 0 { :left } else { :right })
  }
}

// A hand that's equally early at every turn is named, and told by just how much.
pub proof fn names_a_steady_rush(balance: Balance, hand: Hand, early: Int) {
  require early >= 8 and balance.left_earliness.size >= 4
  require every end in 1..balance.strokes.size {
    if ends_turn(balance.strokes, end) { earliness(hand, balance.strokes, end) == early }
  }

  claim if balance.rushing() returns verdict { verdict == :blames(hand) }
  claim if balance.average_earliness() returns some(average) { average.abs() == early }
}

spec fn Balance.played_by(self, hand: Hand) -> [Stroke] {
  @strokes.filter(stroke => stroke.hand == hand)
}

spec fn Balance.percent(self, hand: Hand) -> Int { percent_of(@played_by(hand)) }

spec fn percent_of(strokes: [Stroke]) -> Int {
  if strokes.is_empty() { return 0 }
  100 * strokes.sum(stroke => stroke.drop) / (strokes.size * full_height)
}

// The average height that a hand's strokes fell from, as a percentage of the highest.
pub fn Balance.strength(self, hand: Hand) -> Int? {
  claim (result is none) == @played_by(hand).is_empty()
  claim if result is some(percent) { percent == @percent(hand) and 0 <= percent <= 100 }

  own = @strokes.filter(stroke => stroke.hand == hand)
  if own.is_empty() { return none }
  100 * own.sum(stroke => stroke.drop) / (own.size * full_height)
}

pub fn Balance.weakness(self) -> Verdict {
  spec has_enough = @played_by(:left).size >= 4 and @played_by(:right).size >= 4
  claim match result {
    :unknown => not has_enough and not @has_plenty
    :incomparable => not has_enough and @has_plenty
    :even => has_enough and (@percent(:left) - @percent(:right)).abs() < 8
    :blames(hand) => has_enough and @percent(hand) + 8 <= @percent(hand.other())
  }

  // A hand that never landed softer than the other is never blamed.
  claim if result is :blames(hand) {
    any weak in @played_by(hand) {
      any strong in @played_by(hand.other()) { weak.drop < strong.drop }
    }
  }

  if Hand.all.any(hand => @strokes.count(stroke => stroke.hand == hand) < fewest_measurements) {
    return @no_verdict()
  }

  (some(left), some(right)) =
    (@strength(:left), @strength(:right)) else panic("each hand has strokes")
  if (left - right).abs() < noticeable_percent { return :even }
  weaker: Hand = if left < right { :left } else { :right }
  proof lower_average_has_a_softer_stroke(@played_by(weaker), @played_by(weaker.other()))
  :blames(weaker)
}

proof fn lower_average_has_a_softer_stroke(weak: [Stroke], strong: [Stroke]) {
  require weak.size > 0 and strong.size > 0 and percent_of(weak) < percent_of(strong)

  claim any softer in weak {
    any harder in strong { softer.drop < harder.drop }
  }

  if weak.min_by(stroke => stroke.drop) is some(softest)
      and every stroke in strong { stroke.drop <= softest.drop } {
    sum_bounds(weak, stroke => stroke.drop, softest.drop, full_height)
    sum_bounds(strong, stroke => stroke.drop, 0, softest.drop)
  }
}
