// Timing's second step, which measures the gaps on the two sides of each turn. A turn is the
// strokes that one hand plays in a row. Times are in milliseconds.
import ./stroke { Hand, Kind, Stroke }

// The gaps on the two sides of a turn, by the hand that ends each.
pub data Turn { before_left: Int, before_right: Int }

// A hand that rushes leaves a short gap before its turn, and a long one after. That needs no
// metronome. This is positive if the left hand is early.
pub fn Turn.lean(self) -> Int { @before_right - @before_left }

pub fn Turn.span(self) -> Int { @before_right + @before_left }

// Whether a gap is at least 1.7 times another. That's what tells a hesitation, a long last note or
// a slip from a wobble.
pub fn is_much_longer(gap: Int, other: Int) -> Bool { 10 * gap >= 17 * other }

// The first stroke of the turn that stroke `i` is in.
spec fn turn_start(strokes: [Stroke], i: Int) -> Int {
  require 0 <= i < strokes.size
  claim 0 <= result <= i and (result == 0 or changes_hand(strokes, result))
  claim every j in result..i { strokes[j].hand == strokes[i].hand }

  if i == 0 or changes_hand(strokes, i) { i } else { turn_start(strokes, i - 1) }
}

spec fn changes_hand(strokes: [Stroke], i: Int) -> Bool {
  0 < i < strokes.size and strokes[i].hand != strokes[i - 1].hand
}

// Whether a turn ends just before `end`, and has the other hand on both sides of it.
pub spec fn ends_turn(strokes: [Stroke], end: Int) -> Bool {
  changes_hand(strokes, end) and turn_start(strokes, end - 1) > 0
}

// Of the gaps on the two sides of that turn, the one before a stroke of this hand.
spec fn gap_before(hand: Hand, strokes: [Stroke], end: Int) -> Int {
  if not ends_turn(strokes, end) { return 0 }
  i = if strokes[end].hand == hand { end } else { turn_start(strokes, end - 1) }
  strokes[i].at - strokes[i - 1].at
}

// Half of what the gap before the hand falls short of the gap before the other, at that turn.
pub spec fn earliness(hand: Hand, strokes: [Stroke], end: Int) -> Int {
  (gap_before(hand.other(), strokes, end) - gap_before(hand, strokes, end)) / 2
}

spec fn is_measured(strokes: [Stroke], excused: [Int], end: Int) -> Bool {
  if not ends_turn(strokes, end) { return false }
  previous = strokes[turn_start(strokes, end - 1) - 1]
  last = strokes[end - 1]
  (previous.kind is :single) == (last.kind is :single)
    and (previous.kind is :buzz(_)) == (last.kind is :buzz(_))
    and every at in excused { at <= previous.at or at > strokes[end].at }
}

spec fn measured_gaps(strokes: [Stroke], excused: [Int], up_to: Int) -> [(Int, Int)] {
  range_list(1, up_to)
    .filter(end => is_measured(strokes, excused, end))
    .map(end => (gap_before(:left, strokes, end), gap_before(:right, strokes, end)))
}

// Every turn whose two gaps follow the same kind of stroke, and have no excused gap in or between
// them. `excused` has the time at which each of those ends.
pub fn measure(strokes: [Stroke], excused: [Int]) -> List<Turn> {
  claim result.map(turn => (turn.before_left, turn.before_right))
    == measured_gaps(strokes, excused, strokes.size)
  claim every turn in result {
    any end in 1..strokes.size {
      ends_turn(strokes, end)
        and (turn.before_right - turn.before_left) / 2 == earliness(:left, strokes, end)
    }
  }

  var turns = List<Turn>(), start = 0
  for end in 1..strokes.size {
    invariant strokes.is_empty() or start == turn_start(strokes, end - 1)
    invariant turns.map(turn => (turn.before_left, turn.before_right))
      == measured_gaps(strokes, excused, end)

    if strokes[end].hand == strokes[end - 1].hand { continue }
    if start > 0 and turn_between(strokes, start, end, excused) is some(turn) { turns.push(turn) }
    start = end
  }

  turns
}

fn turn_between(strokes: [Stroke], start: Size, end: Size, excused: [Int]) -> Turn? {
  proved require ends_turn(strokes, end) and start == turn_start(strokes, end - 1)
  claim (result is not none) == is_measured(strokes, excused, end)
  claim if result is some(turn) {
    turn.before_left == gap_before(:left, strokes, end)
      and turn.before_right == gap_before(:right, strokes, end)
  }

  if not are_alike(strokes[start - 1].kind, strokes[end - 1].kind) { return none }
  if excused.any(at => strokes[start - 1].at < at <= strokes[end].at) { return none }
  before = strokes[start].at - strokes[start - 1].at
  after = strokes[end].at - strokes[end - 1].at
  match strokes[start].hand {
    :left => Turn { before_left: before, before_right: after }
    :right => Turn { before_left: after, before_right: before }
  }
}

table are_alike(first: Kind, second: Kind) -> Bool {
  :single       | :single       => true
  :double(_, _) | :double(_, _) => true
  :buzz(_)      | :buzz(_)      => true
  _             | _             => false
}
