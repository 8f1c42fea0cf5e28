// Decides which gaps say something about the hands. A turn is the strokes that one hand plays in a
// row. Times are in milliseconds.
import ./naming { fits }
import ./notes { Note, opens_phrase, phrases }
import ./rudiments { Pattern, patterns }
import ./stroke { Hand, Kind, Stroke }

// One misplaced stroke upsets its own turn, and the one on each side.
const turns_in_stumble = 3

// How many turns on each side are searched for a quicker one, and for one that leans alike.
const pace_reach = 2
const habit_reach = 4

// These give each hand one turn. So when they're repeated with a long last note, the changes of
// hand go short and long, just as in a limp.
const two_turn_patterns: List<Pattern> =
  patterns.filter(it => it.rudiment is :triple_roll | :swiss_triplet)

// The gaps on the two sides of a turn, by the hand that ends each.
pub data Turn { before_left: Int, before_right: Int }

// A hand that rushes leaves a short gap before its turn, and a long one after. That needs no
// metronome. This is positive if the left hand is early.
pub fn Turn.lean(self) -> Int { @before_right - @before_left }

pub fn Turn.span(self) -> Int { @before_right + @before_left }

// Whether neither gap would be 1.7 times the other, once the other turn's lean was taken out. At
// that ratio, their difference is 7/27 of their sum.
fn Turn.leans_like(self, other: Turn) -> Bool { 27 * (@lean() - other.lean()).abs() < 7 * @span() }

// A hesitation, a long last note or a change of speed makes a turn lean by drawing it out.
pub fn is_drawn_out(turns: [Turn], i: Size) -> Bool {
  any j in max(0, i - pace_reach)..min(turns.size, i + pace_reach + 1) {
    turns[j].span() < turns[i].span() and not turns[i].leans_like(turns[j])
  }
}

// Whether the turn's lean shows over more turns than a stumble would upset, if there are that many.
fn is_habit(turns: [Turn], i: Size) -> Bool {
  (from, to) = (max(0, i - habit_reach), min(turns.size, i + habit_reach + 1))
  apart = min(turns_in_stumble, turns.size - 1)
  any first in from..to {
    turns[i].leans_like(turns[first])
      and any last in first + apart..to { turns[i].leans_like(turns[last]) }
  }
}

// This only compares a turn with its neighbors, and never asks how lopsided it is.
fn is_judged(turns: [Turn], i: Size) -> Bool { is_habit(turns, i) and not is_drawn_out(turns, i) }

// How early the left hand was at each turn that's judged.
pub fn left_earliness(turns: [Turn]) -> List<Int> {
  // This carries the rules below over to what the student is shown.
  claim result
    == range_list(0, turns.size).filter(i => is_judged(turns, i)).map(i => turns[i].lean() / 2)
  claim every early in result {
    any turn in turns { early == (turn.before_right - turn.before_left) / 2 }
  }

  var found = List<Int>()
  for i, turn in turns {
    if is_judged(turns, i) { found.push(turn.lean() / 2) }
  }

  found
}

// A limp that repeats is judged at every turn, however lopsided it is.
pub proof fn judges_every_limp(turns: [Turn], limp: Turn, i: Size) {
  require i < turns.size and limp.before_left > 0 and limp.before_right > 0
  require every turn in turns { turn == limp }

  claim if is_judged(turns, i) returns judged { judged }
}

// However unevenly the hands play, bringing one of them earlier gets none of its turns excused.
pub proof fn rushing_excuses_nothing(turns: [Turn], hurried: [Turn], early: Int, i: Size) {
  require i < turns.size and hurried.size == turns.size
  require every j, turn in turns {
    hurried[j].before_left == turn.before_left - early
      and hurried[j].before_right == turn.before_right + early
  }

  claim if is_judged(turns, i) returns before and is_judged(hurried, i) returns after {
    after == before
  }

  claim hurried[i].lean() == turns[i].lean() + 2 * early
}

// Swapping the hands judges the same turns, and reverses their lean.
pub proof fn favors_neither_hand(turns: [Turn], swapped: [Turn], i: Size) {
  require i < turns.size and swapped.size == turns.size
  require every j, turn in turns {
    swapped[j].before_left == turn.before_right and swapped[j].before_right == turn.before_left
  }

  claim if is_judged(turns, i) returns before and is_judged(swapped, i) returns after {
    after == before
  }

  claim swapped[i].lean() == -turns[i].lean()
}

// The first stroke of the turn that stroke `i` is in.
spec fn turn_start(strokes: [Stroke], i: Int) -> Int {
  require 0 <= i < strokes.size
  claim 0 <= result <= i and (result == 0 or changes_hand(strokes, result))
  claim every j in result..i { strokes[j].hand == strokes[i].hand }

  if i == 0 or changes_hand(strokes, i) { i } else { turn_start(strokes, i - 1) }
}

spec fn changes_hand(strokes: [Stroke], i: Int) -> Bool {
  0 < i < strokes.size and strokes[i].hand != strokes[i - 1].hand
}

// Whether a turn ends just before `end`, and has the other hand on both sides of it.
pub spec fn ends_turn(strokes: [Stroke], end: Int) -> Bool {
  changes_hand(strokes, end) and turn_start(strokes, end - 1) > 0
}

// Of the gaps on the two sides of that turn, the one before a stroke of this hand.
spec fn gap_before(hand: Hand, strokes: [Stroke], end: Int) -> Int {
  if not ends_turn(strokes, end) { return 0 }
  i = if strokes[end].hand == hand { end } else { turn_start(strokes, end - 1) }
  strokes[i].at - strokes[i - 1].at
}

// Half of what the gap before the hand falls short of the gap before the other, at that turn.
pub spec fn earliness(hand: Hand, strokes: [Stroke], end: Int) -> Int {
  (gap_before(hand.other(), strokes, end) - gap_before(hand, strokes, end)) / 2
}

spec fn is_measured(strokes: [Stroke], breaths: [Int], end: Int) -> Bool {
  if not ends_turn(strokes, end) { return false }
  previous = strokes[turn_start(strokes, end - 1) - 1]
  last = strokes[end - 1]
  (previous.kind is :single) == (last.kind is :single)
    and (previous.kind is :buzz(_)) == (last.kind is :buzz(_))
    and every at in breaths { at <= previous.at or at > strokes[end].at }
}

spec fn measured_gaps(strokes: [Stroke], breaths: [Int], up_to: Int) -> [(Int, Int)] {
  range_list(1, up_to)
    .filter(end => is_measured(strokes, breaths, end))
    .map(end => (gap_before(:left, strokes, end), gap_before(:right, strokes, end)))
}

// Every turn whose two gaps follow like strokes, and have no breath in or between them. A gap that
// a slip has upset is passed as a breath too.
pub fn measure(strokes: [Stroke], breaths: [Int]) -> List<Turn> {
  claim result.map(turn => (turn.before_left, turn.before_right))
    == measured_gaps(strokes, breaths, strokes.size)
  claim every turn in result {
    any end in 1..strokes.size {
      ends_turn(strokes, end)
        and (turn.before_right - turn.before_left) / 2 == earliness(:left, strokes, end)
    }
  }

  var turns = List<Turn>(), start = 0
  for end in 1..strokes.size {
    invariant strokes.is_empty() or start == turn_start(strokes, end - 1)
    invariant turns.map(turn => (turn.before_left, turn.before_right))
      == measured_gaps(strokes, breaths, end)

    if strokes[end].hand == strokes[end - 1].hand { continue }
    if start > 0 and turn_between(strokes, start, end, breaths) is some(turn) { turns.push(turn) }
    start = end
  }

  turns
}

fn turn_between(strokes: [Stroke], start: Size, end: Size, breaths: [Int]) -> Turn? {
  proved require ends_turn(strokes, end) and start == turn_start(strokes, end - 1)
  claim (result is not none) == is_measured(strokes, breaths, end)
  claim if result is some(turn) {
    turn.before_left == gap_before(:left, strokes, end)
      and turn.before_right == gap_before(:right, strokes, end)
  }

  if not are_alike(strokes[start - 1].kind, strokes[end - 1].kind) { return none }
  if breaths.any(at => strokes[start - 1].at < at <= strokes[end].at) { return none }
  before = strokes[start].at - strokes[start - 1].at
  after = strokes[end].at - strokes[end - 1].at
  match strokes[start].hand {
    :left => Turn { before_left: before, before_right: after }
    :right => Turn { before_left: after, before_right: before }
  }
}

table are_alike(first: Kind, second: Kind) -> Bool {
  :single       | :single       => true
  :double(_, _) | :double(_, _) => true
  :buzz(_)      | :buzz(_)      => true
  _             | _             => false
}

// Whether a triple stroke roll or a Swiss army triplet comes before this note, with nothing but
// grace notes between them.
spec fn follows_two_turns(notes: [Note], i: Int) -> Bool {
  any start in 0..notes.size {
    any pattern in two_turn_patterns {
      end = start + pattern.notes.size
      (fits(notes, start, pattern, :right) or fits(notes, start, pattern, :left))
        and end <= i <= notes.size
        and every j in end..i { notes[j].symbol == :grace }
    }
  }
}

// When each breath ends. A breath is a rest on the sheet, or a long last note that would pass for a
// limp.
pub fn breaths(notes: [Note]) -> List<Int> {
  claim every i, note in notes { not opens_phrase(notes, i) or result.has(note.at) }
  claim every at in result {
    any i, note in notes {
      note.at == at and (opens_phrase(notes, i) or follows_two_turns(notes, i))
    }
  }

  var ends = phrases(notes).map(phrase => phrase[0].at)
  for start in 0..notes.size {
    for pattern in two_turn_patterns {
      if after_long_note(notes, start, pattern) is some(next) { ends.push(notes[next].at) }
    }
  }

  ends
}

// If the pattern is played from `start` and its last note is long, this is the note that comes
// next.
fn after_long_note(notes: [Note], start: Size, pattern: Pattern) -> Size? {
  proved require two_turn_patterns.has(pattern)
  claim if result is some(next) { next < notes.size and follows_two_turns(notes, next) }

  if not Hand.all.any(lead => fits(notes, start, pattern, lead)) { return none }
  end = start + pattern.notes.size
  next = end + try notes[end..].find_where(note => note.symbol != :grace)
  if ends_long(notes[start..end], notes[next].at) { next } else { none }
}

// Whether a rudiment's gaps are all within a fifth of their average, and its last note is 1.7 times
// that. A hand that rushed so much would have shortened one of them by more.
fn ends_long(rudiment: [Note], next_at: Int) -> Bool {
  times = rudiment.filter(note => note.symbol != :grace).map(note => note.at)
  last = times.size - 1
  pace = (times[last] - times[0]) / last
  10 * (next_at - times[last]) >= 17 * pace
    and every i in 0..last { 5 * (times[i + 1] - times[i] - pace).abs() <= pace }
}
