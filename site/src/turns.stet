// Decides which gaps say something about the hands. A turn is the strokes that one hand plays in a
// row. Times are in milliseconds.
import ./naming { fits }
import ./notes { Note, phrases }
import ./rudiments { Pattern, patterns }
import ./stroke { Hand, Kind, Stroke }

// One misplaced stroke upsets its own turn, and the one on each side.
const turns_in_stumble = 3

// How many turns on each side are searched for a quicker one, and for one that leans alike.
const pace_reach = 2
const habit_reach = 4

// These give each hand one turn. So when they're repeated with a long last note, the changes of
// hand go short and long, just as in a limp.
const two_turn_patterns: List<Pattern> =
  patterns.filter(it => it.rudiment is :triple_roll | :swiss_triplet)

// The gaps on the two sides of a turn, by the hand that ends each.
pub data Turn { before_left: Int, before_right: Int }

// A hand that rushes leaves a short gap before its turn, and a long one after. That needs no
// metronome. This is positive if the left hand is early.
fn Turn.lean(self) -> Int { @before_right - @before_left }

fn Turn.span(self) -> Int { @before_right + @before_left }

// Whether neither gap would be 1.7 times the other, once the other turn's lean was taken out. At
// that ratio, their difference is 7/27 of their sum.
fn Turn.leans_like(self, other: Turn) -> Bool { 27 * (@lean() - other.lean()).abs() < 7 * @span() }

// A hesitation, a long last note or a change of speed makes a turn lean by drawing it out.
fn is_drawn_out(turns: [Turn], i: Size) -> Bool {
  any j in max(0, i - pace_reach)..min(turns.size, i + pace_reach + 1) {
    turns[j].span() < turns[i].span() and not turns[i].leans_like(turns[j])
  }
}

// Whether the turn's lean shows over more turns than a stumble would upset, if there are that many.
fn is_habit(turns: [Turn], i: Size) -> Bool {
  (from, to) = (max(0, i - habit_reach), min(turns.size, i + habit_reach + 1))
  apart = min(turns_in_stumble, turns.size - 1)
  any first in from..to {
    turns[i].leans_like(turns[first])
      and any last in first + apart..to { turns[i].leans_like(turns[last]) }
  }
}

// This only compares a turn with its neighbors, and never asks how lopsided it is.
fn is_judged(turns: [Turn], i: Size) -> Bool { is_habit(turns, i) and not is_drawn_out(turns, i) }

// How early the left hand was at each turn that's judged.
pub fn leads(turns: [Turn]) -> List<Int> {
  // This carries the rules below over to what the student is shown.
  claim result
    == range_list(0, turns.size).filter(i => is_judged(turns, i)).map(i => turns[i].lean() / 2)

  var found = List<Int>()
  for i, turn in turns {
    if is_judged(turns, i) { found.push(turn.lean() / 2) }
  }

  found
}

// A limp that repeats is judged at every turn, however lopsided it is.
pub proof fn judges_every_limp(turns: [Turn], limp: Turn, i: Size) {
  require i < turns.size and limp.before_left > 0 and limp.before_right > 0
  require every turn in turns { turn == limp }

  claim if is_judged(turns, i) returns judged { judged }
}

// However unevenly the hands play, bringing one of them earlier gets none of its turns excused.
pub proof fn rushing_excuses_nothing(turns: [Turn], hurried: [Turn], early: Int, i: Size) {
  require i < turns.size and hurried.size == turns.size
  require every j, turn in turns {
    hurried[j].before_left == turn.before_left - early
      and hurried[j].before_right == turn.before_right + early
  }

  claim if is_judged(turns, i) returns before and is_judged(hurried, i) returns after {
    after == before
  }

  claim hurried[i].lean() == turns[i].lean() + 2 * early
}

// Swapping the hands judges the same turns, and reverses their lean.
pub proof fn favors_neither_hand(turns: [Turn], swapped: [Turn], i: Size) {
  require i < turns.size and swapped.size == turns.size
  require every j, turn in turns {
    swapped[j].before_left == turn.before_right and swapped[j].before_right == turn.before_left
  }

  claim if is_judged(turns, i) returns before and is_judged(swapped, i) returns after {
    after == before
  }

  claim swapped[i].lean() == -turns[i].lean()
}

// Every turn whose two gaps follow like strokes, and have no breath in or between them.
pub fn measure(strokes: [Stroke], breaths: [Int]) -> List<Turn> {
  var turns = List<Turn>(), start = 0
  for end in 1..strokes.size {
    if strokes[end].hand == strokes[end - 1].hand { continue }
    if start > 0 and turn_between(strokes, start, end, breaths) is some(turn) { turns.push(turn) }
    start = end
  }

  turns
}

fn turn_between(strokes: [Stroke], start: Size, end: Size, breaths: [Int]) -> Turn? {
  if not are_alike(strokes[start - 1].kind, strokes[end - 1].kind) { return none }
  if breaths.any(at => strokes[start - 1].at < at <= strokes[end].at) { return none }
  before = strokes[start].at - strokes[start - 1].at
  after = strokes[end].at - strokes[end - 1].at
  match strokes[start].hand {
    :left => Turn { before_left: before, before_right: after }
    :right => Turn { before_left: after, before_right: before }
  }
}

table are_alike(first: Kind, second: Kind) -> Bool {
  :single       | :single       => true
  :double(_, _) | :double(_, _) => true
  :buzz         | :buzz         => true
  _             | _             => false
}

// When each breath ends. A breath is a rest on the sheet, or a long last note that would pass for a
// limp.
pub fn breaths(notes: [Note]) -> List<Int> {
  var ends = phrases(notes).map(phrase => phrase[0].at)
  for start in 0..notes.size {
    for pattern in two_turn_patterns {
      if not Hand.all.any(lead => fits(notes, start, pattern, lead)) { continue }
      end = start + pattern.steps.size
      next = notes[end..].first_where(note => note.mark != :grace) else continue
      if ends_long(notes[start..end], next.at) { ends.push(next.at) }
    }
  }

  ends
}

// Whether a rudiment's gaps are all within a fifth of their average, and its last note is 1.7 times
// that. A hand that rushed so much would have shortened one of them by more.
fn ends_long(rudiment: [Note], next_at: Int) -> Bool {
  times = rudiment.filter(note => note.mark != :grace).map(note => note.at)
  last = times.size - 1
  pace = (times[last] - times[0]) / last
  10 * (next_at - times[last]) >= 17 * pace
    and every i in 0..last { 5 * (times[i + 1] - times[i] - pace).abs() <= pace }
}
