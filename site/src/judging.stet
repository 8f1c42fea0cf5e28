// Timing's third step, which judges the turns that were measured. It sets aside those that look
// like a hesitation or a change of speed.
import ./turns { Turn, is_much_longer }

// One misplaced stroke upsets its own turn, and the one on each side.
const turns_in_stumble = 3

// How many turns on each side are searched for a quicker one, and for one that leans alike.
const pace_reach = 2
const habit_reach = 4

// Whether neither gap would be 1.7 times the other, once the other turn's lean was taken out. The
// gaps are doubled, so that nothing is rounded.
fn leans_like(turn: Turn, other: Turn) -> Bool {
  lean_left_over = (turn.lean() - other.lean()).abs()
  not is_much_longer(turn.span() + lean_left_over, turn.span() - lean_left_over)
}

// A hesitation, a long last note or a change of speed makes a turn lean by drawing it out.
pub fn is_drawn_out(turns: [Turn], i: Size) -> Bool {
  any j in max(0, i - pace_reach)..min(turns.size, i + pace_reach + 1) {
    turns[j].span() < turns[i].span() and not leans_like(turns[i], turns[j])
  }
}

// Whether the turn's lean shows over more turns than a stumble would upset, if there are that many.
fn is_habit(turns: [Turn], i: Size) -> Bool {
  (from, to) = (max(0, i - habit_reach), min(turns.size, i + habit_reach + 1))
  apart = min(turns_in_stumble, turns.size - 1)
  any first in from..to {
    leans_like(turns[i], turns[first])
      and any last in first + apart..to { leans_like(turns[i], turns[last]) }
  }
}

// This only compares a turn with its neighbors, and never asks how lopsided it is.
fn is_judged(turns: [Turn], i: Size) -> Bool { is_habit(turns, i) and not is_drawn_out(turns, i) }

// How early the left hand was at each turn that's judged.
pub fn judge(turns: [Turn]) -> List<Int> {
  // This carries the rules below over to what the student is shown.
  claim result
    == range_list(0, turns.size).filter(i => is_judged(turns, i)).map(i => turns[i].lean() / 2)
  claim every early in result {
    any turn in turns { early == (turn.before_right - turn.before_left) / 2 }
  }

  var found = List<Int>()
  for i, turn in turns {
    if is_judged(turns, i) { found.push(turn.lean() / 2) }
  }

  found
}

// A limp that repeats is judged at every turn, however lopsided it is.
pub proof fn judges_every_limp(turns: [Turn], limp: Turn, i: Size) {
  require i < turns.size and limp.before_left > 0 and limp.before_right > 0
  require every turn in turns { turn == limp }

  claim if is_judged(turns, i) returns judged { judged }
}

// However unevenly the hands play, bringing one of them earlier gets none of its turns excused.
pub proof fn rushing_excuses_nothing(turns: [Turn], hurried: [Turn], early: Int, i: Size) {
  require i < turns.size and hurried.size == turns.size
  require every j, turn in turns {
    hurried[j].before_left == turn.before_left - early
      and hurried[j].before_right == turn.before_right + early
  }

  claim if is_judged(turns, i) returns before and is_judged(hurried, i) returns after {
    after == before
  }

  claim hurried[i].lean() == turns[i].lean() + 2 * early
}

// Swapping the hands judges the same turns, and reverses their lean.
pub proof fn favors_neither_hand(turns: [Turn], swapped: [Turn], i: Size) {
  require i < turns.size and swapped.size == turns.size
  require every j, turn in turns {
    swapped[j].before_left == turn.before_right and swapped[j].before_right == turn.before_left
  }

  claim if is_judged(turns, i) returns before and is_judged(swapped, i) returns after {
    after == before
  }

  claim swapped[i].lean() == -turns[i].lean()
}
