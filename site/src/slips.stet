// The part of Timing's first step that finds the lone slips, by comparing each stroke with the
// turns around it. Times are in milliseconds.
import ./judging { is_drawn_out }
import ./stroke { Stroke, without_grace_notes }
import ./turns { Turn, is_much_longer, measure }

// A stroke is compared with this many turns on each side, from among this many strokes.
const turns_compared = 3
const strokes_searched = 12

// A stroke, with the ones on each side of it.
data Trio { previous: Stroke, middle: Stroke, next: Stroke }

// A stroke that may be a slip, with what it's compared with. Its trio leaves out grace notes, so
// `just_before` is its previous stroke unless there's one of those in between.
data Suspect { trio: Trio, just_before: Stroke, around: List<Turn> }

// When each gap ends that's between a slip and a stroke of the other hand. `excused` has the rests
// and the long last notes.
pub fn upset_gaps(strokes: [Stroke], excused: [Int]) -> List<Int> {
  var ends = List<Int>()
  for i in 0..strokes.size {
    if suspect_at(strokes, i, excused) is some(suspect) and suspect.is_slip() {
      ends.append(suspect.trio.changes_of_hand())
    }
  }

  ends
}

// A slip is a main note, and has a stroke on each side.
fn suspect_at(strokes: [Stroke], i: Size, excused: [Int]) -> Suspect? {
  if i == 0 or strokes[i].opens_flam { return none }
  before = without_grace_notes(strokes[max(0, i - strokes_searched)..i])
  after = without_grace_notes(strokes[i + 1..min(strokes.size, i + 1 + strokes_searched)])
  just_before = strokes[i - 1]
  trio = Trio {
    previous: before.last() else just_before,
    middle: strokes[i],
    next: try after.first(),
  }

  Suspect { trio, just_before, around: turns_around(before, after, excused) }
}

// A stroke that's early enough turns the one before it into a grace note, so this also tries that
// one as the previous stroke.
fn Suspect.is_slip(self) -> Bool {
  if @trio.is_slip(@around) { return true }
  @just_before.opens_flam and Trio { ..@trio, previous: @just_before }.is_slip(@around)
}

// When each of its two gaps ends, if that's between the hands. A gap inside a turn isn't judged.
fn Trio.changes_of_hand(self) -> List<Int> {
  var ends = List<Int>()
  if @previous.hand != @middle.hand { ends.push(@middle.at) }
  if @next.hand != @middle.hand { ends.push(@next.at) }
  ends
}

// The speed may change at a rest or a long last note, so this only looks past one if it has to. One
// that's just beside the stroke doesn't count, since the slip may have made it.
fn turns_around(before: [Stroke], after: [Stroke], excused: [Int]) -> List<Turn> {
  unbroken = nearest_turns(
    before.filter(it => not excused.any(at => it.at < at <= before[before.size - 1].at)),
    after.filter(it => not excused.any(at => after[0].at < at <= it.at)),
    excused,
  )
  if unbroken.is_empty() { nearest_turns(before, after, excused) } else { unbroken }
}

fn nearest_turns(before: [Stroke], after: [Stroke], excused: [Int]) -> List<Turn> {
  (earlier, later) = (steady_turns(before, excused), steady_turns(after, excused))
  earlier[max(0, earlier.size - turns_compared)..] + later[..min(later.size, turns_compared)]
}

// The turns that are measured, less any hesitations.
fn steady_turns(strokes: [Stroke], excused: [Int]) -> List<Turn> {
  measured = measure(strokes, excused)
  var steady = List<Turn>()
  for i, turn in measured {
    if not is_drawn_out(measured, i) { steady.push(turn) }
  }

  steady
}

// Twice the gap between two strokes, as it would be without that turn's limp. It's doubled so that
// nothing is rounded, and a usual one is then the turn's span.
fn evened_gap(from: Stroke, to: Stroke, usual: Turn) -> Int {
  2 * (to.at - from.at) + match (from.hand, to.hand) {
    (:right, :left) => usual.lean()
    (:left, :right) => -usual.lean()
    else => 0
  }
}

fn Trio.gaps(self, usual: Turn) -> (Int, Int) {
  (evened_gap(@previous, @middle, usual), evened_gap(@middle, @next, usual))
}

// Whether one gap is at least 1.7 times the other, without the average limp in these turns.
fn Trio.is_lopsided(self, around: [Turn]) -> Bool {
  (before, after) = (around.sum(usual => @gaps(usual).0), around.sum(usual => @gaps(usual).1))
  is_much_longer(max(before, after), min(before, after))
}

// Whether the usual gap is nearer to the average of the two than to either. A slip adds to one what
// it takes from the other, while a hesitation or a change of speed leaves one of them as usual.
fn Trio.keeps_pace(self, usual: Turn) -> Bool {
  (before, after) = @gaps(usual)
  2 * (before + after - 2 * usual.span()).abs() < (before - after).abs()
}

fn Trio.is_slip(self, around: [Turn]) -> Bool {
  not around.is_empty() and @is_lopsided(around) and around.all(usual => @keeps_pace(usual))
}

// Whether it's the same stroke, but that much earlier if it's the left hand's.
spec fn is_hurried(stroke: Stroke, hurried: Stroke, early: Int) -> Bool {
  hurried.hand == stroke.hand
    and hurried.at == stroke.at - (if stroke.hand == :left { early } else { 0 })
}

spec fn Trio.hurries_to(self, hurried: Trio, early: Int) -> Bool {
  is_hurried(@previous, hurried.previous, early)
    and is_hurried(@middle, hurried.middle, early)
    and is_hurried(@next, hurried.next, early)
}

// In a steady roll, with any limp, a stroke that's out of place is a slip just if that alone would
// make one of its gaps 1.7 times the other. So one that's in its place never is.
pub proof fn finds_just_the_slips(
  even: Trio,
  played: Trio,
  around: [Turn],
  gap: Int,
  early: Int,
  late: Int,
) {
  require gap > 0 and even.hurries_to(played, early)
  require even.middle.at == even.previous.at + gap + late
    and even.next.at == even.previous.at + 2 * gap
  require not around.is_empty()
  require every turn in around {
    turn.before_left == gap - early and turn.before_right == gap + early
  }

  claim if played.is_slip(around) returns is_slip {
    is_slip == (10 * (gap + late.abs()) >= 17 * (gap - late.abs()))
  }
}

// However unevenly the hands play, bringing one of them earlier neither makes a slip nor hides one.
pub proof fn rushing_is_no_slip(
  trio: Trio,
  around: [Turn],
  hurried: Trio,
  hurried_around: [Turn],
  early: Int,
) {
  require trio.hurries_to(hurried, early) and hurried_around.size == around.size
  require every i, turn in around {
    hurried_around[i].before_left == turn.before_left - early
      and hurried_around[i].before_right == turn.before_right + early
  }

  claim if trio.is_slip(around) returns before and hurried.is_slip(hurried_around) returns after {
    after == before
  }
}
