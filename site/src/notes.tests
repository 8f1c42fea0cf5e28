import ./bounce { Rebound }
import ./session { Session }

// Long enough for any buzz to die away, and for a pause to follow it.
type Span = Int where 0 <= it <= 2000

fn written(strokes: [Stroke]) -> Text { write(strokes).map(note => note.sticking()).join(" ") }

fn phrase_sizes(times: [Int]) -> List<Int> {
  phrases(times.map(at => Note { hand: :right, at })).map(phrase => phrase.size)
}

test "a double is two notes, a buzz is one, and a flam opens with a small letter" {
  expect written([
    Stroke { hand: :left, at: 0, opens_flam: true },
    Stroke { hand: :right, at: 20 },
    Stroke { hand: :left, at: 300, kind: :double(460, 5500) },
    Stroke { hand: :right, at: 600, kind: :buzz(304) },
  ]) == "l R L L Rz"
}

test "a tap inside the other hand's double is written between its notes" {
  strokes = [
    Stroke { hand: :right, at: 0, kind: :double(160, 5500) },
    Stroke { hand: :left, at: 80 },
  ]
  expect written(strokes) == "R L R"
  expect write(strokes).map(note => note.drop) == [full_height, full_height, 5500]
}

test "a phrase ends at a long gap, or at one that stands out" {
  expect phrase_sizes([]) == []
  expect phrase_sizes([0, 1500, 3001]) == [2, 1]
  expect phrase_sizes([0, 200, 400, 600, 1100, 1300]) == [4, 2]
}

test "slow or hesitant playing stays in one phrase" {
  expect phrase_sizes([0, 1000, 2000, 3000, 4200]) == [5]
  expect phrase_sizes([0, 200, 400, 1300]) == [4]
  expect phrase_sizes([0, 200, 400, 600, 1099]) == [5]
  expect phrase_sizes([0, 100, 200, 300, 699]) == [5]
}

test "a gap is a rest only if it stands out from each of the three before it" {
  expect phrase_sizes([0, 100, 200, 300, 700]) == [4, 1]
  expect phrase_sizes([0, 161, 261, 361, 761]) == [5]
  expect phrase_sizes([0, 100, 200, 361, 761]) == [5]
  expect phrase_sizes([0, 300, 400, 500, 600, 1000]) == [5, 1]
}

// Plays four quick taps and then holds a key, and returns when that stick last landed.
fn taps_and_press(edit session: Session, hand: Hand, at: Int, held: Int, rebound: Rebound) -> Int {
  for (from, time) in [(-400, 50), (-300, 50), (-200, 50), (-100, 50), (0, held)] {
    session.press(hand, at + from, rebound: rebound)
    session.release(hand, at + from + time)
  }

  session.stick(hand).landings(at + held).last()?.at else panic("a stroke always lands")
}

test "no stroke is followed by a rest until its stick has been quiet for 0.4 seconds" (
  playing: List<(Hand, Span, Span)>,
  rebound: Rebound,
) {
  var session = Session(), at = 0, too_soon = List<Int>()
  for (hand, held, waited) in playing {
    landed = taps_and_press(edit session, hand, at + 400, held, rebound)
    at += 400 + held + waited / 4
    if at - landed < 400 { too_soon.push(at) }
  }

  expect phrases(write(session.strokes)).all(phrase => not too_soon.has(phrase[0].at))
}

test "nor is there a rest while one stick buzzes under the other's taps" (
  tapped: Span,
  waited: Span,
  rebound: Rebound,
) {
  var session = Session()
  landed = taps_and_press(edit session, :right, 400, 2000, rebound)
  (first, second) = (450 + tapped / 10, 500 + tapped / 10 + waited)
  for at in [first, second] {
    session.press(:left, at, rebound: rebound)
    session.release(:left, at + 30)
  }

  expect second - landed >= 400 or phrases(write(session.strokes)).size == 1
}

test "after quick taps and a buzz, 0.4 seconds of quiet is just enough for a rest" (
  longer: Span,
  rebound: Rebound,
) {
  (quiet, sizes) = each((399, List.filled(1, 6)), (400, [5, 1]))
  var session = Session()
  landed = taps_and_press(edit session, :right, 400, 2 * rebound + longer, rebound)
  session.press(:left, landed + quiet, rebound: rebound)
  expect phrases(write(session.strokes)).map(phrase => phrase.size) == sizes
}
