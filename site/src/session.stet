// Two sticks, and every stroke that they've played.
import ./bounce { Rebound, usual_rebound }
import ./stick { Stick }
import ./stroke { Hand, Spot, Stroke, kind_by }

// Two sticks that land within this many milliseconds make a flam.
const widest_flam = 45

// While a hand's key is down, `held` is the position of its stroke in the list.
data Grip { stick: Stick = :ready, held: Size? = none }

pub type Session { pub readonly strokes: List<Stroke>, left: Grip, right: Grip }
  // A key can only lengthen a stroke of its own hand.
  claim if @left.held is some(i) { i < @strokes.size and @strokes[i].hand == :left }
  claim if @right.held is some(i) { i < @strokes.size and @strokes[i].hand == :right }

pub fn Session.new() -> Session { Session { strokes: [], left: Grip {}, right: Grip {} } }

// Whether `after` begins with the strokes of `before`, each with the same hand and time.
spec fn keeps(before: [Stroke], after: [Stroke]) -> Bool {
  before.size <= after.size and every i in 0..before.size {
    after[i].hand == before[i].hand and after[i].at == before[i].at
  }
}

fn Session.grip(self, hand: Hand) -> edit Grip {
  if hand == :left { @left } else { @right }
}

pub fn Session.stick(self, hand: Hand) -> Stick { @grip(hand).stick }

pub fn Session.is_held(self, hand: Hand) -> Bool { @grip(hand).held is not none }

pub fn Session.press(
  edit self,
  hand: Hand,
  now: Int,
  spot: Spot = 0,
  rebound: Rebound = usual_rebound,
) {
  claim @strokes.size == old @strokes.size + 1 and keeps(old @strokes, @strokes)
  claim @strokes.last() is some(newest) and newest.hand == hand and newest.at == now

  var stick = @stick(hand)
  var stroke = Stroke { hand, at: now, drop: stick.throw(now, rebound), spot }
  if @strokes.find_last_where(it => it.hand != hand) is some(i)
      and (now - @strokes[i].at).abs() <= widest_flam {
    // A key and a touch may be reported out of order, so their times say which came first.
    if @strokes[i].at <= now { @strokes[i].opens_flam = true } else { stroke.opens_flam = true }
  }

  @strokes.push(stroke)
  newest = @strokes.size - 1
  @grip(hand) = Grip { stick, held: newest }
}

// Lets a held stroke grow into a double, and then into a buzz.
pub fn Session.hold(edit self, hand: Hand, now: Int) {
  claim @strokes.size == old @strokes.size and keeps(old @strokes, @strokes)
  claim every i, stroke in old @strokes { stroke.hand == hand or @strokes[i] == stroke }

  i = @grip(hand).held else return
  :thrown(at, path) = @stick(hand) else return
  @strokes[i].kind = kind_by(now, at, path)
}

// The time of the release has the last word, even if a frame has already held the stroke for
// longer.
pub fn Session.release(edit self, hand: Hand, now: Int) {
  claim @strokes.size == old @strokes.size and keeps(old @strokes, @strokes)
  claim not @is_held(hand)

  @hold(hand, now)
  edit grip = @grip(hand)
  grip.stick.lift(now)
  grip.held = none
}
