// Two sticks, and every stroke that they've played.
import ./bounce { Rebound, bounces, dies_away, usual_rebound, weakest_drop }
import ./stick { Stick }
import ./stroke { Hand, Spot, Stroke, kind_by }

// Two sticks that land within this many milliseconds make a flam.
const widest_flam = 45

// While a hand's key is down, `held` is the position of its stroke in the list.
data Grip { stick: Stick = :ready, held: Size? = none }

// `cleared` has the strokes that the latest Clear took, until that's undone.
pub type Session {
  pub readonly strokes: List<Stroke>,
  cleared: List<Stroke>,
  left: Grip,
  right: Grip,
}
  claim @left.goes_with(@strokes, :left) and @right.goes_with(@strokes, :right)

// A key can only lengthen the newest stroke of its own hand. Its stick is thrown just while it's
// down, and then bounces from that stroke.
spec fn Grip.goes_with(self, strokes: [Stroke], hand: Hand) -> Bool {
  i = @held else return @stick is not :thrown(_, _)
  :thrown(at, path) = @stick else return false
  is_last_by(hand, strokes, i) and strokes[i].at == at and dies_away(path)
}

spec fn is_last_by(hand: Hand, strokes: [Stroke], i: Int) -> Bool {
  0 <= i < strokes.size
    and strokes[i].hand == hand
    and every later in i + 1..strokes.size { strokes[later].hand != hand }
}

pub fn Session.new() -> Session {
  claim result.strokes.is_empty() and not result.can_undo()

  Session { strokes: [], cleared: [], left: Grip {}, right: Grip {} }
}

// Whether `after` begins with the strokes of `before`, each with the same hand and time.
spec fn keeps(before: [Stroke], after: [Stroke]) -> Bool {
  before.size <= after.size and every i in 0..before.size {
    after[i].hand == before[i].hand and after[i].at == before[i].at
  }
}

fn Session.grip(self, hand: Hand) -> edit Grip {
  if hand == :left { @left } else { @right }
}

pub fn Session.stick(self, hand: Hand) -> Stick { @grip(hand).stick }

pub fn Session.is_held(self, hand: Hand) -> Bool { @grip(hand).held is not none }

pub fn Session.press(
  edit self,
  hand: Hand,
  now: Int,
  spot: Spot = 0,
  rebound: Rebound = usual_rebound,
) {
  claim @strokes.size == old @strokes.size + 1 and keeps(old @strokes, @strokes)
  claim @strokes.last() is some(newest) and newest.hand == hand and newest.at == now
  claim @strokes.last() is some(newest)
    and newest.kind == :single
    and newest.spot == spot
    and newest.drop == max(old @stick(hand).height_at(now), weakest_drop)
    and @stick(hand) == :thrown(now, bounces(newest.drop, rebound))
  claim @is_held(hand) and @grip(hand.other()) == old @grip(hand.other())
  claim @cleared == old @cleared

  // If the other hand's last stroke is within 45 ms, the earlier of the two opens a flam. No other
  // stroke changes at all.
  claim every i, stroke in old @strokes {
    @strokes[i]
      == if is_last_by(hand.other(), old @strokes, i) and 0 <= now - stroke.at <= 45 {
        Stroke { ..stroke, opens_flam: true }
      } else {
        stroke
      }
  }

  claim @strokes.last() is some(newest)
    and newest.opens_flam == any i, stroke in old @strokes {
      is_last_by(hand.other(), old @strokes, i) and 0 < stroke.at - now <= 45
    }

  var stick = @stick(hand)
  var stroke = Stroke { hand, at: now, drop: stick.throw(now, rebound), spot }
  if @strokes.find_last_where(it => it.hand != hand) is some(i)
      and (now - @strokes[i].at).abs() <= widest_flam {
    // A key and a touch may be reported out of order, so their times say which came first.
    if @strokes[i].at <= now { @strokes[i].opens_flam = true } else { stroke.opens_flam = true }
  }

  @strokes.push(stroke)
  newest = @strokes.size - 1
  @grip(hand) = Grip { stick, held: newest }
}

// Whether the stroke under a hand's key has become what its landings make it, and that's all that
// has changed since `before`.
spec fn Session.has_grown(self, before: Session, hand: Hand, now: Int) -> Bool {
  @strokes.size == before.strokes.size and every i, stroke in before.strokes {
    if before.grip(hand).held == i and before.grip(hand).stick is :thrown(at, path) {
      @strokes[i] == Stroke { ..stroke, kind: kind_by(now, at, path) }
    } else {
      @strokes[i] == stroke
    }
  }
}

// Lets a held stroke grow into a double, and then into a buzz.
pub fn Session.hold(edit self, hand: Hand, now: Int) {
  claim @has_grown(old self, hand, now)
  claim @left == old @left and @right == old @right
  claim @cleared == old @cleared

  i = @grip(hand).held else return
  :thrown(at, path) = @stick(hand) else return
  @strokes[i].kind = kind_by(now, at, path)
}

// The time of the release has the last word, even if a frame has already held the stroke for
// longer.
pub fn Session.release(edit self, hand: Hand, now: Int) {
  claim @has_grown(old self, hand, now)
  claim not @is_held(hand) and @grip(hand.other()) == old @grip(hand.other())
  claim @cleared == old @cleared
  claim if old @is_held(hand) {
    @stick(hand).height_at(now) == old @stick(hand).height_at(now)
  }

  @hold(hand, now)
  edit grip = @grip(hand)
  grip.stick.lift(now)
  grip.held = none
}

pub fn Session.clear(edit self) {
  claim @strokes.is_empty() and every hand: Hand { @stick(hand) is :ready and not @is_held(hand) }
  claim @cleared == if old @strokes.is_empty() { old @cleared } else { old @strokes }

  // Clearing a blank sheet takes nothing, so the Clear before it can still be undone.
  if not @strokes.is_empty() { @cleared = replace(edit @strokes, []) }
  @left = Grip {}
  @right = Grip {}
}

pub fn Session.can_undo(self) -> Bool { not @cleared.is_empty() }

// What's been played since Clear stays, after the strokes that come back.
pub fn Session.undo_clear(edit self) {
  claim @strokes == old @cleared + old @strokes and not @can_undo()
  claim every hand: Hand {
    @stick(hand) == old @stick(hand) and @is_held(hand) == old @is_held(hand)
  }

  restored = @cleared.size
  @strokes = replace(edit @cleared, []) + @strokes
  if @left.held is some(i) { @left.held = restored + i }
  if @right.held is some(i) { @right.held = restored + i }
}

spec fn after_clear(before: Session) -> Session {
  var session = before
  session.clear()
  session
}

spec fn after_undo(before: Session) -> Session {
  var session = before
  session.undo_clear()
  session
}

// A stray click on Clear loses nothing, even if it's a double click and so is the one on Undo.
pub proof fn undo_takes_back_clear(session: Session) {
  require not session.strokes.is_empty()

  claim after_clear(session).can_undo()
  claim after_undo(after_clear(session)).strokes == session.strokes
  claim after_undo(after_undo(after_clear(after_clear(session)))).strokes == session.strokes
}
