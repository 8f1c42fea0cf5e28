// The two sticks, and what's holding each one down. Times are the page's, in milliseconds.
import browser
import ./aim { Aim }
import ./aiming
import ./frames
import ./preferences
import ./session { Session }
import ./speaker { Speaker }
import ./stroke { Hand }

// What's holding a stick down. Only the same key, finger or teacher's hand can let it go.
pub type Holder = key(code: Text) | pointer(id: Int) | teacher(Hand)

pub var played = Session()
var holders = Map<Hand, Holder>()

// Where each stick that's down was aimed when it was thrown.
pub var thrown_toward = Map<Hand, Aim>()

// A stick is down just while something is holding it.
tested claim every hand in Hand.all { @played.is_held(hand) == @holders.has(hand) }

pub fn press(hand: Hand, holder: Holder, time_stamp: F64) {
  time = frames.wake(time_stamp)
  lift(hand, time)
  @holders[hand] = holder
  @thrown_toward[hand] = aiming.target
  spot = aiming.target.spot()
  @played.press(hand, time, spot: spot, rebound: preferences.rebound)
  if @played.stick(hand) is :thrown(_, path) { Speaker.strike(hand, spot, path) }
}

pub fn release(holder: Holder, time_stamp: F64) {
  for hand in Hand.all {
    if @holders.get(hand) == holder { lift(hand, frames.wake(time_stamp)) }
  }
}

// Lifts both sticks, whatever is holding them.
pub fn let_go() {
  time = frames.wake(window.performance.now())
  for hand in Hand.all { lift(hand, time) }
}

fn lift(hand: Hand, time: Int) {
  if @holders.swap_remove(hand) is none { return }
  _ = @thrown_toward.swap_remove(hand)
  @played.release(hand, time)
  Speaker.catch_stick(hand, @played.stick(hand).landings(time).size)
}

task move_sticks {
  run while frames.are_needed

  loop {
    frames.advance_to(await Window.next_frame())
    for hand in @holders.keys() { @played.hold(hand, frames.now) }
  }
}

// When a hand's key went down, if it's still down and its stroke isn't yet a buzz.
pub fn growing_since(hand: Hand) -> Int? {
  if not @played.is_held(hand) { return none }
  stroke = try @played.strokes.last_where(it => it.hand == hand)
  if stroke.kind is :buzz(_) { none } else { stroke.at }
}

pub fn clear() {
  let_go()
  @played.clear()
}

pub fn undo_clear() {
  claim never uses Speaker
  claim never uses Storage

  @played.undo_clear()
}

// Goes on with another session, and returns the one that was being played.
pub fn swap_session(take other: Session) -> Session {
  let_go()
  replace(edit @played, other)
}
