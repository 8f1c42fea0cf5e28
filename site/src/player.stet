// What's being played, and the clock that moves it. Times are the page's, in milliseconds.
import browser
import ./aim { Aim }
import ./aiming
import ./frames
import ./lesson
import ./notes
import ./preferences
import ./rudiments { Rudiment }
import ./score
import ./session { Session }
import ./speaker { Speaker }
import ./stroke { Hand }
import ./transcript

// A demonstration waits this long before it begins, and stays on the sheet afterward.
const opening_wait = 500
const time_to_read = 2s

// What's holding a stick down. Only the same key or finger can let it go.
pub type Holder = key(code: Text) | pointer(id: Int) | teacher

pub var played = Session()
var holders = Map<Hand, Holder>()

// Where each stick that's down was aimed when it was thrown.
pub var thrown_toward = Map<Hand, Aim>()

// The rudiment that was demonstrated last. Meanwhile the student's own strokes are set aside.
pub var suggested = Rudiment.paradiddle
var set_aside: Session? = none
pub live is_demonstrating = @set_aside is not none

// A stick is down just while something is holding it.
tested claim every hand in Hand.all { @played.is_held(hand) == @holders.has(hand) }

pub live own_strokes = if @set_aside is some(own) { own.strokes } else { transcript.strokes }

pub live own_figures = if @set_aside is some(own) {
  score.figures(notes.write(own.strokes))
} else {
  transcript.figures
}

// When a hand's key went down, if it's still down and its stroke isn't yet a buzz.
pub fn growing_since(hand: Hand) -> Int? {
  if not @played.is_held(hand) { return none }
  stroke = try @played.strokes.last_where(it => it.hand == hand)
  if stroke.kind is :buzz(_) { none } else { stroke.at }
}

pub fn clear() {
  let_go()
  @played.clear()
}

pub fn undo_clear() {
  claim never uses Speaker
  claim never uses Storage

  @played.undo_clear()
}

pub fn press(hand: Hand, holder: Holder, time_stamp: F64) {
  stop_demonstration()
  throw(hand, holder, frames.wake(time_stamp))
}

fn throw(hand: Hand, holder: Holder, time: Int) {
  lift(hand, time)
  @holders[hand] = holder
  @thrown_toward[hand] = aiming.target
  @played.press(hand, time, spot: aiming.target.spot(), rebound: preferences.rebound)
  if @played.stick(hand) is :thrown(_, path) { Speaker.strike(hand, aiming.target.spot(), path) }
}

pub fn press_by_pointer(hand: Hand, event: PointerEvent) {
  if event.button == 0 { press(hand, :pointer(event.id), event.time_stamp) }
}

pub fn release(holder: Holder, time_stamp: F64) {
  for hand in Hand.all {
    if @holders.get(hand) == holder { lift(hand, frames.wake(time_stamp)) }
  }
}

fn lift(hand: Hand, time: Int) {
  if @holders.swap_remove(hand) is none { return }
  _ = @thrown_toward.swap_remove(hand)
  @played.release(hand, time)
  Speaker.catch_stick(hand, @played.stick(hand).landings(time).size)
}

fn let_go() {
  time = frames.wake(window.performance.now())
  for hand in Hand.all { lift(hand, time) }
}

pub action demonstrate(rudiment: Rudiment) {
  restart if running

  let_go()
  @set_aside = @set_aside else @played
  @played = Session()
  @suggested = rudiment
  start = frames.now + opening_wait
  for cue in lesson.cues(rudiment, preferences.rebound) {
    due = F64(start + cue.at)
    await sleep(Duration.from_ms((due - window.performance.now()).to_int_clamped(0)))
    if cue.is_press {
      throw(cue.hand, :teacher, frames.wake(due))
    } else {
      lift(cue.hand, frames.wake(due))
    }
  }

  await sleep(time_to_read)
  hand_back()
}

pub fn stop_demonstration() {
  demonstrate.stop()
  hand_back()
}

fn hand_back() {
  own = @set_aside.take() else return
  let_go()
  @played = own
}

task move_sticks {
  run while frames.are_needed

  loop {
    frames.advance_to(await Window.next_frame())
    for hand in @holders.keys() { @played.hold(hand, frames.now) }
  }
}

// A key that's let go in another window is never reported.
task let_go_on_leaving {
  loop {
    await Window.wait_for(["blur", "visibilitychange"])
    stop_demonstration()
    let_go()
  }
}
