// What's being played, and the clock that moves it. Times are the page's, in milliseconds.
import browser
import ./aim { Aim }
import ./notes
import ./preferences
import ./score
import ./session { Session }
import ./speaker { Speaker }
import ./stroke { Hand }

// Both sticks are still this long after the last press or release.
const settling_time = 2000

// What's holding a stick down. Only the same key or finger can let it go.
pub type Holder = key(code: Text) | pointer(id: Int)

pub var played = Session()
pub var target = Aim {}
pub var now = 0
var still_at = 0
var holders = Map<Hand, Holder>()

pub live written = notes.write(@played.strokes)
pub live figures = score.figures(@written)

pub fn clear() {
  let_go()
  @played = Session()
}

pub fn aim_at(place: Aim) { @target = place }

pub fn press(hand: Hand, holder: Holder, time_stamp: F64) {
  time = wake(time_stamp)
  lift(hand, time)
  @holders[hand] = holder
  @played.press(hand, time, spot: @target.spot(), rebound: preferences.rebound)
  if @played.stick(hand) is :thrown(_, path) { Speaker.strike(hand, @target.spot(), path) }
}

pub fn press_by_pointer(hand: Hand, event: PointerEvent) {
  if event.button == 0 { press(hand, :pointer(event.id), event.time_stamp) }
}

pub fn release(holder: Holder, time_stamp: F64) {
  for hand in Hand.all {
    if @holders.get(hand) == holder { lift(hand, wake(time_stamp)) }
  }
}

fn lift(hand: Hand, time: Int) {
  if @holders.swap_remove(hand) is none { return }
  @played.release(hand, time)
  Speaker.catch_stick(hand, @played.stick(hand).landings(time).size)
}

fn let_go() {
  time = wake(window.performance.now())
  for hand in Hand.all { lift(hand, time) }
}

// Keeps the frames coming after an event, and returns that event's time.
fn wake(time_stamp: F64) -> Int {
  time = time_stamp.round().to_int_clamped()
  @now = max(@now, time)
  @still_at = @now + settling_time
  time
}

task move_sticks {
  run while @now < @still_at

  loop {
    frame = await Window.next_frame()
    @now = max(@now, frame.to_int_clamped())
    for hand in @holders.keys() { @played.hold(hand, @now) }
  }
}

// A key that's let go in another window is never reported.
task let_go_on_leaving {
  loop {
    await Window.wait_for(["blur", "visibilitychange"])
    let_go()
  }
}
