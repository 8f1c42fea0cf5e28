// What the student is doing, which is playing, drilling or hearing a demonstration. The views start
// each of those here, and nothing else cuts one short.
import browser
import ./demonstration
import ./metronome
import ./player { Holder }
import ./practice
import ./rudiments { Rudiment }
import ./stroke { Hand }

// What each thing that the student does will end. A drill and a demonstration are never under way
// together, so one row serves for both Stop buttons. Bounce ends a demonstration, whose presses are
// timed for the bounce that it began with.
pub table Interruption | ends_drill: Bool | closes_result: Bool | ends_demonstration: Bool {
  stroke               | false            | false               | true
  stop                 | true             | false               | true
  close                | false            | true                | false
  clear                | true             | false               | false
  keys                 | true             | false               | false
  metronome            | true             | false               | false
  tempo                | true             | false               | false
  bounce               | true             | false               | true
  drill                | true             | true                | true
  demonstration        | true             | true                | true
  leaving              | true             | false               | true
}

pub fn interrupt(cause: Interruption) {
  // However clean a drill was so far, it sets no best.
  claim never uses Storage

  if cause.ends_drill { practice.stop() }
  if cause.closes_result { practice.close_result() }
  if cause.ends_demonstration { demonstration.stop() }
}

pub fn press(hand: Hand, holder: Holder, time_stamp: F64) {
  interrupt(:stroke)
  player.press(hand, holder, time_stamp)
}

pub fn press_by_pointer(hand: Hand, event: PointerEvent) {
  if event.button == 0 { press(hand, :pointer(event.id), event.time_stamp) }
}

pub fn start_drill(rudiment: Rudiment, lead: Hand) {
  interrupt(:drill)
  metronome.turn_off()
  practice.start(rudiment, lead)
}

pub fn start_demonstration(rudiment: Rudiment) {
  interrupt(:demonstration)
  demonstration.start(rudiment)
}

task watch_for_leaving {
  loop {
    await Window.wait_for(["blur", "visibilitychange"])
    interrupt(:leaving)

    // A key that's let go in another window is never reported.
    player.let_go()
  }
}
