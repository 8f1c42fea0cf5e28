// Plays a rudiment for the student, on a sheet of its own. Times are in milliseconds.
import browser
import ./frames
import ./lesson
import ./player
import ./preferences
import ./rudiments { Rudiment }
import ./session { Session }

// A demonstration waits this long before it begins, and stays on the sheet afterward.
const opening_wait = 500
const time_to_read = 2s

// The student's own strokes are set aside until it's over.
pub data Demonstration { rudiment: Rudiment, set_aside: Session }

pub var running: Demonstration? = none

// The rudiment that was demonstrated last, even if that's over.
pub var latest: Rudiment? = none

pub action start(rudiment: Rudiment) {
  restart if running

  hand_back()
  @running = Demonstration { rudiment, set_aside: player.swap_session(Session()) }
  @latest = rudiment
  first_cue = frames.now + opening_wait
  for cue in lesson.cues(rudiment, preferences.rebound) {
    due = F64(first_cue + cue.at)
    await sleep(Duration.from_ms((due - window.performance.now()).to_int_clamped(0)))
    if cue.is_press {
      player.press(cue.hand, :teacher(cue.hand), due)
    } else {
      player.release(:teacher(cue.hand), due)
    }
  }

  await sleep(time_to_read)
  hand_back()
}

pub fn stop() {
  start.stop()
  hand_back()
}

fn hand_back() {
  ended = @running.take() else return
  _ = player.swap_session(ended.set_aside)
}
