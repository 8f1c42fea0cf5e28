// The drill that's under way, and the clock that moves it. Times are in milliseconds.
import browser
import storage
import ./bests { Bests }
import ./drill { Drill, bars }
import ./marks { Marked }
import ./player
import ./preferences
import ./rudiments { Rudiment }
import ./speaker { Speaker }
import ./stroke { Hand }
import ./tempo { clicks_in_bar }
import ./transcript

// This is time for the speaker to wake, and for the student to find the keys.
const opening_wait = 500

// The last press may still be turning into a buzz when the last bar ends.
const wait_for_result = 1000

// `start` is when the click after the count-in comes, on the page's clock.
pub data Run { drill: Drill, start: Int }

pub var running: Run? = none

// The time since that click, which is brought up to date twice in each step.
pub var elapsed = 0

// The result of the last drill. It's a copy, so nothing that happens to the sheet changes it.
pub var finished: Marked? = none

// These aren't saved with the settings, so that if either can't be read the other is kept.
live saved = storage.slot("bests", Bests())
pub live best_tempos = @saved.value

// A buzz is written as a tap and then as a double while it grows. If the line asks for buzzes, the
// marks wait at the earliest press that may still become one.
live undecided_from: Int? = if @running?.drill.rudiment == Rudiment.buzz_roll {
  Hand.all.filter_map(hand => player.growing_since(hand)).min()
} else {
  none
}

pub live marked_so_far: Marked? = if @running is some(run) {
  decided = transcript.written.filter(note => note.at < (@undecided_from else Int.max_value()))
  Marked(run.drill, decided, run.start)
} else {
  none
}

// A step isn't missed while a note could still belong to it.
pub live first_open_step: Int = if @running is some(run) {
  time = if @undecided_from is some(at) { min(@elapsed, at - run.start) } else { @elapsed }
  run.drill.pace().nearest_step(time)
} else {
  0
}

fn page_time() -> Int { window.performance.now().floor().to_int_clamped() }

// Drills the rudiment at the slider's tempo.
pub action start(rudiment: Rudiment, lead: Hand) {
  restart if running

  drill = Drill { rudiment, lead, tempo: preferences.tempo }
  pace = drill.pace()
  run = Run { drill, start: page_time() + opening_wait + pace.time_for(clicks_in_bar) }
  Speaker.start_drill_clicks(1 + bars, clicks_in_bar, drill.tempo, Duration.from_ms(opening_wait))
  @running = run
  end = pace.time_for(bars * clicks_in_bar) + wait_for_result
  loop {
    @elapsed = page_time() - run.start
    if @elapsed >= end { break }
    await sleep(Duration.from_ms(min(pace.next_change(@elapsed), end) - @elapsed))
  }

  @running = none
  marked = Marked(drill, transcript.written, run.start)
  if marked.is_clean() { @saved.change(it => it.record(marked)) }
  @finished = marked
}

// Ends the drill that's under way with no result. A finished drill's result stays.
pub fn stop() {
  start.stop()
  if @running.take() is not none { Speaker.stop_drill_clicks() }
}

pub fn close_result() { @finished = none }
