// A click to play along with.
import ./preferences
import ./speaker { Speaker }
import ./tempo { clicks_in_bar }

pub var is_on = false
pub var beat: Int? = none

pub fn toggle() { @is_on = not @is_on }

pub fn turn_off() { @is_on = false }

task keep_time {
  restart on @is_on, preferences.tempo

  if @beat.take() is not none { Speaker.stop_clicks() }
  if not @is_on { return }

  // Without this pause, dragging the tempo would click at every step.
  await sleep(200ms)
  Speaker.start_clicks(clicks_in_bar, preferences.tempo)
  start = Clock.monotonic()
  loop {
    count = (Clock.monotonic() - start) * preferences.tempo / 1m
    @beat = count % clicks_in_bar
    await sleep(max(1ms, 1m * (count + 1) / preferences.tempo - (Clock.monotonic() - start)))
  }
}
