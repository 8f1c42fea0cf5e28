// The time that the sticks are drawn at, which follows the frames while they may be moving. It's in
// milliseconds on the page's clock.

// Both sticks are still this long after the last press or release.
const settling_time = 2000

pub var now = 0
var still_at = 0

pub live are_needed = @now < @still_at

// Keeps the frames coming after an event, and returns that event's time.
pub fn wake(time_stamp: F64) -> Int {
  time = time_stamp.round().to_int_clamped()
  @now = max(@now, time)
  @still_at = @now + settling_time
  time
}

pub fn advance_to(frame: F64) { @now = max(@now, frame.to_int_clamped()) }
