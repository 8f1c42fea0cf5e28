// When one of the browser's own events happened, in milliseconds on the page's clock.
import browser

// A page test in Chromium scripts the page's clock, but leaves the browser's events on the real
// one. A scripted clock stands still while an event is handled, so it gives that event's time.
var is_scripted = not stamps_follow_clock()

// A browser may round each of these times to a millisecond.
fn stamps_follow_clock() -> Bool {
  before = window.performance.now()
  stamp = Event("probe").time_stamp
  before - 1.0 <= stamp <= window.performance.now() + 1.0
}

pub fn time_of(event: Event) -> F64 {
  if @is_scripted { window.performance.now() } else { event.time_stamp }
}
