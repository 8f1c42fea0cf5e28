// Ignores the second half of a double click on a button that has moved or gone.
import browser
import ./event_time { time_of }

// A press is the second half of a double if it's within this many milliseconds and pixels.
const double_time = 500.0
const double_reach = 32.0

// A dialog is here for its backdrop, which closes it.
const buttons = "button, a, dialog"

data Click { button: Element, x: F64, y: F64, at: F64, scrolled_to: F64 }

var first: Click? = none

// Whether the press that's under way is a second half, however long it's held.
var is_ignoring = false

fn Click.is_near(self, event: MouseEvent) -> Bool {
  (event.client_x - @x).hypot(event.client_y - @y) <= double_reach
}

fn Click.has_stayed(self) -> Bool {
  window.scroll_y == @scrolled_to and @button.contains(document.element_from_point(@x, @y))
}

fn is_second_half(event: MouseEvent) -> Bool {
  click = @first else return false
  time_of(event) - click.at <= double_time and click.is_near(event) and not click.has_stayed()
}

fn ignore(event: Event) {
  event.prevent_default()
  event.stop_propagation()
}

// These hear each event before any control does. A slider and the focus answer to the mouse's and
// the finger's own events, as well as the pointer's.
pub fn guard_the_page() {
  window.on_pointerdown(event => begin_press(event), capture: true)
  window.on_pointermove(
    event => if @is_ignoring and event.buttons != 0 { ignore(event) },
    capture: true,
  )
  window.on_touchstart(event => if @is_ignoring { ignore(event) }, capture: true, passive: false)
  window.on_mousedown(event => if is_ignored(event) { ignore(event) }, capture: true)
  window.on_click(event => end_press(event), capture: true)
}

fn begin_press(event: MouseEvent) {
  if @first is some(click) and not click.is_near(event) { @first = none }
  @is_ignoring = is_second_half(event)
  if @is_ignoring { ignore(event) }
}

// On a busy page, a finger's second press may be heard before its first click.
fn is_ignored(event: MouseEvent) -> Bool { @is_ignoring or is_second_half(event) }

fn end_press(event: MouseEvent) {
  is_by_key = event.detail == 0
  if is_by_key { return }
  if is_ignored(event) {
    ignore(event)
  } else if event.target_element?.closest(buttons) is some(button) {
    (x, y) = (event.client_x, event.client_y)
    @first = Click { button, x, y, at: time_of(event), scrolled_to: window.scroll_y }
  }

  @is_ignoring = false
}
