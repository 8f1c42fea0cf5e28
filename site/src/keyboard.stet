// Passes the two hands' keys on to the sticks.
import browser
import ./activity
import ./event_time { time_of }
import ./player
import ./preferences
import ./stroke { Hand }

pub fn label(hand: Hand) -> Text { preferences.chosen_keys.key_for(hand).label }

// When nothing has the focus, a view's handler only gets a copy of a key's event, whose time is
// when the page got round to it. So this listens for the browser's own events.
pub fn listen() {
  window.on_keydown(event => key_down(event))
  window.on_keyup(event => key_up(event))
}

fn key_down(event: KeyboardEvent) {
  if event.ctrl_key or event.meta_key or event.alt_key or event.is_composing { return }
  hand = preferences.chosen_keys.hand_on(event.code) else return
  event.prevent_default()
  if not event.repeat { activity.press(hand, :key(event.code), time_of(event)) }
}

fn key_up(event: KeyboardEvent) { player.release(:key(event.code), time_of(event)) }
