// Passes the two hands' keys on to the sticks.
import ./player
import ./preferences
import ./stroke { Hand }

pub fn label(hand: Hand) -> Text { preferences.chosen_keys.key_for(hand).label }

pub fn key_down(event: KeyEvent) {
  if event.ctrl or event.meta or event.alt { return }
  hand = preferences.chosen_keys.hand_on(event.code) else return
  event.prevent_default()
  if not event.repeat { player.press(hand, :key(event.code), event.time_stamp) }
}

pub fn key_up(event: KeyEvent) { player.release(:key(event.code), event.time_stamp) }
