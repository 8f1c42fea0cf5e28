// Gives each hand its key.
import ./player
import ./stroke { Hand }

pub fn label(hand: Hand) -> Text {
  if hand == :left { "F" } else { "J" }
}

pub fn key_down(event: KeyEvent) {
  if event.ctrl or event.meta or event.alt { return }
  hand = Hand.all.first_where(it => event.code == "Key{label(it)}") else return
  event.prevent_default()
  if not event.repeat { player.press(hand, :key(event.code), event.time_stamp) }
}

pub fn key_up(event: KeyEvent) { player.release(:key(event.code), event.time_stamp) }
