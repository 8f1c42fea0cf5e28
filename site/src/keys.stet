// Which key each hand has.
import json { Json }
import ./stroke { Hand }

// A key is known by its place on the keyboard, so that Shift and Caps Lock don't change it.
pub data Key { code: Text, label: Text }
pub Key is Json

// Space, Enter, Tab and the arrows are left for the page's own controls.
pub fn Key.pressed(code: Str, character: Str) -> Key? {
  if code.is_empty() or character.is_blank() or character.char_count() != 1 { return none }
  Key { code, label: character.upper_ascii() }
}

pub data Keys { left: Key, right: Key } where left.code != right.code
pub Keys is Json

pub const home_keys = Keys {
  left: Key { code: "KeyF", label: "F" },
  right: Key { code: "KeyJ", label: "J" },
}

pub fn Keys.key_for(self, hand: Hand) -> Key {
  if hand == :left { @left } else { @right }
}

pub fn Keys.hand_on(self, code: Str) -> Hand? {
  claim (result == Hand.left) == (code == @left.code)
  claim (result == Hand.right) == (code == @right.code)

  Hand.all.first_where(hand => @key_for(hand).code == code)
}
