import random
import test_tabs { BrowserTab, css, open_tab, wait }
import ./helpers { hold, letters, open_page, play }

with test_tabs

// How many degrees a stick is drawn above the head.
fn angle(tab: BrowserTab, hand: Str) -> F64 {
  transform = tab.attribute(css(".hand-{hand} .stick"), "transform") else panic("no stick")
  transform.replace("rotate(", "").cut(' ').0.to_float() else panic("no angle")
}

test "a pad follows its key from a single through a double to a buzz" {
  tab = open_tab("/")
  tab.key_down("f")
  expect tab.texts(css(".pad.down kbd")) == ["F"]
  expect tab.texts(css("text.lit")) == ["single"] and tab.count(css(".hop.lit")) == 1
  wait(200ms)
  expect tab.texts(css("text.lit")) == ["double"] and tab.count(css(".hop.lit")) == 2
  wait(200ms)
  expect tab.texts(css(".hand-left text.lit")) == ["buzz"]
  tab.key_up("f")
  expect tab.count(css(".pad.down")) == 0
}

test "a held stick is drawn hopping lower until it rests, and rises when it's let go" {
  (key, hand, other) = each(("j", "right", "left"), ("f", "left", "right"))
  tab = open_tab("/")
  expect angle(tab, hand) == 17.0
  tab.key_down(key)
  expect angle(tab, hand) == 0.0 and angle(tab, other) == 17.0
  wait(88ms)
  expect angle(tab, hand).is_near(17.0 * 0.55, 0.2)
  wait(152ms)
  expect angle(tab, hand).is_near(17.0 * 0.55 * 0.75, 0.2)
  wait(5s)
  expect angle(tab, hand) == 0.0 and angle(tab, other) == 17.0
  tab.key_up(key)
  wait(500ms)
  expect angle(tab, hand) == 17.0
}

test "a tap stays a single after its key is up" {
  tab = open_tab("/")
  hold(tab, "j", 80ms)
  wait(1s)
  expect tab.texts(css(".hand-right text.lit")) == ["single"]
}

test "leaving the tab lets go of the sticks" {
  tab = open_tab("/")
  tab.key_down("j")
  wait(50ms)
  tab.hide()
  wait(1s)
  tab.show()
  wait(1s)
  expect tab.count(css(".pad.down")) == 0 and tab.texts(css("text.lit")) == ["single"]
}

test "the pointer takes the sticks out to the rim, where notes are written as crosses" {
  tab = open_page()
  for (x, zone) in [(410.0, "Center"), (520.0, "Halfway"), (590.0, "Edge"), (700.0, "Rim")] {
    tab.point_at(css(".drum"), x, 146.0)
    expect tab.texts(css(".placement")) == [zone]
    play(tab, "R")
  }

  expect letters(tab) == "R R R R" and tab.count(css(".cross")) == 1
  tab.hover("Clear")
  expect tab.texts(css(".placement")) == ["Center"]
}

test "a stick lands beside the pointer" {
  tab = open_page()
  tab.point_at(css(".drum"), 400.0, 200.0)
  tab.key_down("j")
  (drum, tip) = (tab.bounding_box(css(".drum")), tab.bounding_box(css(".hand-right .tip")))
  scale = 800.0 / drum.width
  expect ((tip.x + tip.width / 2.0 - drum.x) * scale).is_near(421.0, 2.0)
  expect ((tip.y + tip.height / 2.0 - drum.y) * scale).is_near(196.0, 2.0)
}

test "the slider moves the sticks without a pointer, and the keys still play" {
  tab = open_page()
  tab.type("From center to rim", "100")
  play(tab, "L")
  expect tab.count(css(".hand-left .cross")) == 1
}

test "a click plays the hand on that side of the drum, and may end anywhere" {
  tab = open_page()
  tab.point_at(css(each(".drum", ".pad.hand-left")), 200.0, 30.0)
  tab.pointer_down()
  wait(200ms)
  tab.point_at(css("h1"), 5.0, 5.0)
  tab.pointer_up()
  wait(1s)
  expect letters(tab) == "L L"
}

// test/real_mouse_buttons.py tries the middle button too, which a page test can't press.
test "the mouse's right button plays nothing, on the drum or on a pad" {
  target = css(each(".drum", ".pad.hand-left", ".pad.hand-right"))
  tab = open_page()
  tab.right_click(target)
  expect letters(tab) == ""
  tab.click(target)
  expect tab.is_visible("1 note")
}

test "the drum's two halves meet in the middle" {
  tab = open_page()
  for x in [395.0, 405.0] {
    tab.point_at(css(".drum"), x, 146.0)
    tab.pointer_down()
    wait(80ms)
    tab.pointer_up()
  }

  expect letters(tab) == "L R"
}

test "two fingers hold the two pads, and an interrupted touch lets go" {
  tab = open_page()
  tab.finger_down(css(".pad.hand-left"), 30.0, 30.0, finger: 1)
  wait(250ms)
  tab.finger_down(css(".pad.hand-right"), 30.0, 30.0, finger: 2)
  wait(100ms)
  tab.finger_up(finger: 2)
  expect tab.texts(css(".pad.down kbd")) == ["F"]
  tab.cancel_touch()
  expect letters(tab) == "Lz R" and tab.count(css(".pad.down")) == 0
}

test "a key can't let go of a stick that the mouse has taken over" {
  tab = open_page()
  tab.key_down("j")
  wait(100ms)
  tab.hover(css(".pad.hand-right"))
  tab.pointer_down()
  tab.key_up("j")
  wait(500ms)
  tab.pointer_up()
  expect letters(tab) == "R Rz"
}

test "a stick that's swept in from the far rim still hops lower each time" {
  tab = open_tab("/")
  tab.point_at(css(".drum"), 400.0, 50.0)
  tab.key_down("j")
  wait(88ms)
  first_hop = angle(tab, "right")
  tab.point_at(css(".drum"), 400.0, 146.0)
  wait(152ms)
  expect 0.0 < angle(tab, "right") < first_hop
}

test "wherever a held stick is moved, it hops just as high as it would have" {
  set_time_limit(3m)
  (key, hand, seed) = each(("j", "right", 0), ("f", "left", 1))
  var rng = random.new(seed)
  tab = open_tab("/")
  for _ in 0..3 {
    tab.point_at(css(".drum"), 200.0 + 400.0 * rng.float(), 20.0 + 130.0 * rng.float())
    fell_from = angle(tab, hand)
    tab.key_down(key)
    for _ in 0..6 {
      wait(50ms)
      before = angle(tab, hand)
      tab.point_at(css(".drum"), 200.0 + 400.0 * rng.float(), 20.0 + 230.0 * rng.float())
      expect angle(tab, hand) == before and before < 0.56 * fell_from
    }

    tab.key_up(key)
    wait(500ms)
  }
}
