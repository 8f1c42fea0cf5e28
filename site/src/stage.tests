import test_tabs { BrowserTab, css, open_tab, wait }
import ./helpers { hold }

with test_tabs

// How many degrees the right stick is drawn above the head.
fn right_angle(tab: BrowserTab) -> F64 {
  transform = tab.attribute(css(".hand-right .stick"), "transform") else panic("no stick")
  transform.replace("rotate(", "").cut(' ').0.to_float() else panic("no angle")
}

test "a pad follows its key from a single through a double to a buzz" {
  tab = open_tab("/")
  tab.key_down("f")
  expect tab.texts(css(".pad.down kbd")) == ["F"]
  expect tab.texts(css("text.lit")) == ["single"] and tab.count(css(".hop.lit")) == 1
  wait(200ms)
  expect tab.texts(css("text.lit")) == ["double"] and tab.count(css(".hop.lit")) == 2
  wait(200ms)
  expect tab.texts(css(".hand-left text.lit")) == ["buzz"]
  tab.key_up("f")
  expect tab.count(css(".pad.down")) == 0
}

test "a held stick is drawn hopping lower until it rests, and rises when it's let go" {
  tab = open_tab("/")
  expect right_angle(tab) == 17.0
  tab.key_down("j")
  expect right_angle(tab) == 0.0
  wait(88ms)
  expect right_angle(tab).is_near(17.0 * 0.55, 0.2)
  wait(152ms)
  expect right_angle(tab).is_near(17.0 * 0.55 * 0.75, 0.2)
  wait(5s)
  expect right_angle(tab) == 0.0
  tab.key_up("j")
  wait(500ms)
  expect right_angle(tab) == 17.0
}

test "a tap stays a single after its key is up" {
  tab = open_tab("/")
  hold(tab, "j", 80ms)
  wait(1s)
  expect tab.texts(css(".hand-right text.lit")) == ["single"]
}

test "leaving the tab lets go of the sticks" {
  tab = open_tab("/")
  tab.key_down("j")
  wait(50ms)
  tab.hide()
  wait(1s)
  tab.show()
  wait(1s)
  expect tab.count(css(".pad.down")) == 0 and tab.texts(css("text.lit")) == ["single"]
}
