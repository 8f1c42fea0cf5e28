import test_tabs { css, wait }
import ./helpers { Press, hold, letters, open_page }

with test_tabs

test "chosen keys replace the old ones, and are remembered" {
  tab = open_page()
  tab.click("Keys")
  for key in ["left", "z", "z"] { tab.press(key) }
  expect tab.is_visible("Your left hand has Z, so choose another key.")
  tab.press("m")
  expect letters(tab) == ""
  tab.reload()
  for key in ["m", "f", "z", "j"] { hold(tab, key, 80ms) }
  expect letters(tab) == "R L" and tab.texts(css(".pad kbd")) == ["Z", "M"]
}

test "giving up halfway through choosing keys changes nothing" {
  tab = open_page()
  tab.click("Keys")
  for key in ["j", "escape", "j"] { tab.press(key) }
  expect letters(tab) == "R"
  tab.click("Keys")
  expect tab.is_visible("Press a key for your left hand")
}

test "a key that's let go while the chooser is open doesn't stick" {
  tab = open_page()
  tab.key_down("j")
  tab.click("Keys")
  tab.key_up("j")
  wait(1s)
  tab.click("Cancel")
  expect letters(tab) == "R"
}

test "with a slower bounce, a double takes a longer press" {
  tab = open_page()
  tab.type("Bounce", "260")
  expect tab.is_visible("260 ms")
  hold(tab, "j", 250ms)
  hold(tab, "f", 400ms)
  expect letters(tab) == "R L L"
}

test "a press keeps the bounce that it began with" {
  tab = open_page()
  tab.key_down("j")
  wait(50ms)
  tab.type("Bounce", "260")
  wait(150ms)
  tab.key_up("j")
  wait(100ms)
  hold(tab, "f", 200ms)
  expect letters(tab) == "R R L"
}

test "saved settings that make no sense are ignored" {
  tab = open_page()
  same = `{"code":"KeyA","label":"A"}`
  tab.store(
    :local,
    "preferences",
    each(`{"rebound":0}`, "\{\"keys\":\{\"left\":{same},\"right\":{same}}}"),
  )
  tab.reload()
  expect tab.texts(css(".pad kbd")) == ["F", "J"] and tab.is_visible("160 ms")
}
