import test_tabs { BoundingBox, BrowserTab, becomes_true, css, in_row, wait }
import ./helpers { letters, names, open_page, play }

with test_tabs

test "the book counts each rudiment by its leading hand" {
  tab = open_page()
  play(tab, "LRLLRLRRLRLL")
  expect tab.texts(css(".played h3")) == ["Paradiddle"]
  expect tab.texts(css(".earned")) == ["Right lead × 1", "Left lead × 2"]
  expect tab.is_visible("1 of 16 on your sheet. Either hand may lead.")
}

test "each card spells its rudiment, with the hands and the grace notes told apart" {
  tab = open_page()
  expect tab.texts(css(".spelling")) == Rudiment.all.map(rudiment => Text(rudiment.sticking))
  expect tab.texts(in_row("Flam accent", css(".spelling .hand-left"))) == ["l", "L"]
  expect tab.texts(in_row("Flam accent", css(".spelling .grace"))) == ["l"]
}

test "a demonstration has a sheet of its own, and earns the student nothing" {
  tab = open_page()
  play(tab, "RLRR")
  strengths = tab.texts(css(".percent"))
  tab.click("Hear the Flam tap")
  wait(3s)
  expect tab.texts(css(".percent")) == strengths
  expect letters(tab) == "l R R r L L" and names(tab) == ["Flam tap", "Flam tap"]
  expect tab.texts(css(".played h3")) == ["Paradiddle"]
  wait(5s)
  expect letters(tab) == "R L R R"
  expect tab.texts(css(".suggestion")) == ["Try the Flam tap: F+J J"]
}

test "playing a stroke ends a demonstration, even one that interrupted another" {
  tab = open_page()
  play(tab, "L")
  tab.click("Hear the Paradiddle")
  wait(1s)
  tab.click("Hear the Buzz roll")
  wait(1s)
  play(tab, "R")
  wait(10s)
  expect letters(tab) == "L R" and tab.count(css(".pad.down")) == 0
}

test "Stop gives the student's sheet back, with the stroke that they were holding" {
  tab = open_page()
  tab.key_down("f")
  tab.click("Hear the Buzz roll")
  wait(1s)
  tab.click("Stop")
  tab.key_up("f")
  wait(10s)
  expect letters(tab) == "L"
}

test "leaving the tab ends a demonstration, and the coach goes on suggesting its rudiment" {
  tab = open_page()
  expect tab.texts(css(".suggestion")) == ["Try the Paradiddle: J F J J"]
  play(tab, "L")
  tab.click("Hear the Buzz roll")
  wait(1s)
  expect tab.is_visible("Hear it: Buzz roll")
  tab.hide()
  tab.show()
  expect tab.is_visible("Your sticking") and letters(tab) == "L"
  expect tab.texts(css(".suggestion")) == ["Try the Buzz roll: hold J hold F hold J hold F"]
}

test "changing the bounce ends a demonstration that was timed for the old one" {
  tab = open_page()
  play(tab, "L")
  tab.click("Hear the Double stroke roll")
  wait(1s)
  tab.type("Bounce", "260")
  expect letters(tab) == "L"
}

test "a demonstration goes on through the other settings" {
  tab = open_page()
  tab.click("Hear the Flam")
  tab.type("Tempo", "120")
  for button in ["Metronome", "Keys", "Cancel"] { tab.click(button) }
  wait(1s)
  expect tab.is_visible("Hear it: Flam") and letters(tab) == "l R"
}

test "a click on Stop that comes just after the demonstration ends leaves the sheet alone" {
  tab = open_page()
  play(tab, "RLRR")
  tab.click("Hear the Flam")
  (paper, stop) = (tab.bounding_box(css(".paper")), tab.bounding_box("Stop"))
  expect becomes_true(10s, () => tab.is_visible("Your sticking"))
  tab.point_at(css(".paper"), stop.x + stop.width / 2.0 - paper.x, stop.y + 10.0 - paper.y)
  tab.pointer_down()
  tab.pointer_up()
  expect letters(tab) == "R L R R"
}

// A demonstration ends by itself, so it may end while someone is reaching for one of its buttons.
test "at any width, no button takes the place of a demonstration's" {
  set_time_limit(3m)
  tab = open_page()
  play(tab, "R")
  tab.click("Clear")
  play(tab, "R")
  expect tab.is_visible("Undo")
  widths = [320, 360, 390, 480, 768, 1000, 1366, 1920]
  own = widths.map(width => buttons_on_paper(tab, width))
  tab.click("Hear the {each("Flam", "Single stroke four", "Swiss army triplet")}")
  for i, width in widths {
    for button in buttons_on_paper(tab, width) {
      expect not own[i].any(other => other.overlaps(button))
    }
  }
}

// Each is measured from the paper's corner, since the page may have scrolled.
fn buttons_on_paper(tab: BrowserTab, width: Int) -> List<BoundingBox> {
  tab.resize(width, 800)
  paper = tab.bounding_box(css(".paper"))
  buttons = tab.bounding_boxes(css(".paper button"))
  buttons.map(box => BoundingBox { ..box, x: box.x - paper.x, y: box.y - paper.y })
}
