import test_tabs { BrowserTab, css, wait }
import ./helpers { letters, open_page, play }

with test_tabs

const phone_on_its_side = (568, 320)

data Point { x: F64, y: F64 }

// Presses whatever is at a point in the window, with a finger or the mouse.
fn press_at(tab: BrowserTab, point: Point, has_touch: Bool) {
  page = tab.bounding_box(css("html"))
  (x, y) = (point.x - page.x, point.y - page.y)
  if has_touch {
    tab.finger_down(css("html"), x, y)
    wait(70ms)
    tab.finger_up()
  } else {
    tab.point_at(css("html"), x, y)
    tab.pointer_down()
    wait(70ms)
    tab.pointer_up()
  }
}

fn middle_of(tab: BrowserTab, target: Str) -> Point {
  tab.hover(target)
  box = tab.bounding_box(target)
  Point { x: box.x + box.width / 2.0, y: box.y + box.height / 2.0 }
}

// The drum takes Stop's place.
fn stop_a_drill(tab: BrowserTab, has_touch: Bool) -> Point {
  tab.click("Drill right lead: Flam")
  wait(1s)
  stop = middle_of(tab, "Stop")
  press_at(tab, stop, has_touch)
  stop
}

test "a press is the second half of a double for half a second, and within 32 pixels" {
  set_time_limit(3m)
  has_touch = each(false, true)
  (delay, distance, written) = each((500ms, 31.0, ""), (501ms, 0.0, "L"), (80ms, 34.0, "L"))
  tab = open_page(size: phone_on_its_side, has_touch: has_touch)
  stop = stop_a_drill(tab, has_touch)
  wait(delay)
  press_at(tab, Point { ..stop, x: stop.x + distance }, has_touch)
  expect letters(tab) == written and not tab.is_visible(css(".stand"))
}

test "a key plays in the middle of a double click, and a press elsewhere ends one" {
  set_time_limit(3m)
  has_touch = each(false, true)
  tab = open_page(size: phone_on_its_side, has_touch: has_touch)
  stop = stop_a_drill(tab, has_touch)
  tab.press("j")
  wait(80ms)
  press_at(tab, stop, has_touch)
  expect letters(tab) == "R"
  press_at(tab, Point { ..stop, x: 400.0 }, has_touch)
  press_at(tab, stop, has_touch)
  expect letters(tab) == "R R L"
}

test "a button that stays where it is takes both clicks" {
  has_touch = each(false, true)
  tab = open_page(size: phone_on_its_side, has_touch: has_touch)
  button = middle_of(tab, "Metronome")
  for is_on in ["true", "false"] {
    press_at(tab, button, has_touch)
    expect tab.attribute("Metronome", "aria-pressed") == is_on
    wait(80ms)
  }
}

test "a double click on any button that moves the page or goes away does what one click does" {
  set_time_limit(5m)
  has_touch = each(false, true)
  steps: List<Text> = each(
    ["rudiments"],
    ["Hear the Flam"],
    ["Hear the Flam", "Stop"],
    ["Drill left lead: Flam"],
    ["Drill left lead: Flam", "Stop"],
    ["Drill left lead: Flam", "Clear"],
    ["Clear", "Undo"],
    ["Keys", "Cancel"],
    ["Copy", "Dismiss"],
  )
  screens = [1, 2].map(presses => {
    tab = open_page(size: phone_on_its_side, has_touch: has_touch)
    play(tab, "R")
    for step in steps[..steps.size - 1] { tab.click(step) }
    wait(1s)
    button = steps[steps.size - 1]
    place = middle_of(tab, button)
    if has_touch { tab.tap(button) } else { tab.click(button) }
    wait(80ms)
    if presses == 2 { press_at(tab, place, has_touch) } else { wait(70ms) }

    // The sticks follow a mouse that's over the drum, so this takes it away.
    if not has_touch {
      tab.point_at(css("html"), 1.0, 1.0 - tab.bounding_box(css("html")).y)
    }

    screen = tab.screen()
    tab.close()
    screen
  })

  expect screens[1] == screens[0]
}
