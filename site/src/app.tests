import test_tabs { BrowserTab, css, wait }
import ./drill { Drill }
import ./helpers { exactly, hold, left, open_page, perform, play, play_drill, right }

with test_tabs

test "README.md's example gives the text that it shows" {
  set_time_limit(3m)
  tab = open_page()
  play(tab, "RLRRLRLL")
  wait(2s)
  perform(tab, [left(0), right(25)], 0, 2100)
  hold(tab, "j", 1s)
  tab.click("Copy")
  expect tab.copied() == "[Paradiddle: R L R R] [Paradiddle: L R L L]\n[Flam: l R]\nRz"
}

test "the page fits its window, with the newest line in sight" {
  (width, height) = each((360, 780), (1366, 650))
  tab = open_page()
  play(tab, "RLRLRLRRLRLRLRLLRLRR")
  tab.resize(width, height)
  wait(1s)
  expect not tab.overflows_horizontally(css("html"))
  paper = tab.bounding_box(css(".lines"))
  newest = tab.bounding_boxes(css(".staff")).last() else panic("nothing was written")
  expect newest.y + newest.height <= min(paper.y + paper.height + 1.0, F64(height))
}

test "nothing that's done at random breaks the page" {
  set_time_limit(3m)
  tab = open_page()
  play(tab, "RLRR")
  tab.run_random_steps(40)
}

fn is_in_window(tab: BrowserTab, part: Str, height: Int) -> Bool {
  tab.bounding_boxes(css(part)).all(box => box.y >= -1.0 and box.y + box.height <= F64(height + 1))
}

test "whatever Timing finds, it says what it compares, and the coach still fits the first screen" {
  set_time_limit(3m)
  (pairs, gaps, finding) = each(
    (1, [200, 200], "Play a few strokes with each hand."),
    (3, [200, 200], "Your hands are evenly spaced."),
    (3, [170, 230], "Your left hand rushes by 30 ms."),
    (
      8,
      [1600, 1600],
      "The page can't compare your hands in this rhythm. Try steady single strokes.",
    ),
  )
  tab = open_page()
  tab.resize(1366, 768)
  play(tab, "RL".repeat(pairs), gaps: gaps)
  expect tab.texts(css(".timing p"))
    == [finding, "Compares hands with each other, not with the click."]
  expect [".drum", ".coach", ".staff"].filter(it => not is_in_window(tab, it, 768)) == []
}

test "a drill's drum, pads, count and line are in sight together, and then so is its result" {
  set_time_limit(3m)
  (width, height) = each(
    (320, 568),
    (375, 553),
    (390, 664),
    (568, 320),
    (932, 340),
    (768, 600),
    (1024, 500),
    (1366, 650),
  )
  tab = open_page()
  tab.resize(width, height)
  tab.type("Tempo", "200")
  for button in ["Drill left lead: Swiss army triplet", "Again"] {
    tab.click(button)
    wait(1s)
    expect [".drum", ".pad", ".counter", ".step"].filter(it => not is_in_window(tab, it, height))
      == []
    expect not tab.overflows_horizontally(css("html, .stand, .stand header, .stand hgroup, .step"))
    wait(7s)
    expect is_in_window(tab, ".result", height)
  }
}

// The sheet moves up when the stand goes.
test "at any width, a second click on one of a drill's buttons can't land on Clear" {
  set_time_limit(3m)
  tab = open_page()
  roll = Drill { rudiment: :buzz_roll, lead: :right, tempo: 120 }
  play_drill(tab, roll, exactly(roll))
  for buttons in [3, 1] {
    for (width, height) in [(320, 568), (390, 664), (568, 320), (844, 340), (1366, 650)] {
      tab.resize(width, height)
      clear = tab.bounding_box("Clear")
      boxes = tab.bounding_boxes(css(".stand button"))
      expect boxes.size == buttons and boxes.all(box => box.x + box.width <= clear.x)
    }

    if buttons == 3 { tab.click("Again") }
  }
}
