import test_tabs { BrowserTab, css }
import ./helpers { barred_letters, names, open_page, play }

with test_tabs

// Moves the Tempo slider to its "min" or "max", and returns the milliseconds between clicks.
fn slide_to(tab: BrowserTab, end: Str) -> Int {
  tab.type("Tempo", tab.attribute("Tempo", end) else panic("a slider has two ends"))
  60_000 / (tab.value("Tempo").to_int() else panic("a tempo is a number"))
}

test "the tempo starts at 80, and runs from 50 to 200 in steps of 2" {
  tab = open_page()
  expect tab.is_visible("80 bpm") and tab.attribute("Tempo", "step") == "2"
  expect slide_to(tab, "min") == 1200 and tab.is_visible("50 bpm")
  expect slide_to(tab, "max") == 300 and tab.is_visible("200 bpm")
}

test "paradiddles that are tapped to the slowest click are named, with no barline" {
  tab = open_page()
  gap = slide_to(tab, "min")
  play(tab, "RLRRLRLL", gaps: [gap + 10, gap - 10])
  expect barred_letters(tab) == "RLRRLRLL"
  expect names(tab) == ["Paradiddle", "Paradiddle"]
}

test "paradiddles are named at either end of the range, though each tap is a tenth of a beat off" {
  (end, early, late) = each(("min", 960, 1440), ("max", 240, 360))
  tab = open_page()
  expect 2 * slide_to(tab, end) == early + late
  play(tab, "RLRRLRLL", gaps: [late, early])
  expect barred_letters(tab) == "RLRRLRLL"
  for lead in ["right", "left"] {
    expect tab.texts(css(".hand-{lead} > .name")) == ["Paradiddle"]
  }

  expect tab.texts(css(".latest .advice")) == ["Left hand leading, 2 in a row"]
}

test "a hand that rushes is named at the slowest tempo" {
  set_time_limit(3m)
  tab = open_page()
  gap = slide_to(tab, "min")
  play(tab, "RL".repeat(8), gaps: [gap - 20, gap + 20])
  expect barred_letters(tab) == "RL".repeat(8)
  expect names(tab) == ["Single stroke roll", "Single stroke roll"]
  expect tab.texts(css(".timing .finding")) == ["Your left hand rushes by 20 ms."]
}

test "one silent click at a slow tempo gets its barline" {
  set_time_limit(3m)
  (bpm, gap) = each(("50", 1200), ("60", 1000))
  tab = open_page()
  tab.type("Tempo", bpm)
  play(tab, "RRLLRLLRRL", gaps: [gap, gap, gap, gap, 2 * gap])
  expect barred_letters(tab) == "RRLLR|LLRRL"
  expect names(tab) == ["Five stroke roll", "Five stroke roll"]
}
