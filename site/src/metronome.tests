import test_tabs { BrowserTab }
import ./helpers { barred_letters, names, open_page, tap_rhythm }

with test_tabs

// Moves the Tempo slider to its "min" or "max", and returns the milliseconds between clicks.
fn slide_to(tab: BrowserTab, end: Str) -> Int {
  tab.type("Tempo", tab.attribute("Tempo", end) else panic("a slider has two ends"))
  60_000 / (tab.value("Tempo").to_int() else panic("a tempo is a number"))
}

test "paradiddles that are tapped to the slowest click are named, with no barline" {
  tab = open_page()
  gap = slide_to(tab, "min")
  tap_rhythm(tab, "RLRRLRLL", [gap + 10, gap - 10], held: 70ms)
  expect barred_letters(tab) == "RLRRLRLL"
  expect names(tab) == ["Paradiddle", "Paradiddle"]
}
