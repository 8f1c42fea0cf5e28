import test_tabs { BrowserTab, css, wait }
import ./helpers {
  Press, barred_letters, begin, best_tempos, exactly, hold, left, letters, names, open_page,
  paradiddle_at_120, perform, play, play_drill, right,
}
import ./speaker { Silent, Speaker }

with test_tabs, Speaker = Silent {}

test "Undo silently brings back all that was written, however long after Clear" {
  set_time_limit(3m)
  tab = open_page()
  expect not tab.is_visible("Undo")
  play(tab, "RLRR")
  perform(tab, [left(2975), right(3000), Press { hand: :left, at: 5000, held: 220 }], 1000, 7000)
  tab.type("From center to rim", "100")
  hold(tab, "j", 340ms)
  expect not tab.is_visible("Undo")
  tab.click("Clear")
  expect tab.is_visible("0 notes") and tab.count(css(".earned")) == 0
  wait(10m)
  tab.click("Undo")
  expect tab.is_visible("9 notes") and barred_letters(tab) == "RLRR|lR|LL|Rz"
  expect tab.count(css(".note.bounce .head + path")) == 1
  expect tab.count(css(".cross")) == 1 and tab.count(css(".note.buzz .cross")) == 1
  expect not tab.is_visible("Undo")
  expect tab.texts(css(".played h3")) == ["Paradiddle", "Flam"]
  expect tab.texts(css(".earned")) == ["Right lead × 1", "Right lead × 1"]
  tab.click("Copy")
  expect tab.copied() == "[Paradiddle: R L R R]\n[Flam: l R]\nL L\nRz"
  wait(10s)
  expect Speaker.strike.calls.size == 8
}

test "the coach sees the sticking again" {
  set_time_limit(3m)
  tab = open_page()
  play(tab, "RL".repeat(8), gaps: [230, 270])
  for _ in 0..2 {
    expect tab.texts(css(".latest :is(.title, .advice)"))
      == ["Single stroke roll", "Right hand leading, 2 in a row"]
    expect tab.is_visible("Your left hand rushes by 20 ms.")
    expect tab.texts(css(".percent")) == ["99%", "99%"]
    tab.click("Clear")
    expect tab.is_visible("None yet") and tab.texts(css(".percent")) == ["–", "–"]
    expect not tab.is_visible("Your left hand rushes by 20 ms.")
    tab.click("Undo")
  }
}

test "what's played after Clear follows what comes back, whether Undo is used before it or after" {
  set_time_limit(3m)
  undoes_first = each(true, false)
  tab = open_page()
  play(tab, "RLRR")
  tab.click("Clear")
  if undoes_first { tab.click("Undo") }
  wait(3s)
  play(tab, "LRLL")
  if not undoes_first { tab.click("Undo") }
  expect barred_letters(tab) == "RLRR|LRLL" and names(tab) == ["Paradiddle", "Paradiddle"]
  expect tab.texts(css(".earned")) == ["Right lead × 1", "Left lead × 1"]
}

test "with no rest at the Clear, a rudiment reaches across it" {
  tab = open_page()
  play(tab, "RL")
  tab.click("Clear")
  play(tab, "RR")
  tab.click("Undo")
  expect barred_letters(tab) == "RLRR" and names(tab) == ["Paradiddle"]
}

test "only the latest Clear can be undone, once, and not after a reload" {
  set_time_limit(3m)
  (reloads, written) = each((false, "L R L L"), (true, ""))
  tab = open_page()
  for sticking in ["RLRR", "LRLL"] {
    play(tab, sticking)
    tab.click("Clear")
  }

  if reloads { tab.reload() } else { tab.click("Undo") }
  expect letters(tab) == written and not tab.is_visible("Undo")
}

test "Undo is out of sight during a demonstration, and is back afterward" {
  tab = open_page()
  play(tab, "RLRR")
  tab.click("Clear")
  tab.click("Hear the Flam")
  wait(1s)
  expect letters(tab) == "l R" and not tab.is_visible("Undo")
  if each(true, false) { tab.click("Stop") } else { wait(10s) }
  expect letters(tab) == ""
  tab.click("Undo")
  expect letters(tab) == "R L R R"
}

test "a press that Clear cut short comes back as it stood, even if its key is still down" {
  set_time_limit(3m)
  (held, written) = each((70ms, "R"), (220ms, "R R"), (340ms, "Rz"))
  lets_go_first = each(true, false)
  tab = open_page()
  tab.key_down("j")
  wait(held)
  tab.click("Clear")
  wait(1s)
  if lets_go_first { tab.key_up("j") }
  tab.click("Undo")
  wait(1s)
  if not lets_go_first { tab.key_up("j") }
  expect letters(tab) == written and tab.count(css(".pad.down")) == 0
}

test "a key that was pressed after Clear goes on with its stroke through Undo" {
  tab = open_page()
  play(tab, "RL")
  tab.click("Clear")
  tab.key_down("j")
  wait(70ms)
  tab.click("Undo")
  wait(150ms)
  tab.key_up("j")
  expect letters(tab) == "R L R R" and tab.count(css(".note.bounce")) == 1
}

test "Undo gives the notes of a drill that Clear stopped, but no drill, result or best" {
  set_time_limit(3m)
  tab = open_page()
  perform(tab, exactly(paradiddle_at_120), -begin(tab, paradiddle_at_120), 8500)
  tab.click("Clear")
  tab.click("Undo")
  for _ in 0..2 {
    expect tab.is_visible("32 notes") and not tab.is_visible(css(".stand"))
    expect best_tempos(tab).is_empty()
    wait(2s)
  }
}

test "a result and its best stay through Clear and Undo, and so do settings changed in between" {
  set_time_limit(3m)
  tab = open_page()
  play_drill(tab, paradiddle_at_120, exactly(paradiddle_at_120))
  shown = tab.texts(css(".stand"))
  tab.click("Clear")
  expect tab.texts(css(".stand")) == shown
  tab.type("Tempo", "90")
  tab.type("Bounce", "200")
  tab.type("From center to rim", "60")
  tab.click("Metronome")
  tab.click("Undo")
  expect tab.is_visible("32 notes") and tab.is_visible("Clean")
  expect tab.texts(css(".stand")) == shown
  expect best_tempos(tab) == ["Paradiddle, right: Best 120 bpm"]
  expect ["Tempo", "Bounce", "From center to rim"].map(it => tab.value(it)) == ["90", "200", "60"]
  expect tab.attribute("Metronome", "aria-pressed") == "true"
}

test "a drill that was started after Clear goes on through Undo, and doesn't judge what comes back" {
  set_time_limit(3m)
  tab = open_page()
  play(tab, "LLL")
  tab.click("Clear")
  presses = exactly(paradiddle_at_120)
  perform(tab, presses[..8], -begin(tab, paradiddle_at_120), 1900)
  tab.click("Undo")
  perform(tab, presses[8..], 1900, 9000)
  expect tab.is_visible("Clean") and tab.is_visible("35 notes")
}

// The pointer stays where it is, so the second click lands on whatever has come to be there.
fn click_twice(tab: BrowserTab, button: Str) {
  tab.hover(button)
  for _ in 0..2 {
    tab.pointer_down()
    tab.pointer_up()
    wait(120ms)
  }
}

test "a double click on Clear doesn't undo it, and one on Undo doesn't clear again" {
  set_time_limit(3m)
  (width, height, has_touch) = each((1366, 650, false), (320, 568, false), (320, 568, true))
  tab = open_page(size: (width, height), has_touch: has_touch)
  play(tab, "RLRR")
  click_twice(tab, "Clear")
  expect letters(tab) == ""
  for box in ["Copy", "Clear", "Undo"].map(it => tab.bounding_box(it)) {
    expect 0.0 <= box.x and box.x + box.width <= F64(width)
    expect 0.0 <= box.y and box.y + box.height <= F64(height)
  }

  click_twice(tab, "Undo")
  expect letters(tab) == "R L R R" and not tab.is_visible("Undo") and tab.copied() is none
  play(tab, "L")
  expect letters(tab) == "R L R R L"
}

test "at any width, Undo fits beside Copy and Clear, and doesn't move them" {
  set_time_limit(3m)
  tab = open_page(size: (320, 900), has_touch: each(false, true))
  play(tab, "R")
  for width in [320, 360, 390, 419, 420, 519, 520, 768, 1366] {
    tab.resize(width, 900)
    places = tab.bounding_boxes(css(".paper button"))
    tab.click("Clear")
    expect ["Copy", "Clear"].map(it => tab.bounding_box(it)) == places
    (title, undo) = (tab.bounding_box(css(".paper hgroup")), tab.bounding_box("Undo"))
    expect title.x + title.width <= undo.x and undo.x + undo.width <= places[0].x
    expect not tab.overflows_horizontally(css("html, .paper header, .paper hgroup"))
    tab.click("Undo")
    expect tab.bounding_boxes(css(".paper button")) == places
  }
}

test "a long sheet comes back with its newest line in sight" {
  set_time_limit(3m)
  tab = open_page(size: (320, 800))
  play(tab, "RLRRLRLL".repeat(4) + "RRRLLL")
  tab.click("Clear")
  wait(1s)
  tab.click("Undo")
  wait(1s)
  (paper, lines) = (tab.bounding_box(css(".lines")), tab.bounding_boxes(css(".staff")))
  newest = lines.last() else panic("nothing was written")
  expect lines[0].y < paper.y and newest.y + newest.height <= paper.y + paper.height + 1.0
}
