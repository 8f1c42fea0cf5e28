import test_tabs { css, wait }
import ./helpers { hold, open_page, play }

with test_tabs

test "the latest pattern is shown with its leading hand and its run" {
  tab = open_page()
  play(tab, "RRRLLL")
  wait(2s)
  play(tab, "RLRRLRLL")
  expect tab.texts(css(".latest :is(.title, .advice)"))
    == ["Paradiddle", "Left hand leading, 2 in a row"]
  expect tab.texts(css(".finding"))
    == ["Your hands are evenly spaced.", "Your hands are evenly matched."]
  tab.click("Clear")
  expect tab.is_visible("None yet") and tab.texts(css(".percent")) == ["–", "–"]
}

test "a hand that's early is named, and the needle leans its way" {
  (steady, hasty, name, x) = each(("j", "f", "left", -90), ("f", "j", "right", 90))
  tab = open_page()
  for _ in 0..4 {
    tab.press(steady)
    wait(270ms)
    tab.press(hasty)
    wait(330ms)
  }

  expect tab.texts(css(".timing .finding")) == ["Your {name} hand rushes by 30 ms."]
  expect tab.attribute(css(".needle"), "d") == "M {x} 0 v 30"
}

test "a gallop is named, and the needle stays in sight at that end of its scale" {
  set_time_limit(3m)
  (sticking, name, x) = each(("RL", "left", -150), ("LR", "right", 150))
  tab = open_page()
  play(tab, sticking.repeat(16), gaps: [100, 300])
  expect tab.texts(css(".timing .finding")) == ["Your {name} hand rushes by 100 ms."]
  expect tab.attribute(css(".needle"), "d") == "M {x} 0 v 30"
  (needle, scale) = (tab.bounding_box(css(".needle")), tab.bounding_box(css(".timing svg")))
  expect scale.x < needle.x < scale.x + scale.width
}

test "after one slip in eight singles, Timing asks for more strokes, and then finds them even" {
  tab = open_page()
  play(tab, "RL".repeat(4), gaps: [250, 250, 250, 330, 170, 250, 250, 250])
  expect tab.texts(css(".timing .finding")) == ["Play a few strokes with each hand."]
  play(tab, "R")
  expect tab.texts(css(".timing .finding")) == ["Your hands are evenly spaced."]
}

test "a late stroke goes into the average if it's no slip, once any limp is allowed for" {
  set_time_limit(3m)
  (pairs, usual, late, rush) = each((16, [220, 280], 16, 32), (4, [250, 250], 4, 13))
  var gaps = List.filled_by(2 * pairs, i => usual[i % 2])
  gaps[late - 1] += 40
  gaps[late] -= 40
  tab = open_page()
  play(tab, "RL".repeat(pairs), gaps: gaps)
  expect tab.texts(css(".timing .finding")) == ["Your left hand rushes by {rush} ms."]
}

test "four singles are too few to judge" {
  tab = open_page()
  play(tab, each("RLRL", "LRLR"), gaps: [200])
  expect tab.texts(css(".timing .finding")) == ["Play a few strokes with each hand."]
}

test "Timing says when it can't compare the hands, and suggests a rhythm that it can judge" {
  set_time_limit(3m)
  (tapping, bouncing) = each(("R", "f"), ("L", "j"))
  tab = open_page()
  for _ in 0..12 {
    play(tab, tapping, gaps: [160])
    hold(tab, bouncing, 220ms)
    wait(100ms)
  }

  expect tab.texts(css(".timing .finding"))
    == ["The page can't compare your hands in this rhythm. Try steady single strokes."]
  wait(2s)
  play(tab, "RLRLRL")
  expect tab.texts(css(".timing .finding")) == ["Your hands are evenly spaced."]
}

test "a hand that's slow to lift its stick lands weakly" {
  tab = open_page()
  for _ in 0..4 {
    hold(tab, "j", 80ms)
    wait(100ms)
    hold(tab, "f", 159ms)
    wait(21ms)
  }

  // After a first stroke at 100%, the left stick rises from the head to 70% each time. The right
  // one is caught at the top of its bounce, and gets to 94%, 93% and 93%.
  expect tab.texts(css(".percent")) == ["77%", "94%"]
  expect tab.attribute(css(".hand-left .track div"), "style") == "width: 77%;"
  expect tab.texts(css(".finding"))
    == ["Your hands are evenly spaced.", "Your left hand lands weakly."]
}

test "Strength says that it can't compare a hand that only plays grace notes" {
  set_time_limit(3m)
  (grace, main) = each(("f", "j"), ("j", "f"))
  tab = open_page()
  for _ in 0..8 {
    hold(tab, grace, 20ms)
    hold(tab, main, 60ms)
    wait(400ms)
  }

  expect tab.texts(css(".strength .finding"))
    == ["The page can't compare your hands in this rhythm. Try steady single strokes."]
  play(tab, "RLRLRLRL")
  expect tab.texts(css(".strength .finding")) == ["Your hands are evenly matched."]
}
