import random
import test_tabs { BoundingBox, BrowserTab, css, open_tab, wait }
import ./helpers {
  Press, barred_letters, card_counts, hold, letters, names, open_page, perform, play, right,
}

with test_tabs

test "paradiddles are written down, and named in the color of the leading hand" {
  tab = open_page()
  expect tab.has_text(css(".invitation"), "Tap F or J for a single")
  play(tab, "RLR")
  expect letters(tab) == "R L R" and names(tab) == []
  play(tab, "RLRLL")
  expect letters(tab) == "R L R R L R L L" and names(tab) == ["Paradiddle", "Paradiddle"]
  expect tab.count(css(".hand-left > .name")) == 1 and tab.texts(css(".count")) == ["8 notes"]
}

test "a name gives way to a longer one once that's complete" {
  tab = open_page()
  play(tab, "LRLLR")
  expect names(tab) == ["Paradiddle"]
  play(tab, "R")
  expect tab.texts(css(".hand-left > .name")) == ["Paradiddle-diddle"]
}

test "a held key is written as a single, then a fainter double, and then one buzz" {
  tab = open_tab("/")
  tab.key_down("j")
  expect letters(tab) == "R"
  wait(200ms)
  expect letters(tab) == "R R"
  expect tab.attribute(css(".bounce .head"), "opacity")?.starts_with("0.617") == true
  wait(400ms)
  tab.key_repeat("j")
  wait(5s)
  tab.key_up("j")
  expect letters(tab) == "Rz"
}

test "bounced doubles make a roll, and two keys together make a flam" {
  tab = open_page()
  for key in ["j", "f"] {
    hold(tab, key, 220ms)
    wait(100ms)
  }

  play(tab, "R")
  wait(2s)
  tab.key_down("j")
  wait(20ms)
  hold(tab, "f", 60ms)
  tab.key_up("j")
  expect names(tab) == ["Five stroke roll", "Flam"] and tab.count(css(".barline")) == 1
  tab.click("Copy")
  expect tab.copied() == "[Five stroke roll: R R L L R]\n[Flam: r L]"
}

test "other keys and the browser's shortcuts play nothing, but Shift does no harm" {
  tab = open_page()
  for key in ["g", "ctrl+f", "alt+j", "shift+f"] { tab.press(key) }
  expect letters(tab) == "L"
}

test "clearing in the middle of a stroke leaves nothing of it behind" {
  tab = open_page()
  play(tab, "RL")
  tab.key_down("j")
  tab.click("Clear")
  wait(1s)
  tab.key_up("j")
  expect letters(tab) == "" and tab.is_disabled("Clear")
  play(tab, "L")
  expect letters(tab) == "L"
}

// Puts a key down or up at random, so many times, and returns the letter of each press. The waits
// between are in milliseconds.
fn overlap_keys(tab: BrowserTab, seed: Int, times: Int, shortest: Int, longest: Int) -> List<Text> {
  var rng = random.new(seed), down = Set<Text>(), pressed = List<Text>()
  for _ in 0..times {
    (key, letter) = if rng.chance(0.5) { ("f", "L") } else { ("j", "R") }
    if down.swap_remove(key) {
      tab.key_up(key)
    } else {
      down.add(key)
      tab.key_down(key)
      pressed.push(letter)
    }

    wait(Duration.from_ms(shortest + rng.below(longest + 1 - shortest)))
  }

  pressed
}

test "however the two keys overlap, each press is written once" {
  set_time_limit(3m)
  tab = open_page()
  pressed = overlap_keys(tab, seed: each(0..4), times: 40, shortest: 0, longest: 249)
  shown = tab.texts(css(".note:not(.bounce) .letter"))
  expect shown.map(text => text.first_bytes(1).upper_ascii()) == pressed
}

test "the letters run left to right under their notes, and a box covers just its rudiment" {
  tab = open_page()
  play(tab, "LLLRLLL")
  (heads, shown) = (tab.bounding_boxes(css(".head")), tab.bounding_boxes(css(".letter")))
  for i, letter in shown {
    expect letter.y > heads[i].y and letter.x.is_near(heads[i].x, 6.0)
    expect i == 0 or letter.x > shown[i - 1].x + shown[i - 1].width
  }

  box = tab.bounding_box(css(".box"))
  expect shown.map(letter => letter.overlaps(box)) == [false, false, true, true, true, true, false]
}

test "a gap is a rest once it's over 1.5 seconds" {
  tab = open_page()
  play(tab, "RLR", gaps: [1500, 1501])
  expect barred_letters(tab) == "RL|R"
}

test "a rest has its barline, even where the line breaks" {
  set_time_limit(3m)
  tab = open_page()
  tab.resize(each(1366, 390), 800)
  play(tab, "RLRRLRLL".repeat(4), gaps: [200])
  wait(2s)
  play(tab, "RRRLLL", gaps: [200])
  expect barred_letters(tab) == "RLRRLRLL".repeat(4) + "|RRRLLL"
}

test "at any width, there's one barline at each rest and none elsewhere" {
  set_time_limit(3m)
  var rng = random.new(each(0..2))
  phrases = List.filled_by(8, _ => ["R", "L", "RL", "LLR", "RLRR"][rng.below(5)])
  tab = open_page()
  for phrase in phrases {
    wait(2s)
    play(tab, phrase)
  }

  for width in 320..1400 by 45 {
    tab.resize(width, 800)
    expect barred_letters(tab) == phrases.join("|")
  }
}

test "the longest rudiment fits on the narrowest paper" {
  set_time_limit(3m)
  tab = open_page()
  tab.resize(320, 800)
  play(tab, "RLRLRLRR")
  (paper, box) = (tab.bounding_box(css(".staff")), tab.bounding_box(css(".box")))
  expect paper.x < box.x and box.x + box.width < paper.x + paper.width
}

test "a double has a slur, a buzz has a z, and a grace note has a flag" {
  tab = open_page()
  hold(tab, "j", 200ms)
  hold(tab, "f", 400ms)
  hold(tab, "j", 30ms)
  hold(tab, "f", 80ms)
  expect letters(tab) == "R R Lz r L"
  expect tab.texts(css(".note.hand-left .letter")) == ["Lz", "L"]
  for symbol in ["bounce", "buzz", "grace"] {
    expect tab.count(css(".note.{symbol} .head + path")) == 1
  }

  expect tab.count(css(".note.tap .head + path")) == 0 and tab.count(css(".buzz .press")) == 1
}

test "a buzz roll is named when it comes straight after quicker strokes" {
  tab = open_page()
  play(tab, "RRLLRRLL", gaps: [160])
  for key in ["j", "f", "j", "f"] { hold(tab, key, 450ms) }
  expect barred_letters(tab) == "RRLLRRLLRzLzRzLz"
  expect names(tab) == ["Double stroke roll", "Buzz roll"]
}

test "a double's slur joins its own two notes, though the other hand lands between them" {
  tab = open_page()
  tab.key_down("j")
  wait(100ms)
  hold(tab, "f", 80ms)
  tab.key_up("j")
  expect letters(tab) == "R L R"
  (heads, slur) = (tab.bounding_boxes(css(".head")), tab.bounding_box(css(".bounce .head + path")))
  expect slur.x.is_near(heads[0].x + heads[0].width / 2.0, 4.0)
}

fn middle(box: BoundingBox) -> F64 { box.x + box.width / 2.0 }

test "however the keys overlap and the lines break, each slur runs back to its double's first note" {
  set_time_limit(3m)
  tab = open_page()
  _ = overlap_keys(tab, seed: each(0..3), times: 30, shortest: 20, longest: 179)
  wait(2s)
  hands = tab.texts(css(".staff .letter")).map(text => text.first_bytes(1).upper_ascii())
  for width in 440..1000 by 70 {
    tab.resize(width, 800)
    heads = tab.bounding_boxes(css(".head"))
    slurs = tab.bounding_boxes(css(".bounce .head + path"))
    for i, bounce in tab.bounding_boxes(css(".bounce .head")) {
      second = heads.find(bounce) else panic("a bounce is a note")
      first = hands[..second].find_last_where(it => it == hands[second]) else panic("no first note")
      on_line = heads.filter(head => head.y.is_near(bounce.y, 20.0))
      expect (slurs[i].x + slurs[i].width).is_near(middle(bounce), 7.0)
      if on_line.has(heads[first]) {
        expect slurs[i].x.is_near(middle(heads[first]), 4.0)
      } else {
        expect slurs[i].x < on_line[0].x
      }
    }
  }
}

test "a grace note that's held until it bounces is written as it was heard, and names no flam" {
  tab = open_page()
  perform(tab, [Press { hand: :left, at: 0, held: 220 }, right(25)], 0, 300)
  tab.click("Copy")
  expect tab.copied() == "L R L" and card_counts(tab, "Flam") == ["Right lead × 0", "Left lead × 0"]
}

test "slowing down suddenly gets a barline, which Copy gives as a new line" {
  set_time_limit(3m)
  tab = open_page()
  play(tab, "RL".repeat(4), gaps: [200])
  play(tab, "RLRRLRLL", gaps: [750])
  tab.click("Copy")
  expect tab.copied() == "[Single stroke roll: R L R L R L R L] R\nL R R [Paradiddle: L R L L]"
}
