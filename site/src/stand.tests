import test_tabs { BrowserTab, css, wait }
import ./helpers {
  Press, begin, best_tempos, card_counts, exactly, left, names, open_page, paradiddle_at_120,
  perform, play_drill, right, with_mistakes,
}

with test_tabs

// What a screen reader finds on the first few steps of the line.
fn signs(tab: BrowserTab, steps: Int) -> List<Text> {
  List.filled_by(steps, i => {
    here = ".bar:first-child .step:nth-child({i + 1})"
    shown = [css("{here} .sign"), css("{here} .extra")].filter(it => tab.count(it) > 0)
    shown.map(it => tab.name_of(it)).join(", ")
  })
}

test "marks and extras appear as the line is played, each with a sign of its own" {
  set_time_limit(3m)
  tab = open_page()
  now = -begin(tab, paradiddle_at_120)
  perform(tab, [left(-500), right(0), left(199)], now, 300)
  expect signs(tab, 3) == ["good", "early", ""]
  later = [left(500), right(801), right(975), left(1000), left(1100)]
  perform(tab, later, 300, 1375)
  expect signs(tab, 6) == ["good", "early", "wrong hand", "late", "wrong stroke, 1 extra", ""]
  wait(1ms)
  expect signs(tab, 7)[5..] == ["missed", ""]
  expect tab.texts(css(".step .extra")) == ["+1"]
  expect every mark in Mark.all { Mark.all.count(it => icon_for(it) == icon_for(mark)) == 1 }
}

test "in the buzz roll, a press isn't marked until it has become a buzz or been let go" {
  tab = open_page()
  perform(tab, [], -begin(tab, Drill { rudiment: :buzz_roll, lead: :right, tempo: 200 }), 0)
  tab.set_frame_rate(60)
  tab.key_down("j")
  wait(290ms)
  expect signs(tab, 2) == ["", ""]
  wait(10ms)
  tab.key_down("f")
  wait(40ms)
  expect signs(tab, 2) == ["good", ""]
  tab.key_up("f")
  expect signs(tab, 2) == ["good", "wrong stroke"]
}

fn totals(tab: BrowserTab) -> Text { tab.texts(css(".totals li")).join(", ") }

fn averages(tab: BrowserTab) -> Text { tab.texts(css(".averages li")).join(", ") }

fn heading(tab: BrowserTab) -> Text { tab.texts(css(".stand hgroup > *")).join(": ") }

test "an exact drill is clean, a second after its last bar, and Faster adds 4 to its tempo" {
  set_time_limit(3m)
  tab = open_page()
  perform(tab, exactly(paradiddle_at_120), -begin(tab, paradiddle_at_120), 8999)
  expect not tab.is_visible(css(".result"))
  wait(1ms)
  expect totals(tab) == "32 good, 0 early, 0 late, 0 missed, 0 wrong hand, 0 wrong stroke, 0 extra"
  expect averages(tab) == "Left hand: on the click, Right hand: on the click"
  expect tab.texts(css(".outcome")) == ["Clean"] and names(tab) == List.filled(8, "Paradiddle")
  tab.type("Tempo", "80")
  tab.click("Faster")
  expect heading(tab) == "Paradiddle: Right lead, 124 bpm" and tab.value("Tempo") == "124"
  expect tab.count(css(".sign")) == 0
}

test "mistakes are counted and stay on their notes, and Again takes the slider's tempo" {
  set_time_limit(3m)
  tab = open_page()
  play_drill(tab, paradiddle_at_120, with_mistakes())
  expect totals(tab) == "28 good, 0 early, 1 late, 1 missed, 1 wrong hand, 1 wrong stroke, 1 extra"
  expect averages(tab) == "Left hand: on the click, Right hand: on the click"
  expect tab.texts(css(".outcome")) == ["Not clean yet"] and not tab.is_visible("Faster")
  expect best_tempos(tab).is_empty()
  for (bar, step, sign) in [
    (1, 3, "mark-wrong_hand"),
    (1, 6, "mark-missed"),
    (2, 1, "mark-late"),
    (2, 5, "mark-wrong_stroke"),
    (3, 1, "extra"),
  ] {
    expect tab.is_visible(css(".bar:nth-child({bar}) .step:nth-child({step}) .{sign}"))
  }

  tab.type("Tempo", "90")
  tab.click("Again")
  expect heading(tab) == "Paradiddle: Right lead, 90 bpm"
}

test "a drill in which nothing is played is all missed, and has no averages" {
  tab = open_page()
  play_drill(tab, paradiddle_at_120, [])
  expect totals(tab) == "0 good, 0 early, 0 late, 32 missed, 0 wrong hand, 0 wrong stroke, 0 extra"
  expect averages(tab) == "Left hand: no average, Right hand: no average"
}

test "hands that are both early are told so, though the coach finds them evenly spaced" {
  set_time_limit(3m)
  tab = open_page()
  play_drill(tab, paradiddle_at_120, exactly(paradiddle_at_120)
    .map(it => Press { ..it, at: it.at - 30 }))
  expect averages(tab) == "Left hand: 30 ms early, Right hand: 30 ms early"
  expect tab.is_visible("Clean") and tab.is_visible("Your hands are evenly spaced.")
}

test "a hand that's on the click may rush, and Timing then says what it's compared with" {
  set_time_limit(3m)
  tab = open_page()
  presses = exactly(paradiddle_at_120)
  late_left = presses.map(it => if it.hand == :left { left(it.at + 60) } else { it })
  play_drill(tab, paradiddle_at_120, late_left)
  expect averages(tab) == "Left hand: 60 ms late, Right hand: on the click"
  expect tab.texts(css(".timing p"))
    == ["Your right hand rushes by 60 ms.", "Compares hands with each other, not with the click."]
}

test "each hand has its own average, which is on the click if it's under 8" {
  tab = open_page()
  play_drill(tab, paradiddle_at_120, [right(7), left(310)])
  expect averages(tab) == "Left hand: 60 ms late, Right hand: on the click"
  expect [-8, -7, 8].map(it => describe(it)) == ["8 ms early", "on the click", "8 ms late"]
}

test "notes that are just outside the four bars are written but not judged" {
  set_time_limit(3m)
  tab = open_page()
  outside = [left(-125), right(7876)]
  play_drill(tab, paradiddle_at_120, exactly(paradiddle_at_120) + outside)
  expect tab.is_visible("Clean") and tab.is_visible("34 notes")
}

test "Faster stops at 200, where a buzz roll's last press still has time to become a buzz" {
  set_time_limit(3m)
  tab = open_page()
  roll = Drill { rudiment: :buzz_roll, lead: :left, tempo: 198 }
  play_drill(tab, roll, exactly(roll))
  tab.click("Faster")
  expect heading(tab) == "Buzz roll: Left lead, 200 bpm" and tab.value("Tempo") == "200"
  perform(tab, exactly(Drill { ..roll, tempo: 200 }), -1700, 5800)
  expect tab.is_visible("Clean") and not tab.is_visible("Faster")
}

test "Faster still speeds up if the browser can't save anything" {
  set_time_limit(3m)
  tab = open_page()
  roll = Drill { rudiment: :buzz_roll, lead: :right, tempo: 120 }
  now = -begin(tab, roll)
  tab.set_storage_full(true)
  perform(tab, exactly(roll), now, 9000)
  tab.click("Faster")
  expect heading(tab) == "Buzz roll: Right lead, 124 bpm" and tab.value("Tempo") == "124"
}

test "an exact Swiss army triplet is clean, and yet its leading hand lands weakly" {
  set_time_limit(3m)
  tab = open_page()
  triplets = Drill { rudiment: :swiss_triplet, lead: :right, tempo: 80 }
  play_drill(tab, triplets, exactly(triplets))
  expect tab.is_visible("Clean") and tab.is_visible("Your right hand lands weakly.")
  expect tab.texts(css(".percent")) == ["100%", "91%"]
}

test "above 150 bpm, a clean drill of single stroke fours is written as rolls" {
  set_time_limit(3m)
  (tempo, fours, rolls) = each((150, 8, 0), (152, 0, 4))
  tab = open_page()
  drill = Drill { rudiment: :single_four, lead: :right, tempo }
  play_drill(tab, drill, exactly(drill))
  expect tab.is_visible("Clean")
  expect card_counts(tab, "Single stroke four") == ["Right lead × {fours}", "Left lead × 0"]
  expect card_counts(tab, "Single stroke roll") == ["Right lead × {rolls}", "Left lead × 0"]
}
