import test_tabs { BrowserTab, css, wait }
import ./helpers { Press, begin, open_page, paradiddle_at_120, perform }

with test_tabs

// What a screen reader finds on the first few steps of the line.
fn signs(tab: BrowserTab, steps: Int) -> List<Text> {
  List.filled_by(steps, i => {
    here = ".bar:first-child .step:nth-child({i + 1})"
    shown = [css("{here} .sign"), css("{here} .extra")].filter(it => tab.count(it) > 0)
    shown.map(it => tab.name_of(it)).join(", ")
  })
}

fn tap(hand: Hand, at: Int) -> Press { Press { hand, at } }

test "marks and extras appear as the line is played, each with a sign of its own" {
  set_time_limit(3m)
  tab = open_page()
  now = -begin(tab, paradiddle_at_120)
  perform(tab, [tap(:left, -500), tap(:right, 0), tap(:left, 199)], now, 300)
  expect signs(tab, 3) == ["good", "early", ""]
  later = [tap(:left, 500), tap(:right, 801), tap(:right, 975), tap(:left, 1000), tap(:left, 1100)]
  perform(tab, later, 300, 1375)
  expect signs(tab, 6) == ["good", "early", "wrong hand", "late", "wrong stroke, 1 extra", ""]
  wait(1ms)
  expect signs(tab, 7)[5..] == ["missed", ""]
  expect tab.texts(css(".step .extra")) == ["+1"]
  expect every mark in Mark.all { Mark.all.count(it => icon_for(it) == icon_for(mark)) == 1 }
}

test "in the buzz roll, a press isn't marked until it has become a buzz or been let go" {
  tab = open_page()
  perform(tab, [], -begin(tab, Drill { rudiment: :buzz_roll, lead: :right, tempo: 200 }), 0)
  tab.set_frame_rate(60)
  tab.key_down("j")
  wait(290ms)
  expect signs(tab, 2) == ["", ""]
  wait(10ms)
  tab.key_down("f")
  wait(40ms)
  expect signs(tab, 2) == ["good", ""]
  tab.key_up("f")
  expect signs(tab, 2) == ["good", "wrong stroke"]
}
