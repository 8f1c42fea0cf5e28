import test_tabs { BrowserTab, css, wait }
import ./helpers {
  begin, best_tempos, exactly, letters, open_page, paradiddle_at_120, perform, play, play_drill,
}
import ./speaker { Silent }

with test_tabs, Speaker = Silent {}

test "a card's drill shows its line, for that lead and at the slider's tempo" {
  tab = open_page()
  _ = begin(tab, Drill { rudiment: :five_stroke_roll, lead: :left, tempo: 96 })
  expect tab.texts(css(".stand hgroup > *")) == ["Five stroke roll", "Left lead, 96 bpm"]
  expect tab.texts(css(".asked")).join(" ") == "L L R R L - - - R R L L R - - - ".repeat(2).trim()
  expect tab.texts(css(".asked.hand-left")) == List.filled(10, "L")
}

test "four clicks count the student in, and then the place moves a step at a time" {
  tab = open_page()
  _ = begin(tab, paradiddle_at_120)
  wait(499ms)
  expect tab.texts(css(".counter")) == ["Ready"]
  wait(1ms)
  for beat in 1..=4 {
    expect tab.texts(css(".counter")) == ["Count-in {beat}"]
    expect tab.count(css(".step[aria-current]")) == 0
    wait(500ms)
  }

  for step in 0..32 {
    for time in [249ms, 1ms] {
      expect tab.texts(css(".counter")) == ["Bar {step / 8 + 1} {step / 2 % 4 + 1}"]
      here = ".bar:nth-child({step / 8 + 1}) .step:nth-child({step % 8 + 1})"
      expect tab.attribute(css(here), "aria-current") == "step"
      wait(time)
    }
  }

  expect tab.texts(css(".counter")) == ["Done"] and tab.count(css(".step[aria-current]")) == 0
}

test "a drill ends a demonstration and the metronome, and has twenty clicks of its own" {
  tab = open_page()
  play(tab, "L")
  tab.type("Tempo", "120")
  tab.click("Metronome")
  tab.click("Hear the Paradiddle")
  wait(1s)
  tab.click("Drill right lead: Paradiddle")
  strikes = Speaker.strike.calls.size
  expect letters(tab) == "L" and tab.attribute("Metronome", "aria-pressed") == "false"
  wait(11_500ms)
  expect Speaker.strike.calls.size == strikes
  expect Speaker.start_clicks.calls.size == 1 and Speaker.stop_clicks.calls.size == 1
  [asked] = Speaker.start_drill_clicks.calls.map(call => call.args) else panic("it starts once")
  expect (asked.bars, asked.clicks_in_bar, asked.tempo, asked.delay) == (5, 4, 120, 500ms)
  expect Speaker.stop_drill_clicks.calls.is_empty()
  expect tab.is_visible("32 missed") and tab.is_visible("0 extra")
}

type WayToStop = stop | clear | keys | metronome | tempo | bounce | demonstration | leaving

fn interrupt(tab: BrowserTab, way: WayToStop) {
  match way {
    :stop => tab.click("Stop")
    :clear => tab.click("Clear")
    :keys => {
      tab.click("Keys")
      tab.click("Cancel")
    }
    :metronome => tab.click("Metronome")
    :tempo => tab.type("Tempo", "122")
    :bounce => tab.type("Bounce", "180")
    :demonstration => tab.click("Hear the Flam")
    :leaving => {
      tab.hide()
      tab.show()
    }
  }
}

// It's the keys that make a drill slow to test, so this plays just two. The next test plays them
// all.
test "however a drill is stopped, it falls silent and has no result, but leaves its notes on the sheet" {
  set_time_limit(3m)
  way = each(WayToStop.all)
  tab = open_page()
  flams = Drill { rudiment: :flam, lead: :right, tempo: 200 }

  // The last bar ends at 4800, and the result is due a second later.
  perform(tab, exactly(flams)[..2], -begin(tab, flams), 5300)
  expect tab.is_visible(css(".stand"))
  interrupt(tab, way)
  expect not tab.is_visible(css(".stand")) and Speaker.stop_drill_clicks.calls.size == 1
  wait(10s)
  expect not tab.is_visible(css(".stand")) and best_tempos(tab).is_empty()
  expect tab.is_visible(if way == :clear { "0 notes" } else { "2 notes" })
}

test "a clean drill that's stopped just before its result sets no best" {
  set_time_limit(3m)
  tab = open_page()
  perform(tab, exactly(paradiddle_at_120), -begin(tab, paradiddle_at_120), 8500)
  expect tab.count(css(".step .mark-good")) == 32
  tab.click("Stop")
  wait(10s)
  expect not tab.is_visible(css(".stand")) and best_tempos(tab).is_empty()
  expect tab.is_visible("32 notes")
}

test "a drill that's started during another takes its place, and only it has a result" {
  set_time_limit(3m)
  tab = open_page()
  perform(tab, exactly(paradiddle_at_120), -begin(tab, paradiddle_at_120), 8500)
  tab.click("Drill left lead: Flam")
  expect Speaker.stop_drill_clicks.calls.size == 1
  wait(11_499ms)
  expect not tab.is_visible(css(".result"))
  wait(1ms)
  expect tab.is_visible(css(".result")) and tab.is_visible("16 missed")
  expect best_tempos(tab).is_empty()
}

test "a result stays until it's closed, or a drill or a demonstration starts" {
  set_time_limit(3m)
  tab = open_page()
  play_drill(tab, paradiddle_at_120, exactly(paradiddle_at_120)[..2])
  shown = tab.texts(css(".stand"))
  play(tab, "RL")
  for way in [WayToStop.clear, :keys, :metronome, :tempo, :bounce, :leaving] {
    interrupt(tab, way)
    expect tab.texts(css(".stand")) == shown and tab.count(css(".step .mark-good")) == 2
  }

  tab.click(each("Close", "Again", "Hear the Flam", "Drill left lead: Flam"))
  expect not tab.is_visible(css(".result"))
}
