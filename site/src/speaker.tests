import test_tabs { css, wait }
import ./helpers { hold, letters, open_page }

pub data Silent {}

pub Silent is Speaker {
  fn strike(self, _hand: Hand, _spot: Spot, _path: List<Bounce>) {}
  fn catch_stick(self, _hand: Hand, _landed: Size) {}
  fn start_clicks(self, _clicks_in_bar: Int, _tempo: Int) {}
  fn stop_clicks(self) {}
  fn start_drill_clicks(self, _bars: Int, _clicks_in_bar: Int, _tempo: Int, _delay: Duration) {}
  fn stop_drill_clicks(self) {}
}

test "the landings that are heard are the ones that are written"
    with test_tabs, Speaker = Silent {} {
  tab = open_page()
  hold(tab, "j", 100ms)
  tab.type("From center to rim", "70")
  hold(tab, "f", 200ms)
  hold(tab, "j", 360ms)
  expect letters(tab) == "R L L Rz"
  expect Speaker.strike.calls.map(call => "{call.args.hand.letter} {call.args.spot}")
    == ["R 0", "L 70", "R 70"]
  expect Speaker.catch_stick.calls.map(call => "{call.args.hand.letter} {call.args.landed}")
    == ["R 1", "L 2", "R 4"]
}

test "Clear calls off the bounces of a held stick" with test_tabs, Speaker = Silent {} {
  tab = open_page()
  tab.key_down("j")
  wait(100ms)
  tab.click("Clear")
  expect Speaker.catch_stick.calls.map(call => call.args.landed) == [1]
}

test "the metronome follows its tempo, and never clicks twice over"
    with test_tabs, Speaker = Silent {} {
  tab = open_page()
  tab.click("Metronome")
  wait(1s)
  tab.type("Tempo", "100")
  tab.type("Tempo", "120")
  wait(1300ms)
  expect tab.count(css(".beats .lit:nth-child(3)")) == 1
  tab.click("Metronome")
  expect tab.count(css(".beats .lit")) == 0
  expect Speaker.start_clicks.calls.map(call => call.args.tempo) == [80, 120]
  expect Speaker.stop_clicks.calls.size == 2
}

test "at its slowest the metronome clicks every 1200 ms, even if a slower tempo was saved"
    with test_tabs, Speaker = Silent {} {
  tab = open_page()
  tab.store(:local, "preferences", each(`{"tempo":40}`, `{"tempo":50}`))
  tab.reload()
  tab.click("Metronome")
  wait(200ms)
  for lit in 1..=4 {
    wait(10ms)
    expect tab.count(css(".beats .lit:nth-child({lit})")) == 1
    wait(1180ms)
    expect tab.count(css(".beats .lit:nth-child({lit})")) == 1
    wait(10ms)
  }

  expect Speaker.start_clicks.calls.map(call => call.args.tempo) == [50]
}
