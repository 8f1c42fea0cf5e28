import test_tabs { wait }
import ./helpers { hold, letters, open_page }

data Silent {}

Silent is Speaker {
  fn strike(self, _hand: Hand, _spot: Spot, _path: List<Bounce>) {}
  fn catch_stick(self, _hand: Hand, _landed: Size) {}
}

test "the landings that are heard are the ones that are written"
    with test_tabs, Speaker = Silent {} {
  tab = open_page()
  hold(tab, "j", 100ms)
  tab.type("From center to rim", "70")
  hold(tab, "f", 200ms)
  hold(tab, "j", 360ms)
  expect letters(tab) == "R L L Rz"
  expect Speaker.strike.calls.map(call => "{call.args.hand.letter} {call.args.spot}")
    == ["R 0", "L 70", "R 70"]
  expect Speaker.catch_stick.calls.map(call => "{call.args.hand.letter} {call.args.landed}")
    == ["R 1", "L 2", "R 4"]
}

test "Clear calls off the bounces of a held stick" with test_tabs, Speaker = Silent {} {
  tab = open_page()
  tab.key_down("j")
  wait(100ms)
  tab.click("Clear")
  expect Speaker.catch_stick.calls.map(call => call.args.landed) == [1]
}
