import test_tabs { BrowserTab, css, open_tab, wait }

// Strokes are timed by their events, so a test that doesn't watch the sticks needs few frames.
pub fn open_page() -> BrowserTab {
  tab = open_tab("/")
  tab.set_frame_rate(2)
  tab
}

pub fn hold(tab: BrowserTab, key: Str, time: Duration) {
  tab.key_down(key)
  wait(time)
  tab.key_up(key)
}

// Taps the keys for a sticking such as "RLRR", at a stroke every 250 ms.
pub fn play(tab: BrowserTab, sticking: Str) {
  for letter in sticking.chars {
    hold(tab, if letter == 'L' { "f" } else { "j" }, 80ms)
    wait(170ms)
  }
}

// The gaps run from one press to the next, and are used in turn.
pub fn tap_rhythm(tab: BrowserTab, sticking: Str, gaps: [Int], held: Duration = 50ms) {
  for i, letter in sticking.bytes {
    hold(tab, if letter == 'L' { "f" } else { "j" }, held)
    wait(Duration.from_ms(gaps[i % gaps.size]) - held)
  }
}

pub fn letters(tab: BrowserTab) -> Text { tab.texts(css(".staff .letter")).join(" ") }

// The letters that are drawn, with a "|" for each barline.
pub fn barred_letters(tab: BrowserTab) -> Text {
  marks = tab.texts(css(".staff :is(.letter, .barline)"))
  marks.map(text => if text.is_empty() { "|" } else { text }).join("")
}

pub fn names(tab: BrowserTab) -> List<Text> { tab.texts(css(".staff .name")) }
