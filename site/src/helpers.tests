import test_tabs { BrowserTab, css, in_row, open_blank_tab, wait }
import ./bounce { Rebound }
import ./drill { Drill, line, steps_per_click }
import ./lesson { Cue }
import ./notes { Note }
import ./rudiments { read_sticking }
import ./session { Session }
import ./stroke { Hand }

// A tap's key is down for this many milliseconds.
const tap_time = 70

// Strokes are timed by their events, so a test that doesn't watch the sticks needs few frames.
pub fn open_page(size: (Int, Int)? = none, has_touch: Bool = false) -> BrowserTab {
  tab = open_blank_tab()
  if has_touch { tab.add_touch_screen() }
  if size is some((width, height)) { tab.resize(width, height) }
  tab.visit("/")
  tab.set_frame_rate(2)
  tab
}

pub fn hold(tab: BrowserTab, key: Str, time: Duration) {
  tab.key_down(key)
  wait(time)
  tab.key_up(key)
}

// Taps the keys for a sticking such as "RLRR". The gaps are in milliseconds from one press to the
// next, and are used in turn.
pub fn play(tab: BrowserTab, sticking: Str, gaps: [Int] = [250]) {
  for i, letter in sticking.bytes {
    hold(tab, if letter == 'L' { "f" } else { "j" }, Duration.from_ms(tap_time))
    wait(Duration.from_ms(gaps[i % gaps.size] - tap_time))
  }
}

pub fn letters(tab: BrowserTab) -> Text { tab.texts(css(".staff .letter")).join(" ") }

// The letters that are drawn, with a "|" for each barline.
pub fn barred_letters(tab: BrowserTab) -> Text {
  marks = tab.texts(css(".staff :is(.letter, .barline)"))
  marks.map(text => if text.is_empty() { "|" } else { text }).join("")
}

pub fn names(tab: BrowserTab) -> List<Text> { tab.texts(css(".staff .name")) }

// What a rudiment's card counts for each lead, as in "Right lead × 2".
pub fn card_counts(tab: BrowserTab, title: Str) -> List<Text> {
  tab.texts(in_row(title, css(".tally")))
}

// One press of a key, timed in milliseconds from the click after a drill's count-in.
pub data Press { hand: Hand, at: Int, held: Int = tap_time }

pub fn left(at: Int) -> Press { Press { hand: :left, at } }

pub fn right(at: Int) -> Press { Press { hand: :right, at } }

pub const paradiddle_at_120 = Drill { rudiment: :paradiddle, lead: :right, tempo: 120 }

// The presses that play a drill's line, each on the millisecond that's nearest to its step.
pub fn exactly(drill: Drill) -> List<Press> {
  steps_a_minute = drill.tempo * steps_per_click(drill.rudiment)
  var presses = List<Press>()
  for i, step in line(drill.rudiment) {
    note = step else continue
    (hand, at) = (note.hand_for(drill.lead), (60_000 * i + steps_a_minute / 2) / steps_a_minute)
    if note.sound == :flam { presses.push(Press { hand: hand.other(), at: at - 25 }) }
    presses.push(Press { hand, at, held: if note.sound == :buzz { 340 } else { tap_time } })
  }

  presses
}

// The paradiddle at 120 with one mistake of each kind but early, and a note that's nearly early.
pub fn with_mistakes() -> List<Press> {
  var presses = exactly(paradiddle_at_120)
  presses[2].hand = :left
  presses[8].at += 51
  presses[9].at -= 50
  _ = presses.remove(5)
  presses + [right(2975), left(4100)]
}

// Starts a drill from its card, and returns how long it is until the click after the count-in.
pub fn begin(tab: BrowserTab, drill: Drill) -> Int {
  tab.type("Tempo", "{drill.tempo}")
  tab.click("Drill {drill.lead.name} lead: {drill.rudiment.title}")
  500 + 240_000.ceil_div(drill.tempo)
}

// Plays the presses and waits, from one time in a drill until another.
pub fn perform(tab: BrowserTab, presses: [Press], from: Int, until: Int, keys: Str = "fj") {
  var now = from
  for cue in cues_for(presses) {
    wait(Duration.from_ms(cue.at - now))
    now = cue.at
    key = if cue.hand == :left { keys[..1] } else { keys[1..] }
    if cue.is_press { tab.key_down(key) } else { tab.key_up(key) }
  }

  wait(Duration.from_ms(until - now))
}

// Plays the presses through a whole drill, and waits until its result is due.
pub fn play_drill(tab: BrowserTab, drill: Drill, presses: [Press], keys: Str = "fj") {
  perform(tab, presses, -begin(tab, drill), 960_000.ceil_div(drill.tempo) + 1000, keys: keys)
}

// Every best tempo on the cards, as in "Flam, left: Best 80 bpm".
pub fn best_tempos(tab: BrowserTab) -> List<Text> {
  (titles, offers) = (tab.texts(css(".book h3")), tab.texts(css(".offer > span")))
  all = List.filled_by(2 * titles.size, i => {
    "{titles[i / 2]}, {if i % 2 == 0 { "right" } else { "left" }}: {offers[i]}"
  })

  all.filter(it => not it.ends_with("No best yet"))
}

pub fn cues_for(presses: [Press]) -> List<Cue> {
  downs = presses.map(it => Cue { at: it.at, hand: it.hand, is_press: true })
  ups = presses.map(it => Cue { at: it.at + it.held, hand: it.hand, is_press: false })
  (ups + downs).sorted_by(cue => cue.at)
}

// What a session writes when it's given these cues, with no page.
pub fn notes_from(cues: [Cue], rebound: Rebound) -> List<Note> {
  var session = Session()
  for cue in cues {
    if cue.is_press {
      session.press(cue.hand, cue.at, rebound: rebound)
    } else {
      session.release(cue.hand, cue.at)
    }
  }

  notes.write(session.strokes)
}

// The notes of a sticking such as "l R Lz", 200 ms apart. Its hands are swapped if the left leads.
pub fn spell(sticking: Str, lead: Hand = :right, from: Int = 0) -> List<Note> {
  spelled = read_sticking(sticking)
  List.filled_by(spelled.size, i => Note {
    hand: spelled[i].hand_for(lead),
    symbol: spelled[i].symbol,
    at: from + 200 * i,
  })
}
