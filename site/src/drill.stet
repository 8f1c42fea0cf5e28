// What a drill asks for, and when. Times are in milliseconds from the click after the count-in.
import json { Json }
import ./rudiments { Rudiment }
import ./stroke { Hand }
import ./tempo { Tempo, clicks_in_bar }

pub const bars = 4

pub data Drill { rudiment: Rudiment, lead: Hand, tempo: Tempo }
pub Drill is Json

// No line asks for a grace note before a buzz, but a student can play one.
pub type Sound = tap | flam | buzz | buzzed_flam

// One note of a line. It doesn't say which hand leads, so the same line serves for both.
pub data LineNote { is_by_lead: Bool, sound: Sound }

// The note as a drummer would type it, such as "R", "lR" or "Rz".
pub fn LineNote.sticking(self, lead: Hand) -> Text {
  hand = @hand_for(lead)
  grace = if @sound is :flam | :buzzed_flam { hand.other().letter.lower_ascii() } else { "" }
  "{grace}{hand.letter}{if @sound is :buzz | :buzzed_flam { "z" } else { "" }}"
}

pub fn LineNote.hand_for(self, lead: Hand) -> Hand {
  if @is_by_lead { lead } else { lead.other() }
}

pub type StepsPerClick = Int where 1 <= it <= 3

pub table steps_per_click(rudiment: Rudiment) -> StepsPerClick {
  :flam or :buzz_roll => 1
  :single_four or :double_paradiddle or :paradiddle_diddle => 3
  :triple_roll or :flam_accent or :swiss_triplet => 3
  else                => 2
}

// These fill the single stroke four out to two clicks, and the two rolls to four.
table silent_steps(rudiment: Rudiment) -> Size {
  :single_four       => 2
  :five_stroke_roll  => 3
  :seven_stroke_roll => 1
  else               => 0
}

// The rudiment's notes, with each grace note folded into its flam.
fn once_through(rudiment: Rudiment) -> List<LineNote> {
  var found = List<LineNote>(), follows_grace = false
  for note in rudiment.pattern().notes {
    if note.symbol != :grace {
      sound: Sound = if note.symbol == :buzz { :buzz } else if follows_grace { :flam } else { :tap }
      found.push(LineNote { is_by_lead: note.hand == :right, sound })
    }

    follows_grace = note.symbol == :grace
  }

  found
}

// What each step of the four bars asks for, which is none if it's silent.
pub fn line(rudiment: Rudiment) -> List<LineNote?> {
  notes = once_through(rudiment)
  period = notes.size + silent_steps(rudiment)

  // A repeat is led by the hand that didn't play the note before.
  changes_lead = notes[notes.size - 1].is_by_lead
  List.filled_by(bars * clicks_in_bar * steps_per_click(rudiment), step => {
    note = try notes.get(step % period)
    is_swapped = changes_lead and step / period % 2 == 1
    LineNote { ..note, is_by_lead: note.is_by_lead != is_swapped }
  })
}

// A step seldom falls on a whole millisecond, so distances from one are measured in ticks. Those
// are exact at any tempo, and a millisecond has one for each step in a minute.
pub const ticks_in_step = 60_000

pub data Pace { tempo: Tempo, steps_per_click: StepsPerClick }

pub fn Drill.pace(self) -> Pace {
  Pace { tempo: @tempo, steps_per_click: steps_per_click(@rudiment) }
}

pub fn Pace.ticks_in_ms(self) -> Int { @tempo * @steps_per_click }

// How many ticks a time is after a step, which is negative if it's early.
pub fn Pace.offset(self, at: Int, step: Int) -> Int { at * @ticks_in_ms() - step * ticks_in_step }

// The claims use these, which have README.md's numbers and share nothing with the code.
pub spec fn Pace.distance(self, at: Int, step: Int) -> Int {
  at * @tempo * @steps_per_click - 60_000 * step
}

pub spec fn Pace.belongs_to(self, at: Int, step: Int) -> Bool {
  @distance(at, step).abs() < @distance(at, step - 1).abs()
    and @distance(at, step).abs() <= @distance(at, step + 1).abs()
}

// The earlier step wins a tie. The answer may be outside the four bars.
pub fn Pace.nearest_step(self, at: Int) -> Int {
  claim every step: Int { (step == result) == @belongs_to(at, step) }

  (@offset(at, 0) - ticks_in_step / 2).ceil_div(ticks_in_step)
}

// How long so many clicks take, rounded up to a millisecond.
pub fn Pace.time_for(self, clicks: Int) -> Int { (60_000 * clicks).ceil_div(@tempo) }

// The latest step whose time has come, which is negative in the count-in.
pub fn Pace.step_reached(self, at: Int) -> Int { @offset(at, 0).floor_div(ticks_in_step) }

// The next time after `at` that the latest step or the nearest one is different.
pub fn Pace.next_change(self, at: Int) -> Int {
  next_step = (@step_reached(at) + 1) * ticks_in_step
  past_halfway = @nearest_step(at) * ticks_in_step + ticks_in_step / 2 + 1
  min(next_step, past_halfway).ceil_div(@ticks_in_ms())
}

// A tenth of a beat, in ticks.
pub fn Pace.leeway(self) -> Int { ticks_in_step * @steps_per_click / 10 }
