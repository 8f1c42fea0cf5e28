// Marks what was played against a drill's line.
import ./drill { Drill, LineNote, Pace, Sound, line }
import ./notes { Note }
import ./stroke { Hand }
import ./tempo { Tempo, fastest_tempo }

const speed_up = 4

pub table Mark | title: Str {
  good         | "good"
  early        | "early"
  late         | "late"
  missed       | "missed"
  wrong_hand   | "wrong hand"
  wrong_stroke | "wrong stroke"
}

// One of the student's notes, timed from the click after the count-in. A flam is just one.
pub data Hit { is_by_lead: Bool, sound: Sound, at: Int }

// Whether the sheet has a grace note here, and the other hand's main note just after it.
fn is_flam_at(notes: [Note], i: Int) -> Bool {
  0 <= i < notes.size - 1
    and notes[i].mark == :grace
    and notes[i + 1].mark != :grace
    and notes[i + 1].hand != notes[i].hand
}

table sound_of(has_grace: Bool, is_buzz: Bool) -> Sound {
  false | false => :tap
  true  | false => :flam
  false | true  => :buzz
  true  | true  => :buzzed_flam
}

fn hits_in(notes: [Note], lead: Hand, start: Int) -> List<Hit> {
  var hits = List<Hit>()
  for i, note in notes {
    if not is_flam_at(notes, i) {
      sound = sound_of(is_flam_at(notes, i - 1), note.mark == :buzz)
      hits.push(Hit { is_by_lead: note.hand == lead, sound, at: note.at - start })
    }
  }

  hits
}

// A silent step asks for nothing, keeps nothing and has no mark.
pub data MarkedStep { asked: LineNote?, kept: Hit?, extras: List<Hit>, mark: Mark? }

fn mark_for(asked: LineNote, kept: Hit?, step: Size, pace: Pace) -> Mark {
  hit = kept else return :missed
  if hit.is_by_lead != asked.is_by_lead { return :wrong_hand }
  if hit.sound != asked.sound { return :wrong_stroke }
  offset = pace.offset(hit.at, step)
  if offset < -pace.leeway() { :early } else if offset > pace.leeway() { :late } else { :good }
}

fn mark_step(asked: LineNote?, hits: [Hit], step: Size, pace: Pace) -> MarkedStep {
  var own = hits.filter(hit => pace.nearest_step(hit.at) == step)
  note = asked else return MarkedStep { asked, kept: none, extras: own, mark: none }
  own.sort_by(hit => (pace.offset(hit.at, step).abs(), hit.at))
  kept: Hit? = if own.is_empty() { none } else { own.remove(0) }
  MarkedStep { asked, kept, extras: own, mark: mark_for(note, kept, step, pace) }
}

fn mark_line(asked: [LineNote?], hits: [Hit], pace: Pace) -> List<MarkedStep> {
  // The sheet may be long, and nearly all of it is from before the drill.
  judged = hits.filter(hit => 0 <= pace.nearest_step(hit.at) < asked.size)
  List.filled_by(asked.size, step => mark_step(asked[step], judged, step, pace))
}

pub type Marked { pub readonly drill: Drill, pub readonly steps: List<MarkedStep> }

// The notes are the sheet's, and `start` is the time of the click after the count-in.
pub fn Marked.new(drill: Drill, notes: [Note], start: Int) -> Marked {
  hits = hits_in(notes, drill.lead, start)
  Marked { drill, steps: mark_line(line(drill.rudiment), hits, drill.pace()) }
}

pub fn Marked.count(self, mark: Mark) -> Int { @steps.count(step => step.mark == mark) }

pub fn Marked.extras(self) -> Int { @steps.sum(step => step.extras.size) }

pub fn Marked.is_clean(self) -> Bool {
  @steps.all(step => step.extras.is_empty() and (step.asked is none or step.mark == Mark.good))
}

// The tempo to try next, if this drill has earned a faster one.
pub fn Marked.faster_tempo(self) -> Tempo? {
  if not @is_clean() or @drill.tempo == fastest_tempo { return none }
  min(@drill.tempo + speed_up, fastest_tempo)
}

// How many milliseconds late a hand's good, early and late notes were on average, or early if it's
// negative. A half is rounded away from the click.
pub fn Marked.lateness(self, hand: Hand) -> Int? {
  pace = @drill.pace()
  var ticks = 0, timed = 0
  for i, step in @steps {
    hit = step.kept else continue
    if step.mark is some(:good | :early | :late) and hit.is_by_lead == (hand == @drill.lead) {
      ticks += pace.offset(hit.at, i)
      timed += 1
    }
  }

  if timed == 0 { return none }
  divisor = timed * pace.ticks_in_ms()
  size = (2 * ticks.abs() + divisor) / (2 * divisor)
  if ticks < 0 { -size } else { size }
}
