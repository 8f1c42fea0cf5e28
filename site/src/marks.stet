// Marks what was played against a drill's line.
import ./drill { Drill, LineNote, Pace, Sound, line }
import ./notes { Note }
import ./stroke { Hand }
import ./tempo { Tempo, fastest_tempo }

const speed_up = 4

pub table Mark | title: Str {
  good         | "good"
  early        | "early"
  late         | "late"
  missed       | "missed"
  wrong_hand   | "wrong hand"
  wrong_stroke | "wrong stroke"
}

// One of the student's notes, timed from the click after the count-in. A flam is just one.
pub data Hit { is_by_lead: Bool, sound: Sound, at: Int }

// Whether the sheet has a grace note here, and the other hand's main note just after it.
fn is_flam_at(notes: [Note], i: Int) -> Bool {
  0 <= i < notes.size - 1
    and notes[i].symbol == :grace
    and notes[i + 1].symbol != :grace
    and notes[i + 1].hand != notes[i].hand
}

table sound_of(has_grace: Bool, is_buzz: Bool) -> Sound {
  false | false => :tap
  true  | false => :flam
  false | true  => :buzz
  true  | true  => :buzzed_flam
}

// Whether a note is a grace note that's part of the next one.
spec fn joins_next(notes: [Note], i: Int) -> Bool {
  note = notes.get(i) else return false
  next = notes.get(i + 1) else return false
  note.symbol == :grace and next.symbol != :grace and next.hand != note.hand
}

// Whether the hits are the notes up to `end`, in order, with each flam as one.
spec fn are_hits(hits: [Hit], notes: [Note], end: Int, lead: Hand, start: Int) -> Bool {
  if end <= 0 or end > notes.size { return end == 0 and hits.is_empty() }
  if joins_next(notes, end - 1) { return are_hits(hits, notes, end - 1, lead, start) }
  hit = hits.last() else return false
  note = notes[end - 1]
  hit.at == note.at - start
    and hit.is_by_lead == (note.hand == lead)
    and (hit.sound is :flam | :buzzed_flam) == joins_next(notes, end - 2)
    and (hit.sound is :buzz | :buzzed_flam) == (note.symbol == :buzz)
    and are_hits(hits[..hits.size - 1], notes, end - 1, lead, start)
}

fn hits_in(notes: [Note], lead: Hand, start: Int) -> List<Hit> {
  claim are_hits(result, notes, notes.size, lead, start)

  var hits = List<Hit>()
  for i, note in notes {
    if not is_flam_at(notes, i) {
      sound = sound_of(is_flam_at(notes, i - 1), note.symbol == :buzz)
      hits.push(Hit { is_by_lead: note.hand == lead, sound, at: note.at - start })
    }
  }

  hits
}

// A silent step asks for nothing, keeps nothing and has no mark.
pub data MarkedStep { asked: LineNote?, kept: Hit?, extras: List<Hit>, mark: Mark? }

spec fn MarkedStep.counted(self) -> [Hit] {
  if @kept is some(hit) { [hit] + @extras } else { @extras }
}

// Each hit that belongs to the step is counted once. The nearest is kept, or the earlier on a tie,
// unless the step is silent.
spec fn MarkedStep.accounts_for(self, hits: [Hit], step: Int, pace: Pace) -> Bool {
  is_permutation(@counted(), hits.filter(hit => pace.belongs_to(hit.at, step))) and match @kept {
    none => @asked is none or @extras.is_empty()
    some(kept) => @asked is not none and every extra in @extras {
      (near, far) = (pace.distance(kept.at, step).abs(), pace.distance(extra.at, step).abs())
      near < far or (near == far and kept.at <= extra.at)
    }
  }
}

// A note of the line has the first mark that fits, and a silent step has none.
spec fn MarkedStep.is_fair(self, step: Int, pace: Pace) -> Bool {
  asked = @asked else return @mark is none
  hit = @kept else return @mark == Mark.missed
  if hit.is_by_lead != asked.is_by_lead { return @mark == Mark.wrong_hand }
  if hit.sound != asked.sound { return @mark == Mark.wrong_stroke }
  off = pace.distance(hit.at, step)
  if 10 * off.abs() <= 60_000 * pace.steps_per_click { return @mark == Mark.good }
  @mark == if off < 0 { Mark.early } else { Mark.late }
}

spec fn are_marked(steps: [MarkedStep], asked: [LineNote?], hits: [Hit], pace: Pace) -> Bool {
  steps.size == asked.size and every i, step in steps {
    step.asked == asked[i] and step.accounts_for(hits, i, pace) and step.is_fair(i, pace)
  }
}

fn mark_for(asked: LineNote, kept: Hit?, step: Size, pace: Pace) -> Mark {
  hit = kept else return :missed
  if hit.is_by_lead != asked.is_by_lead { return :wrong_hand }
  if hit.sound != asked.sound { return :wrong_stroke }
  offset = pace.offset(hit.at, step)
  if offset < -pace.leeway() { :early } else if offset > pace.leeway() { :late } else { :good }
}

fn mark_step(asked: LineNote?, hits: [Hit], step: Size, pace: Pace) -> MarkedStep {
  claim result.asked == asked and result.accounts_for(hits, step, pace)
  claim result.is_fair(step, pace)

  var own = hits.filter(hit => pace.nearest_step(hit.at) == step)
  note = asked else return MarkedStep { asked, kept: none, extras: own, mark: none }
  own.sort_by(hit => (pace.offset(hit.at, step).abs(), hit.at))
  kept: Hit? = if own.is_empty() { none } else { own.remove(0) }
  MarkedStep { asked, kept, extras: own, mark: mark_for(note, kept, step, pace) }
}

fn mark_line(asked: [LineNote?], hits: [Hit], pace: Pace) -> List<MarkedStep> {
  claim are_marked(result, asked, hits, pace)

  // The sheet may be long, and nearly all of it is from before the drill.
  judged = hits.filter(hit => 0 <= pace.nearest_step(hit.at) < asked.size)
  List.filled_by(asked.size, step => mark_step(asked[step], judged, step, pace))
}

pub type Marked { pub readonly drill: Drill, pub readonly steps: List<MarkedStep> }
  claim every step in @steps { (step.mark is none) == (step.asked is none) }

// The notes are the sheet's, and `start` is the time of the click after the count-in.
pub fn Marked.new(drill: Drill, notes: [Note], start: Int) -> Marked {
  claim result.drill == drill
  claim if hits_in(notes, drill.lead, start) returns heard and line(drill.rudiment) returns asked {
    are_marked(result.steps, asked, heard, drill.pace())
  }

  hits = hits_in(notes, drill.lead, start)
  Marked { drill, steps: mark_line(line(drill.rudiment), hits, drill.pace()) }
}

spec fn are_swapped(notes: [Note], swapped: [Note]) -> Bool {
  swapped.size == notes.size and every i, note in notes {
    swapped[i].hand != note.hand and swapped[i].symbol == note.symbol and swapped[i].at == note.at
  }
}

proof fn hears_either_hand_alike(
  hits: [Hit],
  others: [Hit],
  notes: [Note],
  swapped: [Note],
  end: Int,
  lead: Hand,
  start: Int,
) {
  require are_swapped(notes, swapped)
  require are_hits(hits, notes, end, lead, start)
  require are_hits(others, swapped, end, lead.other(), start)

  claim hits == others

  if end > 0 {
    if joins_next(notes, end - 1) {
      hears_either_hand_alike(hits, others, notes, swapped, end - 1, lead, start)
    } else {
      hears_either_hand_alike(
        hits[..hits.size - 1],
        others[..others.size - 1],
        notes,
        swapped,
        end - 1,
        lead,
        start,
      )
    }
  }
}

// Swapping the hands and the lead gives the same marks, on the same notes, with the same extras.
pub proof fn either_hand_is_marked_alike(drill: Drill, notes: [Note], swapped: [Note], start: Int) {
  require are_swapped(notes, swapped)

  claim if Marked(drill, notes, start) returns marked
      and Marked(Drill { ..drill, lead: drill.lead.other() }, swapped, start) returns mirrored {
    mirrored.steps == marked.steps
  }

  if hits_in(notes, drill.lead, start) returns hits
      and hits_in(swapped, drill.lead.other(), start) returns others {
    hears_either_hand_alike(hits, others, notes, swapped, notes.size, drill.lead, start)
  }
}

// The result's figures add up to the notes of the line.
pub proof fn counts_each_note_once(marked: Marked) {
  claim marked.count(:good)
      + marked.count(:early)
      + marked.count(:late)
      + marked.count(:missed)
      + marked.count(:wrong_hand)
      + marked.count(:wrong_stroke)
    == marked.steps.count(step => step.asked is not none)
}

pub fn Marked.count(self, mark: Mark) -> Int { @steps.count(step => step.mark == mark) }

pub fn Marked.extras(self) -> Int { @steps.sum(step => step.extras.size) }

pub fn Marked.is_clean(self) -> Bool {
  claim result == (@extras() == 0 and @count(:good) == @steps.count(step => step.asked is not none))

  @steps.all(step => step.extras.is_empty() and (step.asked is none or step.mark == Mark.good))
}

// The tempo to try next, if this drill has earned a faster one.
pub fn Marked.faster_tempo(self) -> Tempo? {
  claim (result is not none) == (@is_clean() and @drill.tempo < 200)
  claim if result is some(faster) { faster == min(@drill.tempo + 4, 200) }

  if not @is_clean() or @drill.tempo == fastest_tempo { return none }
  min(@drill.tempo + speed_up, fastest_tempo)
}

// How far a step's note was from it, if that counts toward the hand's average.
spec fn Marked.timed(self, i: Int, hand: Hand) -> [Int] {
  step = @steps.get(i) else return []
  hit = step.kept else return []
  is_by_hand = hit.is_by_lead == (hand == @drill.lead)
  if is_by_hand and step.mark is some(:good | :early | :late) {
    [@drill.pace().distance(hit.at, i)]
  } else {
    []
  }
}

// How many milliseconds late a hand's good, early and late notes were on average, or early if it's
// negative. A half is rounded away from the click.
pub fn Marked.lateness(self, hand: Hand) -> Int? {
  spec offsets = range_list(0, @steps.size).flat_map(i => @timed(i, hand))
  spec scale = offsets.size * @drill.tempo * @drill.pace().steps_per_click
  claim (result is none) == offsets.is_empty()
  claim if result is some(average) { 2 * (average * scale - offsets.sum()).abs() <= scale }

  pace = @drill.pace()
  var ticks = 0, timed = 0
  for i, step in @steps {
    invariant ticks == range_list(0, i).flat_map(j => @timed(j, hand)).sum()
    invariant timed == range_list(0, i).flat_map(j => @timed(j, hand)).size

    hit = step.kept else continue
    if step.mark is some(:good | :early | :late) and hit.is_by_lead == (hand == @drill.lead) {
      ticks += pace.offset(hit.at, i)
      timed += 1
    }
  }

  if timed == 0 { return none }
  divisor = timed * pace.ticks_in_ms()
  size = (2 * ticks.abs() + divisor) / (2 * divisor)
  if ticks < 0 { -size } else { size }
}
