// Works out the presses that demonstrate a rudiment. Times are in milliseconds.
import ./bounce { Rebound }
import ./rudiments { PatternNote, Rudiment }
import ./stroke { Hand }

const slow_gap = 330
const tap_time = 50
const flam_gap = 28

pub data Cue { at: Int, hand: Hand, is_press: Bool }

// The cues so far, and the time of the next stroke.
data Script { cues: List<Cue> = [], at: Int = 0 }

// The rudiment is tapped out slowly from each hand, and then played at speed with bounced doubles.
pub fn cues(rudiment: Rudiment, rebound: Rebound) -> List<Cue> {
  var script = Script {}
  for is_slow in [true, false] {
    for lead in [Hand.right, Hand.left] {
      script.add_pass(rudiment.pattern().notes, lead, rebound, is_slow)
    }
  }

  script.cues.sorted_by(cue => cue.at)
}

fn Script.add_pass(edit self, notes: [PatternNote], lead: Hand, rebound: Rebound, is_slow: Bool) {
  gap = if is_slow { slow_gap } else { rebound }
  var i = 0
  while i < notes.size {
    hand = notes[i].hand_for(lead)
    is_bounced = not is_slow and notes[i].symbol == :tap and notes.get(i + 1) == notes[i]
    match notes[i].symbol {
      :grace => @add_stroke(hand, tap_time, flam_gap)
      :buzz => @add_stroke(hand, 4 * rebound, 2 * rebound + gap)
      _ if is_bounced => @add_stroke(hand, rebound + tap_time, 2 * gap)
      else => @add_stroke(hand, tap_time, gap)
    }

    i += if is_bounced { 2 } else { 1 }
  }

  // A rest keeps the passes in separate phrases.
  @at += slow_gap + gap
}

fn Script.add_stroke(edit self, hand: Hand, held: Int, until_next: Int) {
  @cues.push(Cue { at: @at, hand, is_press: true })
  @cues.push(Cue { at: @at + held, hand, is_press: false })
  @at += until_next
}
