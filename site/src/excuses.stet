// Timing's first step, which finds the gaps that say nothing about either hand. A gap is known by
// the time that it ends, in milliseconds.
import ./naming { fits }
import ./notes { Note, opens_phrase, phrases, write }
import ./rudiments { Pattern, patterns }
import ./slips
import ./stroke { Hand, Stroke }
import ./turns { is_much_longer }

// These give each hand one turn. So when they're repeated with a long last note, the changes of
// hand go short and long, just as in a limp.
const two_turn_patterns: List<Pattern> =
  patterns.filter(it => it.rudiment is :triple_roll | :swiss_triplet)

// The rests, the long last notes that would pass for a limp, and the gaps beside each slip.
pub fn excused_gaps(strokes: [Stroke]) -> List<Int> {
  spec on_sheet = rests(write(strokes)) + long_last_notes(write(strokes))
  claim result == on_sheet + slips.upset_gaps(strokes, on_sheet)

  written = write(strokes)
  excused = rests(written) + long_last_notes(written)
  excused + slips.upset_gaps(strokes, excused)
}

// The silence before the first note counts as one too.
fn rests(notes: [Note]) -> List<Int> {
  claim every i, note in notes { not opens_phrase(notes, i) or result.has(note.at) }
  claim every at in result {
    any i, note in notes { note.at == at and opens_phrase(notes, i) }
  }

  phrases(notes).map(phrase => phrase[0].at)
}

// Whether a triple stroke roll or a Swiss army triplet comes before this note, with nothing but
// grace notes between them.
spec fn follows_two_turns(notes: [Note], i: Int) -> Bool {
  any start in 0..notes.size {
    any pattern in two_turn_patterns {
      end = start + pattern.notes.size
      (fits(notes, start, pattern, :right) or fits(notes, start, pattern, :left))
        and end <= i <= notes.size
        and every j in end..i { notes[j].symbol == :grace }
    }
  }
}

fn long_last_notes(notes: [Note]) -> List<Int> {
  claim every at in result {
    any i, note in notes { note.at == at and follows_two_turns(notes, i) }
  }

  var ends = List<Int>()
  for start in 0..notes.size {
    for pattern in two_turn_patterns {
      if after_long_note(notes, start, pattern) is some(next) { ends.push(notes[next].at) }
    }
  }

  ends
}

// If the pattern is played from `start` and its last note is long, this is the note that comes
// next.
fn after_long_note(notes: [Note], start: Size, pattern: Pattern) -> Size? {
  proved require two_turn_patterns.has(pattern)
  claim if result is some(next) { next < notes.size and follows_two_turns(notes, next) }

  if not Hand.all.any(lead => fits(notes, start, pattern, lead)) { return none }
  end = start + pattern.notes.size
  next = end + try notes[end..].find_where(note => note.symbol != :grace)
  if ends_long(notes[start..end], notes[next].at) { next } else { none }
}

// Whether a rudiment's gaps are all within a fifth of their average, and its last note is 1.7 times
// that. A hand that rushed so much would have shortened one of them by more.
fn ends_long(rudiment: [Note], next_at: Int) -> Bool {
  times = rudiment.filter(note => note.symbol != :grace).map(note => note.at)
  last = times.size - 1
  pace = (times[last] - times[0]) / last
  is_much_longer(next_at - times[last], pace)
    and every i in 0..last { 5 * (times[i + 1] - times[i] - pace).abs() <= pace }
}
