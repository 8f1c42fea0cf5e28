// The tempos that the metronome offers, in beats a minute.
import ./notes { opens_phrase, phrases, write, writes_singles_as_played }
import ./score { figures }
import ./stroke { Stroke }

pub const slowest_tempo = 50
pub const fastest_tempo = 200

pub type Tempo = Int where slowest_tempo <= it <= fastest_tempo

// The metronome and the drills have the same bar.
pub const clicks_in_bar = 4

// Whether a time is within a tenth of a beat of the click that's so many beats after the first. It
// allows a millisecond more, since the page rounds its times.
spec fn is_on_click(at: Int, beats: Int, first_click: Int, tempo: Tempo) -> Bool {
  ((at - first_click) * tempo - 60_000 * beats).abs() <= 6000 + tempo
}

// At any tempo, one tap to each click is written with no barline.
pub proof fn keeping_time_makes_no_rest(taps: [Stroke], first_click: Int, tempo: Tempo) {
  require every i, tap in taps {
    tap.kind is :single and is_on_click(tap.at, i, first_click, tempo)
  }

  claim if write(taps) returns written and figures(written) returns sheet {
    every i in 1..sheet.size { not sheet[i].opens_phrase }
  }

  // Each gap is from 0.8 to 1.2 beats, so none is long and none stands out.
  prove every i in 1..taps.size {
    48_000 - 2 * tempo <= (taps[i].at - taps[i - 1].at) * tempo <= 72_000 + 2 * tempo
  }

  writes_singles_as_played(taps)
  if write(taps) returns written and figures(written) returns _ {
    prove every i in 1..written.size { not opens_phrase(written, i) }
    prove phrases(written).size <= 1
  }
}
