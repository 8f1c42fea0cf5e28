import random
import ./bounce { Rebound }
import ./helpers {
  Press, cues_for, exactly, left, notes_from, paradiddle_at_120, right, with_mistakes,
}
import ./rudiments { Rudiment }

const start = 10_000

fn sheet_of(presses: [Press], rebound: Rebound = 160) -> List<Note> {
  notes_from(cues_for(presses.map(it => Press { ..it, at: start + it.at })), rebound)
}

fn played(presses: [Press], drill: Drill = paradiddle_at_120, rebound: Rebound = 160) -> Marked {
  Marked(drill, sheet_of(presses, rebound), start)
}

fn tally(marked: Marked) -> Text {
  given = Mark.all.filter(mark => marked.count(mark) > 0)
  counts = given.map(mark => "{marked.count(mark)} {mark.title}").join(", ")
  if marked.extras() > 0 { "{counts}, {marked.extras()} extra" } else { counts }
}

fn averages(marked: Marked) -> (Int?, Int?) { (marked.lateness(:left), marked.lateness(:right)) }

fn at_120(rudiment: Rudiment) -> Drill { Drill { ..paradiddle_at_120, rudiment } }

fn swapped(presses: [Press]) -> List<Press> {
  presses.map(it => Press { ..it, hand: it.hand.other() })
}

test "each line is clean when it's played exactly, from either hand and at either end of the range" {
  drill = Drill { rudiment: each(Rudiment.all), lead: each(Hand.all), tempo: each(50, 200) }
  marked = played(exactly(drill), drill)
  expect marked.is_clean() and averages(marked) == (some(0), some(0))
}

test "each mistake gets its own mark, on its own note" {
  marked = played(with_mistakes())
  expect tally(marked) == "28 good, 1 late, 1 missed, 1 wrong hand, 1 wrong stroke, 1 extra"
  expect [3, 6, 9, 10, 13].filter_map(number => marked.steps[number - 1].mark)
    == [:wrong_hand, :missed, :late, :good, :wrong_stroke]
  expect marked.steps[16].extras.size == 1 and not marked.is_clean()
  expect averages(marked) == (some(-3), some(4))
}

test "playing nothing, or all from the wrong hand, gives no average" {
  (silent, mirrored) = (played([]), played(swapped(exactly(paradiddle_at_120))))
  expect tally(silent) == "32 missed" and averages(silent) == (none, none)
  expect tally(mirrored) == "32 wrong hand" and averages(mirrored) == (none, none)
}

test "each hand is measured against the click" {
  exact = exactly(paradiddle_at_120)
  early = played(exact.map(it => Press { ..it, at: it.at - 30 }))
  expect early.is_clean() and averages(early) == (some(-30), some(-30))
  dragged = played(exact.map(it => if it.hand == :left { left(it.at + 60) } else { it }))
  expect tally(dragged) == "16 good, 16 late" and averages(dragged) == (some(60), some(0))
}

test "an average is rounded to the nearest millisecond, and a half goes away from the click" {
  (first, second, average) = each((7, 8, 8), (-7, -8, -8), (7, 7, 7), (1, -1, 0))
  expect played([right(first), right(500 + second)]).lateness(:right) == average
}

test "a bounced double is two taps, each at its own time" {
  presses = List.filled_by(16, i => {
    Press { hand: if i % 2 == 0 { :right } else { :left }, at: 500 * i, held: 280 }
  })

  expect played(presses, at_120(:double_roll), rebound: 250).is_clean()
  hurried = played(presses, at_120(:double_roll))
  expect tally(hurried) == "16 good, 16 early" and averages(hurried) == (some(-45), some(-45))
}

test "a note is judged just if its nearest step is in the four bars" {
  exact = exactly(paradiddle_at_120)
  expect played(exact + [left(-125), right(7876)]).is_clean()
  crowded = played(exact + [left(-124), right(7875)])
  expect tally(crowded) == "32 good, 2 extra" and not crowded.is_clean()
}

test "of two notes that are equally near, a step keeps the earlier" {
  marked = played([left(-60), right(60)] + exactly(paradiddle_at_120)[1..])
  expect tally(marked) == "31 good, 1 wrong hand, 1 extra"
}

test "a note on a silent step is extra" {
  roll = at_120(:five_stroke_roll)
  marked = played(exactly(roll) + [left(1500)], roll)
  expect tally(marked) == "20 good, 1 extra" and not marked.is_clean()
}

test "a flam goes by its main stroke, even if its grace note is outside the four bars" {
  expect tally(played([left(-260), right(-240)], at_120(:flam))) == "1 early, 15 missed"
  expect tally(played([left(7740), right(7760)], at_120(:flam))) == "16 missed"
}

test "a grace note into a buzz is one note, and neither a flam nor a buzz" {
  presses = [left(-25), Press { hand: :right, at: 0, held: 340 }]
  expect tally(played(presses, at_120(each(:flam, :buzz_roll)))) == "15 missed, 1 wrong stroke"
}

test "a grace note that the sheet leaves out of a flam is a tap of its own" {
  presses = [Press { hand: :right, at: -60, held: 20 }, left(-30), right(0)]
  expect tally(played(presses, at_120(:flam))) == "1 good, 15 missed, 1 extra"
}

// The line, with about one press in five left out, moved, held, doubled or given to the other hand.
fn sloppily(drill: Drill, seed: Int) -> List<Press> {
  var rng = random.new(seed), presses = List<Press>()
  for press in exactly(drill) {
    moved = Press { ..press, at: press.at + 5 * rng.below(61) - 150 }
    presses.extend(match rng.below(25) {
      0 => []
      1 => [moved]
      2 => [Press { ..press, held: rng.below(600) + 1 }]
      3 => [press, Press { ..moved, hand: press.hand.other() }]
      4 => [Press { ..press, hand: press.hand.other() }]
      else => [Press { ..press, at: press.at + rng.below(21) - 10 }]
    })
  }

  presses
}

// A slow model of the rules, which goes by the sheet's letters and tries every step for each note.
// Its times are multiplied by the steps in a minute.
fn model(drill: Drill, sheet: [Note]) -> (List<Text>, Int) {
  asked = line(drill.rudiment).map(step => step?.sticking(drill.lead) else "-")
  per_click = asked.size / 16
  var words = List<(Text, Int)>()
  for note in sheet {
    var word = note.sticking()
    before = words.last()?.0 else ""
    if (before == "l" and word[0] == 'R') or (before == "r" and word[0] == 'L') {
      word = "{before}{word}"
      _ = words.pop()
    }

    words.push((word, (note.at - start) * drill.tempo * per_click))
  }

  var kept = Map<Int, (Text, Int)>(), extras = 0
  for (word, time) in words {
    var step = -1
    for other in 0..=asked.size {
      if (time - 60_000 * other).abs() < (time - 60_000 * step).abs() { step = other }
    }

    if step == -1 or step == asked.size { continue }
    off = time - 60_000 * step
    if asked[step] == "-" or kept.has(step) { extras += 1 }
    if kept.get(step) is some((_, best)) and best.abs() <= off.abs() { continue }
    kept[step] = (if word.size == 1 { word.upper_ascii() } else { word }, off)
  }

  marks = List.filled_by(asked.size, step => {
    if asked[step] == "-" { return "-" }
    (word, off) = kept.get(step) else return "missed"
    if word.has('R') != asked[step].has('R') { return "wrong hand" }
    if word != asked[step] { return "wrong stroke" }
    if 10 * off.abs() <= 60_000 * per_click { "good" } else if off < 0 { "early" } else { "late" }
  })

  (marks.map(mark => copy mark), extras)
}

test "sloppy playing is marked as a slow model marks it" (
  drill: Drill,
  seed: u16,
  bounce: Rebound,
) {
  sheet = sheet_of(sloppily(drill, seed), bounce)
  marked = Marked(drill, sheet, start)
  (marks, extras) = model(drill, sheet)
  expect marked.steps.map(step => Text(step.mark?.title else "-")) == marks
  expect marked.extras() == extras
}

test "swapping the keys and the lead gives the same marks" (drill: Drill, seed: u16) {
  presses = sloppily(drill, seed)
  marked = played(presses, drill)
  mirrored = played(swapped(presses), Drill { ..drill, lead: drill.lead.other() })
  expect mirrored.steps == marked.steps
  expect every hand in Hand.all { mirrored.lateness(hand) == marked.lateness(hand.other()) }
}
