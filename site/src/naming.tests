import ./helpers { spell }
import ./rudiments { patterns }

fn names(sticking: Str) -> List<Text> {
  recognize(spell(sticking), patterns).map(it => "{it.rudiment.name} {it.lead.letter} {it.start}")
}

test "every rudiment is recognized from either hand, and only when it's complete" {
  rudiment = each(Rudiment.all)
  lead = each(Hand.all)
  notes = spell(rudiment.sticking, lead: lead)
  expect recognize(notes, patterns) == [Match { rudiment, lead, start: 0, end: notes.size }]
  expect recognize(notes[..notes.size - 1], patterns).all(it => it.rudiment != rudiment)
}

test "the longest match wins, wherever it starts" {
  expect names("R L R R L") == ["paradiddle R 0"]
  expect names("R L R R L L") == ["paradiddle_diddle R 0"]
  expect names("L R L R L R R") == ["double_paradiddle R 1"]
  expect names("r L R L L") == ["flam_paradiddle L 0"]
}

test "a stray note doesn't hide the paradiddles after it" {
  expect names("L R L R R L R L L") == ["paradiddle R 1", "paradiddle L 5"]
}

test "everyday exercises are read as a drummer would read them" {
  expect names("R L R L R L R L R R L L R R L L") == ["single_roll R 0", "double_roll R 8"]
  expect names("R L R L R R L R L R L L") == ["double_paradiddle R 0", "double_paradiddle L 6"]
  expect names("R L R L R L R R L R L R L R L L")
    == ["triple_paradiddle R 0", "triple_paradiddle L 8"]
  expect names("R L R R L L R L R R L L") == ["paradiddle_diddle R 0", "paradiddle_diddle R 6"]
  expect names("l R R r L L") == ["flam_tap R 0", "flam_tap L 3"]
}

// The names over a sticking whose hands are swapped if the left leads, with a "-" for each note
// that's left over.
fn reading(sticking: Str, lead: Hand) -> Text {
  notes = spell(sticking, lead: lead)
  var words = List<Text>(), next = 0
  for found in recognize(notes, patterns) {
    words.append(List.filled(found.start - next, "-"))
    words.push("{found.rudiment.name} {if found.lead == lead { "R" } else { "L" }}")
    next = found.end
  }

  (words + List.filled(notes.size - next, "-")).join(", ")
}

test "the paradiddle ladder is named rung by rung" {
  lead = each(Hand.all)
  (singles, doubles) = ("R L R R L R L L", "R L R L R R L R L R L L")
  triples = "R L R L R L R R L R L R L R L L"
  expect reading("{singles} {doubles} {triples}", lead)
    == "paradiddle R, paradiddle L, double_paradiddle R, double_paradiddle L, "
      + "triple_paradiddle R, triple_paradiddle L"
  expect reading("{singles} {triples}", lead)
    == "paradiddle R, paradiddle L, triple_paradiddle R, triple_paradiddle L"
  expect reading("L {triples} {triples}", lead)
    == "single_roll L, -, triple_paradiddle L, triple_paradiddle R, triple_paradiddle L"
}

test "a single stroke roll keeps its other ties" {
  lead = each(Hand.all)
  expect reading("R L R L R L R L R R L L R R L L", lead) == "single_roll R, double_roll R"
  expect reading("R L R L R L R L L R L R L R L R", lead) == "single_roll R, single_roll L"
}

test "any run of single, double and triple paradiddles is named just as it was played" {
  first_lead = each(Hand.all)
  rungs = [Rudiment.paradiddle, :double_paradiddle, :triple_paradiddle]
  for choices in 0..3.pow(6) {
    var notes = List<Note>(), meant = List<Match>(), lead = first_lead
    for place in 0..6 {
      (rudiment, start) = (rungs[choices / 3.pow(place) % 3], notes.size)
      notes.append(spell(rudiment.sticking, lead: lead))
      meant.push(Match { rudiment, lead, start, end: notes.size })
      lead = lead.other()
      expect recognize(notes, patterns) == meant
    }
  }
}

// README.md's rules for two matches that overlap, taken one pair at a time.
fn beats(one: Match, other: Match, notes: [Note]) -> Bool {
  if one.size() != other.size() { return one.size() > other.size() }
  if one.rudiment != other.rudiment and other.rudiment == :single_four { return true }
  if one.rudiment != other.rudiment and one.rudiment == :single_four { return false }
  (earlier, later) = if one.start < other.start { (one, other) } else { (other, one) }
  later_wins = earlier.rudiment == :single_roll
    and later.rudiment == :triple_paradiddle
    and later.start == earlier.start + 1
    and earlier.start > 0
    and notes[earlier.start].hand == notes[earlier.start - 1].hand
  (one.start < other.start) != later_wins
}

test "in every sticking of up to 13 taps, a match is named just if no named one beats it" {
  size = each(0..=13)
  for hands in 0..1 << size {
    notes = List.filled_by(size, i => Note { hand: Hand.all[(hands >> i) & 1] })
    named = recognize(notes, patterns)
    for found in all_matches(notes, patterns) {
      rivals = named.filter(it => it != found and it.overlaps(found))
      expect named.has(found) == not rivals.any(it => beats(it, found, notes))
    }
  }
}

test "a bounce can stand for a tap, but a buzz can't" {
  var notes = spell("R L R R")
  notes[3].symbol = :bounce
  expect recognize(notes, patterns).map(it => it.rudiment) == [Rudiment.paradiddle]
  expect names("R L R Rz") == [] and names("") == []
}

// These are written out again here, since a test that read the table would share a mistake in it.
test "each of the sixteen has its standard sticking" {
  (sticking, title) = each(
    ("R L R L", "Single stroke four"),
    ("R L R L R L R L", "Single stroke roll"),
    ("R R L L R R L L", "Double stroke roll"),
    ("Rz Lz Rz Lz", "Buzz roll"),
    ("R L R R", "Paradiddle"),
    ("R L R L R R", "Double paradiddle"),
    ("R L R L R L R R", "Triple paradiddle"),
    ("R L R R L L", "Paradiddle-diddle"),
    ("R R L L R", "Five stroke roll"),
    ("R R L L R R L", "Seven stroke roll"),
    ("R R R L L L", "Triple stroke roll"),
    ("l R", "Flam"),
    ("l R R", "Flam tap"),
    ("l R L R", "Flam accent"),
    ("l R R L", "Swiss army triplet"),
    ("l R L R R", "Flam paradiddle"),
  )
  notes = spell(sticking)
  expect notes.map(note => note.sticking()).join(" ") == sticking
  expect recognize(notes, patterns).map(it => "{it.rudiment.title} {it.lead.letter} {it.size()}")
    == ["{title} R {notes.size}"]
}
