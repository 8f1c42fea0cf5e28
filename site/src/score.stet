// Groups the notes under their names, and breaks them into lines.
import ./naming { Match, fits, recognize }
import ./notes { Note, are_phrases, divides_at_pause, follows_pause, phrases }
import ./rudiments { Rudiment, patterns }
import ./stroke { Hand }

// These widths are in the units of the drawn staff.
const note_width = 34
const grace_width = 18
pub const margin = 6
pub const barline_width = 24

pub data Name { rudiment: Rudiment, lead: Hand }

// The notes of one rudiment, or else a single note that's in none.
pub data Figure { notes: List<Note>, name: Name? = none, opens_phrase: Bool = false }

// Whether a figure's notes are the whole of the rudiment that it's named for, from that hand.
pub spec fn Figure.is_well_named(self) -> Bool {
  name = @name else return @notes.size == 1
  any pattern in patterns {
    pattern.rudiment == name.rudiment
      and pattern.notes.size == @notes.size
      and fits(@notes, 0, pattern, name.lead)
  }
}

// Each name, with the positions of the notes that it stands over.
spec fn named_spans(all: [Figure]) -> [(Name, Int, Int)] {
  last = all.last() else return []
  earlier = all[..all.size - 1]
  start = earlier.sum(figure => figure.notes.size)
  named_spans(earlier)
    + if last.name is some(name) { [(name, start, start + last.notes.size)] } else { [] }
}

spec fn span_of(found: Match) -> (Name, Int, Int) {
  (Name { rudiment: found.rudiment, lead: found.lead }, found.start, found.end)
}

fn loose(notes: [Note], from: Size, to: Size) -> List<Figure> {
  require from <= to <= notes.size
  claim result.flat_map(figure => figure.notes) == notes[from..to]
  claim result.size == to - from
  claim every i, figure in result {
    figure.name is none and figure.notes.size == 1 and figure.opens_phrase == (from + i == 0)
  }

  var figures = List<Figure>()
  for i in from..to {
    figures.push(Figure { notes: [notes[i]], opens_phrase: i == 0 })
  }

  figures
}

fn named(phrase: [Note], found: Match) -> Figure {
  proved require found.is_in(phrase, patterns)
  claim result.is_well_named()

  Figure {
    notes: phrase[found.start..found.end],
    name: Name { rudiment: found.rudiment, lead: found.lead },
    opens_phrase: found.start == 0,
  }
}

fn figures_in(phrase: [Note]) -> List<Figure> {
  claim result.flat_map(figure => figure.notes) == phrase
  claim every figure in result { figure.is_well_named() }

  // Every match that won is written, over its own notes, and no other name is.
  claim named_spans(result) == recognize(phrase, patterns).map(span_of)
  claim every i, figure in result { figure.opens_phrase == (i == 0) }

  var figures = List<Figure>(), next = 0
  winners = recognize(phrase, patterns)
  for done, found in winners {
    invariant next <= phrase.size and figures.flat_map(figure => figure.notes) == phrase[..next]
    invariant figures.sum(figure => figure.notes.size) == next and figures.is_empty() == (next == 0)
    invariant named_spans(figures) == winners[..done].map(span_of)
    invariant every i, figure in figures { figure.opens_phrase == (i == 0) }

    skipped = loose(phrase, next, found.start)
    proof loose_notes_add_no_name(figures, skipped)
    figures.append(skipped)
    figures.push(named(phrase, found))
    next = found.end
  }

  left_over = loose(phrase, next, phrase.size)
  proof loose_notes_add_no_name(figures, left_over)
  figures + left_over
}

proof fn loose_notes_add_no_name(earlier: [Figure], added: [Figure]) {
  require every figure in added { figure.name is none and figure.notes.size == 1 }

  claim named_spans(earlier + added) == named_spans(earlier)
  claim added.sum(figure => figure.notes.size) == added.size

  if added.size > 0 { loose_notes_add_no_name(earlier, added[..added.size - 1]) }
}

// Whether the figures are those of each phrase in turn, so that none reaches across a rest.
spec fn are_figures(all: [Figure], notes: [Note]) -> Bool {
  phrases(notes) returns _ and all == phrases(notes).flat_map(phrase => figures_in(phrase))
}

pub fn figures(notes: [Note]) -> List<Figure> {
  claim result.flat_map(figure => figure.notes) == notes
  claim every figure in result { figure.is_well_named() }
  claim are_figures(result, notes)

  var found = List<Figure>()
  for phrase in phrases(notes) { found.append(figures_in(phrase)) }
  found
}

// Some notes whose figures have been worked out already, so that they needn't be at every stroke.
pub type Settled { notes: List<Note>, figures: List<Figure> }
  claim are_figures(@figures, @notes)

pub fn Settled.new(notes: [Note]) -> Settled { Settled { notes, figures: figures(notes) } }

fn Settled.opens(self, all: [Note]) -> Bool {
  follows_pause(all, @notes.size) and all[..@notes.size] == @notes
}

// The figures for all the notes, which is quick if they're the settled ones, a pause and some more.
pub fn Settled.figures_for(self, all: [Note]) -> List<Figure> {
  claim if figures(all) returns afresh { result == afresh }

  if not @opens(all) { return figures(all) }
  prove if phrases(all) returns _ and phrases(all[@notes.size..]) returns _ {
    phrases(all) == phrases(@notes) + phrases(all[@notes.size..])
  } by {
    divides_at_pause(all, @notes.size, phrases(all), phrases(@notes), phrases(all[@notes.size..]))
  }

  @figures + figures(all[@notes.size..])
}

pub fn width_of(note: Note) -> Int {
  if note.symbol == :grace { grace_width } else { note_width }
}

pub fn Figure.width(self) -> Int {
  @notes.sum(width_of) + 2 * margin + (if @opens_phrase { barline_width } else { 0 })
}

// A rudiment is never split between two lines.
pub fn lines(all: [Figure], width: Int) -> List<List<Figure>> {
  claim result.flat_map(line => line) == all

  // Notes that ran off the paper would be lost to the reader.
  claim every line in result {
    line.size == 1 or (line.size > 1 and line.sum(figure => figure.width()) <= width)
  }

  var found = List<List<Figure>>(), line = List<Figure>(), used = 0
  for figure in all {
    invariant used == line.sum(it => it.width()) and (line.size <= 1 or used <= width)

    if used + figure.width() > width and not line.is_empty() {
      found.push(replace(edit line, []))
      used = 0
    }

    line.push(figure)
    used += figure.width()
  }

  if not line.is_empty() { found.push(line) }
  found
}

// The sticking as plain text, with a line for each phrase and each rudiment in brackets.
pub fn as_text(all: [Figure]) -> Text {
  var text = ""
  for figure in all {
    if not text.is_empty() {
      text.add(if figure.opens_phrase { "\n" } else { " " })
    }

    letters = figure.notes.map(note => note.sticking()).join(" ")
    text.add(if figure.name is some(name) { "[{name.rudiment.title}: {letters}]" } else { letters })
  }

  text
}

// The last rudiment that was named, and how many times running it was played.
pub fn latest_run(all: [Figure]) -> (Name, Int)? {
  claim match result {
    none => every figure in all { figure.name is none }
    some((name, times)) => any last in 0..all.size {
      first = last + 1 - times
      all[last].name == name
        and (every i in last + 1..all.size { all[i].name is none })
        and 0 <= first <= last
        and (every i in first..last { all[i].name?.rudiment == name.rudiment })
        and (first == 0 or all[first - 1].name?.rudiment != name.rudiment)
    }
  }

  last = try all.find_last_where(figure => figure.name is not none)
  name = try all[last].name
  before = all[..last].find_last_where(figure => figure.name?.rudiment != name.rudiment)
  (name, last - (before else -1))
}
