// Groups the notes under their names, and breaks them into lines.
import ./naming { recognize }
import ./notes { Note, phrases }
import ./rudiments { Rudiment, patterns }
import ./stroke { Hand }

// These widths are in the units of the drawn staff.
const note_width = 34
const grace_width = 18
pub const margin = 6
pub const barline_width = 24

pub data Name { rudiment: Rudiment, lead: Hand }

// The notes of one rudiment, or else a single note that's in none.
pub data Figure { notes: List<Note>, name: Name? = none, opens_phrase: Bool = false }

fn loose(notes: [Note], from: Size, to: Size) -> List<Figure> {
  require from <= to <= notes.size
  claim result.flat_map(figure => figure.notes) == notes[from..to]

  var figures = List<Figure>()
  for i in from..to {
    figures.push(Figure { notes: [notes[i]], opens_phrase: i == 0 })
  }

  figures
}

fn figures_in(phrase: [Note]) -> List<Figure> {
  claim result.flat_map(figure => figure.notes) == phrase

  var figures = List<Figure>(), next = 0
  for found in recognize(phrase, patterns) {
    figures.append(loose(phrase, next, found.start))
    figures.push(Figure {
      notes: phrase[found.start..found.end],
      name: Name { rudiment: found.rudiment, lead: found.lead },
      opens_phrase: found.start == 0,
    })

    next = found.end
  }

  figures + loose(phrase, next, phrase.size)
}

pub fn figures(notes: [Note]) -> List<Figure> {
  claim result.flat_map(figure => figure.notes) == notes

  var found = List<Figure>()
  for phrase in phrases(notes) { found.append(figures_in(phrase)) }
  found
}

pub fn width_of(note: Note) -> Int {
  if note.mark == :grace { grace_width } else { note_width }
}

pub fn Figure.width(self) -> Int {
  @notes.sum(width_of) + 2 * margin + (if @opens_phrase { barline_width } else { 0 })
}

// A rudiment is never split between two lines.
pub fn lines(all: [Figure], width: Int) -> List<List<Figure>> {
  claim result.flat_map(line => line) == all

  var found = List<List<Figure>>(), line = List<Figure>(), used = 0
  for figure in all {
    if used + figure.width() > width and not line.is_empty() {
      found.push(replace(edit line, []))
      used = 0
    }

    line.push(figure)
    used += figure.width()
  }

  if not line.is_empty() { found.push(line) }
  found
}

// The sticking as plain text, with a line for each phrase and each rudiment in brackets.
pub fn as_text(all: [Figure]) -> Text {
  var text = ""
  for figure in all {
    if not text.is_empty() {
      text.add(if figure.opens_phrase { "\n" } else { " " })
    }

    letters = figure.notes.map(note => note.sticking()).join(" ")
    text.add(if figure.name is some(name) { "[{name.rudiment.title}: {letters}]" } else { letters })
  }

  text
}

// The last rudiment that was named, and how many times running it was played.
pub fn latest_run(all: [Figure]) -> (Name, Int)? {
  last = try all.find_last_where(figure => figure.name is not none)
  name = try all[last].name
  before = all[..last].find_last_where(figure => figure.name?.rudiment != name.rudiment)
  (name, last - (before else -1))
}
