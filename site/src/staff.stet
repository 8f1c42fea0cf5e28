// Draws one line of the score, with the hand that played each note beneath it.
import ./bounce { full_height }
import ./notes { Note }
import ./score { Figure, barline_width, margin, width_of }
import ./stroke { zone_of }

pub const clef_width = 22
pub const height = 102

const beam_y = 30
const line_y = 62

// A stem rises from the right side of its note's head.
const stem_x = 6

// Every phrase but the sheet's first follows a rest, and so opens with a barline.
pub view Staff(figures: [Figure], width: Int, is_first_line: Bool) {
  <svg class="staff" viewBox="0 0 {width} {height}" role="img" aria-label={score.as_text(figures)}>
    <path class="rule" d="M 0 {line_y} H {width}"/>
    <path class="clef" d="M 8 {line_y - 10} v 20 m 8 0 v -20"/>
    for i, figure in figures key i {
      <g transform="translate({figure_x(figures, i)} 0)">
        if figure.opens_phrase and not (is_first_line and i == 0) {
          <path class="barline" d="M {barline_width / 2} {line_y - 16} v 32"/>
        }
        <Group line={figures} place={i}/>
      </g>
    }
  </svg>
}

fn figure_x(line: [Figure], place: Size) -> Int { clef_width + line[..place].sum(it => it.width()) }

// How far the middle of a note is from the start of its figure.
fn note_x(figure: Figure, i: Size) -> Int {
  figure.width() - margin - figure.notes[i..].sum(width_of) + width_of(figure.notes[i]) / 2
}

// How far it is back to the same hand's last note, or to the clef if that's on an earlier line. The
// other hand may land inside a double, so its first note needn't be the one just before.
fn distance_back(line: [Figure], place: Size, i: Size) -> Int {
  here = figure_x(line, place) + note_x(line[place], i)
  for earlier in reverse 0..=place {
    notes = line[earlier].notes
    end = if earlier == place { i } else { notes.size }
    if notes[..end].find_last_where(it => it.hand == line[place].notes[i].hand) is some(found) {
      return here - figure_x(line, earlier) - note_x(line[earlier], found)
    }
  }

  here - clef_width
}

view Group(line: [Figure], place: Size) {
  figure = line[place]

  if figure.name is some(name) { <Heading figure={figure} name={name}/> }
  for i, note in figure.notes key i {
    <g
      class="note hand-{note.hand.name} {note.symbol.name}"
      transform="translate({note_x(figure, i)} {line_y})"
    >
      <Glyph note={note} distance_back={distance_back(line, place, i)}/>
      <text class="letter" y="28">{note.sticking()}</text>
    </g>
  }
}

// A rudiment's notes share a beam, and a box in the color of the hand that led.
view Heading(figure: Figure, name: score.Name) {
  span = figure.notes.sum(width_of) + margin
  left = figure.width() - span - margin / 2
  first = figure.notes.find_where(note => note.symbol != :grace) else 0

  <g class="hand-{name.lead.name}">
    <rect class="box" x={left} y="3" width={span} height={height - 6} rx="7"/>
    <text class="name" x={left + span / 2} y="19">{name.rudiment.title}</text>
    <path
      class="beam"
      d="M {note_x(figure, first) + stem_x} {beam_y} H {note_x(figure, figure.notes.size - 1) + stem_x}"
    />
  </g>
}

view Glyph(note: Note, distance_back: Int) {
  force = F64(note.drop) / F64(full_height)

  <g class="glyph">
    <path d="M {stem_x} -2 V {beam_y - line_y - 2}"/>
    <g class="head" opacity={0.15 + 0.85 * force}>
      if zone_of(note.spot) == :rim {
        <path class="cross" d="M -5 -5 L 6 5 M -5 5 L 6 -5"/>
      } else {
        <ellipse rx="7" ry="5" transform="rotate(-22)"/>
      }
    </g>
    match note.symbol {
      :tap => {}
      :bounce => <path d="M {1 - distance_back} 8 Q {-2 - distance_back / 2} 15 -5 8"/>
      :grace => <path d="M {stem_x} -34 c 2 10 14 10 9 24 M -3 -13 L 20 -29"/>
      :buzz => <path class="press" d="M 0 -24 h 12 l -12 10 h 12"/>
    }
  </g>
}
