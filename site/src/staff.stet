// Draws one line of the score, with the hand that played each note beneath it.
import ./bounce { full_height }
import ./notes { Note }
import ./score { Figure, barline_width, margin, width_of }
import ./stroke { zone_of }

pub const clef_width = 22
pub const height = 102

const beam_y = 30
const line_y = 62

// A stem rises from the right side of its note's head.
const stem_x = 6

// Every phrase but the sheet's first follows a rest, and so opens with a barline.
pub view Staff(figures: [Figure], width: Int, is_first_line: Bool) {
  <svg class="staff" viewBox="0 0 {width} {height}" role="img" aria-label={score.as_text(figures)}>
    <path class="rule" d="M 0 {line_y} H {width}"/>
    <path class="clef" d="M 8 {line_y - 10} v 20 m 8 0 v -20"/>
    for i, figure in figures key i {
      <g transform="translate({clef_width + figures[..i].sum(it => it.width())} 0)">
        if figure.opens_phrase and not (is_first_line and i == 0) {
          <path class="barline" d="M {barline_width / 2} {line_y - 16} v 32"/>
        }
        <Group figure={figure}/>
      </g>
    }
  </svg>
}

// How far the middle of a note is from the start of its figure.
fn note_x(figure: Figure, i: Size) -> Int {
  figure.width() - margin - figure.notes[i..].sum(width_of) + width_of(figure.notes[i]) / 2
}

view Group(figure: Figure) {
  if figure.name is some(name) { <Heading figure={figure} name={name}/> }
  for i, note in figure.notes key i {
    <g
      class="note hand-{note.hand.name} {note.mark.name}"
      transform="translate({note_x(figure, i)} {line_y})"
    >
      <Glyph note={note}/>
      <text class="letter" y="28">{note.sticking()}</text>
    </g>
  }
}

// A rudiment's notes share a beam, and a box in the color of the hand that led.
view Heading(figure: Figure, name: score.Name) {
  span = figure.notes.sum(width_of) + margin
  left = figure.width() - span - margin / 2
  first = figure.notes.find_where(note => note.mark != :grace) else 0

  <g class="hand-{name.lead.name}">
    <rect class="box" x={left} y="3" width={span} height={height - 6} rx="7"/>
    <text class="name" x={left + span / 2} y="19">{name.rudiment.title}</text>
    <path
      class="beam"
      d="M {note_x(figure, first) + stem_x} {beam_y} H {note_x(figure, figure.notes.size - 1) + stem_x}"
    />
  </g>
}

view Glyph(note: Note) {
  force = F64(note.drop) / F64(full_height)

  <g class="glyph">
    <path d="M {stem_x} -2 V {beam_y - line_y - 2}"/>
    <g class="head" opacity={0.15 + 0.85 * force}>
      if zone_of(note.spot) == :rim {
        <path class="cross" d="M -5 -5 L 6 5 M -5 5 L 6 -5"/>
      } else {
        <ellipse rx="7" ry="5" transform="rotate(-22)"/>
      }
    </g>
    match note.mark {
      :tap => {}
      :bounce => <path d="M -33 8 q 14 7 28 0"/>
      :grace => <path d="M {stem_x} -34 c 2 10 14 10 9 24 M -3 -13 L 20 -29"/>
      :buzz => <path class="press" d="M 0 -24 h 12 l -12 10 h 12"/>
    }
  </g>
}
