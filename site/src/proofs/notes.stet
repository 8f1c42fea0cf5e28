// The steps by which writes_singles_as_played and divides_at_pause are proved.
part of notes

proof fn gives_singles_one_note(strokes: [Stroke]) {
  require every stroke in strokes { stroke.kind is :single }

  claim strokes.flat_map(notes_of).size == strokes.size
  claim every i, note in strokes.flat_map(notes_of) { note.at == strokes[i].at }

  if strokes.size > 0 { gives_singles_one_note(strokes[..strokes.size - 1]) }
}

proof fn later_notes_move_no_rest(parts: [List<Note>], notes: [Note], cut: Size, end: Int) {
  require cut <= notes.size and are_phrases(parts, notes[..cut], end)

  claim are_phrases(parts, notes, end)

  if parts.last() is some(last) {
    later_notes_move_no_rest(parts[..parts.size - 1], notes, cut, end - last.size)
  }
}

// A gap just after a pause can't stand out from that pause, so it's a rest only if it's another.
proof fn earlier_notes_move_no_rest(
  before: [List<Note>],
  after: [List<Note>],
  notes: [Note],
  pause: Size,
  end: Int,
) {
  require is_pause(notes, pause)
  require are_phrases(before, notes, pause) and are_phrases(after, notes[pause..], end)

  claim are_phrases(before + after, notes, pause + end)

  if after.last() is some(last) {
    earlier_notes_move_no_rest(before, after[..after.size - 1], notes, pause, end - last.size)
  }
}

proof fn divides_one_way(parts: [List<Note>], others: [List<Note>], notes: [Note], end: Int) {
  require are_phrases(parts, notes, end) and are_phrases(others, notes, end)

  claim parts == others

  if parts.last() is some(last) and others.last() is some(other) {
    divides_one_way(parts[..parts.size - 1], others[..others.size - 1], notes, end - last.size)
  }
}
