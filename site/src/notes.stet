// Turns strokes into the notes that are written down, and divides those into phrases.
import ./bounce { Height, full_height }
import ./stroke { Hand, Spot, Stroke }

part proofs/notes

// These are in milliseconds. A rest has at least this much quiet in it, and unless it's over the
// longest gap, it has to stand out too.
const shortest_rest = 400
const longest_gap = 1500

// How many gaps before it a rest is compared with.
const gaps_compared = 3

// How a note is written. A bounce is the second note of a double, and a grace note is the first of
// a flam.
pub type Symbol = tap | bounce | grace | buzz

pub data Note {
  hand: Hand,
  symbol: Symbol = :tap,
  at: Int = 0,
  // How long its stick goes on landing, which only a buzz's does.
  length: Size = 0,
  drop: Height = full_height,
  spot: Spot = 0,
}

fn Note.end(self) -> Int { @at + @length }

// The note as a drummer would type it, such as "R", "l" for a grace note, or "Rz" for a buzz.
pub fn Note.sticking(self) -> Text {
  claim if @hand == :left { result is "L" | "l" | "Lz" } else { result is "R" | "r" | "Rz" }

  match @symbol {
    :tap | :bounce => @hand.letter
    :grace => @hand.letter.lower_ascii()
    :buzz => "{@hand.letter}z"
  }
}

fn notes_of(stroke: Stroke) -> List<Note> {
  claim every note in result { note.hand == stroke.hand and note.spot == stroke.spot }
  claim result.size == if stroke.kind is :double(_, _) { 2 } else { 1 }
  claim result[0].at == stroke.at and result.count(note => note.symbol != :bounce) == 1
  claim result[0].drop == stroke.drop and result[0].symbol != :bounce
  claim (result[0].symbol == :buzz) == (stroke.kind is :buzz(_))
  claim every note in result {
    note.length == if stroke.kind is :buzz(length) { length } else { 0 }
  }

  claim (result[0].symbol == :grace) == (stroke.kind is :single and stroke.opens_flam)
  claim if stroke.kind is :double(at, drop) { result[1].at == at and result[1].drop == drop }

  first = Note { hand: stroke.hand, at: stroke.at, drop: stroke.drop, spot: stroke.spot }
  match stroke.kind {
    :single if stroke.opens_flam => [Note { ..first, symbol: :grace }]
    :single => [first]
    :double(at, drop) => [first, Note { ..first, symbol: :bounce, at, drop }]
    :buzz(length) => [Note { ..first, symbol: :buzz, length }]
  }
}

// The notes are in the order they were heard, since the other hand may land inside a double.
pub fn write(strokes: [Stroke]) -> List<Note> {
  claim is_permutation(result, strokes.flat_map(notes_of))
  claim every i in 1..result.size { result[i - 1].at <= result[i].at }
  claim every hand: Hand {
    result.count(note => note.hand == hand and note.symbol != :bounce)
      == strokes.count(stroke => stroke.hand == hand)
  }

  // The prover only needs to be shown one of the hands.
  proof credits_each_hand(strokes, :left)
  strokes.flat_map(notes_of).sorted_by(note => note.at)
}

// No hand is credited with a stroke that it didn't play, or loses one that it did.
pub proof fn credits_each_hand(strokes: [Stroke], hand: Hand) {
  claim strokes.flat_map(notes_of).count(note => note.hand == hand and note.symbol != :bounce)
    == strokes.count(stroke => stroke.hand == hand)

  if strokes.size > 0 { credits_each_hand(strokes[..strokes.size - 1], hand) }
}

// Single strokes that come one after another are written in that order, at their own times.
pub proof fn writes_singles_as_played(strokes: [Stroke]) {
  require every stroke in strokes { stroke.kind is :single }
  require every i in 1..strokes.size { strokes[i - 1].at < strokes[i].at }

  claim if write(strokes) returns written {
    written.size == strokes.size and every i, note in written { note.at == strokes[i].at }
  }

  gives_singles_one_note(strokes)
}

spec fn gap_before(notes: [Note], i: Int) -> Int {
  require 0 < i < notes.size

  notes[i].at - notes[i - 1].at
}

// A phrase opens at the first note and after each rest. This has README.md's numbers, and not the
// constants above, so that a mistake in one of those is caught.
pub spec fn opens_phrase(notes: [Note], i: Int) -> Bool {
  if i <= 0 or i >= notes.size { return i == 0 }
  gap = gap_before(notes, i)
  if any j in 0..i { notes[i].at < notes[j].at + notes[j].length + 400 } { return false }
  gap > 1500
    or (i > 3
      and 2 * gap
        >= 5
          * max(gap_before(notes, i - 1), max(gap_before(notes, i - 2), gap_before(notes, i - 3))))
}

// Whether the notes before this one are over at just that time. One hand's buzz may outlast the
// other's later notes.
spec fn fall_quiet_at(notes: [Note], i: Int, time: Int) -> Bool {
  0 < i <= notes.size
    and (every j in 0..i { notes[j].at + notes[j].length <= time })
    and any j in 0..i { notes[j].at + notes[j].length == time }
}

// A rest is a long gap, or one that's two and a half times as long as each of the last few.
fn follows_rest(notes: [Note], i: Size, quiet_from: Int) -> Bool {
  proved require i == 0 or fall_quiet_at(notes, i, quiet_from)
  claim result == (i > 0 and opens_phrase(notes, i))

  if i == 0 or notes[i].at - quiet_from < shortest_rest { return false }
  gap = notes[i].at - notes[i - 1].at
  if gap > longest_gap { return true }
  if i <= gaps_compared { return false }
  every j in i - gaps_compared..i { 2 * gap >= 5 * (notes[j].at - notes[j - 1].at) }
}

// A pause is a rest that's so long that the pace before it makes no difference.
pub fn follows_pause(notes: [Note], i: Size) -> Bool {
  0 < i < notes.size
    and notes[i].at - notes[i - 1].at > longest_gap
    and every j in 0..i { notes[i].at - notes[j].end() >= shortest_rest }
}

// Where the notes after the last pause begin. Nothing later can rename the ones before it.
pub fn last_pause(notes: [Note]) -> Size {
  claim result == 0 or follows_pause(notes, result)
  claim every i in result + 1..notes.size { not follows_pause(notes, i) }

  for i in reverse 1..notes.size {
    if follows_pause(notes, i) { return i }
  }

  0
}

// Whether the parts are the notes up to `end`, with a rest between each two and none inside any.
pub spec fn are_phrases(parts: [List<Note>], notes: [Note], end: Int) -> Bool {
  last = parts.last() else return end == 0
  start = end - last.size
  0 <= start < end <= notes.size
    and last == notes[start..end]
    and opens_phrase(notes, start)
    and (every i in start + 1..end { not opens_phrase(notes, i) })
    and are_phrases(parts[..parts.size - 1], notes, start)
}

pub fn phrases(notes: [Note]) -> List<List<Note>> {
  claim result.flat_map(phrase => phrase) == notes
  claim are_phrases(result, notes, notes.size)

  // Timing finds the rests by the phrases' first notes.
  claim every i, note in notes {
    not opens_phrase(notes, i) or any phrase in result { phrase.first() == note }
  }

  claim every phrase in result {
    any i, note in notes { opens_phrase(notes, i) and phrase.first() == note }
  }

  var found = List<List<Note>>(), phrase = List<Note>(), quiet_from = 0
  for i, note in notes {
    invariant phrase.size <= i and (i == 0 or phrase.size > 0)

    if follows_rest(notes, i, quiet_from) { found.push(replace(edit phrase, [])) }
    phrase.push(note)
    quiet_from = if i == 0 { note.end() } else { max(quiet_from, note.end()) }
  }

  if not phrase.is_empty() { found.push(phrase) }
  found
}

spec fn is_pause(notes: [Note], i: Int) -> Bool {
  0 < i < notes.size and opens_phrase(notes, i) and gap_before(notes, i) > longest_gap
}

// The notes on each side of a pause can be divided into phrases separately.
pub proof fn divides_at_pause(
  notes: [Note],
  pause: Size,
  all: [List<Note>],
  before: [List<Note>],
  after: [List<Note>],
) {
  require is_pause(notes, pause)
  require are_phrases(all, notes, notes.size)
  require are_phrases(before, notes[..pause], pause)
  require are_phrases(after, notes[pause..], notes.size - pause)

  claim all == before + after

  later_notes_move_no_rest(before, notes, pause, pause)
  earlier_notes_move_no_rest(before, after, notes, pause, notes.size - pause)
  divides_one_way(all, before + after, notes, notes.size)
}
