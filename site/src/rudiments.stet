// The standard patterns that the page can name.
import ./notes { Note, Symbol }
import ./stroke { Hand }

// Each is spelled with the right hand leading. A small letter is a grace note, and z is a buzz.
pub table Rudiment  | title: Str           | sticking: Str {
  single_four       | "Single stroke four" | "R L R L"
  single_roll       | "Single stroke roll" | "R L R L R L R L"
  double_roll       | "Double stroke roll" | "R R L L R R L L"
  buzz_roll         | "Buzz roll"          | "Rz Lz Rz Lz"
  paradiddle        | "Paradiddle"         | "R L R R"
  double_paradiddle | "Double paradiddle"  | "R L R L R R"
  triple_paradiddle | "Triple paradiddle"  | "R L R L R L R R"
  paradiddle_diddle | "Paradiddle-diddle"  | "R L R R L L"
  five_stroke_roll  | "Five stroke roll"   | "R R L L R"
  seven_stroke_roll | "Seven stroke roll"  | "R R L L R R L"
  triple_roll       | "Triple stroke roll" | "R R R L L L"
  flam              | "Flam"               | "l R"
  flam_tap          | "Flam tap"           | "l R R"
  flam_accent       | "Flam accent"        | "l R L R"
  swiss_triplet     | "Swiss army triplet" | "l R R L"
  flam_paradiddle   | "Flam paradiddle"    | "l R L R R"
}

// One note of a rudiment's sticking, as it's played when the right hand leads.
pub data PatternNote { hand: Hand, symbol: Symbol }

pub data Pattern { rudiment: Rudiment, notes: List<PatternNote> } where notes.size > 0

pub const patterns: List<Pattern> =
  Rudiment.all.map(rudiment => Pattern { rudiment, notes: read_sticking(rudiment.sticking) })

pub fn Rudiment.pattern(self) -> read Pattern { patterns[Int(self)] }

// No notes spell two of the rudiments, whichever hand leads. Otherwise the table's order would
// decide between them.
pub const has_no_twins: Bool = are_distinct(patterns)

pub fn are_distinct(all: [Pattern]) -> Bool {
  all.all(first => {
    all.all(second => first == second or first.differs_from(second))
  })
}

fn Pattern.differs_from(self, other: Pattern) -> Bool {
  @notes.size != other.notes.size or any i in 0..@notes.size { @shape_at(i) != other.shape_at(i) }
}

// What the pattern asks for at one place, in terms that don't depend on the lead.
fn Pattern.shape_at(self, i: Size) -> (Bool, Bool, Bool) {
  (@notes[i].hand == @notes[0].hand, @notes[i].symbol == :grace, @notes[i].symbol == :buzz)
}

pub fn read_sticking(sticking: Str) -> List<PatternNote> {
  sticking.words().list().map(word => read_word(word))
}

table read_word(word: Str) -> PatternNote {
  "R"  => PatternNote { hand: :right, symbol: :tap }
  "L"  => PatternNote { hand: :left, symbol: :tap }
  "r"  => PatternNote { hand: :right, symbol: :grace }
  "l"  => PatternNote { hand: :left, symbol: :grace }
  "Rz" => PatternNote { hand: :right, symbol: :buzz }
  "Lz" => PatternNote { hand: :left, symbol: :buzz }
  else => panic("a sticking has a word that isn't a note")
}

// The note's word in the table above.
pub fn PatternNote.sticking(self) -> Text { Note { hand: @hand, symbol: @symbol }.sticking() }

pub fn PatternNote.hand_for(self, lead: Hand) -> Hand {
  if lead == :right { @hand } else { @hand.other() }
}

// A double may be two taps or one press that bounces, so a bounce counts as a tap.
pub fn PatternNote.accepts(self, note: Note, lead: Hand) -> Bool {
  // A pattern is spelled for a right-hand lead, so an R is whichever hand leads.
  spec has_hand = (note.hand == lead) == (@hand == :right)
  spec has_symbol = if @symbol == :tap {
    note.symbol is :tap | :bounce
  } else {
    note.symbol == @symbol
  }

  claim result == (has_hand and has_symbol)

  note.hand == @hand_for(lead)
    and (note.symbol == @symbol or (note.symbol == :bounce and @symbol == :tap))
}
