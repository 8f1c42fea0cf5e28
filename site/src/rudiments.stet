// The standard patterns that the page can name.
import ./notes { Mark, Note }
import ./stroke { Hand }

// Each is spelled with the right hand leading. A small letter is a grace note, and z is a buzz.
pub table Rudiment  | title: Str           | sticking: Str {
  single_four       | "Single stroke four" | "R L R L"
  single_roll       | "Single stroke roll" | "R L R L R L R L"
  double_roll       | "Double stroke roll" | "R R L L R R L L"
  buzz_roll         | "Buzz roll"          | "Rz Lz Rz Lz"
  paradiddle        | "Paradiddle"         | "R L R R"
  double_paradiddle | "Double paradiddle"  | "R L R L R R"
  triple_paradiddle | "Triple paradiddle"  | "R L R L R L R R"
  paradiddle_diddle | "Paradiddle-diddle"  | "R L R R L L"
  five_stroke_roll  | "Five stroke roll"   | "R R L L R"
  seven_stroke_roll | "Seven stroke roll"  | "R R L L R R L"
  triple_roll       | "Triple stroke roll" | "R R R L L L"
  flam              | "Flam"               | "l R"
  flam_tap          | "Flam tap"           | "l R R"
  flam_accent       | "Flam accent"        | "l R L R"
  swiss_triplet     | "Swiss army triplet" | "l R R L"
  flam_paradiddle   | "Flam paradiddle"    | "l R L R R"
}

pub data Step { hand: Hand, mark: Mark }

pub data Pattern { rudiment: Rudiment, steps: List<Step> } where steps.size > 0

pub const patterns: List<Pattern> =
  Rudiment.all.map(rudiment => Pattern { rudiment, steps: read_steps(rudiment.sticking) })

// No notes spell two of the rudiments, whichever hand leads. Otherwise the table's order would
// decide between them.
pub const has_no_twins: Bool = are_distinct(patterns)

pub fn are_distinct(all: [Pattern]) -> Bool {
  all.all(first => {
    all.all(second => first == second or first.differs_from(second))
  })
}

fn Pattern.differs_from(self, other: Pattern) -> Bool {
  @steps.size != other.steps.size or any i in 0..@steps.size { @shape_at(i) != other.shape_at(i) }
}

// What a step asks of its note, in terms that don't depend on the lead.
fn Pattern.shape_at(self, i: Size) -> (Bool, Bool, Bool) {
  (@steps[i].hand == @steps[0].hand, @steps[i].mark == :grace, @steps[i].mark == :buzz)
}

pub fn read_steps(sticking: Str) -> List<Step> {
  sticking.words().list().map(word => read_step(word))
}

pub table read_step(word: Str) -> Step {
  "R"  => Step { hand: :right, mark: :tap }
  "L"  => Step { hand: :left, mark: :tap }
  "r"  => Step { hand: :right, mark: :grace }
  "l"  => Step { hand: :left, mark: :grace }
  "Rz" => Step { hand: :right, mark: :buzz }
  "Lz" => Step { hand: :left, mark: :buzz }
  else => panic("a sticking has a word that isn't a note")
}

pub fn Step.hand_for(self, lead: Hand) -> Hand {
  if lead == :right { @hand } else { @hand.other() }
}

// A double may be two taps or one press that bounces, so a bounce counts as a tap.
pub fn Step.accepts(self, note: Note, lead: Hand) -> Bool {
  // Steps are spelled for a right-hand lead, so an R is whichever hand leads.
  spec has_hand = (note.hand == lead) == (@hand == :right)
  spec has_mark = if @mark == :tap { note.mark is :tap | :bounce } else { note.mark == @mark }
  claim result == (has_hand and has_mark)

  note.hand == @hand_for(lead) and (note.mark == @mark or (note.mark == :bounce and @mark == :tap))
}
