// Finds the rudiments in a phrase, and decides between those that overlap.
import ./notes { Note }
import ./rudiments { Pattern, Rudiment }
import ./stroke { Hand }

part proofs/naming

// The notes from `start` up to `end` spell this rudiment.
pub data Match { rudiment: Rudiment, lead: Hand, start: Size, end: Size } where start < end

fn match_at(start: Size, pattern: Pattern, lead: Hand) -> Match {
  Match { rudiment: pattern.rudiment, lead, start, end: start + pattern.notes.size }
}

fn Match.size(self) -> Int { @end - @start }

fn Match.overlaps(self, other: Match) -> Bool { @start < other.end and other.start < @end }

// Whether the whole pattern is played from `start`.
pub fn fits(notes: [Note], start: Size, pattern: Pattern, lead: Hand) -> Bool {
  start + pattern.notes.size <= notes.size
    and every i in 0..pattern.notes.size { pattern.notes[i].accepts(notes[start + i], lead) }
}

spec fn are_swapped(notes: [Note], swapped: [Note]) -> Bool {
  swapped.size == notes.size and every i, note in notes {
    swapped[i].hand != note.hand and swapped[i].symbol == note.symbol
  }
}

spec fn Match.mirrored(self) -> Match { Match { ..self, lead: @lead.other() } }

// Swapping the hands of what's played only changes which hand leads.
pub proof fn either_hand_leads(
  notes: [Note],
  swapped: [Note],
  start: Size,
  pattern: Pattern,
  lead: Hand,
) {
  require are_swapped(notes, swapped)

  claim fits(swapped, start, pattern, lead.other()) == fits(notes, start, pattern, lead)
}

// Whether the match's notes are the whole of one of the patterns.
pub spec fn Match.is_in(self, notes: [Note], patterns: [Pattern]) -> Bool {
  any pattern in patterns {
    fits(notes, @start, pattern, @lead) and self == match_at(@start, pattern, @lead)
  }
}

// Every complete match in the phrase, and nothing else.
fn all_matches(notes: [Note], patterns: [Pattern]) -> List<Match> {
  claim every start in 0..notes.size {
    every pattern in patterns {
      every lead: Hand {
        if fits(notes, start, pattern, lead) { result.has(match_at(start, pattern, lead)) }
      }
    }
  }

  claim every found in result { found.is_in(notes, patterns) }

  var matches = List<Match>()
  for start in 0..notes.size {
    for pattern in patterns {
      if fits(notes, start, pattern, :right) { matches.push(match_at(start, pattern, :right)) }
      if fits(notes, start, pattern, :left) { matches.push(match_at(start, pattern, :left)) }
    }
  }

  matches
}

// The second note of a double and the first seven of a triple paradiddle spell a single stroke
// roll.
fn Match.is_accidental_roll(self, notes: [Note]) -> Bool {
  @rudiment == :single_roll
    and 0 < @start < notes.size
    and notes[@start].hand == notes[@start - 1].hand
    and fits(notes, @start + 1, Rudiment.triple_paradiddle.pattern(), @lead.other())
}

// The longer match wins. Of two that are equally long the earlier does, except that a single stroke
// four gives way to any other rudiment, and an accidental roll to the match on its second note.
spec fn Match.outranks(self, other: Match, notes: [Note]) -> Bool {
  if @size() != other.size() { return @size() > other.size() }
  if (@rudiment == :single_four) != (other.rudiment == :single_four) {
    return other.rudiment == :single_four
  }

  match (@is_accidental_roll(notes), other.is_accidental_roll(notes)) {
    (true, false) => @start + 1 < other.start
    (false, true) => @start <= other.start + 1
    else => @start < other.start
  }
}

// The lowest rank wins, and its parts are compared in order.
fn Match.rank(self, notes: [Note]) -> (Int, Bool, Int, Bool) {
  // A run of paradiddles has a four across each join, so a stray note before it would hide them
  // all.
  is_four = @rudiment == :single_four

  // An accidental roll goes behind the triple paradiddle that it's made from.
  is_accidental = @is_accidental_roll(notes)
  (-@size(), is_four, if is_accidental { @start + 1 } else { @start }, is_accidental)
}

fn best_first(matches: [Match], notes: [Note]) -> List<Match> {
  claim is_permutation(result, matches)
  claim every later in 0..result.size {
    every earlier in 0..later { not result[later].outranks(result[earlier], notes) }
  }

  matches.sorted_by(it => it.rank(notes))
}

// The matches that get written down, in the order they were played.
pub fn recognize(notes: [Note], patterns: [Pattern]) -> List<Match> {
  spec candidates = all_matches(notes, patterns)
  claim every winner in result { candidates.has(winner) and winner.end <= notes.size }

  // No note belongs to two of them.
  claim every later in 0..result.size {
    every earlier in 0..later { result[earlier].end <= result[later].start }
  }

  // A match only loses to one that shares a note with it, and that it doesn't outrank. So that one
  // is at least as long.
  claim every found: Match {
    if found.is_in(notes, patterns) {
      any winner in result { winner.overlaps(found) and not found.outranks(winner, notes) }
    }
  }

  var winners = List<Match>()
  ranked = best_first(all_matches(notes, patterns), notes)
  for done, candidate in ranked {
    invariant every i in 0..done {
      any winner in winners {
        winner.overlaps(ranked[i]) and not ranked[i].outranks(winner, notes)
      }
    }

    invariant every winner in winners {
      every i in done..ranked.size { not ranked[i].outranks(winner, notes) }
    }

    place = winners.partition_point(winner => winner.end <= candidate.start)
    if place == winners.size or not winners[place].overlaps(candidate) {
      winners.insert(place, candidate)
    }
  }

  winners
}

// Swapping the hands in a phrase gives the same names over the same notes, with the other lead.
pub proof fn names_either_lead_alike(notes: [Note], swapped: [Note]) {
  require are_swapped(notes, swapped)

  claim recognize(swapped, rudiments.patterns)
    == recognize(notes, rudiments.patterns).map(it => it.mirrored())

  // The build works this out from the table.
  prove rudiments.has_no_twins

  winners_are_mirrored(
    recognize(notes, rudiments.patterns),
    notes,
    recognize(swapped, rudiments.patterns),
    swapped,
    rudiments.patterns,
  )
}
