// Finds the rudiments in a phrase, and decides between those that overlap.
import ./notes { Note }
import ./rudiments { Pattern, Rudiment }
import ./stroke { Hand }

part proofs/naming

// The notes from `start` up to `end` spell this rudiment.
pub data Match {
  rudiment: Rudiment,
  lead: Hand,
  start: Size,
  end: Size,
  // It's a single stroke roll that gives way to the triple paradiddle on its second note.
  yields: Bool = false,
} where start < end

fn Match.size(self) -> Int { @end - @start }

// How late it counts as starting, in halves of a note. A roll that yields comes between the matches
// on its second note and those on its third.
fn Match.place(self) -> Int {
  2 * @start + (if @yields { 3 } else { 0 })
}

fn Match.overlaps(self, other: Match) -> Bool { @start < other.end and other.start < @end }

spec fn Match.outdoes(self, other: Match) -> Bool { @overlaps(other) and @size() >= other.size() }

// The longer match comes first. Failing that a single stroke four gives way, and then the later
// one.
spec fn Match.outranks(self, other: Match) -> Bool {
  if @size() != other.size() { return @size() > other.size() }
  if (@rudiment == :single_four) != (other.rudiment == :single_four) {
    return other.rudiment == :single_four
  }

  @place() < other.place()
}

// Whether the whole pattern is played from `start`.
pub fn fits(notes: [Note], start: Size, pattern: Pattern, lead: Hand) -> Bool {
  start + pattern.notes.size <= notes.size
    and every i in 0..pattern.notes.size { pattern.notes[i].accepts(notes[start + i], lead) }
}

spec fn are_swapped(notes: [Note], swapped: [Note]) -> Bool {
  swapped.size == notes.size and every i, note in notes {
    swapped[i].hand != note.hand and swapped[i].symbol == note.symbol
  }
}

spec fn Match.mirrored(self) -> Match { Match { ..self, lead: @lead.other() } }

// Swapping the hands of what's played only changes which hand leads.
pub proof fn either_hand_leads(
  notes: [Note],
  swapped: [Note],
  start: Size,
  pattern: Pattern,
  lead: Hand,
) {
  require are_swapped(notes, swapped)

  claim fits(swapped, start, pattern, lead.other()) == fits(notes, start, pattern, lead)
}

// The second note of a double and the first seven of a triple paradiddle spell a roll, by accident.
fn match_at(notes: [Note], start: Size, pattern: Pattern, lead: Hand) -> Match {
  yields = pattern.rudiment == :single_roll
    and fits(notes, start + 1, Rudiment.triple_paradiddle.pattern(), lead.other())
    and start > 0
    and notes[start].hand == notes[start - 1].hand
  Match { rudiment: pattern.rudiment, lead, start, end: start + pattern.notes.size, yields }
}

// Whether the match's notes are the whole of one of the patterns.
pub spec fn Match.is_in(self, notes: [Note], patterns: [Pattern]) -> Bool {
  any pattern in patterns {
    fits(notes, @start, pattern, @lead) and self == match_at(notes, @start, pattern, @lead)
  }
}

// Every complete match in the phrase, and nothing else.
fn all_matches(notes: [Note], patterns: [Pattern]) -> List<Match> {
  claim every start in 0..notes.size {
    every pattern in patterns {
      every lead: Hand {
        if fits(notes, start, pattern, lead) { result.has(match_at(notes, start, pattern, lead)) }
      }
    }
  }

  claim every found in result { found.is_in(notes, patterns) }

  var matches = List<Match>()
  for start in 0..notes.size {
    for pattern in patterns {
      if fits(notes, start, pattern, :right) {
        matches.push(match_at(notes, start, pattern, :right))
      }

      if fits(notes, start, pattern, :left) { matches.push(match_at(notes, start, pattern, :left)) }
    }
  }

  matches
}

// Of two that are equally long the earlier wins, unless it yields or is a single stroke four. A run
// of paradiddles has a four across each join, so a stray note at the start would hide them all.
fn longest_first(matches: [Match]) -> List<Match> {
  claim is_permutation(result, matches)
  claim every later in 0..result.size {
    every earlier in 0..later { not result[later].outranks(result[earlier]) }
  }

  matches.sorted_by(it => (-it.size(), it.rudiment == :single_four, it.place()))
}

// The matches that get written down, in the order they were played.
pub fn recognize(notes: [Note], patterns: [Pattern]) -> List<Match> {
  spec candidates = all_matches(notes, patterns)
  claim every winner in result { candidates.has(winner) and winner.end <= notes.size }

  // No note belongs to two of them.
  claim every later in 0..result.size {
    every earlier in 0..later { result[earlier].end <= result[later].start }
  }

  // A match only ever loses to one that shares a note with it, and is at least as long.
  claim every candidate in candidates {
    any winner in result { winner.outdoes(candidate) }
  }

  // Nor does it lose to one that it outranks, which settles the ties.
  claim every found: Match {
    if found.is_in(notes, patterns) {
      any winner in result { winner.overlaps(found) and not found.outranks(winner) }
    }
  }

  var winners = List<Match>()
  ranked = longest_first(all_matches(notes, patterns))
  for done, candidate in ranked {
    invariant every i in 0..done {
      any winner in winners {
        winner.overlaps(ranked[i]) and not ranked[i].outranks(winner)
      }
    }

    invariant every winner in winners {
      every i in done..ranked.size { not ranked[i].outranks(winner) }
    }

    place = winners.partition_point(winner => winner.end <= candidate.start)
    if place == winners.size or not winners[place].overlaps(candidate) {
      winners.insert(place, candidate)
    }
  }

  winners
}

// Swapping the hands in a phrase gives the same names over the same notes, with the other lead.
pub proof fn names_either_lead_alike(notes: [Note], swapped: [Note]) {
  require are_swapped(notes, swapped)

  claim recognize(swapped, rudiments.patterns)
    == recognize(notes, rudiments.patterns).map(it => it.mirrored())

  // The build works this out from the table.
  prove rudiments.has_no_twins

  winners_are_mirrored(
    recognize(notes, rudiments.patterns),
    notes,
    recognize(swapped, rudiments.patterns),
    swapped,
    rudiments.patterns,
  )
}
