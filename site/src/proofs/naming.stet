// Shows that recognize's claims allow only one answer, which doesn't depend on the leading hand.
part of naming

spec fn are_winners(winners: [Match], notes: [Note], patterns: [Pattern]) -> Bool {
  (every winner in winners { winner.is_in(notes, patterns) })
    and (every later in 0..winners.size {
      every earlier in 0..later { winners[earlier].end <= winners[later].start }
    })
    and every found: Match {
      if found.is_in(notes, patterns) {
        any winner in winners { winner.overlaps(found) and not found.outranks(winner, notes) }
      }
    }
}

proof fn match_is_mirrored(found: Match, notes: [Note], swapped: [Note], patterns: [Pattern]) {
  require are_swapped(notes, swapped) and found.is_in(notes, patterns)

  claim found.mirrored().is_in(swapped, patterns)
}

proof fn notes_have_one_name(first: Match, second: Match, notes: [Note], patterns: [Pattern]) {
  require rudiments.are_distinct(patterns)
  require first.is_in(notes, patterns) and second.is_in(notes, patterns)
  require first.start == second.start and first.end == second.end

  claim first == second
}

// If the winner's mirror lost, it would be to a higher match. By induction that one's mirror won
// too, and yet it overlaps this winner.
proof fn winner_is_mirrored(
  winner: Match,
  winners: [Match],
  notes: [Note],
  others: [Match],
  swapped: [Note],
  patterns: [Pattern],
) {
  require rudiments.are_distinct(patterns) and are_swapped(notes, swapped)
  require are_winners(winners, notes, patterns) and are_winners(others, swapped, patterns)
  require winners.has(winner)
  decreases (
    notes.size - winner.size(),
    if winner.rudiment == :single_four { 1 } else { 0 },
    if winner.is_accidental_roll(notes) { winner.start + 1 } else { winner.start },
    if winner.is_accidental_roll(notes) { 1 } else { 0 },
  )

  claim others.has(winner.mirrored())

  mirror = winner.mirrored()
  match_is_mirrored(winner, notes, swapped, patterns)
  if others.first_where(it => it.overlaps(mirror) and not mirror.outranks(it, swapped))
      is some(rival) {
    if rival.outranks(mirror, swapped) {
      winner_is_mirrored(rival, others, swapped, winners, notes, patterns)
    } else {
      notes_have_one_name(rival, mirror, swapped, patterns)
    }
  }
}

proof fn winners_are_mirrored(
  winners: [Match],
  notes: [Note],
  others: [Match],
  swapped: [Note],
  patterns: [Pattern],
) {
  require rudiments.are_distinct(patterns) and are_swapped(notes, swapped)
  require are_winners(winners, notes, patterns) and are_winners(others, swapped, patterns)

  claim others == winners.map(it => it.mirrored())

  prove every other in others { winners.has(other.mirrored()) } by {
    winner_is_mirrored(other, others, swapped, winners, notes, patterns)
  }

  same_members_sorted(others, winners.map(it => it.mirrored()), (a, b) => a.start < b.start)
}
