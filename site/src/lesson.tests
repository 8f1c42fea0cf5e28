import ./helpers { notes_from }
import ./score { Name }

test "each demonstration is written down as its own rudiment, twice from each hand" {
  rudiment = each(Rudiment.all)
  rebound: Rebound = each(100, 160, 260)
  expect score.figures(notes_from(cues(rudiment, rebound), rebound)).map(figure => figure.name)
    == [Hand.right, Hand.left, Hand.right, Hand.left].map(lead => some(Name { rudiment, lead }))
}
