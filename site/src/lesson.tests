import ./notes
import ./score { Name }
import ./session { Session }

test "each demonstration is written down as its own rudiment, twice from each hand" {
  rudiment = each(Rudiment.all)
  rebound: Rebound = each(100, 160, 260)
  var session = Session()
  for cue in cues(rudiment, rebound) {
    if cue.is_press {
      session.press(cue.hand, cue.at, rebound: rebound)
    } else {
      session.release(cue.hand, cue.at)
    }
  }

  expect score.figures(notes.write(session.strokes)).map(figure => figure.name)
    == [Hand.right, Hand.left, Hand.right, Hand.left].map(lead => some(Name { rudiment, lead }))
}
