import ./helpers { spell }
import ./notes { last_pause }

fn swapped(notes: [Note]) -> List<Note> {
  notes.map(note => Note { ..note, hand: note.hand.other() })
}

test "a rudiment's notes are grouped, and the others stand alone" {
  found = figures(spell("L L L R L L Rz"))
  expect found.map(figure => figure.notes.size) == [1, 1, 4, 1]
  expect found.filter_map(figure => figure.name) == [Name { rudiment: :paradiddle, lead: :left }]
}

test "no rudiment reaches across a rest" {
  found = figures(spell("R L") + spell("R R", from: 5000))
  expect found.map(figure => figure.opens_phrase) == [true, false, true, false]
}

test "five stroke rolls are told apart by the rest between them" {
  found = figures(spell("R R L L R") + spell("L L R R L", from: 1600))
  expect found.map(figure => figure.name?.rudiment) == [some(Rudiment.five_stroke_roll); 2]
}

test "a line takes as many whole figures as fit" {
  // A paradiddle is 148 wide, and the first has a barline too.
  found = figures(spell("R L R R L R L L R L R R"))
  expect lines(found, 320).map(line => line.size) == [2, 1]
  expect lines(found, 319).map(line => line.size) == [1, 2]
  expect lines(found, 10).map(line => line.size) == [1, 1, 1]
}

test "the notes on each side of the last pause can be named separately" (
  strokes: List<(Hand, u8)>,
) {
  var all = List<Note>(), at = 0
  for (hand, gap) in strokes {
    at += [150, 150, 150, 150, 150, 450, 1500, 1501][gap % 8]
    all.push(Note { hand, at })
  }

  pause = last_pause(all)
  expect figures(all[..pause]) + figures(all[pause..]) == figures(all)

  // No proof would notice if the settled figures were never used, and a long sheet got slow.
  expect Settled(all[..pause]).opens(all) == (pause > 0)
}

test "settled figures that are stale, or that no pause follows, are worked out again" {
  all = spell("R L R R") + spell("L R L L", from: 5000)
  settled = Settled(spell(each("", "R L", "R L R R", "R L R L")))
  expect as_text(settled.figures_for(all)) == "[Paradiddle: R L R R]\n[Paradiddle: L R L L]"
}

test "the copied text has every note, named or not, and a line for each phrase" {
  all = spell("L L L R L L Rz") + spell("L", from: 5000) + spell("r L", from: 9000)
  expect as_text(figures(all)) == "L L [Paradiddle: L R L L] Rz\nL\n[Flam: r L]"
}

test "swapping the hands on a whole sheet only swaps its letters and leads" (
  playing: [(Hand, u8); 24],
) {
  var usual = List<Note>(), at = 0
  for (hand, choice) in playing {
    at += if choice % 11 == 10 { 600 } else { 150 }
    usual.push(Note { hand, at, symbol: if choice % 7 == 6 { :grace } else { :tap } })
  }

  expect figures(swapped(usual)) == figures(usual).map(figure => Figure {
    ..figure,
    notes: swapped(figure.notes),
    name: figure.name.map(name => Name { ..name, lead: name.lead.other() }),
  })
}
