import ./stroke { Kind }

fn kind_after(held: Int) -> Kind {
  var session = Session()
  session.press(:right, 1000)
  session.release(:right, 1000 + held)
  session.strokes[0].kind
}

test "a quick press is a single, a longer one a double, and a hold a buzz" {
  expect kind_after(0) == :single and kind_after(159) == :single
  expect kind_after(160) == :double(1160, 5500) and kind_after(303) == :double(1160, 5500)
  expect kind_after(304) == :buzz(304) and kind_after(60_000) == :buzz(776)
}

test "a release that's heard late takes back a bounce that never happened" {
  var session = Session()
  session.press(:left, 0)
  session.hold(:left, 170)
  expect session.strokes[0].kind is :double(_, _)
  session.release(:left, 150)
  session.hold(:left, 900)
  session.release(:left, 900)
  expect session.strokes[0].kind == :single
}

test "one hand can tap while the other holds" {
  var session = Session()
  session.press(:left, 0)
  session.press(:right, 100, spot: 80)
  session.release(:right, 150)
  session.release(:left, 500)
  expect session.strokes
    == [Stroke { hand: :left, at: 0, kind: :buzz(495) }, Stroke { hand: :right, at: 100, spot: 80 }]
}

test "the first of two sticks that land together opens a flam" {
  gap = each(0, 45, 46)
  var session = Session()
  session.press(:left, 0)
  session.press(:right, gap)
  expect session.strokes.map(stroke => stroke.opens_flam) == [gap <= 45, false]
}

test "a tap opens a flam even if its key is up before the other stick lands" {
  gap = each(35, 45, 46)
  var session = Session()
  session.press(:left, 0)
  session.release(:left, 25)
  session.press(:right, gap)
  expect session.strokes.map(stroke => stroke.opens_flam) == [gap <= 45, false]
}

test "of two presses that are reported out of order, it's the earlier that opens a flam" {
  gap = each(1, 45, 46)
  var session = Session()
  session.press(:left, 100)
  session.press(:right, 100 - gap)
  expect session.strokes.map(stroke => stroke.opens_flam) == [false, gap <= 45]
}

fn tap(edit session: Session, hand: Hand, at: Int) {
  session.press(hand, at)
  session.release(hand, at + 70)
}

test "only the latest Clear that took something is undone, and only once" {
  var session = Session()
  tap(edit session, :right, 0)
  expect not session.can_undo()
  session.clear()
  tap(edit session, :left, 1000)
  session.clear()
  session.clear()
  expect session.strokes.is_empty() and session.can_undo()
  for _ in 0..2 {
    session.undo_clear()
    expect session.strokes == [Stroke { hand: :left, at: 1000 }] and not session.can_undo()
  }
}

test "a key that's down during Undo goes on with its own stroke" {
  hand = each(Hand.all)
  var session = Session()
  tap(edit session, hand, 0)
  session.clear()
  session.press(hand, 1000)
  session.undo_clear()
  session.release(hand, 1500)
  expect session.strokes == [Stroke { hand, at: 0 }, Stroke { hand, at: 1000, kind: :buzz(495) }]
}

test "a stroke just after Clear doesn't make a grace note of one that comes back" {
  var session = Session()
  session.press(:left, 0)
  session.clear()
  tap(edit session, :right, 30)
  session.undo_clear()
  expect session.strokes == [Stroke { hand: :left, at: 0 }, Stroke { hand: :right, at: 30 }]
}
