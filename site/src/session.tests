import ./stroke { Kind }

fn kind_after(held: Int) -> Kind {
  var session = Session()
  session.press(:right, 1000)
  session.release(:right, 1000 + held)
  session.strokes[0].kind
}

test "a quick press is a single, a longer one a double, and a hold a buzz" {
  expect kind_after(0) == :single and kind_after(159) == :single
  expect kind_after(160) == :double(1160, 5500) and kind_after(303) == :double(1160, 5500)
  expect kind_after(304) == :buzz(304) and kind_after(60_000) == :buzz(776)
}

test "a release that's heard late takes back a bounce that never happened" {
  var session = Session()
  session.press(:left, 0)
  session.hold(:left, 170)
  expect session.strokes[0].kind is :double(_, _)
  session.release(:left, 150)
  session.hold(:left, 900)
  session.release(:left, 900)
  expect session.strokes[0].kind == :single
}

test "one hand can tap while the other holds" {
  var session = Session()
  session.press(:left, 0)
  session.press(:right, 100, spot: 80)
  session.release(:right, 150)
  session.release(:left, 500)
  expect session.strokes
    == [Stroke { hand: :left, at: 0, kind: :buzz(495) }, Stroke { hand: :right, at: 100, spot: 80 }]
}

test "the first of two sticks that land together opens a flam" {
  gap = each(0, 45, 46)
  var session = Session()
  session.press(:left, 0)
  session.press(:right, gap)
  expect session.strokes.map(stroke => stroke.opens_flam) == [gap <= 45, false]
}

test "a tap opens a flam even if its key is up before the other stick lands" {
  gap = each(35, 45, 46)
  var session = Session()
  session.press(:left, 0)
  session.release(:left, 25)
  session.press(:right, gap)
  expect session.strokes.map(stroke => stroke.opens_flam) == [gap <= 45, false]
}

test "of two presses that are reported out of order, it's the earlier that opens a flam" {
  gap = each(1, 45, 46)
  var session = Session()
  session.press(:left, 100)
  session.press(:right, 100 - gap)
  expect session.strokes.map(stroke => stroke.opens_flam) == [false, gap <= 45]
}
