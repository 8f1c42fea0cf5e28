// A stroke every 200 ms, except that one hand's are early.
fn played(sticking: Str, hasty: Hand = :left, early: Int = 0) -> List<Stroke> {
  List.filled_by(sticking.size, i => {
    hand: Hand = if sticking[i] == 'L' { :left } else { :right }
    Stroke { hand, at: 200 * i - (if hand == hasty { early } else { 0 }) }
  })
}

test "the hand that's early is found, and by how much, in any even sticking" {
  sticking = each("RLRLRLRL", "RRLLRRLLRRLL", "RLRRLRLLRLRR", "RLLRLLRLLR")
  hasty = each(Hand.all)
  balance = Balance(played(sticking, hasty, 20))
  expect balance.rushing() == :blames(hasty) and balance.left_lead()?.abs() == 20
  expect Balance(played(sticking, hasty, 7)).rushing() == :even
}

test "speeding up, resting and a flam are nobody's fault" {
  var quickening = played("RLRLRLRL"), resting = played("RLRLRLRL"), flammed = played("RLRLRLRL")
  for i in 0..8 { quickening[i].at -= 10 * i * i }
  for i in 4..8 { resting[i].at += 200 }
  flammed.insert(4, Stroke { hand: :left, at: 770, opens_flam: true })
  for strokes in [quickening, resting, flammed] { expect Balance(strokes).left_lead() == 0 }
}

test "the extra time that a double takes isn't counted as rushing" {
  var strokes = played("RLRLRLRL")
  strokes[3].kind = :double(760, 5500)
  for i in 4..8 { strokes[i].at += 100 }
  expect Balance(strokes).leads == [0, 0, 0, 0]
}

test "there's no verdict on too few strokes, or on one hand" {
  balance = Balance(played(each("", "RLRLR", "RRRRRRRRRR")))
  expect balance.rushing() == :unknown and balance.weakness() == :unknown
}

test "the weaker hand is found, and forgiven once it has played well for a while" {
  var strokes = played("RL".repeat(20))
  for i in [1, 3, 5, 7] { strokes[i].drop = 6000 }
  early = Balance(strokes[..8])
  expect early.weakness() == :blames(:left)
  expect early.strength(:left) == 60 and early.strength(:right) == 100
  expect Balance(strokes).strength(:left) == 100 and Balance(strokes).weakness() == :even
}
