import ./notes
import ./rudiments { Rudiment }
import ./session { Session }

table Roll   | sticking: Str {
  singles    | "RL"
  doubles    | "RRLL"
  triples    | "RRRLLL"
  paradiddle | "RLRRLRLL"
  lopsided   | "RLL"
}

// From just over a flam, up to the longest that needn't be a rest.
type Gap = Int where 46 <= it <= 1500

// The gaps are used in turn. `second` plays each L, so :right swaps the hands.
fn tapped(sticking: Str, gaps: [Int], second: Hand) -> List<Stroke> {
  var strokes = List<Stroke>(), at = 0
  for i, letter in sticking.bytes {
    strokes.push(Stroke { hand: if letter == 'L' { second } else { second.other() }, at })
    at += gaps[i % gaps.size]
  }

  strokes
}

// How much the hand is said to rush by, if it's named.
fn rush_of(hand: Hand, strokes: [Stroke]) -> Int? {
  balance = Balance(strokes)
  if balance.rushing() == :blames(hand) { balance.average_earliness()?.abs() } else { none }
}

fn hurried(strokes: [Stroke], hand: Hand, early: Int) -> List<Stroke> {
  strokes.map(it => Stroke { ..it, at: it.at - (if it.hand == hand { early } else { 0 }) })
}

fn has_flam_or_rest(strokes: [Stroke]) -> Bool {
  notes.phrases(notes.write(strokes)).size > 1
    or any i in 1..strokes.size { strokes[i].at - strokes[i - 1].at <= 45 }
}

test "the hand that's early is found, and by how much, in any even sticking" {
  sticking = each("RLRLRLRL", "RRLLRRLLRRLL", "RLRRLRLLRLRR", "RLLRLLRLLR")
  hasty = each(Hand.all)
  even = tapped(sticking, [200], :left)
  balance = Balance(hurried(even, hasty, 20))
  expect balance.rushing() == :blames(hasty) and balance.average_earliness()?.abs() == 20
  expect Balance(hurried(even, hasty, 7)).rushing() == :even
}

test "a limp that repeats is named, however lopsided it is" {
  hand = each(Hand.all)
  (short, long, rush) = each((150, 250, 50), (145, 255, 55), (90, 160, 35), (100, 300, 100))
  expect rush_of(hand, tapped("RL".repeat(16), [short, long], hand)) == rush
}

test "a limp is named after an even start" {
  hand = each(Hand.all)
  gaps = List.filled(10, 200) + List.filled_by(21, i => [140, 260][i % 2])
  expect rush_of(hand, tapped("RL".repeat(16), gaps, hand)) is some(35..=60)
}

test "a limp is named in a double stroke roll" {
  hand = each(Hand.all)
  expect rush_of(hand, tapped("RRLL".repeat(8), [200, 140, 200, 260], hand)) == 60
}

test "a lone hesitation, a change of speed and a long last note leave the hands even" {
  hand = each(Hand.all)
  speeds = List.filled(8, 300) + List.filled(16, 150) + List.filled(7, 300)
  strokes = each(
    tapped("RL".repeat(8), List.filled(7, 200) + [390], hand),
    tapped("RL".repeat(16), speeds, hand),
    tapped("RRLLRRL".repeat(4), List.filled(6, 180) + [360], hand),
    tapped("RLRL".repeat(8), [150, 150, 150, 300], hand),
  )
  expect Balance(strokes).rushing() == :even
}

test "in any steady roll, a hand is told exactly how early it is, up to a flam or a rest" (
  roll: Roll,
  gap: Gap,
  hand: Hand,
  repeats: u8,
) {
  steady = tapped(roll.sticking.repeat(3 + repeats % 16), [gap], hand)
  for early in 8..gap by 7 {
    strokes = hurried(steady, hand, early)
    if has_flam_or_rest(strokes) { break }
    expect rush_of(hand, strokes) == early
  }
}

test "a hand that's named in a wobbly roll is only blamed more as it gets earlier" (
  wobbles: [u8; 32],
  hand: Hand,
) {
  sticking = each("RL".repeat(16), "RRLL".repeat(8))
  wobbly = tapped(sticking, wobbles.map(wobble => 140 + Int(wobble)), hand)
  var blamed = 0
  for early in 0..400 by 5 {
    strokes = hurried(wobbly, hand, early)
    if has_flam_or_rest(strokes) { break }
    rush = rush_of(hand, strokes) else 0
    expect rush >= blamed
    blamed = rush
  }
}

test "swapping the hands only swaps which is named" (playing: List<(Hand, u8)>) {
  sticking = playing.map(((hand, _)) => hand.letter).join("").repeat(4)
  gaps = playing.map(((_, gap)) => 50 + 2 * Int(gap))
  (usual, swapped) = (tapped(sticking, gaps, :left), tapped(sticking, gaps, :right))
  expect Balance(swapped).average_earliness()
    == Balance(usual).average_earliness().map(early => -early)
  expect Balance(swapped).rushing() == match Balance(usual).rushing() {
    :blames(hand) => Verdict.blames(hand.other())
    other => other
  }
}

test "wherever a hesitation, a stumble or a change of speed falls, it's nobody's fault" {
  at = each(0..15)
  hesitant = List.filled_by(16, i => if i == at { 340 } else { 200 })
  hasty = List.filled_by(16, i => if i == at { 60 } else { 200 })
  quicker = List.filled_by(16, i => if i < at { 340 } else { 200 })
  slower = List.filled_by(16, i => if i < at { 200 } else { 340 })
  for gaps in [hesitant, hasty, quicker, slower] {
    expect Balance(tapped("RL".repeat(8), gaps, :left)).average_earliness() == 0
  }
}

fn with_slip(strokes: [Stroke], i: Size, late: Int) -> List<Stroke> {
  var slipped: List<Stroke> = strokes
  slipped[i].at += late
  slipped
}

test "one slip in eight singles gets neither hand named" {
  (hand, i, late) = (each(Hand.all), each(1..=6), each(-80, 80))
  verdict: Verdict = if i is 1 | 6 { :even } else { :unknown }
  expect Balance(with_slip(tapped("RL".repeat(4), [250], hand), i, late)).rushing() == verdict
}

test "one slip in 32 singles leaves the hands even, and adds nothing to a limp" {
  (hand, sticking) = (each(Hand.all), "RL".repeat(16))
  expect Balance(with_slip(tapped(sticking, [750], hand), 16, each(-250, 250))).rushing() == :even
  expect rush_of(hand, with_slip(tapped(sticking, [220, 280], hand), 16, 100)) == 30
}

// The least slip that makes one of a stroke's gaps 1.7 times the other.
fn least_slip(gap: Int) -> Int { (7 * gap).ceil_div(27) }

// A slip may be so large that it makes a flam.
fn as_heard(strokes: [Stroke]) -> List<Stroke> {
  var session = Session()
  for stroke in strokes {
    session.press(stroke.hand, stroke.at)
    session.release(stroke.hand, stroke.at)
  }

  session.strokes
}

test "in even singles, no slip between two strokes gets a hand named, then or later" {
  set_time_limit(3m)
  (gap, hand) = (each(60, 100, 125, 140, 250, 750, 1000, 1200, 1500), each(Hand.all))
  (even, least) = (tapped("RL".repeat(20), [gap], hand), least_slip(gap))
  for size in [least, max(least, gap - 45), (least + gap) / 2, gap - 1] {
    for late in [-size, size] {
      for i in 1..=6 {
        strokes = as_heard(with_slip(even, i, late))
        for end in i + 2..=strokes.size {
          balance = Balance(strokes[..end])
          expect balance.rushing() is not :blames(_)
          expect end < 10
            or (balance.rushing() == :even and balance.left_earliness.all(it => it == 0))
        }
      }
    }
  }
}

test "in any steady roll, a slip leaves the hands just as they were judged without it" (
  roll: Roll,
  gap: Gap,
  hand: Hand,
  choices: [u8; 3],
) {
  steady = tapped(roll.sticking.repeat(16).first_bytes(32), [gap], hand)
  early = gap * choices[0] / 512
  size = least_slip(gap) + gap * choices[1] / 1024
  for i in 1..31 {
    late = if choices[2] % 2 == 0 { size } else { -size }
    strokes = with_slip(hurried(steady, hand, early), i, late)
    if has_flam_or_rest(strokes) { continue }
    found = Balance(strokes).left_earliness
    expect found.size >= 4 and found.all(it => it == if hand == :left { early } else { -early })
  }
}

test "a slip counts for nothing in a short phrase, or just after playing at another speed" {
  (hand, late) = (each(Hand.all), each(-80, 80))
  fours = tapped("RL".repeat(12), [250, 250, 250, 2000], hand)
  expect Balance(with_slip(fours, each(9, 10), late)).left_earliness == List.filled(10, 0)
  quicker = tapped("RL".repeat(8), List.filled(7, 500) + [2000] + List.filled(8, 250), hand)
  expect Balance(with_slip(quicker, 9, late)).left_earliness == List.filled(10, 0)
}

test "a milder slip goes into the average, and so does one that's made in every four strokes" {
  even = tapped("RL".repeat(16), [270], :left)
  expect Balance(with_slip(even, 16, 69)).left_earliness.filter(it => it != 0) == [34, 69, 34]
  expect Balance(with_slip(even, 16, 70)).left_earliness == List.filled(27, 0)
  expect rush_of(:left, tapped("RL".repeat(16), [250, 330, 170, 250], :left)) == 41
}

test "no rudiment's long last note is blamed on a hand, after any stroke" {
  spelled = each(Rudiment.all).pattern().notes
  next_lead = each(Hand.all)
  gap = each(150, 400)
  var strokes = List<Stroke>(), at = 0
  for pass in 0..10 {
    for note in spelled {
      hand = note.hand_for(if pass % 2 == 0 { :right } else { next_lead })
      if note.symbol == :grace {
        strokes.push(Stroke { hand, at: at - 30, opens_flam: true })
      } else {
        strokes.push(Stroke {
          hand,
          at,
          kind: if note.symbol == :buzz { :buzz(0) } else { :single },
        })

        at += gap
      }

      expect Balance(strokes).rushing() is not :blames(_)
    }

    at += gap
  }
}

test "a Swiss army triplet that limps isn't excused as a long last note" {
  early = each(8..100)
  var strokes = List<Stroke>()
  for i, stroke in hurried(tapped("RRL".repeat(8), [200], :left), :left, early) {
    if i % 3 == 0 {
      strokes.push(Stroke { hand: :left, at: stroke.at - 30, opens_flam: true })
    }

    strokes.push(stroke)
  }

  expect rush_of(:left, strokes) == early
}

test "a triple roll's last note is excused from 1.7 times its gaps, if those are within a fifth" {
  hand = each(Hand.all)
  sticking = "RRRLLL".repeat(5)
  expect rush_of(hand, tapped(sticking, [200, 200, 200, 200, 200, 340], hand)) is none
  expect rush_of(hand, tapped(sticking, [200, 200, 200, 200, 200, 339], hand)) == 69
  expect rush_of(hand, tapped(sticking, [160, 240, 200, 200, 200, 340], hand)) is none
  expect rush_of(hand, tapped(sticking, [159, 241, 200, 200, 200, 340], hand)) == 70
}

test "a long last note neither hides a hand that rushes, nor adds to its blame" {
  hand = each(Hand.all)
  early = each(10, 20, 40, 60, 90)
  fours = tapped("RLRL".repeat(8), [150, 150, 150, 300], :left)
  expect rush_of(hand, hurried(fours, hand, early)) == early
}

test "a long gap that repeats is judged until the sheet shows it as a rest" {
  // The first stroke that counts falls on each note of the pattern.
  sticking = "RRLL".repeat(20).first_bytes(each(77..=80))
  expect rush_of(:left, tapped(sticking, [200, 101, 200, 499], :left)) == 199
  expect Balance(tapped(sticking, [200, 100, 200, 500], :left)).left_earliness == []
  expect rush_of(:left, tapped("RL".repeat(16), [100, 1500], :left)) == 700
  expect Balance(tapped("RL".repeat(16), [100, 1501], :left)).left_earliness == []
}

test "a hand that ends one phrase and opens a slower one isn't blamed" {
  strokes = tapped("RLRLLRLR", [160, 160, 160, 2000, 260, 260, 260], :left)
  expect Balance(strokes).left_earliness == [0, 0, 0, 0]
}

test "speeding up, resting and a flam are nobody's fault" {
  even = tapped("RLRLRLRL", [200], :left)
  var quickening = even, resting = even, flammed = even
  for i in 0..8 { quickening[i].at -= 10 * i * i }
  for i in 4..8 { resting[i].at += 200 }
  flammed.insert(4, Stroke { hand: :left, at: 770, opens_flam: true })
  for strokes in [quickening, resting, flammed] { expect Balance(strokes).average_earliness() == 0 }
}

test "the extra time that a double takes isn't counted as rushing" {
  var strokes = tapped("RLRLRLRL", [200], :left)
  strokes[3].kind = :double(760, 5500)
  for i in 4..8 { strokes[i].at += 100 }
  expect Balance(strokes).left_earliness == [0, 0, 0, 0]
}

test "there's no verdict on too few strokes, or on one hand" {
  balance = Balance(tapped(each("", "RLRLR", "RRRRRRRRRR"), [200], :left))
  expect balance.rushing() == :unknown and balance.weakness() == :unknown
}

test "more strokes are asked for just until there's a verdict, or each hand has eight of the last 32" (
  rhythm: [(Hand, notes.Symbol, u8); 4],
) {
  var strokes = List<Stroke>(), at = 0
  for i in 0..40 {
    (hand, symbol, gap) = rhythm[i % 4]
    kind: stroke.Kind = match symbol {
      :tap | :grace => :single
      :bounce => :double(at + 160, 5500)
      :buzz => :buzz(0)
    }

    strokes.push(Stroke { hand, at, kind, opens_flam: symbol == :grace })
    at += if symbol == :grace { 30 } else { 200 + 8 * Int(gap) }
  }

  // Then the right hand goes on alone, until the left's strokes no longer count.
  for i in 0..32 { strokes.push(Stroke { hand: :right, at: at + 200 * i }) }
  for end in 0..=strokes.size {
    counted = strokes[max(0, end - 32)..end]
    lefts = counted.count(stroke => stroke.hand == :left)
    are_few = lefts < 8 or counted.size - lefts < 8
    balance = Balance(strokes[..end])
    expect (balance.rushing() == :unknown) == (are_few and balance.average_earliness() is none)
    expect are_few or balance.weakness() != :unknown
  }
}

test "the weaker hand is found, and forgiven once it has played well for a while" {
  var strokes = tapped("RL".repeat(20), [200], :left)
  for i in [1, 3, 5, 7] { strokes[i].drop = 6000 }
  early = Balance(strokes[..8])
  expect early.weakness() == :blames(:left)
  expect early.strength(:left) == 60 and early.strength(:right) == 100
  expect Balance(strokes).strength(:left) == 100 and Balance(strokes).weakness() == :even
}

test "a hand is weak from eight points below the other" {
  hand = each(Hand.all)
  (drop, verdict) = each((9300, Verdict.even), (9200, Verdict.blames(hand)))
  var strokes = tapped("RLRLRLRL", [200], :left)
  for edit stroke in strokes {
    if stroke.hand == hand { stroke.drop = drop }
  }

  expect Balance(strokes).weakness() == verdict
}

test "on a long sheet, looking back 64 strokes finds the same rests and slips as on all of it" (
  rhythm: [(Hand, u8); 7],
) {
  sticking = rhythm.map(((hand, _)) => hand.letter).join("").repeat(12)
  gaps = rhythm.map(((_, gap)) => [150, 150, 160, 170, 180, 450][gap % 6])
  strokes = tapped(sticking, gaps, :left)
  expect Balance(strokes).left_earliness
    == judge(measure(strokes[strokes.size - 32..], excused_gaps(strokes)))
}
