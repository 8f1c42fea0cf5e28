fn written(strokes: [Stroke]) -> Text { write(strokes).map(note => note.sticking()).join(" ") }

fn phrase_sizes(times: [Int]) -> List<Int> {
  phrases(times.map(at => Note { hand: :right, at })).map(phrase => phrase.size)
}

test "a double is two notes, a buzz is one, and a flam opens with a small letter" {
  expect written([
    Stroke { hand: :left, at: 0, opens_flam: true },
    Stroke { hand: :right, at: 20 },
    Stroke { hand: :left, at: 300, kind: :double(460, 5500) },
    Stroke { hand: :right, at: 600, kind: :buzz },
  ]) == "l R L L Rz"
}

test "a tap inside the other hand's double is written between its notes" {
  strokes = [
    Stroke { hand: :right, at: 0, kind: :double(160, 5500) },
    Stroke { hand: :left, at: 80 },
  ]
  expect written(strokes) == "R L R"
  expect write(strokes).map(note => note.drop) == [full_height, full_height, 5500]
}

test "a phrase ends at a long gap, or at one that stands out" {
  expect phrase_sizes([]) == []
  expect phrase_sizes([0, 1500, 3001]) == [2, 1]
  expect phrase_sizes([0, 200, 400, 600, 1100, 1300]) == [4, 2]
}

test "slow or hesitant playing stays in one phrase" {
  expect phrase_sizes([0, 1000, 2000, 3000, 4200]) == [5]
  expect phrase_sizes([0, 200, 400, 1300]) == [4]
  expect phrase_sizes([0, 200, 400, 600, 1099]) == [5]
  expect phrase_sizes([0, 100, 200, 300, 699]) == [5]
}

test "a gap is a rest only if it stands out from each of the three before it" {
  expect phrase_sizes([0, 100, 200, 300, 700]) == [4, 1]
  expect phrase_sizes([0, 161, 261, 361, 761]) == [5]
  expect phrase_sizes([0, 100, 200, 361, 761]) == [5]
  expect phrase_sizes([0, 300, 400, 500, 600, 1000]) == [5, 1]
}
