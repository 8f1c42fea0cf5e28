fn second_drop(held: Int, gap: Int) -> Height {
  var stick = Stick.ready
  _ = stick.throw(0, 160)
  stick.lift(held)
  stick.throw(gap, 160)
}

test "a stick that has had time to rise lands at full strength" {
  expect second_drop(80, 80 + lift_time) == full_height
}

test "a hurried stroke is weaker, and so is one after a late lift" {
  expect second_drop(80, 80) == 5500
  expect second_drop(80, 305) == 8875
  expect second_drop(150, 305) < 6500
}

test "a stick that's held comes to rest on the head, and can still make a quiet stroke" {
  var stick = Stick.ready
  _ = stick.throw(0, 160)
  expect [0, 80, 160, 232, 2000].map(now => stick.height_at(now)) == [0, 5500, 0, 4125, 0]
  expect stick.throw(2000, 160) == 2000
}

test "lifting twice doesn't start the lift again" {
  var stick = Stick.lifting(0, 1000, [])
  stick.lift(200)
  expect stick == :lifting(0, 1000, [])
}

// The height that a held stick falls from, and then the top of each hop as it's drawn.
fn tops(from: Height, rebound: Rebound) -> List<Int> {
  var stick = Stick.lifting(0, from, [])
  var found: List<Int> = [stick.throw(0, rebound)], top = 0
  for now in 0..2000 {
    height = stick.height_at(now)
    top = max(top, height)
    if height == 0 and top > 0 { found.push(replace(edit top, 0)) }
  }

  expect top == 0
  found
}

test "watched a millisecond at a time, each hop is lower" (from: Height, rebound: Rebound) {
  seen = tops(from, rebound)
  expect seen.size > 10 and every i in 1..seen.size { seen[i] < seen[i - 1] }
}

test "rounding never levels the last hops of the weakest stroke" {
  seen = tops(0, Rebound(each(100..=260)))
  expect seen.size > 10 and every i in 1..seen.size { seen[i] < seen[i - 1] }
}
