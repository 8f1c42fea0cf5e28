fn second_drop(held: Int, gap: Int) -> Height {
  var stick = Stick.ready
  _ = stick.throw(0, 160)
  stick.lift(held)
  stick.throw(gap, 160)
}

test "a stick that has had time to rise lands at full strength" {
  expect second_drop(80, 80 + lift_time) == full_height
}

test "a hurried stroke is weaker, and so is one after a late lift" {
  expect second_drop(80, 80) == 5500
  expect second_drop(80, 305) == 8875
  expect second_drop(150, 305) < 6500
}

test "a stick that's held comes to rest on the head, and can still make a quiet stroke" {
  var stick = Stick.ready
  _ = stick.throw(0, 160)
  expect [0, 80, 160, 232, 2000].map(now => stick.height_at(now)) == [0, 5500, 0, 4125, 0]
  expect stick.throw(2000, 160) == 2000
}

test "lifting twice doesn't start the lift again" {
  var stick = Stick.lifting(0, 1000, [])
  stick.lift(200)
  expect stick == :lifting(0, 1000, [])
}

test "watched a millisecond at a time, each hop is lower" (from: Height, rebound: Rebound) {
  var stick = Stick.lifting(0, from, [])
  var last_top: Int = stick.throw(0, rebound), top = 0, hops = 0
  for now in 0..2000 {
    height = stick.height_at(now)
    top = max(top, height)
    if height == 0 and top > 0 {
      expect top < last_top
      (last_top, top, hops) = (top, 0, hops + 1)
    }
  }

  expect hops >= 10 and top == 0
}
