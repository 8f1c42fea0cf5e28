test "a full stroke bounces freely twice, and is then pressed into a buzz" {
  all = bounces(full_height, 160)
  expect all[..4].map(bounce => bounce.at) == [0, 160, 304, 347]
  expect all[..4].map(bounce => bounce.peak) == [5500, 4125, 1856, 1633]
  expect all.size > 15
}

test "each bounce starts where the last one ended, and is quicker" (
  drop: Height,
  rebound: Rebound,
) {
  all = bounces(drop, rebound)
  for i in 1..all.size {
    expect all[i].at == all[i - 1].end()
    expect all[i].flight < all[i - 1].flight
  }
}

test "a bounce rises from the head to its peak, and falls back" {
  bounce = Bounce { at: 100, fell_from: 2000, peak: 1000, flight: 40 }
  expect [90, 100, 110, 120, 130, 140].map(time => bounce.height_at(time))
    == [0, 0, 750, 1000, 750, 0]
}
