// How much of a pitch there is in a sound.
fn strength_of(hertz: F64, samples: [F32]) -> F64 {
  var across = 0.0, up = 0.0
  for i, sample in samples {
    angle = tau * hertz * F64(i) / F64(sample_rate)
    across += F64(sample) * angle.cos()
    up += F64(sample) * angle.sin()
  }

  across.hypot(up)
}

test "the center thumps, the edge rings and the rim clicks" {
  (center, edge, rim) = (hit(0, 1), hit(90, 1), hit(100, 1))
  expect strength_of(188.0, center) > 5.0 * strength_of(549.0, center)
  expect strength_of(549.0, edge) > 1.5 * strength_of(188.0, edge)
  expect strength_of(1790.0, rim) > 10.0 * strength_of(188.0, rim)
}

test "a hit is loud at once, and has died away before its samples end" {
  samples = hit(each(0, 50, 90, 100), each(0..3))
  expect samples[..100].any(sample => sample.abs() > 0.3)
  expect samples[samples.size - 100..].all(sample => sample.abs() < 0.001)
}

test "a bar at 120 lasts two seconds, and clicks every half second" {
  bar = clicks(4, 120)
  expect bar.size == 96_000
  for start in 0..96_000 by 24_000 {
    expect bar[start + 10] > 0.5 and bar[start + 23_990].abs() < 0.001
  }
}

test "a bar at 50 clicks every 1.2 seconds" {
  bar = clicks(4, 50)
  expect bar.size == 230_400
  for start in 0..230_400 by 57_600 {
    expect bar[start + 10] > 0.5 and bar[start + 57_590].abs() < 0.001
  }
}
