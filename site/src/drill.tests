fn spelled(rudiment: Rudiment, lead: Hand) -> Text {
  line(rudiment).map(step => step?.sticking(lead) else "-").join(" ")
}

// Each line as it's led by the right, worked out by hand, and how many times that's played.
table repeat_of(rudiment: Rudiment) -> (Str, Int) {
  :single_four       => ("R L R L - -", 8)
  :single_roll       => ("R L", 16)
  :double_roll       => ("R R L L", 8)
  :buzz_roll         => ("Rz Lz", 8)
  :paradiddle        => ("R L R R L R L L", 4)
  :double_paradiddle => ("R L R L R R L R L R L L", 4)
  :triple_paradiddle => ("R L R L R L R R L R L R L R L L", 2)
  :paradiddle_diddle => ("R L R R L L", 8)
  :five_stroke_roll  => ("R R L L R - - - L L R R L - - -", 2)
  :seven_stroke_roll => ("R R L L R R L -", 4)
  :triple_roll       => ("R R R L L L", 8)
  :flam              => ("lR rL", 8)
  :flam_tap          => ("lR R rL L", 8)
  :flam_accent       => ("lR L R rL R L", 8)
  :swiss_triplet     => ("lR R L", 16)
  :flam_paradiddle   => ("lR L R R rL R L L", 4)
}

test "each line repeats its rudiment for four bars" {
  rudiment = each(Rudiment.all)
  (sticking, times) = repeat_of(rudiment)
  expect spelled(rudiment, :right) == "{sticking} ".repeat(times).trim()
}

test "a line that's led by the left has the hands swapped" {
  expect spelled(:flam_accent, :left) == "rL R L lR L R ".repeat(8).trim()
  expect spelled(:buzz_roll, :left) == "Lz Rz ".repeat(8).trim()
}

test "silent steps aren't notes" {
  (rudiment, notes) = each(
    (Rudiment.paradiddle, 32),
    (Rudiment.five_stroke_roll, 20),
    (Rudiment.seven_stroke_roll, 28),
    (Rudiment.single_four, 32),
    (Rudiment.flam_accent, 48),
    (Rudiment.swiss_triplet, 48),
    (Rudiment.buzz_roll, 16),
  )

  expect line(rudiment).count(step => step is not none) == notes
}

test "at any pace, the clock wakes just when the place or the nearest step changes" (
  pace: Pace,
  at: i16,
) {
  next = pace.next_change(at)
  [before, still, after] = [Int(at), next - 1, next].map(
    it => (pace.step_reached(it), pace.nearest_step(it))
  ) else panic("there are three")
  expect next > at and still == before and after != before
}
