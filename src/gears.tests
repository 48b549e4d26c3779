fn petals_and_laps(ring: Teeth, wheel: Teeth) -> (Int, Int) {
  pair = Pair { ring, wheel }
  (pair.petals(), pair.laps())
}

test petals_and_laps {
  96, 24        => (4, 1)
  96, 48        => (2, 1)
  96, 56        => (12, 7)
  105, 63       => (5, 3)
  105, 52       => (105, 52)
  2, 1          => (2, 1)
  10_000, 9_999 => (10_000, 9_999)
}

test "the counts agree with rolling the wheel a tooth at a time" {
  for ring in 2..=60 {
    for wheel in 1..ring {
      var on_ring = 0, on_wheel = 0, laps = 0, tips = Set<Int>()
      loop {
        on_ring = (on_ring + 1) % ring
        on_wheel = (on_wheel + 1) % wheel
        if on_ring == 0 { laps += 1 }
        if on_wheel == 0 { tips.add(on_ring) }
        if on_ring == 0 and on_wheel == 0 { break }
      }

      expect petals_and_laps(ring, wheel) == (tips.size, laps)
    }
  }
}
