// Each layer is a ring and a wheel.
fn starts(layers: [(Teeth, Teeth)]) -> List<Int> {
  starting_teeth(layers.map(((ring, wheel)) => pattern(Pair { ring, wheel })))
}

test "layers with the same petals share the gap between two tips evenly" {
  expect starts([]) == []
  expect starts([(96, 56)]) == [0]
  expect starts([(96, 56), (96, 40)]) == [0, 4]
  expect starts([(96, 56), (96, 56), (96, 56)]) == [0, 2, 5]
  expect starts([(96, 36), (96, 60), (96, 36), (96, 60)]) == [0, 3, 6, 9]
}

test "when the teeth run out, they're used in turn" {
  expect starts([(96, 46), (96, 46), (96, 46), (96, 46)]) == [0, 1, 0, 1]
  expect starts([(105, 52), (105, 52)]) == [0, 0]
}

test "layers with other petals or rings fall between the tips before them" {
  expect starts([(96, 56), (96, 80)]) == [0, 4]
  expect starts([(96, 56), (96, 52)]) == [0, 2]
  expect starts([(96, 56), (144, 84)]) == [0, 6]
  expect starts([(96, 56), (96, 80), (96, 56)]) == [0, 2, 4]
}

type SmallPair = Pair where it.ring <= 30

test "the gap is the least of those between every two tips" (
  a: SmallPair,
  b: SmallPair,
  a_start: u8,
  b_start: u8,
) {
  var least = 1.0
  for i in 0..a.petals() {
    for j in 0..b.petals() {
      apart = F64(a_start) / F64(a.ring)
        + F64(i) / F64(a.petals())
        - F64(b_start) / F64(b.ring)
        - F64(j) / F64(b.petals())
      least = min(least, (apart - apart.round()).abs())
    }
  }

  expect (tip_gap(pattern(a), a_start, pattern(b), b_start) - least).abs() < 1e-9
}
