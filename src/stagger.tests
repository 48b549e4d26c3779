// Each layer is a ring and a wheel, and is the only one of its request.
fn strokes_of(layers: [(Teeth, Teeth)]) -> List<Stroke> {
  layers.map(((ring, wheel)) => {
    Stroke { line: Line { pair: Pair { ring, wheel }, distance: 5 }, pen_index: 0, pen_count: 1 }
  })
}

fn starts(layers: [(Teeth, Teeth)]) -> List<Int> { starting_teeth(strokes_of(layers)) }

test "layers with the same petals share the gap between two tips evenly" {
  expect starts([]) == []
  expect starts([(96, 56)]) == [0]
  expect starts([(96, 56), (96, 40)]) == [0, 4]
  expect starts([(96, 56), (96, 56), (96, 56)]) == [0, 2, 5]
  expect starts([(96, 36), (96, 60), (96, 36), (96, 60)]) == [0, 3, 6, 9]
}

test "when the teeth run out, they're used in turn" {
  expect starts([(96, 46), (96, 46), (96, 46), (96, 46)]) == [0, 1, 0, 1]
  expect starts([(105, 52), (105, 52)]) == [0, 0]
}

test "a layer that has to share a tooth takes the least used one that gives a new line" {
  expect starts([(96, 46), (96, 50), (96, 46), (96, 50)]) == [0, 1, 1, 0]
  expect starts([(96, 45), (96, 51), (96, 51), (96, 45), (96, 45)]) == [0, 1, 2, 1, 2]
  expect starts([(96, 45), (96, 45), (96, 45), (96, 51), (96, 63)]) == [0, 1, 2, 0, 1]

  // Sharing a busier tooth is better than retracing.
  expect starts([(96, 46), (96, 50), (96, 58), (96, 50)]) == [0, 1, 0, 0]
}

test "layers with other petals or rings fall between the tips before them" {
  expect starts([(96, 56), (96, 80)]) == [0, 4]
  expect starts([(96, 56), (96, 52)]) == [0, 2]
  expect starts([(96, 56), (144, 84)]) == [0, 6]
  expect starts([(96, 56), (96, 80), (96, 56)]) == [0, 2, 4]
}

test "a layer that can't be avoided doesn't stop a later one from avoiding the others" {
  // From any tooth, 24 petals have some tips in line with those of 32. They can still miss the 12.
  expect starts([(96, 45), (96, 56), (96, 52)]) == [0, 0, 2]
}

type SmallPair = Pair where it.ring <= 30

test "the gap is the least of those between every two tips" (
  a: SmallPair,
  b: SmallPair,
  a_start: u8,
  b_start: u8,
) {
  var least = 1.0
  for i in 0..a.petals() {
    for j in 0..b.petals() {
      apart = F64(a_start) / F64(a.ring)
        + F64(i) / F64(a.petals())
        - F64(b_start) / F64(b.ring)
        - F64(j) / F64(b.petals())
      least = min(least, (apart - apart.round()).abs())
    }
  }

  expect (tip_gap(pattern(a), a_start, pattern(b), b_start) - least).abs() < 1e-9
}

// These have from 1 to 24 starts, and are few enough that a list of them repeats some.
const patterns_tried = [
  (96, 56),
  (96, 46),
  (96, 45),
  (96, 24),
  (96, 36),
  (105, 52),
  (105, 63),
  (144, 84),
]

type PatternTried = Size where it < 8
type Mix = List<PatternTried> where it.size <= 12

fn strokes_in(mix: Mix) -> List<Stroke> { strokes_of(mix.map(at => patterns_tried[at])) }

test "like layers are spread as evenly as whole teeth allow" (mix: Mix) {
  patterns = patterns_of(strokes_in(mix))
  teeth = starting_teeth(strokes_in(mix))
  for current in patterns {
    var alike = List<Int>()
    for at, other in patterns {
      if other == current { alike.push(teeth[at]) }
    }

    // Around one petal, the gaps differ by at most a tooth, and each tooth is used about as often.
    alike.sort()
    ring = alike + [alike[0] + current.spacing]
    gaps = List.filled_by(alike.size, at => ring[at + 1] - ring[at])
    expect gaps.all(gap => gaps.all(other => gap - other <= 1))
    times = List.filled_by(current.spacing, tooth => alike.count(start => start == tooth))
    expect times.all(count => times.all(other => count - other <= 1))
  }
}

// The positions of each layer of the set that begins at `first`, with each layer of an earlier set.
fn pairings(patterns: [Pattern], first: Size) -> List<(Int, Int)> {
  var pairs = List<(Int, Int)>()
  for i, own in patterns {
    for j, other in patterns {
      if own == patterns[first] and patterns[..first].has(other) { pairs.push((i, j)) }
    }
  }

  pairs
}

test "no turn of a later set would keep its tips further from those before it" (mix: Mix) {
  patterns = patterns_of(strokes_in(mix))
  teeth = starting_teeth(strokes_in(mix))
  for first, current in patterns {
    if patterns[..first].has(current) { continue }
    gaps = List.filled_by(current.spacing, turn => {
      var least = 1.0
      for (i, j) in pairings(patterns, first) {
        least = min(least, tip_gap(current, teeth[i] + turn, patterns[j], teeth[j]))
      }

      least
    })

    expect gaps.all(gap => gap <= gaps[0])
  }
}

// Where a layer's tips are, in parts of a turn so small that a tooth of each ring tried is whole.
fn tip_angles(pair: Pair, start: Int) -> Set<Int> {
  turn = 10_080
  Set.of(List.filled_by(pair.petals(), tip => (start + tip * pair.wheel) * turn / pair.ring % turn))
}

test "no turn of a later set would put fewer tips in line with those before it" (mix: Mix) {
  strokes = strokes_in(mix)
  patterns = patterns_of(strokes)
  teeth = starting_teeth(strokes)
  for first, current in patterns {
    if patterns[..first].has(current) { continue }

    // Like layers on one tooth have their tips in the same places, and each place counts once.
    var seen = Set<(Int, Pattern, Int)>(), pairs = List<(Int, Int)>()
    for (i, j) in pairings(patterns, first) {
      if not seen.has((teeth[i], patterns[j], teeth[j])) { pairs.push((i, j)) }
      seen.add((teeth[i], patterns[j], teeth[j]))
    }

    in_line = List.filled_by(current.spacing, turn => pairs.sum(((i, j)) => {
      own = tip_angles(strokes[i].line.pair, teeth[i] + turn)
      own.intersection(tip_angles(strokes[j].line.pair, teeth[j])).size
    }))

    expect in_line.min() == in_line[0]
  }
}

test "no turn of a later set would move it away from one layer, and nearer to none" (mix: Mix) {
  patterns = patterns_of(strokes_in(mix))
  teeth = starting_teeth(strokes_in(mix))
  for first, current in patterns {
    if patterns[..first].has(current) { continue }
    for turn in 1..current.spacing {
      gains = pairings(patterns, first).map(((i, j)) => {
        turned = tip_gap(current, teeth[i] + turn, patterns[j], teeth[j])
        turned - tip_gap(current, teeth[i], patterns[j], teeth[j])
      })

      expect gains.any(gain => gain < 0.0) or gains.all(gain => gain == 0.0)
    }
  }
}
