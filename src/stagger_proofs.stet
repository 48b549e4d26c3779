// The steps that prove stagger.stet's claims, first of one set and then of the whole flower.
part of stagger

// What `starts_well` says of every layer, for one set by itself.
spec fn shares_well(set: [Stroke], teeth: [Int], current: Pattern) -> Bool {
  teeth.size == set.size and every j in 0..set.size {
    0 <= teeth[j] < current.spacing
      and is_new_or_forced(set[j].line, teeth[j], set[..j], teeth[..j])
      and every i in 0..j {
        if teeth[i] == teeth[j] { j >= current.spacing }
      }
  }
}

// These are all the positions that have the pattern, in order.
spec fn are_positions_of(positions: [Int], wanted: Pattern, patterns: [Pattern]) -> Bool {
  is_complete = every j in 0..patterns.size {
    if patterns[j] == wanted { positions.has(j) }
  }

  is_complete and every k in 0..positions.size {
    0 <= positions[k] < patterns.size
      and patterns[positions[k]] == wanted
      and patterns[..positions[k]].count_of(wanted) == k
      and every h in 0..k { positions[h] < positions[k] }
  }
}

// Once a set has been given its teeth, its layers start well, and so do those that did before.
proof fn settling_a_set(
  strokes: [Stroke],
  before: [Int],
  after: [Int],
  current: Pattern,
  members: [Int],
  set: [Stroke],
  teeth: [Int],
) {
  require before.size == strokes.size, after.size == strokes.size
  require are_positions_of(members, current, patterns_of(strokes))
  require set.size == members.size, shares_well(set, teeth, current)
  require every k in 0..members.size {
    set[k] == strokes[members[k]] and teeth[k] == after[members[k]]
  }

  require every i in 0..strokes.size {
    if patterns_of(strokes)[i] != current { after[i] == before[i] }
  }

  claim every j in 0..strokes.size {
    if patterns_of(strokes)[j] == current or starts_well(strokes, before, j) {
      starts_well(strokes, after, j)
    }
  } by {
    member_starts_well(strokes, after, current, members, set, teeth, j)
  }
}

// The layers before a member that have its pattern are just those before it in its set.
proof fn member_starts_well(
  strokes: [Stroke],
  starts: [Int],
  current: Pattern,
  members: [Int],
  set: [Stroke],
  teeth: [Int],
  j: Size,
) {
  require j < strokes.size == starts.size
  require are_positions_of(members, current, patterns_of(strokes))
  require set.size == members.size, shares_well(set, teeth, current)
  require every k in 0..members.size {
    set[k] == strokes[members[k]] and teeth[k] == starts[members[k]]
  }

  claim if pattern(strokes[j].line.pair) == current { starts_well(strokes, starts, j) }

  if members.find(j) is some(at) {
    line = strokes[j].line
    prove every i in 0..j {
      if patterns_of(strokes)[i] == current {
        any h in 0..at { members[h] == i }
      }
    }

    prove every tooth in 0..current.spacing {
      is_drawn(line, tooth, strokes[..j], starts[..j])
        == is_drawn(line, tooth, set[..at], teeth[..at])
    }
  }
}

proof fn even_teeth_differ(count: Size, spacing: Teeth, shift: Size) {
  require count <= spacing
  claim every j in 0..count {
    every i in 0..j {
      even_tooth(i, count, spacing, shift) != even_tooth(j, count, spacing, shift)
    }
  } by {
    // The prover can do without this, but it shows why.
    two_even_teeth_differ(i, j, count, spacing, shift)
  }
}

proof fn two_even_teeth_differ(
  first: Size,
  second: Size,
  count: Size,
  spacing: Teeth,
  shift: Size,
) {
  require first < second < count <= spacing
  claim even_tooth(first, count, spacing, shift) != even_tooth(second, count, spacing, shift)

  // Before dividing by the count, the two offsets are at least a count apart.
  prove first * spacing + count <= second * spacing

  // So their offsets differ, by less than a petal, and one shift can't bring them together.
  prove 0 <= first * spacing / count < second * spacing / count < spacing
}
