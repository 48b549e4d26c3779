// Chooses the ring tooth at which each layer starts, so that its tips fall between the others'.
//
// Starting one tooth further on turns a drawing by one tooth. Turning it by a whole petal changes
// nothing, so a layer has just `spacing` different starts.
import ./gears { Pair, Teeth }
import ./inventory { Millimeters }

// What a layer draws, before it's turned. `distance` is its hole's, from the center of the wheel.
pub data Line { pair: Pair, distance: Millimeters }

// Where a layer's tips touch: every `spacing` teeth around a ring.
pub data Pattern { ring: Teeth, spacing: Teeth }

pub fn pattern(pair: Pair) -> Pattern {
  Pattern { ring: pair.ring, spacing: pair.teeth_per_petal() }
}

fn Pattern.petals(self) -> Int { @ring / @spacing }

// Spreads `count` layers of one pattern as evenly as whole teeth allow, and returns where the one
// at `place` starts. If there are too few teeth, the first layers take one each.
fn spread(place: Size, count: Size, spacing: Teeth, shift: Size) -> Int {
  claim 0 <= result < spacing

  offset = if place < count <= spacing { place * spacing / count } else { place }
  (shift + offset) % spacing
}

fn spread_all(count: Size, current: Pattern, shift: Size) -> List<Int> {
  List.filled_by(count, place => spread(place, count, current.spacing, shift))
}

// The smallest angle between a tip of one layer and a tip of the other, in turns.
fn tip_gap(a: Pattern, a_start: Int, b: Pattern, b_start: Int) -> F64 {
  // In these units a tooth of either ring is a whole number.
  turn = a.ring * b.ring
  period = (a.spacing * b.ring).gcd(b.spacing * a.ring)
  ahead = (a_start * b.ring - b_start * a.ring).floor_mod(period)
  F64(min(ahead, period - ahead)) / F64(turn)
}

// How well some layers keep clear of others, with what matters most first. More is better. Every
// gap counts, since the narrowest is often the same however the layers are turned.
data Separation {
  minus_tips_in_line: Int,
  gaps: List<F64>,  // between each two layers, narrowest first
}

Separation is Ordered

fn separation(current: Pattern, starts: [Int], placed: [(Pattern, Int)]) -> Separation {
  var tips_in_line = 0, gaps = List<F64>()
  for start in starts {
    for (other, other_start) in placed {
      gap = tip_gap(current, start, other, other_start)
      if gap == 0.0 { tips_in_line += current.petals().gcd(other.petals()) }
      gaps.push(gap)
    }
  }

  gaps.sort_by(gap => gap)
  Separation { minus_tips_in_line: -tips_in_line, gaps }
}

// Turns each pattern's layers together, to keep their tips as clear as possible of those of the
// patterns before it.
fn choose_shifts(patterns: [Pattern]) -> Map<Pattern, Size> {
  var shifts = Map<Pattern, Size>(), placed = List<(Pattern, Int)>()
  for current in patterns {
    if shifts.has(current) { continue }
    count = min(patterns.count(other => other == current), current.spacing)
    turns = List.filled_by(current.spacing, shift => shift)
    best = turns.max_by(shift => separation(current, spread_all(count, current, shift), placed))
      else panic("a petal has a tooth")

    shifts[current] = best
    for start in spread_all(count, current, best) { placed.push((current, start)) }
  }

  shifts
}

// Chooses a tooth for a layer to share with the earlier ones, which began at `starts`. It prefers
// one from which its own line hasn't been drawn, and then the least used.
fn shared_tooth(line: Line, earlier: [Line], starts: [Int]) -> Int {
  require starts.size == earlier.size
  claim 0 <= result < line.pair.teeth_per_petal()
  claim is_new_or_forced(line, result, earlier, starts)

  own = pattern(line.pair)
  var retraces = List.filled(own.spacing, false), uses = List.filled(own.spacing, 0)
  for index, other in earlier {
    invariant every tooth in 0..own.spacing {
      retraces[tooth] == is_drawn(line, tooth, earlier[..index], starts)
    }

    if other == line { retraces[starts[index]] = true }
    if pattern(other.pair) == own { uses[starts[index]] += 1 }
  }

  teeth = List.filled_by(own.spacing, tooth => tooth)
  teeth.min_by(tooth => (retraces[tooth], uses[tooth])) else panic("a petal has a tooth")
}

// One of the layers draws `line` from `tooth`.
pub spec fn is_drawn(line: Line, tooth: Int, lines: [Line], starts: [Int]) -> Bool {
  any k in 0..min(lines.size, starts.size) { lines[k] == line and starts[k] == tooth }
}

// The line hasn't been drawn from `start`, or else it has been from every tooth.
pub spec fn is_new_or_forced(line: Line, start: Int, lines: [Line], starts: [Int]) -> Bool {
  not is_drawn(line, start, lines, starts)
    or every tooth in 0..line.pair.teeth_per_petal() { is_drawn(line, tooth, lines, starts) }
}

pub fn patterns_of(lines: [Line]) -> List<Pattern> { lines.map(line => pattern(line.pair)) }

// Returns each layer's starting tooth, counted clockwise from the top of its ring.
// Layers of one pattern take their teeth in the order of their `fractions`, and a tie goes to the
// earlier layer. If there are too few teeth, they go in their own order.
pub fn starting_teeth(lines: [Line], fractions: [F64]) -> List<Int> {
  require fractions.size == lines.size
  claim result.size == lines.size
  claim every i in 0..lines.size { 0 <= result[i] < lines[i].pair.teeth_per_petal() }

  // A start is only used again once the earlier layers of that pattern have taken every one.
  claim every j in 0..lines.size {
    patterns = patterns_of(lines)
    every i in 0..j {
      if patterns[i] == patterns[j] and result[i] == result[j] {
        patterns[..j].count_of(patterns[j]) >= patterns[j].spacing
      }
    }
  }

  // A line is only drawn twice from one tooth once it's been drawn from every one.
  claim every j in 0..lines.size {
    is_new_or_forced(lines[j], result[j], lines[..j], result[..j])
  }

  patterns = patterns_of(lines)
  shifts = choose_shifts(patterns)
  order = List.filled_by(lines.size, index => index).sorted_by(index => fractions[index])
  var starts = List<Int>()
  for index, current in patterns {
    invariant starts.size == index
    invariant every i in 0..index { 0 <= starts[i] < lines[i].pair.teeth_per_petal() }
    invariant every i in 0..index {
      if patterns[..i].count_of(patterns[i]) < patterns[i].spacing {
        starts[i] == start_at(patterns, order, i, shifts.get(patterns[i]) else 0)
      } else {
        is_new_or_forced(lines[i], starts[i], lines[..i], starts[..i])
      }
    }

    shift = shifts.get(current) else panic("every pattern has a shift")
    if patterns[..index].count(other => other == current) < current.spacing {
      starts.push(start_at(patterns, order, index, shift))
    } else {
      starts.push(shared_tooth(lines[index], lines[..index], starts))
    }
  }

  prove every j in 0..patterns.size {
    every i in 0..j {
      if patterns[i] == patterns[j] and starts[i] == starts[j] {
        patterns[..j].count_of(patterns[j]) >= patterns[j].spacing
      }
    }
  } by {
    starts_differ(patterns, order, i, j, shifts.get(patterns[j]) else 0)
  }

  starts
}

// The positions of one pattern's layers, as they come in `order`, which lists every layer's.
fn alike_in_order(patterns: [Pattern], order: [Int], current: Pattern) -> List<Int> {
  order.filter(other => patterns.get(other) == current)
}

// The layer's place among those of its pattern, which are `alike`.
fn place_of(patterns: [Pattern], alike: [Int], index: Size) -> Size {
  current = patterns[index]
  if alike.size > current.spacing { return patterns[..index].count(other => other == current) }
  alike.find(index) else panic("every layer is in the order")
}

fn start_at(patterns: [Pattern], order: [Int], index: Size, shift: Size) -> Int {
  claim 0 <= result < patterns[index].spacing

  current = patterns[index]
  alike = alike_in_order(patterns, order, current)
  spread(place_of(patterns, alike, index), alike.size, current.spacing, shift)
}

proof fn starts_differ(patterns: [Pattern], order: [Int], i: Size, j: Size, shift: Size) {
  require i < j < patterns.size
  require order.has(i), order.has(j)
  claim if patterns[i] == patterns[j]
      and patterns[..j].count_of(patterns[j]) < patterns[j].spacing {
    patterns[..i].count_of(patterns[i]) < patterns[i].spacing
      and start_at(patterns, order, i, shift) != start_at(patterns, order, j, shift)
  }

  current = patterns[j]
  if patterns[i] == current and patterns[..j].count_of(current) < current.spacing {
    alike = alike_in_order(patterns, order, current)
    first = place_of(patterns, alike, i)
    second = place_of(patterns, alike, j)

    // The two layers have different places among those of their pattern, in either order.
    prove patterns[..i].count_of(current) < patterns[..j].count_of(current)
    prove first != second
    spread_differs(min(first, second), max(first, second), alike.size, current.spacing, shift)
  }
}

proof fn spread_differs(first: Size, second: Size, count: Size, spacing: Teeth, shift: Size) {
  require first < second < count, second < spacing
  claim spread(first, count, spacing, shift) != spread(second, count, spacing, shift)

  if count <= spacing {
    // Before dividing by the count, the two offsets are at least a count apart.
    prove first * spacing + count <= second * spacing

    // So their offsets differ, by less than a petal, and one shift can't bring them together.
    prove 0 <= first * spacing / count < second * spacing / count < spacing
  }
}
