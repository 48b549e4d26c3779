// Chooses the ring tooth at which each layer starts, so that its tips fall between the others'.
//
// Starting one tooth further on turns a drawing by one tooth. Turning it by a whole petal changes
// nothing, so a layer has just `spacing` different starts. The layers that have one pattern form a
// set, which shares those starts.
part stagger_proofs

import ./gears { Pair, Teeth }
import ./inventory { Millimeters }

// What a layer draws, before it's turned. `distance` is its hole's, from the center of the wheel.
pub data Line { pair: Pair, distance: Millimeters }

// A layer that needs a starting tooth. Its pen is one of its request's `pen_count`.
pub data Stroke { line: Line, pen_index: Size, pen_count: Size }

// Where a layer's tips touch: every `spacing` teeth around a ring.
pub data Pattern { ring: Teeth, spacing: Teeth }

pub fn pattern(pair: Pair) -> Pattern {
  Pattern { ring: pair.ring, spacing: pair.teeth_per_petal() }
}

pub fn patterns_of(strokes: [Stroke]) -> List<Pattern> {
  strokes.map(stroke => pattern(stroke.line.pair))
}

fn Pattern.petals(self) -> Int { @ring / @spacing }

// Returns each layer's starting tooth, counted clockwise from the top of its ring. The sets are
// settled one at a time, in the order of their first layers.
pub fn starting_teeth(strokes: [Stroke]) -> List<Int> {
  claim result.size == strokes.size
  claim every j in 0..strokes.size { starts_well(strokes, result, j) }

  patterns = patterns_of(strokes)
  distinct = Set.of(patterns)
  var starts = List.filled(strokes.size, 0), placed = Set<(Pattern, Int)>()
  for current in distinct {
    invariant every j in 0..strokes.size {
      if not _rest.has(patterns[j]) { starts_well(strokes, starts, j) }
    }

    members = positions_of(current, patterns)
    set = members.map(index => strokes[index])
    has_room = set.size <= current.spacing
    teeth = if has_room { spread_out(set, current, placed.keys()) } else { share_out(set, current) }
    for tooth in teeth { placed.add((current, tooth)) }

    spec before = starts
    hand_out(teeth, members, edit starts)
    proof settling_a_set(strokes, before, starts, current, members, set, teeth)
  }

  starts
}

// Starts a set that has a tooth for each layer. It's spread evenly, and turned away from the layers
// that are already `placed`. Its layers take those teeth in order of fraction, and since the sort
// is stable, a tie goes to the earlier one.
fn spread_out(set: [Stroke], current: Pattern, placed: [(Pattern, Int)]) -> List<Int> {
  require set.size <= current.spacing
  claim shares_well(set, result, current)

  shifts = List.filled_by(current.spacing, shift => shift)
  best = shifts.max_by(shift => separation(current, even_teeth(set.size, current, shift), placed))
    else panic("a petal has a tooth")

  order = List.filled_by(set.size, index => index).sorted_by(index => set[index].fraction())
  var starts = List.filled(set.size, 0)
  hand_out(even_teeth(set.size, current, best), order, edit starts)
  starts
}

// How far across a petal the layer would start, if its request had the petal to itself. Equal
// fractions round to the same float, so they tie.
fn Stroke.fraction(self) -> F64 { F64(@pen_index) / F64(@pen_count) }

// `count` teeth across a petal, from `shift` on, as evenly spaced as whole teeth allow.
fn even_teeth(count: Size, current: Pattern, shift: Size) -> List<Int> {
  require count <= current.spacing
  claim result.size == count
  claim every j in 0..count {
    0 <= result[j] < current.spacing and every i in 0..j { result[i] != result[j] }
  }

  proof even_teeth_differ(count, current.spacing, shift)
  List.filled_by(count, place => even_tooth(place, count, current.spacing, shift))
}

fn even_tooth(place: Size, count: Size, spacing: Teeth, shift: Size) -> Int {
  require place < count

  (shift + place * spacing / count) % spacing
}

// How well some layers keep clear of others, with what matters most first. More is better. Every
// gap counts, since the narrowest is often the same however the layers are turned.
data Separation {
  minus_tips_in_line: Int,
  gaps: List<F64>,  // between each two layers, narrowest first
}

Separation is Ordered

fn separation(current: Pattern, starts: [Int], placed: [(Pattern, Int)]) -> Separation {
  var tips_in_line = 0, gaps = List<F64>()
  for start in starts {
    for (other, other_start) in placed {
      gap = tip_gap(current, start, other, other_start)
      if gap == 0.0 { tips_in_line += current.petals().gcd(other.petals()) }
      gaps.push(gap)
    }
  }

  gaps.sort_by(gap => gap)
  Separation { minus_tips_in_line: -tips_in_line, gaps }
}

// The smallest angle between a tip of one layer and a tip of the other, in turns.
fn tip_gap(a: Pattern, a_start: Int, b: Pattern, b_start: Int) -> F64 {
  // In these units a tooth of either ring is a whole number.
  turn = a.ring * b.ring
  period = (a.spacing * b.ring).gcd(b.spacing * a.ring)
  ahead = (a_start * b.ring - b_start * a.ring).floor_mod(period)
  F64(min(ahead, period - ahead)) / F64(turn)
}

// Starts a set that has more layers than teeth. It uses every tooth, so there's no use in turning
// it. The first layers take one each, in their own order, and the rest have to share.
fn share_out(set: [Stroke], current: Pattern) -> List<Int> {
  require set.size > current.spacing
  proved require every stroke in set { pattern(stroke.line.pair) == current }
  claim shares_well(set, result, current)

  var starts = List.filled_by(current.spacing, tooth => tooth)
  for index in current.spacing..set.size {
    starts.push(shared_tooth(set[index].line, current, set[..index], starts))
  }

  starts
}

// Chooses a tooth for a layer to share with the earlier ones of its set, which began at `starts`.
// It prefers one from which its own line hasn't been drawn, and then the least used.
fn shared_tooth(line: Line, current: Pattern, earlier: [Stroke], starts: [Int]) -> Int {
  require starts.size == earlier.size, current == pattern(line.pair)
  claim 0 <= result < current.spacing
  claim is_new_or_forced(line, result, earlier, starts)

  var retraces = List.filled(current.spacing, false), uses = List.filled(current.spacing, 0)
  for index, other in earlier {
    invariant every tooth in 0..current.spacing {
      retraces[tooth] == is_drawn(line, tooth, earlier[..index], starts)
    }

    if other.line == line { retraces[starts[index]] = true }
    uses[starts[index]] += 1
  }

  teeth = List.filled_by(current.spacing, tooth => tooth)
  teeth.min_by(tooth => (retraces[tooth], uses[tooth])) else panic("a petal has a tooth")
}

fn positions_of(wanted: Pattern, patterns: [Pattern]) -> List<Int> {
  claim are_positions_of(result, wanted, patterns)

  var positions = List<Int>()
  for index, other in patterns {
    invariant positions.size == patterns[..index].count_of(wanted)

    if other == wanted { positions.push(index) }
  }

  positions
}

// Gives the first tooth to the layer at the first of the positions, and so on.
fn hand_out(teeth: [Int], positions: [Int], edit starts: List<Int>) {
  require teeth.size == positions.size
  claim starts.size == (old starts).size
  claim every j in 0..starts.size {
    if positions.has(j) {
      any k in 0..positions.size { positions[k] == j and starts[j] == teeth[k] }
    } else {
      starts[j] == (old starts)[j]
    }
  }

  for at, position in positions { starts[position] = teeth[at] }
}

// The layer at `j` starts on one of the teeth across its petal. It only shares that tooth once the
// earlier layers of its set have taken every one, and only retraces a line if it has to.
pub spec fn starts_well(strokes: [Stroke], starts: [Int], j: Int) -> Bool {
  patterns = patterns_of(strokes)
  0 <= j < strokes.size == starts.size
    and 0 <= starts[j] < strokes[j].line.pair.teeth_per_petal()
    and is_new_or_forced(strokes[j].line, starts[j], strokes[..j], starts[..j])
    and every i in 0..j {
      if patterns[i] == patterns[j] and starts[i] == starts[j] {
        patterns[..j].count_of(patterns[j]) >= patterns[j].spacing
      }
    }
}

// The line hasn't been drawn from `start`, or else it has been from every tooth.
pub spec fn is_new_or_forced(line: Line, start: Int, strokes: [Stroke], starts: [Int]) -> Bool {
  not is_drawn(line, start, strokes, starts)
    or every tooth in 0..line.pair.teeth_per_petal() { is_drawn(line, tooth, strokes, starts) }
}

// One of the layers draws `line` from `tooth`.
pub spec fn is_drawn(line: Line, tooth: Int, strokes: [Stroke], starts: [Int]) -> Bool {
  any k in 0..min(strokes.size, starts.size) { strokes[k].line == line and starts[k] == tooth }
}
