// Ranks the combinations in the box by how well they fit a request.
import ./gears { Pair, Teeth }
import ./inventory { Inventory }
import ./request { Request }
import ./rosette { Rosette, Tips }

// The opening to aim for when none is asked for. A smaller one wears a hole in the paper.
const usual_opening = 20

pub spec fn is_in_box(owned: Inventory, rosette: Rosette) -> Bool {
  rosette.scale == owned.scale
    and owned.rings.has(rosette.pair.ring)
    and any wheel in owned.wheels {
      wheel.teeth == rosette.pair.wheel and wheel.holes.has(rosette.hole)
    }
}

// The combination is in the box, and none there comes nearer to the requested petals.
pub spec fn is_nearest_in_box(owned: Inventory, rosette: Rosette, petals: Int) -> Bool {
  is_in_box(owned, rosette) and every other: Rosette {
    if is_in_box(owned, other) {
      (rosette.pair.petals() - petals).abs() <= (other.pair.petals() - petals).abs()
    }
  }
}

pub spec fn is_on_ring(rosette: Rosette, request: Request) -> Bool {
  request.ring is none or request.ring == rosette.pair.ring
}

// Asking for a ring only leaves combinations out. The nearest count is still the whole box's.
pub spec fn is_eligible(owned: Inventory, rosette: Rosette, request: Request) -> Bool {
  is_nearest_in_box(owned, rosette, request.petals) and is_on_ring(rosette, request)
}

pub spec fn can_draw(owned: Inventory, request: Request) -> Bool {
  any rosette: Rosette { is_eligible(owned, rosette, request) }
}

// The order that README.md gives, with what matters most first. It's written apart from `misfit`,
// so that a slip there can't change the rule too.
pub spec fn fits_better(a: Rosette, b: Rosette, request: Request, ring_on_paper: Teeth?) -> Bool {
  opaque

  a_petals = (a.pair.petals() - request.petals).abs()
  b_petals = (b.pair.petals() - request.petals).abs()
  if a_petals != b_petals { return a_petals < b_petals }

  if request.tips is some(wanted) and a.tips() != b.tips() {
    if a.tips() == wanted or b.tips() == wanted { return a.tips() == wanted }
    if a.tips() == :rounded or b.tips() == :rounded { return a.tips() == :rounded }
  }

  a_pens = min(request.pens.size, a.pair.teeth_per_petal())
  b_pens = min(request.pens.size, b.pair.teeth_per_petal())
  if a_pens != b_pens { return a_pens > b_pens }

  var a_off = 0, b_off = 0
  if request.opening is some(wanted) {
    a_off += (a.opening() - wanted).abs()
    b_off += (b.opening() - wanted).abs()
  }

  if request.width is some(wanted) {
    a_off += (a.width() - wanted).abs()
    b_off += (b.width() - wanted).abs()
  }

  if a_off != b_off { return a_off < b_off }

  if ring_on_paper is some(ring) and (a.pair.ring == ring) != (b.pair.ring == ring) {
    return a.pair.ring == ring
  }

  a_is_small = 2 * a.pair.wheel <= a.pair.ring
  b_is_small = 2 * b.pair.wheel <= b.pair.ring
  if request.tips == :pointed and a_is_small != b_is_small { return a_is_small }

  a_from_usual = (a.opening() - 20).abs()
  b_from_usual = (b.opening() - 20).abs()
  if a_from_usual != b_from_usual { return a_from_usual < b_from_usual }

  a.pair.laps() < b.pair.laps()
}

// What's listed is in the box, and nothing there comes nearer to the requested petals. Whatever
// comes as near is listed too, unless it's on the wrong ring, and none is above one that fits
// better.
pub spec fn is_ranking(
  ranked: [Rosette],
  owned: Inventory,
  request: Request,
  ring_on_paper: Teeth?,
) -> Bool {
  is_owned = every listed in ranked { is_in_box(owned, listed) and is_on_ring(listed, request) }
  is_complete = every other: Rosette {
    if is_in_box(owned, other) {
      (request.ring is not none or not ranked.is_empty()) and every listed in ranked {
        off = (listed.pair.petals() - request.petals).abs()
        other_off = (other.pair.petals() - request.petals).abs()
        off < other_off or (off == other_off and ranked.has(other) == is_on_ring(other, request))
      }
    }
  }

  is_owned and is_complete and is_in_order(ranked, request, ring_on_paper)
}

pub spec fn is_in_order(ranked: [Rosette], request: Request, ring_on_paper: Teeth?) -> Bool {
  every i in 0..ranked.size {
    every j in i + 1..ranked.size {
      not fits_better(ranked[j], ranked[i], request, ring_on_paper)
    }
  }
}

fn combinations(owned: Inventory) -> List<Rosette> {
  claim every rosette: Rosette { result.has(rosette) == is_in_box(owned, rosette) }

  owned.rings.flat_map(ring => owned.wheels.flat_map(wheel => wheel.holes.filter_map(hole => {
    if wheel.teeth >= ring { return none }
    Rosette { pair: Pair { ring, wheel: wheel.teeth }, hole, scale: owned.scale }
  })))
}

pub fn is_substitute(rosette: Rosette, request: Request) -> Bool {
  rosette.pair.petals() != request.petals
}

fn petals_off(rosette: Rosette, request: Request) -> Int {
  (rosette.pair.petals() - request.petals).abs()
}

// The combinations that come nearest to the requested petals, in the box's order.
pub fn nearest_in_box(owned: Inventory, request: Request) -> List<Rosette> {
  claim every rosette: Rosette {
    result.has(rosette) == is_nearest_in_box(owned, rosette, request.petals)
  }

  claim if result.is_empty() {
    every other: Rosette { not is_in_box(owned, other) }
  }

  all = combinations(owned)
  nearest = all.min_by(rosette => petals_off(rosette, request)) else return []
  all.filter(rosette => petals_off(rosette, request) == petals_off(nearest, request))
}

// Those of them that are on the request's ring, if it has one.
pub fn eligible(owned: Inventory, request: Request) -> List<Rosette> {
  claim every rosette: Rosette { result.has(rosette) == is_eligible(owned, rosette, request) }
  claim result.is_empty() == not can_draw(owned, request)
  claim if result.is_empty() and request.ring is none {
    every other: Rosette { not is_in_box(owned, other) }
  }

  var nearest = nearest_in_box(owned, request)
  if request.ring is some(ring) { nearest.retain(rosette => rosette.pair.ring == ring) }
  nearest
}

// How unlike two kinds of tips look. Rounded ones are halfway between the other two.
table tips_off(wanted: Tips, drawn: Tips) -> Int {
  :pointed | :pointed => 0
  :rounded | :rounded => 0
  :looped  | :looped  => 0
  :rounded | _        => 1
  _        | :rounded => 1
  _        | _        => 2
}

// How far a combination is from a request, with what matters most first. Less is better.
data Misfit {
  tips: Int,
  pens_without_a_tooth: Int,  // that is, with no starting tooth of their own
  opening_and_width: Int,     // points off the one, plus millimeters off the other
  needs_ring_swap: Bool,
  loops_at_points: Bool,  // Pointed tips were asked for, and the wheel is one that loops.
  from_usual_opening: Int,
  laps: Int,
}

Misfit is Ordered

fn misfit(rosette: Rosette, request: Request, ring_on_paper: Teeth?) -> Misfit {
  points_off = request.opening.map(wanted => (rosette.opening() - wanted).abs()) else 0
  millimeters_off = request.width.map(wanted => (rosette.width() - wanted).abs()) else 0
  Misfit {
    tips: if request.tips is some(tips) { tips_off(tips, rosette.tips()) } else { 0 },
    pens_without_a_tooth: max(request.pens.size - rosette.pair.teeth_per_petal(), 0),
    opening_and_width: points_off + millimeters_off,
    needs_ring_swap: ring_on_paper is some(ring) and ring != rosette.pair.ring,
    loops_at_points: request.tips == :pointed and rosette.has_loops(),
    from_usual_opening: (rosette.opening() - usual_opening).abs(),
    laps: rosette.pair.laps(),
  }
}

// Of two combinations that come as near to the petals, the better fit has the lesser misfit.
proof fn misfit_follows_the_order(a: Rosette, b: Rosette, request: Request, ring_on_paper: Teeth?) {
  claim if petals_off(a, request) == petals_off(b, request) {
    fits_better(a, b, request, ring_on_paper)
      == (misfit(a, request, ring_on_paper) < misfit(b, request, ring_on_paper))
  }
}

// Returns the eligible combinations, best first. `ring_on_paper` is the ring that the layer before
// used, if there was one.
pub fn rank(owned: Inventory, request: Request, ring_on_paper: Teeth?) -> List<Rosette> {
  claim is_ranking(result, owned, request, ring_on_paper)
  claim every rosette: Rosette { result.has(rosette) == is_eligible(owned, rosette, request) }

  var ranked = eligible(owned, request)
  ranked.sort_by(rosette => misfit(rosette, request, ring_on_paper))
  prove every i in 0..ranked.size { is_eligible(owned, ranked[i], request) }

  prove every i in 0..ranked.size {
    every j in i + 1..ranked.size {
      misfit(ranked[i], request, ring_on_paper) <= misfit(ranked[j], request, ring_on_paper)
    }
  }

  prove every i in 0..ranked.size {
    every j in i + 1..ranked.size {
      not fits_better(ranked[j], ranked[i], request, ring_on_paper)
    }
  } by {
    misfit_follows_the_order(ranked[j], ranked[i], request, ring_on_paper)
  }

  ranked
}
