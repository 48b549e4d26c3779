// Ranks the combinations in the box by how well they fit a request.
import ./gears { Pair, Teeth }
import ./inventory { Inventory }
import ./request { Request }
import ./rosette { Rosette }

// The opening to aim for when none is asked for. A smaller one wears a hole in the paper.
const usual_opening = 20

pub spec fn is_in_box(owned: Inventory, rosette: Rosette) -> Bool {
  rosette.scale == owned.scale
    and owned.rings.has(rosette.pair.ring)
    and any wheel in owned.wheels {
      wheel.teeth == rosette.pair.wheel and wheel.holes.has(rosette.hole)
    }
}

fn combinations(owned: Inventory) -> List<Rosette> {
  claim every rosette: Rosette { result.has(rosette) == is_in_box(owned, rosette) }

  owned.rings.flat_map(ring => owned.wheels.flat_map(wheel => wheel.holes.filter_map(hole => {
    if wheel.teeth >= ring { return none }
    Rosette { pair: Pair { ring, wheel: wheel.teeth }, hole, scale: owned.scale }
  })))
}

fn petals_off(rosette: Rosette, request: Request) -> Int {
  (rosette.pair.petals() - request.petals).abs()
}

// How far a combination is from a request, with what matters most first. Less is better.
data Misfit {
  tips: Int,
  pens_without_a_tooth: Int,  // that is, with no starting tooth of their own
  opening: Int,
  needs_ring_swap: Bool,
  from_usual_opening: Int,
  laps: Int,
}

Misfit is Ordered

fn misfit(rosette: Rosette, request: Request, pinned_ring: Teeth?) -> Misfit {
  Misfit {
    tips: if request.tips is some(tips) { (Int(rosette.tips()) - Int(tips)).abs() } else { 0 },
    pens_without_a_tooth: max(request.layer_count() - rosette.pair.teeth_per_petal(), 0),
    opening: if request.opening is some(opening) { (rosette.opening() - opening).abs() } else { 0 },
    needs_ring_swap: pinned_ring is some(ring) and ring != rosette.pair.ring,
    from_usual_opening: (rosette.opening() - usual_opening).abs(),
    laps: rosette.pair.laps(),
  }
}

// Returns the combinations with the nearest petal count, best first. `pinned_ring` is the ring that
// the layer before left on the paper.
pub fn rank(owned: Inventory, request: Request, pinned_ring: Teeth?) -> List<Rosette> {
  claim every listed in result { is_in_box(owned, listed) }

  // Nothing in the box comes nearer to the requested petals than what's listed, and whatever comes
  // as near is listed too.
  claim every other: Rosette {
    if is_in_box(owned, other) {
      not result.is_empty() and every listed in result {
        off = (listed.pair.petals() - request.petals).abs()
        other_off = (other.pair.petals() - request.petals).abs()
        off < other_off or (off == other_off and result.has(other))
      }
    }
  }

  claim every i in 0..result.size {
    every j in i + 1..result.size {
      misfit(result[i], request, pinned_ring) <= misfit(result[j], request, pinned_ring)
    }
  }

  all = combinations(owned)
  nearest = all.min_by(rosette => petals_off(rosette, request)) else return []
  var ranked = all.filter(rosette => petals_off(rosette, request) == petals_off(nearest, request))
  ranked.sort_by(rosette => misfit(rosette, request, pinned_ring))
  ranked
}
