// Fits one request's layers within the blank center of the next's. Requests that are linked by
// `inside` form a chain.
import ./gears { Teeth }
import ./inventory { Inventory }
import ./ranking { can_draw, eligible, is_eligible }
import ./request { Positive, Request }
import ./rosette { Rosette }

// How much narrower a layer has to be than the blank center that it goes in.
const spare_width_mm = 2

// The room that a request's neighbors leave it. It has to go around `inner`, and inside a blank
// center whose exact width is `outer_center`.
pub data Space { inner: Rosette? = none, outer_center: Int? = none }

// Two requests that can't be nested, by the counts that were asked for. The blank centers are in
// millimeters, and go by `ring` if one was asked for.
pub data BrokenLink {
  inner_petals: Positive,
  outer_petals: Positive,
  ring: Teeth? = none,
  needed_center: Int,
  widest_center: Int,
}

// The inner pen, at its furthest from the ring's center, is at least 1 mm short of the outer pen at
// its nearest. It's written from the box's measurements, so that a slip in the code's lengths can't
// change the rule too.
pub spec fn fits_inside(inner: Rosette, outer: Rosette) -> Bool {
  one_mm = 200 * inner.scale.teeth
  inner_orbit = (inner.pair.ring - inner.pair.wheel) * inner.scale.diameter.units
  outer_orbit = (outer.pair.ring - outer.pair.wheel) * outer.scale.diameter.units
  inner_arm = 2 * inner.scale.teeth * inner.hole.distance.units
  outer_arm = 2 * outer.scale.teeth * outer.hole.distance.units
  inner.scale == outer.scale and inner_orbit + inner_arm + one_mm <= (outer_orbit - outer_arm).abs()
}

// If `rosette` is drawn for the request at `index`, there's some way to draw the rest of its chain.
pub spec fn can_finish(
  owned: Inventory,
  requests: [Request],
  index: Int,
  rosette: Rosette,
) -> Bool {
  decreases requests.size - index

  if not (0 <= index < requests.size - 1 and requests[index].is_inside) { return true }
  any next: Rosette {
    is_eligible(owned, next, requests[index + 1])
      and fits_inside(rosette, next)
      and can_finish(owned, requests, index + 1, next)
  }
}

// Some combination for the request at `index` leaves a way to draw the rest of its chain.
pub spec fn can_start(owned: Inventory, requests: [Request], index: Int) -> Bool {
  requests.get(index) is some(request) and any first: Rosette {
    is_eligible(owned, first, request) and can_finish(owned, requests, index, first)
  }
}

// The combination is one of the choices for the request at `index`, once `previous` has been drawn.
pub spec fn is_choice(
  rosette: Rosette,
  owned: Inventory,
  requests: [Request],
  index: Int,
  previous: Rosette?,
) -> Bool {
  request = requests.get(index) else return false
  is_around = index > 0 and requests[index - 1].is_inside
  is_eligible(owned, rosette, request)
    and (not is_around or (previous is some(inner) and fits_inside(inner, rosette)))
    and can_finish(owned, requests, index, rosette)
}

// These combinations, one for each request, are all eligible and make every chain.
pub spec fn makes_chains(drawn: [Rosette], owned: Inventory, requests: [Request]) -> Bool {
  drawn.size == requests.size and every i in 0..drawn.size {
    is_eligible(owned, drawn[i], requests[i])
      and if i > 0 and requests[i - 1].is_inside { fits_inside(drawn[i - 1], drawn[i]) }
  }
}

// What fits in this blank center is just what leaves a way to finish the chain.
pub spec fn is_outer_center(
  center: Int?,
  owned: Inventory,
  requests: [Request],
  index: Int,
) -> Bool {
  every rosette: Rosette {
    if rosette.scale == owned.scale {
      Space { outer_center: center }.holds(rosette) == can_finish(owned, requests, index, rosette)
    }
  }
}

fn center_needed_for(inner: Rosette) -> Int {
  inner.exact_width() + spare_width_mm * inner.scale.parts_per_mm()
}

pub fn Space.holds(self, rosette: Rosette) -> Bool {
  if @inner is some(inner) and center_needed_for(inner) > rosette.exact_center() { return false }
  if @outer_center is some(center) { center_needed_for(rosette) <= center } else { true }
}

fn candidates(owned: Inventory, request: Request, space: Space) -> List<Rosette> {
  claim every rosette: Rosette {
    result.has(rosette) == (is_eligible(owned, rosette, request) and space.holds(rosette))
  }

  eligible(owned, request).filter(rosette => space.holds(rosette))
}

// For each request that's inside the next, the widest blank center that the next can have and still
// finish the chain. It's 0 if the chain can't be finished, since nothing fits in that.
pub fn outer_centers(owned: Inventory, requests: [Request]) -> List<Int?> {
  claim result.size == requests.size
  claim every i in 0..requests.size { is_outer_center(result[i], owned, requests, i) }

  var centers = List<Int?>.filled(requests.size, none)
  for index in reverse 1..requests.size {
    invariant centers.size == requests.size
    invariant every i in 0..requests.size {
      if i < index - 1 {
        centers[i] is none
      } else {
        is_outer_center(centers[i], owned, requests, i)
      }
    }

    if not requests[index - 1].is_inside { continue }
    usable = candidates(owned, requests[index], Space { outer_center: centers[index] })
    centers[index - 1] = usable.map(rosette => rosette.exact_center()).max() else 0
  }

  centers
}

// Builds each chain outward from its narrowest combinations, which leave the most choices. Returns
// none if every chain can be made, or if it first comes to a request with nothing eligible.
pub fn first_broken_link(owned: Inventory, requests: [Request]) -> BrokenLink? {
  claim if result is not none {
    every drawn: List<Rosette> { not makes_chains(drawn, owned, requests) }
  }

  claim if result is not none { requests.any(request => request.is_inside) }
  claim if result is none and every request in requests { can_draw(owned, request) } {
    every i in 0..requests.size - 1 {
      if requests[i].is_inside { can_start(owned, requests, i) }
    }
  }

  var space = Space {}
  for index in 1..requests.size {
    invariant every drawn: List<Rosette> {
      if makes_chains(drawn, owned, requests) and index <= drawn.size {
        space.holds(drawn[index - 1])
      }
    }

    invariant if space.inner is some(last) {
      last.scale == owned.scale and any next: Rosette {
        is_eligible(owned, next, requests[index - 1]) and fits_inside(last, next)
      }
    }

    // The links so far can all be made, so long as the last of them can go on.
    invariant if space.inner is not none { index >= 2 and requests[index - 2].is_inside }
    invariant if space.inner is none
        or (space.inner is some(last) and can_finish(owned, requests, index - 2, last)) {
      every i in 0..index - 1 {
        if requests[i].is_inside { can_start(owned, requests, i) }
      }
    }

    inner = requests[index - 1]
    outer = requests[index]
    if not inner.is_inside {
      space = Space {}
      continue
    }

    narrowest = try candidates(owned, inner, space).min_by(rosette => rosette.exact_width())
    roomiest = try eligible(owned, outer).max_by(rosette => rosette.exact_center())
    space = Space { inner: narrowest }
    if not space.holds(roomiest) {
      return BrokenLink {
        inner_petals: inner.petals,
        outer_petals: outer.petals,
        ring: outer.ring,
        needed_center: center_needed_for(narrowest).ceil_div(owned.scale.parts_per_mm()),
        widest_center: roomiest.exact_center() / owned.scale.parts_per_mm(),
      }
    }
  }

  none
}
