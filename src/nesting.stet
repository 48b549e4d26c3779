// Fits one request's layers within the blank center of the next's. Requests that are linked by
// `inside` form a chain.
import ./inventory { Inventory }
import ./ranking { nearest_in_box }
import ./request { Positive, Request }
import ./rosette { Rosette }

// How many millimeters narrower a layer has to be than the blank center that it goes in.
const clearance = 2

// The room that a request's neighbors leave it. It has to go around `inner`, and inside a blank
// center whose exact width is `outer_center`.
pub data Space { inner: Rosette? = none, outer_center: Int? = none }

// Two requests that can't be nested, by the counts that were asked for. The blank centers are in
// millimeters.
pub data BrokenLink { inner: Positive, outer: Positive, needed_center: Int, widest_center: Int }

fn center_needed_for(inner: Rosette) -> Int {
  inner.exact_width() + clearance * inner.scale.parts_per_mm()
}

pub fn Space.holds(self, rosette: Rosette) -> Bool {
  if @inner is some(inner) and center_needed_for(inner) > rosette.exact_center() { return false }
  if @outer_center is some(center) { center_needed_for(rosette) <= center } else { true }
}

fn candidates(owned: Inventory, request: Request, space: Space) -> List<Rosette> {
  nearest_in_box(owned, request).filter(rosette => space.holds(rosette))
}

// For each request that's inside the next, the widest blank center that the next can have and still
// finish the chain. It's 0 if the chain can't be finished, since nothing fits in that.
pub fn outer_centers(owned: Inventory, requests: [Request]) -> List<Int?> {
  var centers = List<Int?>.filled(requests.size, none)
  for outer in reverse 1..requests.size {
    if not requests[outer - 1].is_inside { continue }
    usable = candidates(owned, requests[outer], Space { outer_center: centers[outer] })
    centers[outer - 1] = usable.map(rosette => rosette.exact_center()).max() else 0
  }

  centers
}

// Builds each chain outward from its narrowest combinations, which leave the most choices. Returns
// none if every chain can be made, or if the box has no combinations at all.
pub fn first_broken_link(owned: Inventory, requests: [Request]) -> BrokenLink? {
  var space = Space {}
  for index in 1..requests.size {
    inner = requests[index - 1]
    outer = requests[index]
    if not inner.is_inside {
      space = Space {}
      continue
    }

    narrowest = try candidates(owned, inner, space).min_by(rosette => rosette.exact_width())
    roomiest = try nearest_in_box(owned, outer).max_by(rosette => rosette.exact_center())
    space = Space { inner: narrowest }
    if not space.holds(roomiest) {
      return BrokenLink {
        inner: inner.petals,
        outer: outer.petals,
        needed_center: center_needed_for(narrowest).ceil_div(owned.scale.parts_per_mm()),
        widest_center: roomiest.exact_center() / owned.scale.parts_per_mm(),
      }
    }
  }

  none
}
