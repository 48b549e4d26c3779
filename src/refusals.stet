// Why a flower can't be drawn.
import ./gears { Teeth }
import ./inventory { Inventory }
import ./nesting { BrokenLink, can_start, makes_chains }
import ./ranking { can_draw, eligible, is_in_box, is_nearest_in_box }
import ./request { Request }
import ./rosette { Rosette }

pub type Refusal =
  | nothing_fits
  | no_such_ring(Teeth)
  | not_on_ring(request: Request, ring: Teeth, elsewhere: Rosette)
  | no_such_choice(request_index: Size, choices: Int)
  | cant_nest(BrokenLink)

// What the refusal says about the box and the requests is so.
pub spec fn is_true(refusal: Refusal, owned: Inventory, requests: [Request]) -> Bool {
  match refusal {
    :nothing_fits => every other: Rosette { not is_in_box(owned, other) }
    :no_such_ring(ring) =>
      not owned.rings.has(ring) and requests.any(request => request.ring == ring)
    :not_on_ring(request, ring, elsewhere) => requests.has(request)
      and request.ring == ring
      and is_nearest_in_box(owned, elsewhere, request.petals)
      and every other: Rosette {
        if is_nearest_in_box(owned, other, request.petals) { other.pair.ring != ring }
      }
    :no_such_choice(index, choices) =>
      requests.get(index)?.choice is some(choice) and choice > choices
    :cant_nest(_) => every drawn: List<Rosette> { not makes_chains(drawn, owned, requests) }
  }
}

// Says why the request at `index` has no choices, though those before it had some. Either nothing
// draws it, or it begins a chain that can't be made.
pub fn why_no_choices(owned: Inventory, requests: [Request], index: Size) -> Refusal {
  require index < requests.size
  proved require not can_start(owned, requests, index)
  claim is_true(result, owned, requests)
  claim result is not :no_such_choice(_, _)

  is_drawn_alone = not eligible(owned, requests[index]).is_empty()
  if is_drawn_alone and nesting.first_broken_link(owned, requests) is some(link) {
    return :cant_nest(link)
  }

  // No link is to blame, so it's this request or a later one in its chain. This step shows that
  // the panic is never reached.
  prove any request in requests { not can_draw(owned, request) }
  undrawn = requests.first_where(request => eligible(owned, request).is_empty())
    else panic("some request has nothing eligible")
  why_not_drawn(owned, undrawn)
}

// Says why nothing is eligible for the request.
fn why_not_drawn(owned: Inventory, request: Request) -> Refusal {
  if request.ring is some(ring) {
    if not owned.rings.has(ring) { return :no_such_ring(ring) }
    if ranking.nearest_in_box(owned, request).first() is some(elsewhere) {
      return :not_on_ring(request, ring, elsewhere)
    }
  }

  // Some combination would be the nearest, if the box had any.
  :nothing_fits
}
