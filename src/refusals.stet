// Works out why a flower can't be drawn, and puts that in words.
import ./gears { Teeth }
import ./inventory { Inventory }
import ./nesting { BrokenLink, can_start, makes_chains }
import ./ranking { can_draw, eligible, is_in_box, is_nearest_in_box, is_substitute }
import ./request { Request, describe }
import ./rosette { Rosette }

pub type Refusal =
  | nothing_fits
  | no_such_ring(Teeth)
  | not_on_ring(request: Request, ring: Teeth, elsewhere: Rosette)
  | no_such_choice(request_index: Size, choices: Int)
  | cant_nest(BrokenLink)

// What the refusal says about the box and the requests is so.
pub spec fn is_true(refusal: Refusal, owned: Inventory, requests: [Request]) -> Bool {
  match refusal {
    :nothing_fits => every other: Rosette { not is_in_box(owned, other) }
    :no_such_ring(ring) =>
      not owned.rings.has(ring) and requests.any(request => request.ring == ring)
    :not_on_ring(request, ring, elsewhere) => requests.has(request)
      and request.ring == ring
      and is_nearest_in_box(owned, elsewhere, request.petals)
      and every other: Rosette {
        if is_nearest_in_box(owned, other, request.petals) { other.pair.ring != ring }
      }
    :no_such_choice(index, choices) =>
      requests.get(index)?.choice is some(choice) and choice > choices
    :cant_nest(_) => every drawn: List<Rosette> { not makes_chains(drawn, owned, requests) }
  }
}

// Says why the request at `index` has no choices, though those before it had some. Either nothing
// draws it, or it begins a chain that can't be made.
pub fn why_no_choices(owned: Inventory, requests: [Request], index: Size) -> Refusal {
  require index < requests.size
  proved require not can_start(owned, requests, index)
  claim is_true(result, owned, requests)
  claim result is not :no_such_choice(_, _)

  is_drawn_alone = not eligible(owned, requests[index]).is_empty()
  if is_drawn_alone and nesting.first_broken_link(owned, requests) is some(link) {
    return :cant_nest(link)
  }

  // No link is to blame, so it's this request or a later one in its chain. This step shows that
  // the panic is never reached.
  prove any request in requests { not can_draw(owned, request) }
  undrawn = requests.first_where(request => eligible(owned, request).is_empty())
    else panic("some request has nothing eligible")
  why_not_drawn(owned, undrawn)
}

// Says why nothing is eligible for the request.
fn why_not_drawn(owned: Inventory, request: Request) -> Refusal {
  if request.ring is some(ring) {
    if not owned.rings.has(ring) { return :no_such_ring(ring) }
    if ranking.nearest_in_box(owned, request).first() is some(elsewhere) {
      return :not_on_ring(request, ring, elsewhere)
    }
  }

  // Some combination would be the nearest, if the box had any.
  :nothing_fits
}

pub fn Refusal.message(self, requests: [Request]) -> Text {
  match self {
    :nothing_fits => "the box has no wheel that fits inside one of its rings"
    :no_such_ring(ring) => "the box has no ring {ring}"
    :not_on_ring(request, ring, elsewhere) => wrong_ring_message(request, ring, elsewhere)
    :no_such_choice(index, choices) =>
      "the box has only {choices.with_noun("choice", "choices")} for {describe(requests, index)}"
    :cant_nest(link) => broken_link_message(link)
  }
}

// Says that the nearest petal count takes another ring, which `elsewhere` is on.
fn wrong_ring_message(request: Request, ring: Teeth, elsewhere: Rosette) -> Text {
  wanted = request.petals.with_noun("petal", "petals")
  other = "but ring {elsewhere.pair.ring} can"
  if not is_substitute(elsewhere, request) { return "ring {ring} can't draw {wanted}, {other}" }
  "nothing in your box draws {wanted}. The nearest is {elsewhere.pair.petals()}, "
    + "which ring {ring} can't draw, {other}"
}

fn broken_link_message(link: BrokenLink) -> Text {
  inner = link.inner_petals.with_noun("petal", "petals")
  on_ring = if link.ring is some(ring) { " on ring {ring}" } else { "" }
  "{inner} can't go inside {link.outer_petals}{on_ring}: that takes a blank center of "
    + "{link.needed_center} mm, and the widest is {link.widest_center} mm"
}
