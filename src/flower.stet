// Turns the requests into a flower: a combination for each, and a staggered layer for each pen.
import ./gears { Teeth }
import ./inventory { Inventory }
import ./ranking { is_in_box, rank }
import ./request { Pen, Request }
import ./rosette { Rosette }
import ./stagger

// A request, the combinations that were ranked for it, and the position of the one that's drawn.
pub data Pick { request: Request, ranked: List<Rosette>, chosen: Size } where chosen < ranked.size

// `start` is the ring tooth at which the first tip is drawn, counted clockwise from the top.
pub data Layer { request: Frozen<Request>, rosette: Rosette, pen: Pen, start: Int }

pub data Flower { picks: List<Pick>, layers: List<Layer> }

pub type Refusal = nothing_fits | no_such_choice(request: Request, choices: Int)

pub fn Pick.rosette(self) -> read Rosette { @ranked[@chosen] }

pub fn is_substitute(rosette: Rosette, request: Request) -> Bool {
  rosette.pair.petals() != request.petals
}

// The combination is in the box, and none there comes nearer to the requested petals.
pub spec fn is_nearest_in_box(owned: Inventory, rosette: Rosette, petals: Int) -> Bool {
  is_in_box(owned, rosette) and every other: Rosette {
    if is_in_box(owned, other) {
      (rosette.pair.petals() - petals).abs() <= (other.pair.petals() - petals).abs()
    }
  }
}

fn pick(owned: Inventory, request: Request, pinned_ring: Teeth?) -> Pick {
  claim if fails and request.choice is none {
    every other: Rosette { not is_in_box(owned, other) }
  }

  claim if succeeds { result.request == request }
  claim if succeeds {
    is_nearest_in_box(owned, result.rosette(), result.request.petals)
  }

  ranked = rank(owned, request, pinned_ring)
  if ranked.is_empty() { fail Refusal.nothing_fits }
  choice = request.choice else 1
  if choice > ranked.size { fail Refusal.no_such_choice(request, ranked.size) }
  Pick { request, ranked, chosen: choice - 1 }
}

fn staggered(take layers: List<Layer>) -> List<Layer> {
  starts = stagger.starting_teeth(layers.map(layer => stagger.pattern(layer.rosette.pair)))
  for index, edit layer in layers { layer.start = starts[index] }
  layers
}

pub fn design(owned: Inventory, requests: [Request]) -> Flower {
  // Unless a particular choice is asked for, it only fails if no wheel fits in any ring.
  claim if fails and requests.all(request => request.choice is none) {
    every other: Rosette { not is_in_box(owned, other) }
  }

  claim if succeeds {
    result.layers.size == requests.sum(request => request.pens.size)
  }

  claim if succeeds {
    every layer in result.layers { requests.has(layer.request) }
  }

  claim if succeeds {
    every layer in result.layers {
      is_nearest_in_box(owned, layer.rosette, layer.request.petals)
    }
  }

  // A layer is a substitute exactly when nothing in the box draws the requested petals.
  claim if succeeds {
    every layer in result.layers {
      is_substitute(layer.rosette, layer.request) == every other: Rosette {
        if is_in_box(owned, other) { other.pair.petals() != layer.request.petals }
      }
    }
  }

  var picks = List<Pick>(), layers = List<Layer>()
  for request in requests {
    picked = pick(owned, request, picks.last().map(previous => previous.rosette().pair.ring))
    shared = Frozen.of(picked.request)
    for pen in request.pens {
      layers.push(Layer { request: shared, rosette: picked.rosette(), pen, start: 0 })
    }

    picks.push(picked)
  }

  Flower { picks, layers: staggered(layers) }
}

// The position of the first layer whose line this one follows exactly, if there's one before it.
pub fn Flower.retraced_by(self, index: Size) -> Size? {
  layer = @layers[index]
  @layers[..index].find_where(
    earlier => earlier.start == layer.start
      and earlier.rosette.pair == layer.rosette.pair
      and earlier.rosette.hole.distance == layer.rosette.hole.distance
  )
}
