// Turns the requests into a flower: a combination for each, and a staggered layer for each pen.
import ./gears { Teeth }
import ./inventory { Inventory }
import ./nesting { BrokenLink, Space }
import ./ranking { fits_better, is_in_box, is_ranking, rank }
import ./request { Pen, Request }
import ./rosette { Rosette }
import ./stagger

// A request, the combinations that were ranked for it, and the position of the one that's drawn.
pub data Pick { request: Request, ranked: List<Rosette>, chosen: Size } where chosen < ranked.size

// `start` is the ring tooth at which the first tip is drawn, counted clockwise from the top.
// If the layer is inside the next request, `outer` is the position of that request's first layer.
pub data Layer { request: Frozen<Request>, rosette: Rosette, pen: Pen, start: Int, outer: Int? }

pub data Flower { picks: List<Pick>, layers: List<Layer> }

pub type Refusal =
  | nothing_fits
  | no_such_choice(request: Request, choices: Int)
  | cant_nest(BrokenLink)

pub fn Pick.rosette(self) -> read Rosette { @ranked[@chosen] }

fn Layer.line(self) -> stagger.Line {
  stagger.Line { pair: @rosette.pair, distance: @rosette.hole.distance }
}

pub fn is_substitute(rosette: Rosette, request: Request) -> Bool {
  rosette.pair.petals() != request.petals
}

// The combination is in the box, and none there comes nearer to the requested petals.
pub spec fn is_nearest_in_box(owned: Inventory, rosette: Rosette, petals: Int) -> Bool {
  is_in_box(owned, rosette) and every other: Rosette {
    if is_in_box(owned, other) {
      (rosette.pair.petals() - petals).abs() <= (other.pair.petals() - petals).abs()
    }
  }
}

// The pick holds the request's ranking, and draws the choice that was asked for, or else the first.
pub spec fn is_pick_for(
  picked: Pick,
  owned: Inventory,
  request: Request,
  pinned_ring: Teeth?,
) -> Bool {
  picked.request == request
    and is_ranking(picked.ranked, owned, request, pinned_ring)
    and picked.chosen + 1 == (request.choice else 1)
}

pub spec fn is_best_in_box(
  owned: Inventory,
  rosette: Rosette,
  request: Request,
  pinned_ring: Teeth?,
) -> Bool {
  every other: Rosette {
    if is_in_box(owned, other) { not fits_better(other, rosette, request, pinned_ring) }
  }
}

// The ring that's on the paper when the request at `index` is reached.
pub spec fn ring_before(picks: [Pick], index: Int) -> Teeth? {
  if 0 < index <= picks.size { picks[index - 1].rosette().pair.ring } else { none }
}

// What a layer draws, and for which request: all of it but its start.
pub spec fn Layer.job(self) -> (Request, Rosette, Pen) { (@request, @rosette, @pen) }

// The picked combination, once for each of the request's pens.
pub spec fn Pick.jobs(self) -> [(Request, Rosette, Pen)] {
  @request.pens.map(pen => (@request, @rosette(), pen))
}

// With the same ring and petal count, two layers that start on one tooth have all the same tips.
pub spec fn is_alike(a: Layer, b: Layer) -> Bool {
  a.rosette.pair.ring == b.rosette.pair.ring and a.rosette.pair.petals() == b.rosette.pair.petals()
}

// Each layer starts on one of the teeth between two of its tips, so that different starts give
// different tips. It only shares that tooth once the like layers before it have taken every one.
pub spec fn is_staggered(layers: [Layer]) -> Bool {
  every j in 0..layers.size {
    teeth = layers[j].rosette.pair.teeth_per_petal()
    0 <= layers[j].start < teeth and every i in 0..j {
      if is_alike(layers[i], layers[j]) and layers[i].start == layers[j].start {
        layers[..j].count(earlier => is_alike(earlier, layers[j])) >= teeth
      }
    }
  }
}

// The two layers draw the same line, though it may be turned.
pub spec fn is_same_line(a: Layer, b: Layer) -> Bool {
  a.rosette.pair == b.rosette.pair and a.rosette.hole.distance == b.rosette.hole.distance
}

// No pen is wasted on a line that's already on the paper, unless it would be from every tooth.
pub spec fn retraces_only_if_forced(layers: [Layer]) -> Bool {
  every j in 0..layers.size {
    every i in 0..j {
      if is_same_line(layers[i], layers[j]) and layers[i].start == layers[j].start {
        every tooth in 0..layers[j].rosette.pair.teeth_per_petal() {
          any k in 0..j {
            is_same_line(layers[k], layers[j]) and layers[k].start == tooth
          }
        }
      }
    }
  }
}

fn pick(owned: Inventory, request: Request, pinned_ring: Teeth?, space: Space) -> Pick {
  claim if fails and request.choice is none {
    every other: Rosette { not is_in_box(owned, other) }
  }

  claim fails == ((request.choice else 1) > rank(owned, request, pinned_ring).size)
  claim if succeeds { is_pick_for(result, owned, request, pinned_ring) }
  claim if succeeds and request.choice is none {
    is_best_in_box(owned, result.rosette(), request, pinned_ring)
  }

  claim if succeeds {
    is_nearest_in_box(owned, result.rosette(), result.request.petals)
  }

  var ranked = rank(owned, request, pinned_ring)
  ranked.retain(rosette => space.holds(rosette))
  if ranked.is_empty() { fail Refusal.nothing_fits }
  choice = request.choice else 1
  if choice > ranked.size { fail Refusal.no_such_choice(request, ranked.size) }
  Pick { request, ranked, chosen: choice - 1 }
}

fn Pick.unstaggered_layers(self, layers_before: Size) -> List<Layer> {
  claim result.map(layer => layer.job()) == @jobs()
  claim result.map(layer => layer.pen) == @request.pens

  request = Frozen.of(@request)
  outer = if @request.is_inside { some(layers_before + @request.pens.size) } else { none }
  @request.pens.map(pen => Layer { request, rosette: @rosette(), pen, start: 0, outer })
}

fn staggered(take layers: List<Layer>) -> List<Layer> {
  claim is_staggered(result)
  claim retraces_only_if_forced(result)
  claim result.map(layer => layer.job()) == (old layers).map(layer => layer.job())
  claim result.map(layer => layer.pen) == (old layers).map(layer => layer.pen)
  claim result.size == (old layers).size
  claim every i in 0..result.size {
    result[i] == Layer { ..(old layers)[i], start: result[i].start }
  }

  lines = layers.map(layer => layer.line())
  starts = stagger.starting_teeth(lines)
  for index, edit layer in layers { layer.start = starts[index] }

  spec patterns = stagger.patterns_of(lines)
  prove every j in 0..layers.size {
    layers[..j].count(earlier => is_alike(earlier, layers[j]))
      == patterns[..j].count_of(patterns[j])
  } by {
    counts_agree(layers[..j], patterns[..j], layers[j])
  }

  layers
}

// Layers are alike exactly when they have the same pattern.
proof fn counts_agree(layers: [Layer], patterns: [stagger.Pattern], layer: Layer) {
  require patterns.size == layers.size
  require every i in 0..layers.size { patterns[i] == stagger.pattern(layers[i].rosette.pair) }
  claim layers.count(other => is_alike(other, layer))
    == patterns.count_of(stagger.pattern(layer.rosette.pair))

  if layers.size > 0 {
    counts_agree(layers[..layers.size - 1], patterns[..layers.size - 1], layer)
  }
}

pub fn design(owned: Inventory, requests: [Request]) -> Flower {
  // Unless a particular choice is asked for, it only fails if no wheel fits in any ring.
  claim if fails and requests.all(request => request.choice is none) {
    every other: Rosette { not is_in_box(owned, other) }
  }

  // It only ever fails for a choice that's beyond the end of its ranking.
  claim if fails {
    any request in requests { (request.choice else 1) > rank(owned, request, none).size }
  }

  claim if succeeds {
    result.picks.size == requests.size and every i, request in requests {
      is_pick_for(result.picks[i], owned, request, ring_before(result.picks, i))
    }
  }

  // Unless she asked for another choice, she owns nothing that would have suited her better.
  claim if succeeds {
    every i, picked in result.picks {
      if picked.request.choice is none {
        is_best_in_box(owned, picked.rosette(), picked.request, ring_before(result.picks, i))
      }
    }
  }

  // There's a layer for each pen, in the order asked, and it draws its own request's pick.
  claim if succeeds {
    result.layers.map(layer => layer.pen) == requests.flat_map(request => request.pens)
  }

  claim if succeeds {
    result.layers.map(layer => layer.job()) == result.picks.flat_map(picked => picked.jobs())
  }

  claim if succeeds {
    result.layers.size == requests.sum(request => request.pens.size)
  }

  claim if succeeds {
    every layer in result.layers { requests.has(layer.request) }
  }

  claim if succeeds {
    every layer in result.layers {
      is_nearest_in_box(owned, layer.rosette, layer.request.petals)
    }
  }

  // A layer is a substitute exactly when nothing in the box draws the requested petals.
  claim if succeeds {
    every layer in result.layers {
      is_substitute(layer.rosette, layer.request) == every other: Rosette {
        if is_in_box(owned, other) { other.pair.petals() != layer.request.petals }
      }
    }
  }

  claim if succeeds { is_staggered(result.layers) }
  claim if succeeds { retraces_only_if_forced(result.layers) }

  outer_centers = nesting.outer_centers(owned, requests)
  var picks = List<Pick>(), layers = List<Layer>()
  for index, request in requests {
    pinned_ring = picks.last().map(previous => previous.rosette().pair.ring)
    var space = Space { outer_center: outer_centers[index] }
    if picks.last() is some(previous) and previous.request.is_inside {
      space.inner = previous.rosette()
    }

    picked = pick(owned, request, pinned_ring, space) catch :nothing_fits {
      link = nesting.first_broken_link(owned, requests) else fail Refusal.nothing_fits
      fail Refusal.cant_nest(link)
    }

    layers.append(picked.unstaggered_layers(layers.size))
    picks.push(picked)
  }

  Flower { picks, layers: staggered(layers) }
}

// The position of the first layer whose line this one follows exactly, if there's one before it.
pub fn Flower.retraced_by(self, index: Size) -> Size? {
  layer = @layers[index]
  @layers[..index].find_where(
    earlier => earlier.start == layer.start and earlier.line() == layer.line()
  )
}
