// Turns the requests into a flower: a combination for each, and a staggered layer for each pen.
import ./gears { Teeth }
import ./inventory { Inventory }
import ./nesting { Space, can_finish, fits_inside, is_choice }
import ./ranking { fits_better, is_in_box, is_in_order, is_nearest_in_box, is_substitute, rank }
import ./refusals { Refusal }
import ./request { Pen, Request, is_around }
import ./rosette { Rosette }
import ./stagger

// A request, the combinations that were ranked for it, and the position of the one that's drawn.
pub data Pick { request: Request, ranked: List<Rosette>, chosen: Size } where chosen < ranked.size

pub data Layer {
  request: Frozen<Request>,
  rosette: Rosette,
  pen: Pen,
  pen_index: Size,     // among the request's pens
  start: Int,          // the ring's tooth at the first tip, counted clockwise from the top
  inside_layer: Int?,  // the index of the next request's first layer, if this one is inside it
}

pub data Flower { picks: List<Pick>, layers: List<Layer> }

pub fn Pick.rosette(self) -> read Rosette { @ranked[@chosen] }

fn Layer.line(self) -> stagger.Line {
  stagger.Line { pair: @rosette.pair, distance: @rosette.hole.distance }
}

fn Layer.stroke(self) -> stagger.Stroke {
  stagger.Stroke { line: @line(), pen_index: @pen_index, pen_count: @request.pens.size }
}

// The pick has its choices in order, and draws the one that was asked for, or else the first.
pub spec fn is_pick_for(picked: Pick, request: Request, ring_on_paper: Teeth?) -> Bool {
  picked.request == request
    and is_in_order(picked.ranked, request, ring_on_paper)
    and picked.chosen + 1 == (request.choice else 1)
}

// The ring that's on the paper when the request at `index` is reached.
pub spec fn ring_before(picks: [Pick], index: Int) -> Teeth? {
  if 0 < index <= picks.size { picks[index - 1].rosette().pair.ring } else { none }
}

// The combination that was drawn just before the request at `index`.
pub spec fn drawn_before(picks: [Pick], index: Int) -> Rosette? {
  if 0 < index <= picks.size { picks[index - 1].rosette() } else { none }
}

// What a layer draws, and for which request: all of it but its start.
pub spec fn Layer.job(self) -> (Request, Rosette, Pen) { (@request, @rosette, @pen) }

// The picked combination, once for each of the request's pens.
pub spec fn Pick.jobs(self) -> [(Request, Rosette, Pen)] {
  @request.pens.map(pen => (@request, @rosette(), pen))
}

// With the same ring and petal count, two layers that start on one tooth have all the same tips.
pub spec fn is_alike(a: Layer, b: Layer) -> Bool {
  a.rosette.pair.ring == b.rosette.pair.ring and a.rosette.pair.petals() == b.rosette.pair.petals()
}

// Each layer starts on one of the teeth between two of its tips, so that different starts give
// different tips. It only shares that tooth once the like layers before it have taken every one.
pub spec fn is_staggered(layers: [Layer]) -> Bool {
  every j in 0..layers.size {
    teeth = layers[j].rosette.pair.teeth_per_petal()
    0 <= layers[j].start < teeth and every i in 0..j {
      if is_alike(layers[i], layers[j]) and layers[i].start == layers[j].start {
        layers[..j].count(earlier => is_alike(earlier, layers[j])) >= teeth
      }
    }
  }
}

// The two layers draw the same line, though it may be turned.
pub spec fn is_same_line(a: Layer, b: Layer) -> Bool {
  a.rosette.pair == b.rosette.pair and a.rosette.hole.distance == b.rosette.hole.distance
}

// No pen is wasted on a line that's already on the paper, unless it would be from every tooth.
pub spec fn retraces_only_if_forced(layers: [Layer]) -> Bool {
  every j in 0..layers.size {
    every i in 0..j {
      if is_same_line(layers[i], layers[j]) and layers[i].start == layers[j].start {
        every tooth in 0..layers[j].rosette.pair.teeth_per_petal() {
          any k in 0..j {
            is_same_line(layers[k], layers[j]) and layers[k].start == tooth
          }
        }
      }
    }
  }
}

// Settles the request at `index`. `previous` is the combination that was drawn before it. The
// promises are `design`'s, and the claims of this function and the next two are steps toward them.
fn pick(
  owned: Inventory,
  requests: [Request],
  index: Size,
  previous: Rosette?,
  outer_center: Int?,
) -> Pick {
  require index < requests.size
  proved require nesting.is_outer_center(outer_center, owned, requests, index)
  proved require if index > 0 {
    previous is some(drawn)
      and drawn.scale == owned.scale
      and can_finish(owned, requests, index - 1, drawn)
  }

  claim if fails Refusal(refusal) { refusals.is_true(refusal, owned, requests) }
  claim fails
    == ((requests[index].choice else 1) > rank(owned, requests[index], previous?.pair.ring)
      .count(other => is_choice(other, owned, requests, index, previous)))

  // This follows from the claim above, but it's the form that `design` needs.
  claim if fails and requests.all(request => not request.is_inside) {
    (requests[index].choice else 1) > rank(owned, requests[index], none).size
  }

  claim if succeeds { is_pick_for(result, requests[index], previous?.pair.ring) }
  claim if succeeds {
    every other: Rosette {
      result.ranked.has(other) == is_choice(other, owned, requests, index, previous)
    }
  }

  request = requests[index]
  inner = if is_around(requests, index) { previous } else { none }
  space = Space { inner, outer_center }
  var ranked = rank(owned, request, previous?.pair.ring)
  prove every other in ranked {
    space.holds(other) == is_choice(other, owned, requests, index, previous)
  }

  ranked.retain(rosette => space.holds(rosette))
  if ranked.is_empty() {
    prove every other: Rosette { not is_choice(other, owned, requests, index, previous) }
    prove not is_around(requests, index)
    fail refusals.why_no_choices(owned, requests, index)
  }

  choice = request.choice else 1
  if choice > ranked.size { fail Refusal.no_such_choice(index, ranked.size) }
  Pick { request, ranked, chosen: choice - 1 }
}

fn Pick.unstaggered_layers(self, layers_before: Size) -> List<Layer> {
  claim result.map(layer => layer.job()) == @jobs()

  request = Frozen.of(@request)
  inside_layer = if @request.is_inside { some(layers_before + @request.pens.size) } else { none }
  List.filled_by(@request.pens.size, pen_index => {
    Layer {
      request,
      rosette: @rosette(),
      pen: @request.pens[pen_index],
      pen_index,
      start: 0,
      inside_layer,
    }
  })
}

fn staggered(take layers: List<Layer>) -> List<Layer> {
  claim is_staggered(result)
  claim retraces_only_if_forced(result)

  // Only the starts change.
  claim result.size == (old layers).size and every i in 0..result.size {
    result[i] == Layer { ..(old layers)[i], start: result[i].start }
  }

  strokes = layers.map(layer => layer.stroke())
  starts = stagger.starting_teeth(strokes)
  for index, edit layer in layers { layer.start = starts[index] }

  spec patterns = stagger.patterns_of(strokes)

  // The claims speak of like layers, and stagger.stet of patterns. These are the same.
  prove every j in 0..layers.size {
    every i in 0..j {
      is_alike(layers[i], layers[j]) == (patterns[i] == patterns[j])
    }
  }

  prove every j in 0..layers.size {
    layers[..j].count(earlier => is_alike(earlier, layers[j]))
      == patterns[..j].count_of(patterns[j])
  }

  layers
}

pub fn design(owned: Inventory, requests: [Request]) -> Flower {
  // Each refusal is true. With no chain, there's only one if a choice is beyond its ranking's end.
  claim if fails Refusal(refusal) { refusals.is_true(refusal, owned, requests) }
  claim if fails and requests.all(request => not request.is_inside) {
    any request in requests { (request.choice else 1) > rank(owned, request, none).size }
  }

  // Each request has a pick, which ranks just that request's choices.
  claim if succeeds {
    result.picks.size == requests.size and every i, picked in result.picks {
      is_pick_for(picked, requests[i], ring_before(result.picks, i)) and every other: Rosette {
        picked.ranked.has(other)
          == is_choice(other, owned, requests, i, drawn_before(result.picks, i))
      }
    }
  }

  // Each pick is drawn with each of its pens, from staggered teeth.
  claim if succeeds {
    result.layers.map(layer => layer.job()) == result.picks.flat_map(picked => picked.jobs())
  }

  claim if succeeds {
    is_staggered(result.layers) and retraces_only_if_forced(result.layers)
  }

  // The rest are about harm. Most of them follow from those above, but they stay so that a slip in
  // `is_choice`, `is_pick_for` or `jobs` can't let that harm through.

  // No pen is lost, added or moved.
  claim if succeeds {
    result.layers.map(layer => layer.pen) == requests.flat_map(request => request.pens)
  }

  // She owns each layer's gears, and nothing that she owns comes nearer to its petals. It's a
  // substitute exactly when nothing draws them.
  claim if succeeds {
    every layer in result.layers {
      is_nearest_in_box(owned, layer.rosette, layer.request.petals)
    }
  }

  claim if succeeds {
    every layer in result.layers {
      is_substitute(layer.rosette, layer.request) == every other: Rosette {
        if is_in_box(owned, other) { other.pair.petals() != layer.request.petals }
      }
    }
  }

  // Unless she asked for another choice, none would have suited her better.
  claim if succeeds {
    every i, picked in result.picks {
      every other: Rosette {
        if picked.request.choice is none
            and is_choice(other, owned, requests, i, drawn_before(result.picks, i)) {
          not fits_better(other, picked.rosette(), picked.request, ring_before(result.picks, i))
        }
      }
    }
  }

  // If she asked for a ring, she's never offered another, or told to swap to one.
  claim if succeeds {
    every picked in result.picks {
      every listed in picked.ranked {
        if picked.request.ring is some(ring) { listed.pair.ring == ring }
      }
    }
  }

  claim if succeeds {
    every layer in result.layers {
      if layer.request.ring is some(ring) { layer.rosette.pair.ring == ring }
    }
  }

  // What's inside never comes within 1 mm of anything further out in its chain.
  claim if succeeds {
    every j in 0..result.picks.size {
      every i in 0..j {
        if every k in i..j { requests[k].is_inside } {
          fits_inside(result.picks[i].rosette(), result.picks[j].rosette())
        }
      }
    }
  }

  outer_centers = nesting.outer_centers(owned, requests)
  var picks = List<Pick>(), layers = List<Layer>()
  for index, outer_center in outer_centers {
    previous = picks.last().map(last => last.rosette())
    picked = pick(owned, requests, index, previous, outer_center)
    layers.append(picked.unstaggered_layers(layers.size))
    picks.push(picked)
  }

  Flower { picks, layers: staggered(layers) }
}

// The position of the first layer whose line this one follows exactly, if there's one before it.
pub fn Flower.retraced_by(self, index: Size) -> Size? {
  layer = @layers[index]
  @layers[..index].find_where(
    earlier => earlier.start == layer.start and earlier.line() == layer.line()
  )
}
