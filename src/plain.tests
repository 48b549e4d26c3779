// A slow, plain version of the report, written from README.md and NOTES.md. Of the program's own
// code it only calls `Rosette.tips`, which rosette.tests compares with a rolling wheel.
import ./gears { Pair }
import ./inventory { Hole, Inventory }
import ./rosette { Percent, Rosette, Tips }

pub type Petals = Int where 1 <= it <= 60
pub type Width = Int where 1 <= it <= 220
pub type Choice = Int where 1 <= it <= 3
pub type PenCount = Int where 1 <= it <= 4

pub data Wish {
  petals: Petals,
  tips: Tips?,
  opening: Percent?,
  width: Width?,
  choice: Choice?,
  pens: PenCount,
  is_inside: Bool,
}

data Combination {
  ring: Int,
  wheel: Int,
  hole: Hole,
  petals: Int,
  laps: Int,
  opening: Int,
  width: Int,
  tips: Tips,
  nearest: F64,  // how near the pen comes to the ring's center, in millimeters
  furthest: F64,
}

// A combination that's been drawn, and the ring's teeth at which it has its tips.
data Drawn { used: Combination, tip_teeth: Set<Int> }

// Each layer of a flower has the next color.
fn pen(layer: Int) -> Text { "#{(layer + 1).zero_pad(3)}" }

pub fn command_words(wishes: [Wish]) -> Text {
  var words = List<Text>(), layers = 0
  for wish in wishes {
    words.push("{wish.petals}")
    if wish.tips is some(tips) { words.push(tips.name) }
    if wish.opening is some(opening) { words.push("{opening}%") }
    if wish.width is some(width) { words.push("{width}mm") }
    if wish.choice is some(choice) { words.push("choice={choice}") }
    if wish.is_inside { words.push("inside") }
    for at in 0..wish.pens { words.push(pen(layers + at)) }
    layers += wish.pens
  }

  words.join(" ")
}

// Everything that she could draw, in the box's order.
fn combinations(owned: Inventory) -> List<Combination> {
  var all = List<Combination>()
  for ring in owned.rings {
    for wheel in owned.wheels.filter(it => it.teeth < ring) {
      var laps = 1
      while laps * ring % wheel.teeth != 0 { laps += 1 }
      for hole in wheel.holes {
        // Both are in the same unit, which makes them whole. A half rounds up.
        orbit = (ring - wheel.teeth) * owned.scale.diameter.units
        arm = hole.distance.units * 2 * owned.scale.teeth
        var opening = 0
        while (2 * opening + 1) * (orbit + arm) <= 200 * (orbit - arm).abs() { opening += 1 }
        var width = 0
        while (2 * width + 1) * 50 * owned.scale.teeth <= orbit + arm { width += 1 }

        tips = Rosette { pair: Pair { ring, wheel: wheel.teeth }, hole, scale: owned.scale }.tips()
        petals = laps * ring / wheel.teeth
        nearest = F64((orbit - arm).abs()) / F64(200 * owned.scale.teeth)
        furthest = F64(orbit + arm) / F64(200 * owned.scale.teeth)
        all.push(Combination {
          ring,
          wheel: wheel.teeth,
          hole,
          petals,
          laps,
          opening,
          width,
          tips,
          nearest,
          furthest,
        })
      }
    }
  }

  all
}

fn with_nearest_petals(all: [Combination], wish: Wish) -> List<Combination> {
  off = all.map(it => (it.petals - wish.petals).abs()).min() else return []
  all.filter(it => (it.petals - wish.petals).abs() == off)
}

fn on_ring(listed: [Combination], ring: Int?) -> List<Combination> {
  listed.filter(it => it.ring == (ring else it.ring))
}

// Far more than a float's error, and far less than any two lengths differ by.
const hair = 1e-9

fn fits(inner: Combination, outer: Combination) -> Bool {
  outer.nearest - inner.furthest > 1.0 - hair
}

// The combinations for the first wish that leave some way to finish its chain.
fn finishing(all: [Combination], wishes: [Wish], ring: Int?) -> List<Combination> {
  own = on_ring(with_nearest_petals(all, wishes[0]), ring)
  if not wishes[0].is_inside { return own }
  outers = finishing(all, wishes[1..], ring)
  own.filter(it => outers.any(outer => fits(it, outer)))
}

// What's said of the first request or link that the gears can't make, if there is one.
pub fn refusal(owned: Inventory, wishes: [Wish], ring: Int?) -> Text? {
  if ring is some(teeth) and not owned.rings.any(it => it == teeth) {
    return "the box has no ring {teeth}"
  }

  var inners = List<Combination>()
  for at, wish in wishes {
    wanted = wish.petals.with_noun("petal", "petals")
    nearest = with_nearest_petals(combinations(owned), wish)
    first = nearest.first() else return "the box has no wheel that fits inside one of its rings"
    own = on_ring(nearest, ring)
    if own.is_empty() {
      if first.petals == wish.petals {
        return "ring {try ring} can't draw {wanted}, but ring {first.ring} can"
      }

      return "nothing in your box draws {wanted}. The nearest is {first.petals}, "
        + "which ring {try ring} can't draw, but ring {first.ring} can"
    }

    is_around = at > 0 and wishes[at - 1].is_inside
    usable = own.filter(it => not is_around or inners.any(inner => fits(inner, it)))
    if usable.is_empty() {
      needed = (2.0 * (try inners.min_by(it => it.furthest)).furthest + 2.0 - hair).ceil()
      widest = (2.0 * (try own.max_by(it => it.nearest)).nearest + hair).floor()
      inner = wishes[at - 1].petals.with_noun("petal", "petals")
      place = if ring is some(teeth) { " on ring {teeth}" } else { "" }
      return "{inner} can't go inside {wish.petals}{place}: "
        + "that takes a blank center of {needed} mm, and the widest is {widest} mm"
    }

    inners = usable
  }

  none
}

// Sorts are stable, so the last one matters most, and ties keep the box's order.
fn ranking(take ranked: List<Combination>, wish: Wish, ring_on_paper: Int?) -> List<Combination> {
  ranked.sort_by(it => it.laps)
  ranked.sort_by(it => (it.opening - 20).abs())
  if wish.tips == :pointed { ranked.sort_by(it => it.wheel > it.ring / 2) }
  if ring_on_paper is some(ring) { ranked.sort_by(it => it.ring != ring) }
  ranked.sort_by(it => {
    points = it.opening - (wish.opening else it.opening)
    millimeters = it.width - (wish.width else it.width)
    points.abs() + millimeters.abs()
  })

  ranked.sort_by(it => -min(it.ring / it.petals, wish.pens))
  if wish.tips is some(tips) { ranked.sort_by(it => (it.tips != tips, it.tips != :rounded)) }
  ranked
}

fn ranking_lines(
  ranked: [Combination],
  wish: Wish,
  is_around: Bool,
  ring: Int?,
  top: Int,
) -> List<Text> {
  var title = wish.petals.with_noun("petal", "petals")
  if wish.tips is some(tips) { title.add(", {tips.name} tips") }
  if wish.opening is some(opening) { title.add(", {opening}% opening") }
  if wish.width is some(width) { title.add(", {width} mm wide") }
  if is_around { title.add(", around the one before") }
  if wish.is_inside { title.add(", inside the next") }
  if ring is some(teeth) { title.add(", on ring {teeth}") }
  var lines: List<Text> = [
    "{title} ({ranked.size.with_noun("choice", "choices")})",
    "choice ring wheel hole petals laps opening width tips",
  ]
  for at, it in ranked {
    is_chosen = at + 1 == (wish.choice else 1)
    if at >= top and not is_chosen { continue }
    mark = if is_chosen { "> " } else { "" }
    label = if it.petals == wish.petals { "" } else { " substitute" }
    gears = "{it.ring} {it.wheel} {it.hole.number}"
    shape = "{it.opening}% {it.width} mm {it.tips.name}"
    lines.push("{mark}{at + 1} {gears} {it.petals} {it.laps} {shape}{label}")
  }

  lines
}

fn tip_teeth(used: Combination, start: Int) -> Set<Int> {
  Set.of(List.filled_by(used.petals, tip => (start + tip * used.wheel) % used.ring))
}

// Also expects that the layer shares no tip with a like one, unless every tooth has a tip already.
fn card_lines(
  used: Combination,
  wish: Wish,
  start: Int,
  before: [Drawn],
  next_layer: Int,
) -> List<Text> {
  own = tip_teeth(used, start)
  var taken = Set<Int>()
  for it in before {
    if it.used.ring == used.ring and it.used.petals == used.petals { taken.add_all(it.tip_teeth) }
  }

  expect 0 <= start < used.ring
  expect not taken.has_any(own) or taken.size == used.ring

  var lines: List<Text> = [
    "Layer {before.size + 1}: {pen(before.size)} pen",
    "{used.petals} petals, {used.tips.name} tips, {used.opening}% opening, {used.width} mm wide",
  ]
  if wish.is_inside { lines[1].add(", inside layer {next_layer}") }
  if used.petals != wish.petals {
    wanted = wish.petals.with_noun("petal", "petals")
    lines.push("! Substitute: nothing in your box draws {wanted}. The nearest is {used.petals}.")
  }

  if wish.tips is some(tips) and tips != used.tips {
    lines.push("! You asked for {tips.name} tips, but these are {used.tips.name}.")
  }

  if wish.opening is some(opening) and (opening - used.opening).abs() > 5 {
    lines.push("! You asked for an opening of {opening}%, but this one is {used.opening}%.")
  }

  if wish.width is some(width) and (width - used.width).abs() > 5 {
    lines.push("! You asked for a width of {width} mm, but this one is {used.width} mm.")
  }

  retraced = before.find_where(it => {
    same_gears = it.used.ring == used.ring and it.used.wheel == used.wheel
    same_gears and it.used.hole.distance == used.hole.distance and it.tip_teeth == own
  })

  if retraced is some(at) {
    lines.push("! This retraces layer {at + 1}, as there's no free tooth to start from.")
  }

  lines.push(match before.last() {
    none => "1. Pin ring {used.ring} to the paper, and call its top tooth 0."
    some(last) if last.used.ring == used.ring => "1. Leave ring {used.ring} where it is."
    else => "1. Swap to ring {used.ring}, on the same center, with tooth 0 at the top."
  })

  hole = used.hole.number
  direction = if start == 0 { "" } else { ", counting clockwise" }
  laps = used.laps.with_noun("lap", "laps")
  lines.push("2. Set wheel {used.wheel} so that hole {hole} points at tooth {start}{direction}.")
  lines.push("3. With the pen in hole {hole}, roll {laps} to close the line.")
  lines
}

// The report's lines as `outline` gives them, or none if the box can't meet the wishes. Many starts
// would do, so it takes the program's, and checks them.
pub fn report(
  owned: Inventory,
  wishes: [Wish],
  ring: Int?,
  top: Int,
  starts: [Int],
) -> List<Text>? {
  all = combinations(owned)
  var lines = List<Text>(), picks = List<Combination>()
  for at, wish in wishes {
    is_around = at > 0 and wishes[at - 1].is_inside
    usable =
      finishing(all, wishes[at..], ring).filter(it => not is_around or fits(picks[at - 1], it))
    ranked = ranking(usable, wish, picks.last()?.ring)
    picks.push(try ranked.get((wish.choice else 1) - 1))
    lines.append(ranking_lines(ranked, wish, is_around, ring, top))
  }

  expect starts.size == wishes.sum(wish => wish.pens)
  var drawn = List<Drawn>()
  for at, used in picks {
    next_layer = 1 + wishes[..at + 1].sum(wish => wish.pens)
    for _ in 0..wishes[at].pens {
      start = starts[drawn.size]
      lines.append(card_lines(used, wishes[at], start, drawn, next_layer))
      drawn.push(Drawn { used, tip_teeth: tip_teeth(used, start) })
    }
  }

  lines
}

// A report's lines, without their padding.
pub fn outline(printed: Str) -> List<Text> {
  printed.lines().filter(line => not line.is_blank()).map(line => line.words().list().join(" "))
}

// The starting teeth that a report names.
pub fn starts_in(printed: Str) -> List<Int> {
  printed.split_text("points at tooth ").list()[1..].map(rest => {
    rest[..rest.skip(0, ascii_set("0123456789"))].to_int() else panic("a tooth has a number")
  })
}
