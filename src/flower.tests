import ./boxes
import ./inventory
import ./request as requests

fn from_sample(words: Str) -> Flower { design(boxes.example(), requests.parse(words)) }

// Each layer is shown as its pen, ring/wheel/hole and starting tooth.
fn layers(words: Str) -> Text {
  from_sample(words).layers
    .map(it => {
      pair = it.rosette.pair
      "{it.pen.name} {pair.ring}/{pair.wheel}/{it.rosette.hole.number} at {it.start}"
    })
    .join(", ")
}

test layers {
  "8 looped 10% red blue"  => "red 96/60/4 at 0, blue 96/60/4 at 6"
  "8 looped 10% choice=2"  => "crimson 96/60/9 at 0"
  "5 looped 0% 24 pointed" => "crimson 105/63/6 at 0, royalblue 144/42/1 at 3"
}

test "the sample box's pointed stars have no loops" {
  star = from_sample("{each(4, 5, 6, 8)} pointed").layers[0].rosette
  expect star.tips() == :pointed and 2 * star.pair.wheel <= star.pair.ring
}

test "a later request keeps the ring that's on the paper" {
  expect from_sample("12").layers[0].rosette.pair.ring == 96
  expect from_sample("18 12").layers[1].rosette.pair.ring == 144
}

test "a substitute is used only for a count that the box can't draw" {
  flower = from_sample("12 13")
  expect flower.layers.map(layer => layer.rosette.pair.petals()) == [12, 12]
  expect flower.layers.map(layer => is_substitute(layer.rosette, layer.request)) == [false, true]
}

test "a layer that has no tooth of its own is known to retrace another" {
  flower = from_sample("105 red blue 105 choice=2")
  expect [0, 1, 2].map(index => flower.retraced_by(index)) == [none, some(0), none]
  expect from_sample("12 red blue").retraced_by(1) is none
}

test "a request that can't be met is refused" {
  expect from_sample("9 choice=999") fails :no_such_choice(_, _)
  owned = inventory.parse("scale 96 teeth 96 mm\nring 30\nwheel 30 holes 5")
  expect design(owned, requests.parse("5")) fails :nothing_fits
}

test "a layer takes another line's tooth before it retraces its own" {
  // 48 petals have three teeth, and green is the fourth layer. Only red has drawn its line.
  flower = from_sample("48 red 48 choice=2 blue gold 48 green")
  expect flower.layers.map(layer => layer.start) == [0, 1, 2, 1]
  expect flower.retraced_by(3) is none
}

// With one ring, the number of pens doesn't change a request's gears. These counts have 24, 12, 8
// and 3 teeth across a petal.
const four_counts_box = """
  scale 96 teeth 96 mm
  ring 96
  wheel 24 holes 9 6
  wheel 36 holes 15 9
  wheel 40 holes 17 8
  wheel 45 holes 19 10
  """

const counts_tried = [4, 8, 12, 32]

type CountTried = Size where it < 4
type OneToSix = Int where 1 <= it <= 6
data Shape { count: CountTried, is_second_choice: Bool, pens: OneToSix }
type Shapes = List<Shape> where 1 <= it.size <= 6

fn starts_of(shapes: [Shape]) -> List<Int> {
  words = shapes.map(it => {
    "{counts_tried[it.count]} choice={1 + Int(it.is_second_choice)}{" red".repeat(it.pens)}"
  })

  design(inventory.parse(four_counts_box), requests.parse(words.join(" "))).layers
    .map(it => it.start)
}

test "like requests with as many pens as each other are each spread evenly" {
  (count, pens, copies) = (each(0..4), each(1..=6), each(1..=6))
  teeth = 96 / counts_tried[count]
  if pens * copies > teeth { return }
  starts = starts_of(List.filled(copies, Shape { count, is_second_choice: false, pens }))
  for own in starts.chunks(pens) {
    around = own.sorted() + [own.sorted()[0] + teeth]
    gaps = List.filled_by(pens, at => around[at + 1] - around[at])
    expect gaps.all(gap => gaps.all(other => gap - other <= 1))
  }
}

test "like layers take their teeth in order of fraction, if there's one each" (shapes: Shapes) {
  // If each pen is a request of its own, they take the teeth in the order asked.
  alone = shapes.flat_map(it => List.filled(it.pens, Shape { ..it, pens: 1 }))
  in_sequence = starts_of(alone)
  sixtieths = shapes.flat_map(it => List.filled_by(it.pens, place => 60 * place / it.pens))

  var expected = copy in_sequence
  for count, petals in counts_tried {
    alike = List.filled_by(alone.size, at => at).filter(at => alone[at].count == count)
    if alike.size > 96 / petals { continue }
    for place, at in alike.sorted_by(at => (sixtieths[at], at)) {
      expected[at] = in_sequence[alike[place]]
    }
  }

  expect starts_of(shapes) == expected
}
