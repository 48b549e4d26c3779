import ./inventory
import ./request as requests

const sample: [u8] = embed "../examples/box.txt"

fn from_sample(words: Str) -> Flower {
  design(inventory.parse(sample.utf8_lossy()), requests.parse(words))
}

// Each layer is shown as its pen, ring/wheel/hole and starting tooth.
fn layers(words: Str) -> Text {
  from_sample(words).layers
    .map(it => {
      pair = it.rosette.pair
      "{it.pen.name} {pair.ring}/{pair.wheel}/{it.rosette.hole.number} at {it.start}"
    })
    .join(", ")
}

test layers {
  "8 looped 10% red blue"  => "red 96/60/4 at 0, blue 96/60/4 at 6"
  "8 looped 10% choice=2"  => "crimson 96/60/9 at 0"
  "5 looped 0% 24 pointed" => "crimson 105/63/6 at 0, royalblue 144/42/1 at 3"
}

test "the sample box's pointed stars have no loops" {
  star = from_sample("{each(4, 5, 6, 8)} pointed").layers[0].rosette
  expect star.tips() == :pointed and 2 * star.pair.wheel <= star.pair.ring
}

test "a later request keeps the ring that's on the paper" {
  expect from_sample("12").layers[0].rosette.pair.ring == 96
  expect from_sample("18 12").layers[1].rosette.pair.ring == 144
}

test "a substitute is used only for a count that the box can't draw" {
  flower = from_sample("12 13")
  expect flower.layers.map(layer => layer.rosette.pair.petals()) == [12, 12]
  expect flower.layers.map(layer => is_substitute(layer.rosette, layer.request)) == [false, true]
}

test "a layer that has no tooth of its own is known to retrace another" {
  flower = from_sample("105 red blue 105 choice=2")
  expect [0, 1, 2].map(index => flower.retraced_by(index)) == [none, some(0), none]
  expect from_sample("12 red blue").retraced_by(1) is none
}

test "a request that can't be met is refused" {
  expect from_sample("9 choice=999") fails :no_such_choice(_, _)
  owned = inventory.parse("scale 96 teeth 96 mm\nring 30\nwheel 30 holes 5")
  expect design(owned, requests.parse("5")) fails :nothing_fits
}

test "a layer takes another line's tooth before it retraces its own" {
  // 48 petals have three teeth, and green is the fourth layer. Only red has drawn its line.
  flower = from_sample("48 red 48 choice=2 blue gold 48 green")
  expect flower.layers.map(layer => layer.start) == [0, 1, 2, 1]
  expect flower.retraced_by(3) is none
}
