import ./flower { design }
import ./inventory
import ./request
import ./rolling { Setup }

const sample: [u8] = embed "../examples/box.txt"

fn sheet_for(words: Str) -> Text {
  draw(design(inventory.parse(sample.utf8_lossy()), request.parse(words)))
}

test "each layer is drawn in the flower and on its own card, in its pen's color" {
  svg = sheet_for("8 red #00c 5 teal")
  expect svg.starts_with(`<svg xmlns="http://www.w3.org/2000/svg"`) and svg.ends_with("</svg>\n")
  expect svg.count("class='card'") == 3
  for color in ["#ff0000", "#0000cc", "#008080"] { expect svg.count("stroke='{color}'") == 2 }
}

test "each card has its pen's instructions" {
  svg = sheet_for("8 looped 9% red blue")
  expect svg.contains(">Layer 2: blue pen<")
  expect svg.contains(">Set wheel 60 so that hole 9 points at tooth 6")
  expect svg.count("roll 5 laps") == 2
}

test "a substitute is labeled above the flower and on its card" {
  svg = sheet_for("8 13")
  expect svg.contains("1 substitute<") and svg.count(">Substitute: nothing in your box") == 1
  expect not sheet_for("8 12").lower_ascii().contains("substitute")
}

test "a white pen still shows" {
  expect sheet_for("8 white").count("stroke='#999'") == 2
  expect sheet_for("8 gold").count("stroke='#999'") == 0
}

test "wrapping keeps every word, on lines that fit" (count: u8) {
  text = "petal ".repeat(count).trim()
  expect wrapped(text).join(" ") == text
  expect wrapped(text).all(line => line.size <= line_length)
}

// The number that follows `before`, as a reader would find it.
fn number_after(text: Str, before: Str) -> Int {
  rest = text.cut_text(before).1 else panic("the card has that instruction")
  rest[..rest.skip(0, ascii_set("0123456789"))].to_int() else panic("a number follows")
}

fn inks(svg: Str) -> List<Text> {
  svg.split_text("<path class='ink' d='").list()[1..].map(rest => Text(rest.cut('\'').0))
}

// Sets up the model from a card's words alone, in millimeters.
fn follow(card: Str) -> Setup {
  steps = card.cut_text(">1.<").1 else panic("the card has steps")
  ring = number_after(steps, " ring ")
  teeth = number_after(steps, "Set wheel ")
  owned = inventory.parse(sample.utf8_lossy())
  wheel = owned.wheels.first_where(it => it.teeth == teeth) else panic("the wheel is in the box")
  hole = wheel.holes.first_where(it => it.number == number_after(steps, "pen in hole "))
    else panic("the wheel has that hole")
  Setup {
    ring,
    wheel: teeth,
    ring_radius: F64(ring) / 2.0,  // The sample's gears are a millimeter across for each tooth.
    hole_radius: F64(hole.distance.units) / 100.0,
    start: number_after(steps, "points at tooth "),
    laps: number_after(steps, ", roll "),
  }
}

fn reach(setup: Setup) -> F64 { F64(setup.ring - setup.wheel) / 2.0 + setup.hole_radius }

fn zoomed(setup: Setup, zoom: F64) -> Setup {
  Setup { ..setup, ring_radius: setup.ring_radius * zoom, hole_radius: setup.hole_radius * zoom }
}

type FewPetals = Int where 1 <= it <= 40
type Opening = Int where 0 <= it <= 100

test "following each card draws its preview, and its layer of the flower" (
  first: FewPetals,
  second: FewPetals,
  opening: Opening,
) {
  parts = sheet_for("{first} {opening}% red blue {second} looped green")
    .split_text("<g class='card'")
    .map(part => Text(part))
  setups = parts[1..].map(card => follow(card))
  expect setups.size == 3

  widest = setups.max_by(setup => reach(setup)) else panic("there are layers")
  for index, setup in setups {
    in_flower = zoomed(setup, flower_radius / reach(widest))
    expect in_flower.largest_error(inks(parts[0])[index]) < 0.03
    alone = zoomed(setup, preview_radius / reach(setup))
    expect alone.largest_error(inks(parts[index + 1])[0]) < 0.03
  }
}
