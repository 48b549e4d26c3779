import ./boxes { SampleBox }
import ./flower { design }
import ./inventory { Inventory }
import ./request
import ./rolling { Setup }

fn sheet_for(words: Str) -> Text { draw(design(boxes.example(), request.parse(words))) }

test "each layer is drawn in the flower and on its own card, in its pen's color" {
  svg = sheet_for("8 red #00c 5 teal")
  expect svg.starts_with(`<svg xmlns="http://www.w3.org/2000/svg"`) and svg.ends_with("</svg>\n")
  expect svg.count("class='card'") == 3
  for color in ["#ff0000", "#0000cc", "#008080"] { expect svg.count("stroke='{color}'") == 2 }
}

test "each card has its pen's instructions" {
  svg = sheet_for("8 looped 9% red blue")
  expect svg.contains(">Layer 2: blue pen<")
  expect svg.contains(">Set wheel 60 so that hole 9 points at tooth 6")
  expect svg.count("roll 5 laps") == 2
}

test "a substitute is labeled above the flower and on its card" {
  svg = sheet_for("8 13")
  expect svg.contains("1 substitute<") and svg.count(">Substitute: nothing in your box") == 1
  expect sheet_for("8 13 red blue").contains("2 substitutes<")
  expect not sheet_for("8 12").lower_ascii().contains("substitute")
}

test "a white pen still shows" {
  expect sheet_for("8 white").count("stroke='#999'") == 2
  expect sheet_for("8 gold").count("stroke='#999'") == 0
}

test "wrapping keeps every word, on lines that fit" (count: u8) {
  text = "petal ".repeat(count).trim()
  expect wrapped(text).join(" ") == text
  expect wrapped(text).all(line => line.size <= line_length)
}

// The number that follows `before`, as a reader would find it.
fn number_after(text: Str, before: Str) -> Int {
  rest = text.cut_text(before).1 else panic("the card has that instruction")
  rest[..rest.skip(0, ascii_set("0123456789"))].to_int() else panic("a number follows")
}

fn inks(svg: Str) -> List<Text> {
  svg.split_text("<path class='ink' d='").list()[1..].map(rest => Text(rest.cut('\'').0))
}

fn ink_colors(svg: Str) -> List<Text> {
  svg.split_text("<path class='ink'").list()[1..].map(rest => {
    Text((rest.cut_text("stroke='").1 else panic("ink has a color")).cut('\'').0)
  })
}

// Sets up the model from a card's words alone, in millimeters.
fn follow(card: Str, owned: Inventory) -> Setup {
  steps = card.cut_text(">1.<").1 else panic("the card has steps")
  ring = number_after(steps, " ring ")
  teeth = number_after(steps, "Set wheel ")
  wheel = owned.wheels.first_where(it => it.teeth == teeth) else panic("the wheel is in the box")
  hole = wheel.holes.first_where(it => it.number == number_after(steps, "pen in hole "))
    else panic("the wheel has that hole")
  Setup {
    ring,
    wheel: teeth,
    ring_radius: boxes.radius(owned.scale, ring),
    hole_radius: F64(hole.distance.units) / 100.0,
    start: number_after(steps, "points at tooth "),
    laps: number_after(steps, ", roll "),
  }
}

fn reach(setup: Setup) -> F64 { setup.pen(0.0).0.hypot(setup.pen(0.0).1) }

fn zoomed(setup: Setup, zoom: F64) -> Setup {
  Setup { ..setup, ring_radius: setup.ring_radius * zoom, hole_radius: setup.hole_radius * zoom }
}

fn distance(a: (F64, F64), b: (F64, F64)) -> F64 { (a.0 - b.0).hypot(a.1 - b.1) }

// The corners of the gear whose path follows `before`.
fn corners_after(card: Str, before: Str) -> List<(F64, F64)> {
  rolling.points((card.cut_text(before).1 else panic("the diagram has that gear")).cut('"').0)
}

// The diagram's gears have the right teeth and sizes, and are set as they are when the line begins.
fn check_diagram(card: Str, setup: Setup) {
  drawn = zoomed(setup, diagram_radius / setup.ring_radius)
  dots = card.split_text("<circle cx='").list()[1..].map(rest => {
    [x, _, y, ..] = rest.split('\'').list() else panic("a dot has two coordinates")
    (x.to_float() else panic("x is a number"), y.to_float() else panic("y is a number"))
  })

  center = Setup { ..drawn, hole_radius: 0.0 }.pen(0.0)
  expect dots.size == 2
  expect distance(dots[0], center) < 0.01 and distance(dots[1], drawn.pen(0.0)) < 0.01

  expect card.contains("text-anchor='middle'>{setup.start}<")

  corners = corners_after(card, `class="wheel" d="`)
  var total = 0.0
  for corner in corners { total += distance(corner, center) }
  wheel_radius = diagram_radius * F64(setup.wheel) / F64(setup.ring)
  expect corners.size == 2 * setup.wheel
  expect (total / F64(corners.size) - wheel_radius).abs() < 0.01

  // The ring's starting tooth sits in one of the wheel's gaps.
  ring = corners_after(card.cut_text("<circle r=").1 else panic("there's a ring"), `<path d="`)
  expect ring.size == 2 * setup.ring
  expect distance(ring[2 * setup.start], corners[0]) < 0.02
}

// Follows the cards of a sheet with red, blue and green layers, and compares all that it shows.
fn check_by_following(svg: Str, owned: Inventory) {
  parts = svg.split_text("<g class='card'").map(part => Text(part))
  setups = parts[1..].map(card => follow(card, owned))
  expect setups.size == 3 and inks(parts[0]).size == 3

  widest = setups.max_by(setup => reach(setup)) else panic("there are layers")
  expect (F64(number_after(parts[0], "layers · ")) - 2.0 * reach(widest)).abs() < 0.5001

  pens = [("red", "#ff0000"), ("blue", "#0000ff"), ("green", "#008000")]
  for index, setup in setups {
    card = parts[index + 1]
    in_flower = zoomed(setup, flower_radius / reach(widest))
    expect in_flower.largest_error(inks(parts[0])[index]) < 0.03
    alone = zoomed(setup, preview_radius / reach(setup))
    expect alone.largest_error(inks(card)[0]) < 0.03
    expect (F64(number_after(card, "% opening, ")) - 2.0 * reach(setup)).abs() < 0.5001
    check_diagram(card, setup)

    (name, color) = pens[index]
    expect card.contains(">Layer {index + 1}: {name} pen<")
    expect ink_colors(card) == [color] and ink_colors(parts[0])[index] == color
  }
}

type FewPetals = Int where 1 <= it <= 40
type Opening = Int where 0 <= it <= 100

test "following each card draws its preview, and its layer of the flower" (
  first: FewPetals,
  second: FewPetals,
  opening: Opening,
) {
  svg = sheet_for("{first} {opening}% red blue {second} looped green")
  check_by_following(svg, boxes.example())
}

// In the sample box a tooth is one millimeter of diameter, which would hide a slip in the scale.
test "following each card draws its pictures, in any box at any scale" (
  box: SampleBox,
  first: FewPetals,
  second: FewPetals,
  opening: Opening,
) {
  owned = box.contents()
  if not owned.rings.any(ring => owned.wheels.any(wheel => wheel.teeth < ring)) { return }
  requests = request.parse("{first} {opening}% red blue {second} looped green")
  check_by_following(draw(design(inventory.parse(boxes.listing(owned)), requests)), owned)
}

// How far from the ring's center the pen is, at points all along one petal.
fn radii(setup: Setup) -> List<F64> {
  List.filled_by(24, step => distance(setup.pen(F64(setup.wheel * step) / 24.0), (0.0, 0.0)))
}

type Width = Int where 1 <= it <= 150

test "following the cards leaves a millimeter of paper around the inner layers" (
  first: FewPetals,
  second: FewPetals,
  width: Width,
) {
  // Whether it's right to refuse a chain is tested in command/against_plain.tests.
  svg = sheet_for("{first} {width}mm red blue inside {second} green") catch :cant_nest(_) { return }
  owned = boxes.example()
  check_by_following(svg, owned)
  expect svg.count(", inside layer 3<") == 2

  lines = svg.split_text("<g class='card'").list()[1..].map(card => radii(follow(card, owned)))
  for inner in lines[0] + lines[1] { expect lines[2].all(outer => outer - inner > 1.0 - 1e-9) }
}
