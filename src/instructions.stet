// The words that tell the teacher how to draw a flower. The terminal and the picture share them.
import unicode
import ./flower { Flower, Layer, Pick }
import ./ranking { is_substitute }
import ./request { Positive, Request, describe }
import ./rosette { Rosette }

// Holes come in steps, so an opening that's within this many points of the request isn't remarked
// on, and nor is a width that's within this many millimeters.
const opening_tolerance = 5
const width_tolerance = 5

// All that's said about one layer. `warnings` say where it differs from what was asked for.
pub data Card { title: Text, summary: Text, steps: List<Text>, warnings: List<Text> }

pub fn width(rosette: Rosette) -> Text { "{rosette.width()} mm" }

fn ring_step(flower: Flower, index: Size) -> Text {
  ring = flower.layers[index].rosette.pair.ring
  if index == 0 {
    "Pin ring {ring} to the paper, and call its top tooth 0."
  } else if flower.layers[index - 1].rosette.pair.ring == ring {
    "Leave ring {ring} where it is."
  } else {
    "Swap to ring {ring}, on the same center, with tooth 0 at the top."
  }
}

fn wheel_step(layer: Layer) -> Text {
  wheel = layer.rosette.pair.wheel
  direction = if layer.start == 0 { "" } else { ", counting clockwise" }
  "Set wheel {wheel} so that hole {layer.rosette.hole.number} points at tooth {layer.start}{direction}."
}

fn warnings(flower: Flower, index: Size) -> List<Text> {
  require index < flower.layers.size
  claim result.any(warning => warning.starts_with("Substitute:"))
    == is_substitute(flower.layers[index].rosette, flower.layers[index].request)

  layer = flower.layers[index]
  var notes = List<Text>()
  if is_substitute(layer.rosette, layer.request) {
    wanted = layer.request.petals.with_noun("petal", "petals")
    nearest = layer.rosette.pair.petals()
    notes.push("Substitute: nothing in your box draws {wanted}. The nearest is {nearest}.")
  }

  if layer.request.tips is some(tips) and tips != layer.rosette.tips() {
    notes.push("You asked for {tips.name} tips, but these are {layer.rosette.tips().name}.")
  }

  opening = layer.rosette.opening()
  if layer.request.opening is some(wanted) and (opening - wanted).abs() > opening_tolerance {
    notes.push("You asked for an opening of {wanted}%, but this one is {opening}%.")
  }

  if layer.request.width is some(wanted)
      and (layer.rosette.width() - wanted).abs() > width_tolerance {
    notes.push("You asked for a width of {wanted} mm, but this one is {width(layer.rosette)}.")
  }

  if flower.retraced_by(index) is some(earlier) {
    notes.push("This retraces layer {earlier + 1}, as there's no free tooth to start from.")
  }

  notes
}

pub fn card(flower: Flower, index: Size) -> Card {
  require index < flower.layers.size
  claim result.warnings.any(warning => warning.starts_with("Substitute:"))
    == is_substitute(flower.layers[index].rosette, flower.layers[index].request)

  layer = flower.layers[index]
  rosette = layer.rosette
  laps = rosette.pair.laps().with_noun("lap", "laps")
  inside = if layer.inside_layer is some(at) { ", inside layer {at + 1}" } else { "" }
  Card {
    title: "Layer {index + 1}: {layer.pen.name} pen",
    summary: "{rosette.pair.petals()} petals, {rosette.tips().name} tips, "
      + "{rosette.opening()}% opening, {width(rosette)} wide{inside}",
    steps: [
      ring_step(flower, index),
      wheel_step(layer),
      "With the pen in hole {rosette.hole.number}, roll {laps} to close the line.",
    ],
    warnings: warnings(flower, index),
  }
}

fn Card.text(self) -> Text {
  var text = "{@title}\n  {@summary}\n"
  for warning in @warnings { text.add("  ! {warning}\n") }
  for index, step in @steps { text.add("  {index + 1}. {step}\n") }
  text
}

fn ranking_row(pick: Pick, index: Size) -> List<Text> {
  require index < pick.ranked.size
  claim shows(result, pick.ranked[index], pick.request)
  claim is_marked(result) == (index == pick.chosen)

  rosette = pick.ranked[index]
  [
    if index == pick.chosen { "> {index + 1}" } else { "{index + 1}" },
    "{rosette.pair.ring}",
    "{rosette.pair.wheel}",
    "{rosette.hole.number}",
    "{rosette.pair.petals()}",
    "{rosette.pair.laps()}",
    "{rosette.opening()}%",
    width(rosette),
    rosette.tips().name,
    if is_substitute(rosette, pick.request) { "substitute" } else { "" },
  ]
}

spec fn is_marked(row: [Text]) -> Bool { row.first() is some(cell) and cell.starts_with(">") }

// The row gives this combination's gears and counts, and says whether it's a substitute.
spec fn shows(row: [Text], rosette: Rosette, request: Request) -> Bool {
  row.size == 10
    and row[1] == "{rosette.pair.ring}"
    and row[2] == "{rosette.pair.wheel}"
    and row[3] == "{rosette.hole.number}"
    and row[4] == "{rosette.pair.petals()}"
    and row[5] == "{rosette.pair.laps()}"
    and (row[9] == "substitute") == (rosette.pair.petals() != request.petals)
}

// Lists the best `top` combinations, and the chosen one wherever it's ranked.
fn ranking_rows(pick: Pick, top: Positive) -> List<List<Text>> {
  claim result.size == min(top, pick.ranked.size) + Int(pick.chosen >= top)
  claim every i in 0..min(top, pick.ranked.size) { shows(result[i], pick.ranked[i], pick.request) }

  // One row is marked, and it's the combination that's drawn.
  claim every i, row in result { is_marked(row) == (i == min(pick.chosen, top)) }
  claim shows(result[min(pick.chosen, top)], pick.rosette(), pick.request)

  var rows = List.filled_by(min(top, pick.ranked.size), index => ranking_row(pick, index))
  if pick.chosen >= top { rows.push(ranking_row(pick, pick.chosen)) }
  rows
}

fn ranking_text(pick: Pick, heading: Str, top: Positive) -> Text {
  var rows: List<List<Text>> = [
    ["choice", "ring", "wheel", "hole", "petals", "laps", "opening", "width", "tips"],
  ]
  rows.append(ranking_rows(pick, top))

  choices = pick.ranked.size.with_noun("choice", "choices")
  "{heading} ({choices})\n{unicode.format_table(rows, [unicode.Align.right; 8])}"
}

// The ranking for each request, and then the steps for each pen.
pub fn report(flower: Flower, top: Positive) -> Text {
  requests = flower.picks.map(pick => pick.request)
  var sections = List<Text>()
  for index, pick in flower.picks {
    sections.push(ranking_text(pick, describe(requests, index), top))
  }

  for index in 0..flower.layers.size { sections.push(card(flower, index).text()) }
  sections.join("\n")
}
