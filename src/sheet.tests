import ./flower { design }
import ./inventory
import ./request

const sample: [u8] = embed "../examples/box.txt"

fn sheet_for(words: Str) -> Text {
  draw(design(inventory.parse(sample.utf8_lossy()), request.parse(words)))
}

test "each layer is drawn in the flower and on its own card, in its pen's color" {
  svg = sheet_for("8 red #00c 5 teal")
  expect svg.starts_with(`<svg xmlns="http://www.w3.org/2000/svg"`) and svg.ends_with("</svg>\n")
  expect svg.count("class='card'") == 3
  for color in ["#ff0000", "#0000cc", "#008080"] { expect svg.count("stroke='{color}'") == 2 }
}

test "each card has its pen's instructions" {
  svg = sheet_for("8 looped 9% red blue")
  expect svg.contains(">Layer 2: blue pen<")
  expect svg.contains(">Set wheel 60 so that hole 9 points at tooth 6")
  expect svg.count("roll 5 laps") == 2
}

test "a substitute is labeled above the flower and on its card" {
  svg = sheet_for("8 13")
  expect svg.contains("1 substitute<") and svg.count(">Substitute: nothing in your box") == 1
  expect not sheet_for("8 12").lower_ascii().contains("substitute")
}

test "a white pen still shows" {
  expect sheet_for("8 white").count("stroke='#999'") == 2
  expect sheet_for("8 gold").count("stroke='#999'") == 0
}

test "wrapping keeps every word, on lines that fit" (count: u8) {
  text = "petal ".repeat(count).trim()
  expect wrapped(text).join(" ") == text
  expect wrapped(text).all(line => line.size <= line_length)
}
