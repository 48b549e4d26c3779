import ./flower { design }
import ./inventory
import ./request

test "the wheel and its hole are drawn at the starting tooth" {
  // The second of two ellipses starts a quarter of the way around, on the right.
  owned = inventory.parse("scale 96 teeth 96 mm\nring 96\nwheel 48 holes 12")
  layers = design(owned, request.parse("2 red blue")).layers
  svg = setup(layers[1], 16.0).xml().replace("-0.00", "0.00")
  expect svg.contains("<circle cx='8.00' cy='0.00' r='0.15'")
  expect svg.contains("<circle cx='12.00' cy='0.00' r='0.9' fill='#0000ff'")
  expect svg.contains(">24<") and svg.contains(">0<")
}

test "a gear is drawn with all of its teeth" {
  edge = toothed_edge(Point { x: 10.0, y: 10.0 }, 4.0, 1.0, 2, 0.0)
  expect edge == "M10.00,7.00 15.00,10.00 10.00,13.00 5.00,10.00 Z"
}
