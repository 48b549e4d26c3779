import ./gears { Teeth }
import ./inventory { Millimeters }

// In a ring of 96 teeth, where a gear's radius is one millimeter for each tooth.
fn look(wheel: Teeth, distance: Millimeters) -> (Int, Tips) {
  rosette = Rosette {
    pair: Pair { ring: 96, wheel },
    hole: Hole { number: 1, distance },
    scale: Scale { teeth: 96, diameter: 192 },
  }

  (rosette.opening(), rosette.tips())
}

// The tips were judged by eye, from drawings.
test look {
  24, 19 => (58, :pointed)  // a four-pointed star
  24, 8  => (80, :rounded)  // a square with soft corners
  40, 32 => (27, :pointed)
  40, 18 => (51, :rounded)
  48, 24 => (33, :rounded)  // an ellipse
  56, 40 => (0, :looped)    // a daisy whose petals meet at the center
  60, 30 => (9, :looped)
  72, 42 => (27, :looped)   // the pen passes on the far side of the center
  72, 67 => (47, :pointed)  // the loops are too thin to see
}

test "the opening is a percentage for gears of any size" (rosette: Rosette) {
  inner = (rosette.orbit() - rosette.hole.radius()).abs()
  expect (F64(rosette.opening()) - 100.0 * inner / rosette.outer_radius()).abs() < 0.500001
}
