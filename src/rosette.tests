import ./boxes { SampleBox }
import ./gears { Teeth }
import ./inventory { Millimeters }
import ./rolling { Setup }

// In a ring of 96 teeth, where a gear's radius is one millimeter for each tooth.
fn look(wheel: Teeth, distance: Millimeters) -> (Int, Tips) {
  rosette = Rosette {
    pair: Pair { ring: 96, wheel },
    hole: Hole { number: 1, distance },
    scale: Scale { teeth: 96, diameter: 192 },
  }

  (rosette.opening(), rosette.tips())
}

// The tips were judged by eye, from drawings.
test look {
  24, 19 => (58, :pointed)  // a four-pointed star
  24, 8  => (80, :rounded)  // a square with soft corners
  40, 32 => (27, :pointed)
  40, 18 => (51, :rounded)
  48, 24 => (33, :rounded)  // an ellipse
  56, 40 => (0, :looped)    // a daisy whose petals meet at the center
  60, 30 => (9, :looped)
  72, 42 => (27, :looped)   // the pen passes on the far side of the center
  72, 67 => (47, :pointed)  // the loops are too thin to see
}

test "the opening is a percentage for gears of any size" (rosette: Rosette) {
  inner = (rosette.orbit() - rosette.hole.radius()).abs()
  expect (F64(rosette.opening()) - 100.0 * inner / rosette.outer_radius()).abs() < 0.500001
}

test "the width is the drawing's, to the nearest millimeter" (rosette: Rosette) {
  expect "{rosette.width()}" == (2.0 * rosette.outer_radius()).to_fixed(0)
}

test "half a millimeter of width rounds up" {
  (distance, width) = each((1224, 64), (1225, 65))
  rosette = Rosette {
    pair: Pair { ring: 96, wheel: 56 },
    hole: Hole { number: 1, distance: Millimeters.units(distance) },
    scale: Scale { teeth: 96, diameter: 96 },
  }

  expect rosette.width() == width
}

// The radius of the circle through a tip and the points just beside it, as a share of the flower's.
fn measured_tip_radius(setup: Setup) -> F64 {
  (_, tip) = setup.pen(0.0)
  (across, beside) = setup.pen(F64(setup.wheel) * 1e-5)
  drop = beside - tip
  (across * across + drop * drop) / (2.0 * drop) / tip.abs()
}

test "the tips are named by how tightly a rolling wheel turns them, at any scale" (box: SampleBox) {
  owned = box.contents()
  for ring in owned.rings {
    for wheel in owned.wheels.filter(it => it.teeth < ring) {
      for hole in wheel.holes {
        radius = measured_tip_radius(Setup {
          ring,
          wheel: wheel.teeth,
          ring_radius: boxes.radius(owned.scale, ring),
          hole_radius: F64(hole.distance.units) / 100.0,
          start: 0,
          laps: 1,
        })

        rosette = Rosette { pair: Pair { ring, wheel: wheel.teeth }, hole, scale: owned.scale }
        expect (rosette.tip_radius() - radius).abs() < 1e-4 * max(radius, 0.01)

        (limit, otherwise) = if wheel.teeth > ring - wheel.teeth {
          (0.01, Tips.looped)
        } else {
          (0.04, Tips.rounded)
        }

        expect rosette.tips() == if rosette.tip_radius() < limit { :pointed } else { otherwise }
      }
    }
  }
}
