import ./gears { Pair }
import ./inventory { Hole, Millimeters, Scale }
import ./rolling { Setup }

type SmallPair = Pair where it.ring <= 150
type Share = Int where 1 <= it <= 99

// A gear's radius is one millimeter for each tooth, and the hole is `percent` of the way to the
// rim.
fn with_hole(pair: Pair, percent: Share) -> Rosette {
  hole = Hole { number: 1, distance: Millimeters.units(pair.wheel * percent) }
  Rosette { pair, hole, scale: Scale { teeth: 1, diameter: 2 } }
}

test "the path follows a wheel that rolls without slipping" (
  pair: SmallPair,
  percent: Share,
  start: u8,
) {
  rosette = with_hole(pair, percent)
  zoom = 1000.0 / rosette.outer_radius()
  setup = Setup {
    ring: pair.ring,
    wheel: pair.wheel,
    ring_radius: F64(pair.ring) * zoom,
    hole_radius: F64(pair.wheel * percent) / 100.0 * zoom,
    start,
    laps: pair.laps(),
  }

  expect setup.largest_error(path(rosette, start, zoom)) < 0.21
}

test "the path closes, with the promised petals and opening" (pair: SmallPair, percent: Share) {
  rosette = with_hole(pair, percent)
  points = rolling.points(path(rosette, 0, 1e6 / rosette.outer_radius()))
  expect points.first() == points.last()

  // Every third point is on the line, and the others steer it.
  var radii = List<F64>()
  for index in 0..points.size - 1 by 3 { radii.push(points[index].0.hypot(points[index].1)) }
  expect radii.count(radius => radius > 1e6 - 0.1) == pair.petals()
  inner = radii.min_by(radius => radius) else panic("there are points")
  expect (inner / 1e4 - F64(rosette.opening())).abs() < 0.5001
}

test "a start a quarter of the way around is on the right" {
  expect path(with_hole(Pair { ring: 96, wheel: 32 }, 50), 24, 1.0).starts_with("M80.00,")
}
