// The line that the pen draws, as an SVG path around the ring's center.
import math { tau }
import ./rosette { Rosette }

// Neither the wheel's center nor its spin then turns more than 30 degrees in one cubic segment,
// which keeps the path within 0.02% of the flower's radius from the true line.
const segments_per_petal = 12

// As in SVG, y grows downward.
pub data Point { x: F64, y: F64 }

// The point at `radius` from the center, `turns` clockwise from the top.
pub fn polar(radius: F64, turns: F64) -> Point {
  Point { x: radius * (turns * tau).sin(), y: -radius * (turns * tau).cos() }
}

pub fn Point.plus(self, other: Point, times: F64 = 1.0) -> Point {
  Point { x: @x + other.x * times, y: @y + other.y * times }
}

pub fn Point.pair(self) -> Text { "{@x.to_fixed(2)},{@y.to_fixed(2)}" }

// Where the pen is after `step` segments, and its velocity for each segment.
fn pen_at(rosette: Rosette, start: Int, zoom: F64, step: Int) -> (Point, Point) {
  steps = rosette.pair.petals() * segments_per_petal
  laps = rosette.pair.laps()
  spins = rosette.pair.petals() - laps  // The wheel spins against the way that it travels.

  // Whole turns are dropped exactly, so that the last point is the first.
  first = F64(start) / F64(rosette.pair.ring)
  travel = first + F64(step * laps % steps) / F64(steps)
  spin = first - F64(step * spins % steps) / F64(steps)

  orbit = rosette.orbit() * zoom
  hole = rosette.hole.radius() * zoom
  position = polar(orbit, travel).plus(polar(hole, spin))
  velocity = polar(orbit * tau * F64(laps) / F64(steps), travel + 0.25)
    .plus(polar(hole * tau * F64(spins) / F64(steps), spin - 0.25))
  (position, velocity)
}

// The line from a tip at the ring's tooth `start`, with `zoom` units for each millimeter.
pub fn path(rosette: Rosette, start: Int, zoom: F64) -> Text {
  var previous = pen_at(rosette, start, zoom, 0)
  var outline = "M{previous.0.pair()}"
  for step in 1..=rosette.pair.petals() * segments_per_petal {
    next = pen_at(rosette, start, zoom, step)
    leaving = previous.0.plus(previous.1, times: 1.0 / 3.0)
    arriving = next.0.plus(next.1, times: -1.0 / 3.0)
    outline.add(" C{leaving.pair()} {arriving.pair()} {next.0.pair()}")
    previous = next
  }

  outline + " Z"
}
