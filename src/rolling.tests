// A model of the real gears, for checking paths against. It shares no code with the program.
import math { tau }

// The radii are those of the drawing, and `start` is a tooth of the ring.
pub data Setup { ring: Int, wheel: Int, ring_radius: F64, hole_radius: F64, start: Int, laps: Int }

// Where the pen is once the wheel has rolled clockwise over this many teeth without slipping.
pub fn Setup.pen(self, rolled: F64) -> (F64, F64) {
  contact = tau * (F64(@start) + rolled) / F64(@ring)
  center = @ring_radius * F64(@ring - @wheel) / F64(@ring)

  // The hole began by pointing at the ring, so it's that many of the wheel's teeth behind.
  hole = contact - tau * rolled / F64(@wheel)
  (
    center * contact.sin() + @hole_radius * hole.sin(),
    -(center * contact.cos() + @hole_radius * hole.cos()),
  )
}

pub fn points(path: Str) -> List<(F64, F64)> {
  path.trim_suffix(" Z").words().map(word => {
    (x, some(y)) = word.trim_chars(ascii_set("MC")).cut(',') else panic("a point has a comma")
    (x.to_float() else panic("x is a number"), y.to_float() else panic("y is a number"))
  })
}

fn cubic(a: F64, b: F64, c: F64, d: F64, t: F64) -> F64 {
  u = 1.0 - t
  a * u * u * u + 3.0 * b * u * u * t + 3.0 * c * u * t * t + d * t * t * t
}

// The furthest that a path of cubic segments strays from the pen, over all of the laps.
pub fn Setup.largest_error(self, path: Str) -> F64 {
  all = points(path)
  segments = all.size / 3
  if segments == 0 { panic("the path is empty") }

  var largest = 0.0
  for segment in 0..segments {
    [a, b, c, d] = all[3 * segment..3 * segment + 4] else panic("a segment has four points")
    for t in [0.0, 0.25, 0.5, 1.0] {
      (x, y) = @pen((F64(segment) + t) / F64(segments) * F64(@laps * @ring))
      error = (cubic(a.0, b.0, c.0, d.0, t) - x).hypot(cubic(a.1, b.1, c.1, d.1, t) - y)
      if error.is_nan() { return F64.infinity() }
      largest = max(largest, error)
    }
  }

  largest
}
