// The shape that one pen hole draws.
import ./gears { Pair }
import ./inventory { Hole, Scale }

pub type Percent = Int where 0 <= it <= 100

pub type Tips = pointed | rounded | looped

// A tip looks pointed if the pen turns it within this share of the flower's radius. A loop has to
// be much tighter than the corner of a star before it closes up.
const pointed_star_radius = 0.04
const pointed_loop_radius = 0.01

// A ring, a wheel and one of its holes.
pub data Rosette { pair: Pair, hole: Hole, scale: Scale }

// The radius of the circle that the wheel's center follows. Like the other radii, it's in
// millimeters.
pub fn Rosette.orbit(self) -> F64 { @scale.radius(@pair.ring - @pair.wheel) }

pub fn Rosette.outer_radius(self) -> F64 { @orbit() + @hole.radius() }

// The diameters of the circles that the wheel's center follows, and that the hole follows around
// it. Like the other exact lengths, they're in the scale's parts of a millimeter.
fn Rosette.exact_orbit(self) -> Int { (@pair.ring - @pair.wheel) * @scale.diameter.units }
fn Rosette.exact_swing(self) -> Int { 2 * @scale.teeth * @hole.distance.units }

pub fn Rosette.exact_width(self) -> Int { @exact_orbit() + @exact_swing() }

// The width of the blank center.
pub fn Rosette.exact_center(self) -> Int { (@exact_orbit() - @exact_swing()).abs() }

// The width as it's printed, to the nearest millimeter.
pub fn Rosette.width(self) -> Int {
  (2 * @exact_width() + @scale.parts_per_mm()) / (2 * @scale.parts_per_mm())
}

// The width of the blank center, as a share of the flower's width, to the nearest percent.
pub fn Rosette.opening(self) -> Percent {
  (200 * @exact_center() + @exact_width()) / (2 * @exact_width())
}

// The curve's radius of curvature at a tip, as a share of the flower's radius.
fn Rosette.tip_radius(self) -> F64 {
  wheel = @scale.radius(@pair.wheel)
  hole = @hole.radius()
  curvature_radius = @orbit() * (wheel - hole).powi(2) / (wheel * wheel + @orbit() * hole)
  curvature_radius / @outer_radius()
}

// A wheel that covers the ring's center takes the pen more than halfway around it for each petal.
// The loops may be so narrow that they're called pointed.
pub fn Rosette.has_loops(self) -> Bool { 2 * @pair.wheel > @pair.ring }

pub fn Rosette.tips(self) -> Tips {
  if @has_loops() {
    if @tip_radius() < pointed_loop_radius { :pointed } else { :looped }
  } else {
    if @tip_radius() < pointed_star_radius { :pointed } else { :rounded }
  }
}
