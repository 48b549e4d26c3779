// What a wheel draws as it rolls inside a ring, as far as the tooth counts alone decide it.

// A drawing has a petal for up to every tooth, so this bounds its size. Real sets stop near 200.
pub const max_teeth = 10_000

pub type Teeth = Int where 1 <= it <= max_teeth

// A wheel inside a ring.
pub data Pair { ring: Teeth, wheel: Teeth } where wheel < ring

// The number of the ring's teeth from one petal's tip to its neighbor's.
pub fn Pair.teeth_per_petal(self) -> Teeth {
  claim @ring % result == 0 and @wheel % result == 0

  @ring.gcd(@wheel)
}

// The number of times that the wheel goes around the ring before the line closes.
pub fn Pair.laps(self) -> Teeth {
  // The line closes when the wheel has rolled over a whole number of its own circumferences, and
  // that happens on no earlier lap.
  claim result * @ring % @wheel == 0
  claim every lap in 1..result { lap * @ring % @wheel != 0 }

  prove every lap in 1..@wheel / @teeth_per_petal() { lap * @ring % @wheel != 0 } by {
    no_earlier_closure(self, lap)
  }

  @wheel / @teeth_per_petal()
}

pub fn Pair.petals(self) -> Teeth {
  // The pen reaches a tip each time that the wheel has rolled over all of its own teeth.
  claim result * @wheel == @laps() * @ring

  // The tips are evenly spaced around the ring.
  claim result * @teeth_per_petal() == @ring

  @ring / @teeth_per_petal()
}

// Euclid's algorithm, extended: returns a common divisor, and the multiples of a and b that add up
// to it.
spec fn bezout(a: Int, b: Int) -> (Int, Int, Int) {
  require a > 0, b >= 0
  decreases b
  claim result.0 > 0 and result.0 == result.1 * a + result.2 * b
  claim a % result.0 == 0 and b % result.0 == 0

  if b == 0 { return (a, 1, 0) }
  (divisor, x, y) = bezout(b, a % b)
  prove a == divisor * (a / b * (b / divisor) + a % b / divisor)
  (divisor, y, x - a / b * y)
}

proof fn no_earlier_closure(pair: Pair, lap: Int) {
  require lap >= 1
  claim if lap * pair.ring % pair.wheel == 0 { lap >= pair.wheel / pair.teeth_per_petal() }

  if lap * pair.ring % pair.wheel == 0 {
    (divisor, x, y) = bezout(pair.ring, pair.wheel)
    turns = lap * pair.ring / pair.wheel
    prove lap * divisor == pair.wheel * (turns * x + lap * y)
    prove lap * divisor >= pair.wheel
    prove divisor <= pair.teeth_per_petal()
  }
}
