// Boxes of gears for the tests: the one in examples/, and generated ones at any scale.
import ./inventory { Hole, Inventory, Millimeters, Scale, Wheel }

const example_listing: [u8] = embed "../examples/box.txt"

pub fn example() -> Inventory { inventory.parse(example_listing.utf8_lossy()) }

// The rings share factors, so that several often draw one petal count.
const ring_sizes = [24, 36, 45, 48, 53]

pub type RingSize = Size where it < 5
pub type WheelTeeth = Int where 4 <= it <= 50
pub type MeasuredTeeth = Int where 1 <= it <= 200

// How much one tooth adds to a gear's diameter, in micrometers.
pub type ToothSize = Int where 300 <= it <= 4000

// How far a hole is toward the rim, in percent.
pub type Share = Int where 5 <= it <= 99

// `skips` is how many hole numbers are left out before this one.
pub data SampleHole { share: Share, skips: u8 }
pub data SampleWheel { teeth: WheelTeeth, holes: List<SampleHole> } where 1 <= holes.size <= 4

pub data SampleBox {
  measured: MeasuredTeeth,
  tooth: ToothSize,
  rings: List<RingSize>,
  wheels: List<SampleWheel>,
} where 1 <= rings.size <= 4 and 1 <= wheels.size <= 8

// What's in the box. A gear that was generated twice is only there once.
pub fn SampleBox.contents(self) -> Inventory {
  diameter = @measured * @tooth / 10
  var rings = List<Int>(), wheels = List<Wheel>()
  for size in @rings { rings.push_unique(ring_sizes[size]) }
  for wheel in @wheels {
    if wheels.any(other => other.teeth == wheel.teeth) { continue }
    var holes = List<Hole>()
    for hole in wheel.holes {
      holes.push(Hole {
        number: (holes.last()?.number else 0) + 1 + hole.skips,
        distance: Millimeters.units(wheel.teeth * diameter * hole.share / (200 * @measured)),
      })
    }

    wheels.push(Wheel { teeth: wheel.teeth, holes })
  }

  scale = Scale { teeth: @measured, diameter: Millimeters.units(diameter) }
  Inventory { scale, rings: rings.map(ring => ring), wheels }
}

// The text of the box's file. A hole's number is only written if it isn't the next one.
pub fn listing(owned: Inventory) -> Text {
  var text = "scale {owned.scale.teeth} teeth {owned.scale.diameter} mm\n"
  for ring in owned.rings { text.add("ring {ring}\n") }
  for wheel in owned.wheels {
    text.add("wheel {wheel.teeth} holes")
    var next = 1
    for hole in wheel.holes {
      text.add(
        if hole.number == next { " {hole.distance}" } else { " {hole.number}={hole.distance}" }
      )
      next = hole.number + 1
    }

    text.add("\n")
  }

  text
}

// A gear's radius in millimeters, worked out without the program's own `Scale.radius`.
pub fn radius(scale: Scale, teeth: Int) -> F64 {
  F64(scale.diameter.units) / 100.0 / 2.0 * F64(teeth) / F64(scale.teeth)
}
