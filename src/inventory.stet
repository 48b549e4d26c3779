// The teacher's box of gears, and the text file that lists it.
import ./gears { Teeth, max_teeth }

pub type Hundredths = Decimal(2)

// The limit is far beyond any real gear, and keeps products with tooth counts exact.
pub type Millimeters = Hundredths where 0 < it <= 100_000

// All of a set's teeth are the same size, so one ring's diameter gives the size of every gear.
pub data Scale { teeth: Teeth, diameter: Millimeters }

// `distance` is from the center of the wheel.
pub data Hole { number: Int, distance: Millimeters }

pub data Wheel { teeth: Teeth, holes: List<Hole> }
pub data Inventory { scale: Scale, rings: List<Teeth>, wheels: List<Wheel> }

// `line` counts from 1, and is none for a mistake in the file as a whole.
pub data Mistake { line: Int?, message: Text }

// The radius in millimeters of a gear with this many teeth.
pub fn Scale.radius(self, teeth: Teeth) -> F64 { F64(teeth * @diameter.units) / F64(200 * @teeth) }

// Exact lengths are counted in parts of a millimeter, so small that every gear's diameter and every
// hole's distance is a whole number of them.
pub fn Scale.parts_per_mm(self) -> Int { 100 * @teeth }

// How far the hole is from the center of its wheel, in millimeters.
pub fn Hole.radius(self) -> F64 { F64(@distance.units) / 100.0 }

fn Scale.is_inside(self, hole: Hole, wheel: Teeth) -> Bool {
  2 * hole.distance.units * @teeth < wheel * @diameter.units
}

type Entry = scale(Scale) | ring(Teeth) | wheel(Wheel)

// A mistake in one line, before its number is known.
data BadEntry { message: Text }

fn parse_teeth(word: Str) -> Teeth {
  if word.to_int() is some(number) and Teeth.of(number) is some(teeth) { return teeth }
  fail BadEntry { message: "'{word}' isn't a tooth count from 1 to {max_teeth}" }
}

fn parse_length(word: Str) -> Millimeters {
  if Hundredths.read(word) is some(number) and Millimeters.of(number) is some(length) {
    return length
  }

  fail BadEntry {
    message: "'{word}' isn't a length from 0.01 to 100000 mm, with up to two decimal places",
  }
}

// Reads "21.5" as the hole after `previous`, and "10=21.5" as hole 10.
fn parse_hole(word: Str, previous: Int) -> Hole {
  (first, second) = word.cut('=')
  number = if second is none { previous.checked_add(1) } else { first.to_int() }
  if number is some(given) and given >= 0 {
    return Hole { number: given, distance: parse_length(second else first) }
  }

  fail BadEntry { message: "'{word}' needs a hole's number, as in 10=21.5" }
}

fn parse_holes(words: [Str]) -> List<Hole> {
  var holes = List<Hole>(), numbers = Set<Int>()
  for word in words {
    hole = parse_hole(word, holes.last()?.number else 0)
    if numbers.has(hole.number) {
      fail BadEntry { message: "hole {hole.number} is listed twice" }
    }

    numbers.add(hole.number)
    holes.push(hole)
  }

  holes
}

fn parse_entry(words: [Str]) -> Entry {
  match words {
    ["scale", teeth, "teeth", diameter, "mm"] =>
      :scale(Scale { teeth: parse_teeth(teeth), diameter: parse_length(diameter) })
    ["ring", teeth] => :ring(parse_teeth(teeth))
    ["wheel", teeth, "holes", _, ..] =>
      :wheel(Wheel { teeth: parse_teeth(teeth), holes: parse_holes(words[3..]) })
    else => fail BadEntry {
      message: "expected a line like 'ring 96', 'wheel 40 holes 12 10.5 9' "
        + "or 'scale 96 teeth 72 mm'",
    }
  }
}

// No two entries may have the same name, or an instruction could mean either of them.
fn Entry.name(self) -> Text {
  match self {
    :scale(_) => "the scale"
    :ring(teeth) => "ring {teeth}"
    :wheel(wheel) => "wheel {wheel.teeth}"
  }
}

fn check_holes(wheel: Wheel, scale: Scale, line: Int) {
  if wheel.holes.first_where(hole => not scale.is_inside(hole, wheel.teeth)) is some(hole) {
    radius = scale.radius(wheel.teeth).to_fixed(2)
    fail Mistake {
      line,
      message: "hole {hole.number} isn't inside wheel {wheel.teeth}, whose radius is {radius} mm",
    }
  }
}

pub fn parse(text: Str) -> Inventory {
  var found_scale: Scale? = none
  var rings = List<Teeth>(), wheels = List<(Int, Wheel)>(), names = Set<Text>()

  // Some editors begin a file with a byte-order mark.
  for index, source in text.trim_prefix("\u{feff}").lines() {
    line = index + 1
    words = source.cut('#').0.words().list()
    if words.is_empty() { continue }
    entry = parse_entry(words) catch bad { fail Mistake { line, message: bad.message } }
    if names.has(entry.name()) {
      fail Mistake { line, message: "{entry.name()} is listed twice" }
    }

    names.add(entry.name())

    match entry {
      :scale(scale) => found_scale = scale
      :ring(teeth) => rings.push(teeth)
      :wheel(wheel) => wheels.push((line, wheel))
    }
  }

  scale = found_scale else fail Mistake {
    line: none,
    message: "there's no scale. Measure across a ring, and add a line like 'scale 96 teeth 72 mm'",
  }

  for (line, wheel) in wheels { check_holes(wheel, scale, line) }

  Inventory { scale, rings, wheels: wheels.map(((_, wheel)) => wheel) }
}
