import ./boxes { SampleBox }

// The mistake in a file whose first line is a scale of one millimeter across for each tooth.
fn mistake_after_scale(text: Str) -> Text {
  _ = parse("scale 96 teeth 96 mm\n{text}") catch mistake {
    return "{mistake.line else 0}: {mistake.message}"
  }

  "none"
}

test "a box is read in any order, with comments and numbered holes" {
  text = "\u{feff}wheel 40 holes 12 5=10.25 9 # chipped\r\n\n  ring\t96\nscale 96 teeth 72 mm"
  holes: List<Hole> = [
    Hole { number: 1, distance: 12 },
    Hole { number: 5, distance: 10.25 },
    Hole { number: 6, distance: 9 },
  ]
  expect parse(text) == Inventory {
    scale: Scale { teeth: 96, diameter: 72 },
    rings: [96],
    wheels: [Wheel { teeth: 40, holes }],
  }
}

test "what's read is just what was listed" (box: SampleBox) {
  expect parse(boxes.listing(box.contents())) == box.contents()
}

test "a hole has to be inside its wheel, at any scale" (box: SampleBox) {
  scale = box.contents().scale
  teeth = box.wheels[0].teeth
  rim = (teeth * scale.diameter.units).ceil_div(2 * scale.teeth)  // in hundredths, rounded up
  start = "scale {scale.teeth} teeth {scale.diameter} mm\nwheel {teeth} holes"
  expect parse("{start} {Hundredths.units(rim - 1)}").wheels.size == 1
  expect parse("{start} {Hundredths.units(rim)}") fails Mistake { line: some(2), .. }
}

test "the sample box is read" {
  owned = boxes.example()
  expect owned.rings == [96, 105, 144] and owned.wheels.size == 16
}

test "the scale gives every gear's radius" {
  expect Scale { teeth: 96, diameter: 72 }.radius(40) == 15.0
}

test "a box needs a scale" { expect parse("ring 96") fails Mistake { line: none, .. } }

test "a number with a comma in it is refused" {
  (line, number) = each(
    ("ring 1,200", "1,200"),
    ("wheel 40 holes 12,5", "12,5"),
    ("wheel 40 holes 1,2=5", "1,2=5"),
  )
  expect mistake_after_scale(line).starts_with("2: '{number}' ")
}

test mistake_after_scale {
  "ring 0"                           => "2: '0' isn't a tooth count from 1 to 10000"
  "ring 10001"                       => "2: '10001' isn't a tooth count from 1 to 10000"
  "ring 96\n\nring 96"               => "4: ring 96 is listed twice"
  "wheel 9 holes 1\nwheel 9 holes 2" => "3: wheel 9 is listed twice"
  "scale 96 teeth 96 mm"             => "2: the scale is listed twice"
  "wheel 40 holes 9 8 2=7"           => "2: hole 2 is listed twice"
  "wheel 40 holes x=7"               => "2: 'x=7' needs a hole's number, as in 10=21.5"
  "wheel 40 holes 19.99"             => "none"
  "wheel 40 holes 9 20"              => "2: hole 2 isn't inside wheel 40, whose radius is 20.00 mm"
}

test "a length has to be a positive number" {
  word = each("0", "-1", "nan", "1.234", "100000.01", "9mm")
  expect mistake_after_scale("wheel 40 holes {word}").starts_with("2: '{word}' isn't a length")
}

test "the advice for a bad line has holes that fit its wheel" {
  expect mistake_after_scale("wheel 40")
    == "2: expected a line like 'ring 96', 'wheel 40 holes 12 10.5 9' or 'scale 96 teeth 72 mm'"
}

test "a line of another form is refused" {
  line = each("ring", "ring 96 105", "wheel 40", "wheel 40 holes", "scale 96", "rack 150")
  expect mistake_after_scale(line).starts_with("2: expected a line like")
}
