import ./flower { design }
import ./inventory
import ./request

// A gear's radius is one millimeter for each tooth.
const box = """
  scale 96 teeth 192 mm
  ring 96
  ring 105
  wheel 40 holes 32 18
  wheel 56 holes 7=40
  wheel 52 holes 30
  wheel 21 holes 17
  """

fn flower_for(words: Str) -> Flower { design(inventory.parse(box), request.parse(words)) }

test "the report ranks the choices, and gives the steps for each pen" {
  expect report(flower_for("12 looped 5% red blue"), 2) == """
    12 petals, looped tips, 5% opening (3 choices)
    choice  ring  wheel  hole  petals  laps  opening   width  tips
       > 1    96     56     7      12     7       0%  160 mm  looped
         2    96     40     2      12     5      51%  148 mm  rounded

    Layer 1: red pen
      12 petals, looped tips, 0% opening, 160 mm wide
      1. Pin ring 96 to the paper, and call its top tooth 0.
      2. Set wheel 56 so that hole 7 points at tooth 0.
      3. With the pen in hole 7, roll 7 laps to close the line.

    Layer 2: blue pen
      12 petals, looped tips, 0% opening, 160 mm wide
      1. Leave ring 96 where it is.
      2. Set wheel 56 so that hole 7 points at tooth 4, counting clockwise.
      3. With the pen in hole 7, roll 7 laps to close the line.

    """
}

test "a substitute is labeled in the ranking and on its layer" {
  expect report(flower_for("6 looped"), 5) == """
    6 petals, looped tips (1 choice)
    choice  ring  wheel  hole  petals  laps  opening   width  tips
       > 1   105     21     1       5     1      66%  202 mm  pointed  substitute

    Layer 1: crimson pen
      5 petals, pointed tips, 66% opening, 202 mm wide
      ! Substitute: nothing in your box draws 6 petals. The nearest is 5.
      ! You asked for looped tips, but these are pointed.
      1. Pin ring 105 to the paper, and call its top tooth 0.
      2. Set wheel 21 so that hole 1 points at tooth 0.
      3. With the pen in hole 1, roll 1 lap to close the line.

    """
}

test "the chosen combination is listed even if it's below the top" {
  text = report(flower_for("12 looped choice=3"), 1)
  expect text.lines()[2..4].map(line => line.first_bytes(6)) == ["     1", "   > 3"]
}

test "a change of ring is a step" {
  expect card(flower_for("12 5"), 1).steps[0]
    == "Swap to ring 105, on the same center, with tooth 0 at the top."
}

test "a layer that can't be staggered says so" {
  expect card(flower_for("105 red blue"), 1).warnings
    == ["This retraces layer 1, as there's no free tooth to start from."]
}

test "an opening that's far from the request is pointed out" {
  expect card(flower_for("12 looped 5%"), 0).warnings.is_empty()
  expect card(flower_for("12 looped 6%"), 0).warnings
    == ["You asked for an opening of 6%, but this one is 0%."]
}

test "a width that's more than 5 mm off is pointed out, just after the opening" {
  expect card(flower_for("12 looped {each(155, 165)}mm"), 0).warnings.is_empty()
  wanted = each(154, 166)
  expect card(flower_for("12 looped {wanted}mm 6%"), 0).warnings == [
    "You asked for an opening of 6%, but this one is 0%.",
    "You asked for a width of {wanted} mm, but this one is 160 mm.",
  ]
}
