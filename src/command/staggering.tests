// Which tooth each layer starts on.
import server/scenarios { CommandResult, run_command }
import ../main { one_ring_box, stars_box, three_wheel_box, with_box }

test "two requests with like layers take turns across a petal" with scenarios {
  expected = """
    8 petals, pointed tips (3 choices)
    choice  ring  wheel  hole  petals  laps  opening  width  tips
       > 1    96     36     1       8     3      33%  90 mm  pointed
         2    96     60     1       8     5      20%  90 mm  pointed
         3    96     60     2       8     5      20%  60 mm  looped

    8 petals, looped tips (3 choices)
    choice  ring  wheel  hole  petals  laps  opening  width  tips
       > 1    96     60     2       8     5      20%  60 mm  looped
         2    96     60     1       8     5      20%  90 mm  pointed
         3    96     36     1       8     3      33%  90 mm  pointed

    Layer 1: red pen
      8 petals, pointed tips, 33% opening, 90 mm wide
      1. Pin ring 96 to the paper, and call its top tooth 0.
      2. Set wheel 36 so that hole 1 points at tooth 0.
      3. With the pen in hole 1, roll 3 laps to close the line.

    Layer 2: blue pen
      8 petals, pointed tips, 33% opening, 90 mm wide
      1. Leave ring 96 where it is.
      2. Set wheel 36 so that hole 1 points at tooth 6, counting clockwise.
      3. With the pen in hole 1, roll 3 laps to close the line.

    Layer 3: green pen
      8 petals, looped tips, 20% opening, 60 mm wide
      1. Leave ring 96 where it is.
      2. Set wheel 60 so that hole 2 points at tooth 3, counting clockwise.
      3. With the pen in hole 2, roll 5 laps to close the line.

    Layer 4: orange pen
      8 petals, looped tips, 20% opening, 60 mm wide
      1. Leave ring 96 where it is.
      2. Set wheel 60 so that hole 2 points at tooth 9, counting clockwise.
      3. With the pen in hole 2, roll 5 laps to close the line.

    """
  with_box(stars_box, () => {
    expect run_command("box 8 pointed red blue 8 looped green orange")
      == CommandResult { stdout: expected }
  })
}

test "like layers take their teeth by each pen's place in its own request" with scenarios {
  expected = """
    8 petals (3 choices)
    choice  ring  wheel  hole  petals  laps  opening  width  tips
         1    96     60     1       8     5      20%  90 mm  pointed
       > 2    96     60     2       8     5      20%  60 mm  looped
         3    96     36     1       8     3      33%  90 mm  pointed

    8 petals, looped tips (3 choices)
    choice  ring  wheel  hole  petals  laps  opening  width  tips
       > 1    96     60     2       8     5      20%  60 mm  looped
         2    96     60     1       8     5      20%  90 mm  pointed
         3    96     36     1       8     3      33%  90 mm  pointed

    Layer 1: red pen
      8 petals, looped tips, 20% opening, 60 mm wide
      1. Pin ring 96 to the paper, and call its top tooth 0.
      2. Set wheel 60 so that hole 2 points at tooth 0.
      3. With the pen in hole 2, roll 5 laps to close the line.

    Layer 2: blue pen
      8 petals, looped tips, 20% opening, 60 mm wide
      1. Leave ring 96 where it is.
      2. Set wheel 60 so that hole 2 points at tooth 6, counting clockwise.
      3. With the pen in hole 2, roll 5 laps to close the line.

    Layer 3: green pen
      8 petals, looped tips, 20% opening, 60 mm wide
      1. Leave ring 96 where it is.
      2. Set wheel 60 so that hole 2 points at tooth 2, counting clockwise.
      3. With the pen in hole 2, roll 5 laps to close the line.

    Layer 4: orange pen
      8 petals, looped tips, 20% opening, 60 mm wide
      1. Leave ring 96 where it is.
      2. Set wheel 60 so that hole 2 points at tooth 4, counting clockwise.
      3. With the pen in hole 2, roll 5 laps to close the line.

    Layer 5: gold pen
      8 petals, looped tips, 20% opening, 60 mm wide
      1. Leave ring 96 where it is.
      2. Set wheel 60 so that hole 2 points at tooth 8, counting clockwise.
      3. With the pen in hole 2, roll 5 laps to close the line.

    Layer 6: navy pen
      8 petals, looped tips, 20% opening, 60 mm wide
      1. Leave ring 96 where it is.
      2. Set wheel 60 so that hole 2 points at tooth 10, counting clockwise.
      3. With the pen in hole 2, roll 5 laps to close the line.

    """
  with_box(stars_box, () => {
    expect run_command("box 8 CHOICE=2 red blue 8 looped green orange gold navy")
      == CommandResult { stdout: expected }
  })
}

test "a later request may retrace a line, and another choice avoids it" with scenarios {
  expected = """
    24 petals (2 choices)
    choice  ring  wheel  hole  petals  laps  opening  width  tips
       > 1    96     52     1      24    13      22%  72 mm  looped
         2    96     52     2      24    13      17%  75 mm  looped

    24 petals (2 choices)
    choice  ring  wheel  hole  petals  laps  opening  width  tips
       > 1    96     52     1      24    13      22%  72 mm  looped
         2    96     52     2      24    13      17%  75 mm  looped

    Layer 1: red pen
      24 petals, looped tips, 22% opening, 72 mm wide
      1. Pin ring 96 to the paper, and call its top tooth 0.
      2. Set wheel 52 so that hole 1 points at tooth 0.
      3. With the pen in hole 1, roll 13 laps to close the line.

    Layer 2: blue pen
      24 petals, looped tips, 22% opening, 72 mm wide
      1. Leave ring 96 where it is.
      2. Set wheel 52 so that hole 1 points at tooth 1, counting clockwise.
      3. With the pen in hole 1, roll 13 laps to close the line.

    Layer 3: green pen
      24 petals, looped tips, 22% opening, 72 mm wide
      1. Leave ring 96 where it is.
      2. Set wheel 52 so that hole 1 points at tooth 2, counting clockwise.
      3. With the pen in hole 1, roll 13 laps to close the line.

    Layer 4: gold pen
      24 petals, looped tips, 22% opening, 72 mm wide
      1. Leave ring 96 where it is.
      2. Set wheel 52 so that hole 1 points at tooth 3, counting clockwise.
      3. With the pen in hole 1, roll 13 laps to close the line.

    Layer 5: navy pen
      24 petals, looped tips, 22% opening, 72 mm wide
      ! This retraces layer 1, as there's no free tooth to start from.
      1. Leave ring 96 where it is.
      2. Set wheel 52 so that hole 1 points at tooth 0.
      3. With the pen in hole 1, roll 13 laps to close the line.

    """
  with_box(one_ring_box, () => {
    expect run_command("box 24 red blue green gold 24 navy") == CommandResult { stdout: expected }
    other = run_command("box 24 red blue green gold 24 navy choice=2")
    expect other.stdout.contains("Layer 5: navy pen") and not other.stdout.contains("retraces")
  })
}

test "an extra layer takes a tooth that gives it a line of its own" with scenarios {
  expected = """
    32 petals (2 choices)
    choice  ring  wheel  hole  petals  laps  opening  width  tips
       > 1    96     45     1      32    15      15%  89 mm  pointed

    32 petals (2 choices)
    choice  ring  wheel  hole  petals  laps  opening  width  tips
         1    96     45     1      32    15      15%  89 mm  pointed
       > 2    96     45     2      32    15      44%  71 mm  rounded

    32 petals (2 choices)
    choice  ring  wheel  hole  petals  laps  opening  width  tips
       > 1    96     45     1      32    15      15%  89 mm  pointed

    Layer 1: red pen
      32 petals, pointed tips, 15% opening, 89 mm wide
      1. Pin ring 96 to the paper, and call its top tooth 0.
      2. Set wheel 45 so that hole 1 points at tooth 0.
      3. With the pen in hole 1, roll 15 laps to close the line.

    Layer 2: blue pen
      32 petals, rounded tips, 44% opening, 71 mm wide
      1. Leave ring 96 where it is.
      2. Set wheel 45 so that hole 2 points at tooth 1, counting clockwise.
      3. With the pen in hole 2, roll 15 laps to close the line.

    Layer 3: gold pen
      32 petals, rounded tips, 44% opening, 71 mm wide
      1. Leave ring 96 where it is.
      2. Set wheel 45 so that hole 2 points at tooth 2, counting clockwise.
      3. With the pen in hole 2, roll 15 laps to close the line.

    Layer 4: green pen
      32 petals, pointed tips, 15% opening, 89 mm wide
      1. Leave ring 96 where it is.
      2. Set wheel 45 so that hole 1 points at tooth 1, counting clockwise.
      3. With the pen in hole 1, roll 15 laps to close the line.

    """
  with_box(three_wheel_box, () => {
    expect run_command("box 32 red 32 choice=2 blue gold 32 green --top 1")
      == CommandResult { stdout: expected }
  })
}
