// Requests that say `inside`, and the chains that they form.
import server/scenarios { CommandResult, run_command }
import ../main { basic_box, check_refused_with_no_sheet, refused, two_ring_box, with_box }

test "each nested layer names the first layer of the next request" with scenarios {
  expected = """
    12 petals, looped tips, inside the next (5 choices)
    choice  ring  wheel  hole  petals  laps  opening  width  tips
       > 1    96     56     2      12     7      23%  65 mm  looped
         2   144     84     2      12     7      29%  93 mm  looped
         3    96     56     1      12     7       0%  80 mm  looped
         4    96     40     2      12     5      56%  72 mm  rounded
         5    96     40     1      12     5      24%  90 mm  pointed

    24 petals, pointed tips, around the one before (2 choices)
    choice  ring  wheel  hole  petals  laps  opening   width  tips
       > 1   144     30     1      24     5      65%  138 mm  pointed
         2   144     30     2      24     5      81%  126 mm  rounded

    Layer 1: crimson pen
      12 petals, looped tips, 23% opening, 65 mm wide, inside layer 3
      1. Pin ring 96 to the paper, and call its top tooth 0.
      2. Set wheel 56 so that hole 2 points at tooth 0.
      3. With the pen in hole 2, roll 7 laps to close the line.

    Layer 2: orange pen
      12 petals, looped tips, 23% opening, 65 mm wide, inside layer 3
      1. Leave ring 96 where it is.
      2. Set wheel 56 so that hole 2 points at tooth 4, counting clockwise.
      3. With the pen in hole 2, roll 7 laps to close the line.

    Layer 3: navy pen
      24 petals, pointed tips, 65% opening, 138 mm wide
      1. Swap to ring 144, on the same center, with tooth 0 at the top.
      2. Set wheel 30 so that hole 1 points at tooth 3, counting clockwise.
      3. With the pen in hole 1, roll 5 laps to close the line.

    """
  with_box(two_ring_box, () => {
    expect run_command("box 12 looped crimson orange inside 24 pointed navy")
      == CommandResult { stdout: expected }
  })
}

test "a chain lists only the combinations that leave a way to finish it" with scenarios {
  expected = """
    8 petals, inside the next (1 choice)
    choice  ring  wheel  hole  petals  laps  opening  width  tips
       > 1    96     84     2       8     7      47%  45 mm  looped

    16 petals, around the one before, inside the next (1 choice)
    choice  ring  wheel  hole  petals  laps  opening  width  tips
       > 1    96     30     2      16     5      69%  78 mm  rounded

    24 petals, around the one before (2 choices)
    choice  ring  wheel  hole  petals  laps  opening   width  tips
       > 1   144     30     1      24     5      65%  138 mm  pointed
         2   144     30     2      24     5      81%  126 mm  rounded

    Layer 1: gold pen
      8 petals, looped tips, 47% opening, 45 mm wide, inside layer 2
      1. Pin ring 96 to the paper, and call its top tooth 0.
      2. Set wheel 84 so that hole 2 points at tooth 0.
      3. With the pen in hole 2, roll 7 laps to close the line.

    Layer 2: red pen
      16 petals, rounded tips, 69% opening, 78 mm wide, inside layer 3
      1. Leave ring 96 where it is.
      2. Set wheel 30 so that hole 2 points at tooth 3, counting clockwise.
      3. With the pen in hole 2, roll 5 laps to close the line.

    Layer 3: navy pen
      24 petals, pointed tips, 65% opening, 138 mm wide
      1. Swap to ring 144, on the same center, with tooth 0 at the top.
      2. Set wheel 30 so that hole 1 points at tooth 3, counting clockwise.
      3. With the pen in hole 1, roll 5 laps to close the line.

    """
  with_box(two_ring_box, () => {
    expect run_command("box 8 gold inside 16 red inside 24 navy")
      == CommandResult { stdout: expected }
  })
}

test "nesting goes by the exact measurements" with scenarios {
  expected = """
    8 petals, inside the next (1 choice)
    choice  ring  wheel  hole  petals  laps  opening  width  tips
       > 1    96     84     1       8     7      47%  45 mm  looped

    16 petals, around the one before (2 choices)
    choice  ring  wheel  hole  petals  laps  opening  width  tips
       > 1    96     30     3      16     5      55%  85 mm  rounded
         2    96     30     4      16     5      69%  78 mm  rounded

    Layer 1: gold pen
      8 petals, looped tips, 47% opening, 45 mm wide, inside layer 2
      1. Pin ring 96 to the paper, and call its top tooth 0.
      2. Set wheel 84 so that hole 1 points at tooth 0.
      3. With the pen in hole 1, roll 7 laps to close the line.

    Layer 2: red pen
      16 petals, rounded tips, 55% opening, 85 mm wide
      1. Leave ring 96 where it is.
      2. Set wheel 30 so that hole 3 points at tooth 3, counting clockwise.
      3. With the pen in hole 3, roll 5 laps to close the line.

    """
  box = "scale 96 teeth 96 mm\nring 96\nwheel 84 holes 16.5\nwheel 30 holes 12 9.51 9.5 6"
  with_box(box, () => {
    expect run_command("box 8 gold inside 16 red") == CommandResult { stdout: expected }
  })
}

test "a chain may have a substitute and a choice, and a later request may cross it" with scenarios {
  expected = """
    13 petals, inside the next (5 choices)
    choice  ring  wheel  hole  petals  laps  opening  width  tips
         1    96     56     2      12     7      23%  65 mm  looped   substitute
       > 2    96     40     1      12     5      24%  90 mm  pointed  substitute
         3   144     84     2      12     7      29%  93 mm  looped   substitute
         4    96     56     1      12     7       0%  80 mm  looped   substitute
         5    96     40     2      12     5      56%  72 mm  rounded  substitute

    24 petals, around the one before (1 choice)
    choice  ring  wheel  hole  petals  laps  opening   width  tips
       > 1   144     30     2      24     5      81%  126 mm  rounded

    8 petals (2 choices)
    choice  ring  wheel  hole  petals  laps  opening  width  tips
       > 1    96     84     2       8     7      47%  45 mm  looped
         2    96     84     1       8     7      56%  54 mm  looped

    Layer 1: red pen
      12 petals, pointed tips, 24% opening, 90 mm wide, inside layer 2
      ! Substitute: nothing in your box draws 13 petals. The nearest is 12.
      1. Pin ring 96 to the paper, and call its top tooth 0.
      2. Set wheel 40 so that hole 1 points at tooth 0.
      3. With the pen in hole 1, roll 5 laps to close the line.

    Layer 2: blue pen
      24 petals, rounded tips, 81% opening, 126 mm wide
      1. Swap to ring 144, on the same center, with tooth 0 at the top.
      2. Set wheel 30 so that hole 2 points at tooth 3, counting clockwise.
      3. With the pen in hole 2, roll 5 laps to close the line.

    Layer 3: gold pen
      8 petals, looped tips, 47% opening, 45 mm wide
      1. Swap to ring 96, on the same center, with tooth 0 at the top.
      2. Set wheel 84 so that hole 2 points at tooth 1, counting clockwise.
      3. With the pen in hole 2, roll 7 laps to close the line.

    """
  with_box(two_ring_box, () => {
    expect run_command("box 13 Inside choice=2 red 24 blue 8 gold")
      == CommandResult { stdout: expected }
  })
}

test "a chain that can't be made is explained, and no sheet is made or changed" with scenarios {
  lengths = "that takes a blank center of 80 mm, and the widest is 40 mm"
  with_box(two_ring_box, () => {
    check_refused_with_no_sheet(
      "box 8 {each("", "choice=9")} inside 16 inside 12",
      refused(1, "16 petals can't go inside 12: {lengths}"),
    )
  })
}

test "a broken link has the counts that were asked for, and lengths rounded apart" with scenarios {
  lengths = "that takes a blank center of 48 mm, and the widest is 46 mm"
  box = "scale 96 teeth 96 mm\nring 96\nwheel 84 holes 16.55\nwheel 30 holes 12 9.51"
  with_box(box, () => {
    expect run_command("box 8 inside 17") == refused(1, "8 petals can't go inside 17: {lengths}")
  })
}

test "a choice in a chain goes by the shorter list" with scenarios {
  asked = "16 petals, 70 mm wide, around the one before, inside the next"
  with_box(two_ring_box, () => {
    expect run_command("box 8 inside 16 70mm choice=2 inside 24")
      == refused(1, "the box has only 1 choice for {asked}")
  })
}

test "the last request has nothing to go inside" with scenarios {
  with_box(basic_box, () => {
    expect run_command("box 24 pointed 12 looped inside")
      == refused(2, "'inside' needs a petal count after it, as in 12 inside 24")
  })
}
