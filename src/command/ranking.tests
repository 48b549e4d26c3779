// Which combination is chosen, and what a layer says when that misses its request.
import server/scenarios { CommandResult, run_command }
import ../main { stars_box, three_wheel_box, two_ring_box, with_box }

test "a width steers the ranking, and a layer that misses it says so" with scenarios {
  expected = """
    12 petals, 30% opening, 70 mm wide (6 choices)
    choice  ring  wheel  hole  petals  laps  opening  width  tips
       > 1    96     56     2      12     7      23%  65 mm  looped
         2   144     84     2      12     7      29%  93 mm  looped
         3    96     40     1      12     5      24%  90 mm  pointed
         4    96     40     2      12     5      56%  72 mm  rounded
         5    96     56     1      12     7       0%  80 mm  looped

    24 petals, pointed tips, 100 mm wide (4 choices)
    choice  ring  wheel  hole  petals  laps  opening   width  tips
       > 1    96     52     1      24    13       2%   90 mm  pointed
         2   144     30     1      24     5      65%  138 mm  pointed
         3   144     30     2      24     5      81%  126 mm  rounded
         4    96     52     2      24    13      22%   72 mm  looped

    Layer 1: red pen
      12 petals, looped tips, 23% opening, 65 mm wide
      ! You asked for an opening of 30%, but this one is 23%.
      1. Pin ring 96 to the paper, and call its top tooth 0.
      2. Set wheel 56 so that hole 2 points at tooth 0.
      3. With the pen in hole 2, roll 7 laps to close the line.

    Layer 2: blue pen
      24 petals, pointed tips, 2% opening, 90 mm wide
      ! You asked for a width of 100 mm, but this one is 90 mm.
      1. Leave ring 96 where it is.
      2. Set wheel 52 so that hole 1 points at tooth 2, counting clockwise.
      3. With the pen in hole 1, roll 13 laps to close the line.

    """
  with_box(two_ring_box, () => {
    expect run_command("box 12 30% 70mm red 24 pointed 100MM blue")
      == CommandResult { stdout: expected }
  })
}

test "pointed tips are drawn with a small wheel, which makes no loops" with scenarios {
  expected = """
    6 petals, pointed tips (4 choices)
    choice  ring  wheel  hole  petals  laps  opening   width  tips
       > 1   144     24     1       6     1      74%  138 mm  pointed
         2    96     80     1       6     5      59%   78 mm  pointed
         3   144     24     2       6     1      82%  132 mm  rounded
         4    96     80     2       6     5      43%   56 mm  looped

    Layer 1: red pen
      6 petals, pointed tips, 74% opening, 138 mm wide
      1. Pin ring 144 to the paper, and call its top tooth 0.
      2. Set wheel 24 so that hole 1 points at tooth 0.
      3. With the pen in hole 1, roll 1 lap to close the line.

    """
  with_box(stars_box, () => {
    expect run_command("box 6 pointed red") == CommandResult { stdout: expected }
  })
}

test "keeping the ring matters more than a small wheel" with scenarios {
  expected = """
    8 petals, pointed tips, 20% opening, 90 mm wide (3 choices)
    choice  ring  wheel  hole  petals  laps  opening  width  tips
       > 1    96     60     1       8     5      20%  90 mm  pointed
         2    96     36     1       8     3      33%  90 mm  pointed
         3    96     60     2       8     5      20%  60 mm  looped

    6 petals, pointed tips (4 choices)
    choice  ring  wheel  hole  petals  laps  opening   width  tips
       > 1    96     80     1       6     5      59%   78 mm  pointed
         2   144     24     1       6     1      74%  138 mm  pointed
         3   144     24     2       6     1      82%  132 mm  rounded
         4    96     80     2       6     5      43%   56 mm  looped

    Layer 1: red pen
      8 petals, pointed tips, 20% opening, 90 mm wide
      1. Pin ring 96 to the paper, and call its top tooth 0.
      2. Set wheel 60 so that hole 1 points at tooth 0.
      3. With the pen in hole 1, roll 5 laps to close the line.

    Layer 2: blue pen
      6 petals, pointed tips, 59% opening, 78 mm wide
      1. Leave ring 96 where it is.
      2. Set wheel 80 so that hole 1 points at tooth 2, counting clockwise.
      3. With the pen in hole 1, roll 5 laps to close the line.

    """
  with_box(stars_box, () => {
    expect run_command("box 8 pointed 20% 90mm red 6 pointed blue")
      == CommandResult { stdout: expected }
  })
}

test "a choice below the top is listed, from a box that's written loosely" with scenarios {
  box = "\u{feff}wheel 40 holes 12 5=10.25 9 # chipped\r\n\r\n  ring\t96\r\nscale 96 teeth 72 mm"
  expected = """
    12 petals, rounded tips (3 choices)
    choice  ring  wheel  hole  petals  laps  opening  width  tips
         1    96     40     6      12     5      40%  60 mm  rounded
       > 3    96     40     5      12     5      34%  63 mm  pointed

    Layer 1: #08c pen
      12 petals, pointed tips, 34% opening, 63 mm wide
      ! You asked for rounded tips, but these are pointed.
      1. Pin ring 96 to the paper, and call its top tooth 0.
      2. Set wheel 40 so that hole 5 points at tooth 0.
      3. With the pen in hole 5, roll 5 laps to close the line.

    """
  with_box(box, () => {
    expect run_command("box 12 rounded choice=3 #08C --top 1") == CommandResult { stdout: expected }
  })
}

test "two requests for one count may get different substitutes" with scenarios {
  expected = """
    17 petals, 40% opening (6 choices)
    choice  ring  wheel  hole  petals  laps  opening   width  tips
       > 1   144     45     1      16     5      45%  137 mm  pointed  substitute
         2    96     30     1      16     5      47%   90 mm  pointed  substitute

    17 petals, 80% opening (6 choices)
    choice  ring  wheel  hole  petals  laps  opening   width  tips
       > 1   144     40     2      18     5      73%  120 mm  rounded  substitute
         2    96     30     2      16     5      69%   78 mm  rounded  substitute

    Layer 1: royalblue pen
      16 petals, pointed tips, 45% opening, 137 mm wide
      ! Substitute: nothing in your box draws 17 petals. The nearest is 16.
      1. Pin ring 144 to the paper, and call its top tooth 0.
      2. Set wheel 45 so that hole 1 points at tooth 0.
      3. With the pen in hole 1, roll 5 laps to close the line.

    Layer 2: crimson pen
      18 petals, rounded tips, 73% opening, 120 mm wide
      ! Substitute: nothing in your box draws 17 petals. The nearest is 18.
      ! You asked for an opening of 80%, but this one is 73%.
      1. Leave ring 144 where it is.
      2. Set wheel 40 so that hole 2 points at tooth 0.
      3. With the pen in hole 2, roll 5 laps to close the line.

    """
  with_box(three_wheel_box, () => {
    expect run_command("box 17 40% 17 80% crimson --top 2") == CommandResult { stdout: expected }
  })
}

test "each layer says that it misses the tips, the opening and the width" with scenarios {
  expected = """
    24 petals, looped tips, 10% opening, 60 mm wide (2 choices)
    choice  ring  wheel  hole  petals  laps  opening   width  tips
       > 1   144     30     2      24     5      81%  126 mm  rounded
         2   144     30     1      24     5      65%  138 mm  pointed

    Layer 1: navy pen
      24 petals, rounded tips, 81% opening, 126 mm wide
      ! You asked for looped tips, but these are rounded.
      ! You asked for an opening of 10%, but this one is 81%.
      ! You asked for a width of 60 mm, but this one is 126 mm.
      1. Pin ring 144 to the paper, and call its top tooth 0.
      2. Set wheel 30 so that hole 2 points at tooth 0.
      3. With the pen in hole 2, roll 5 laps to close the line.

    Layer 2: blue pen
      24 petals, rounded tips, 81% opening, 126 mm wide
      ! You asked for looped tips, but these are rounded.
      ! You asked for an opening of 10%, but this one is 81%.
      ! You asked for a width of 60 mm, but this one is 126 mm.
      1. Leave ring 144 where it is.
      2. Set wheel 30 so that hole 2 points at tooth 3, counting clockwise.
      3. With the pen in hole 2, roll 5 laps to close the line.

    """
  with_box(three_wheel_box, () => {
    expect run_command("box 24 looped 10% 60mm navy blue") == CommandResult { stdout: expected }
  })
}
