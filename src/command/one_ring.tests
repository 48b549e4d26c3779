// What --ring draws, and what it refuses.
import server/scenarios { CommandResult, read_file, run_command, write_file }
import ../main {
  basic_box, check_refused_with_no_sheet, old_sheet, refused, three_wheel_box, two_ring_box,
  with_box,
}

test "--ring draws every layer on that ring" with scenarios {
  expected = """
    12 petals, looped tips, on ring 144 (2 choices)
    choice  ring  wheel  hole  petals  laps  opening   width  tips
       > 1   144     84     1      12     7      18%  102 mm  looped
         2   144     84     2      12     7      29%   93 mm  looped

    24 petals, pointed tips, 50% opening, on ring 144 (2 choices)
    choice  ring  wheel  hole  petals  laps  opening   width  tips
       > 1   144     30     1      24     5      65%  138 mm  pointed
         2   144     30     2      24     5      81%  126 mm  rounded

    Layer 1: red pen
      12 petals, looped tips, 18% opening, 102 mm wide
      1. Pin ring 144 to the paper, and call its top tooth 0.
      2. Set wheel 84 so that hole 1 points at tooth 0.
      3. With the pen in hole 1, roll 7 laps to close the line.

    Layer 2: navy pen
      24 petals, pointed tips, 65% opening, 138 mm wide
      ! You asked for an opening of 50%, but this one is 65%.
      1. Leave ring 144 where it is.
      2. Set wheel 30 so that hole 1 points at tooth 3, counting clockwise.
      3. With the pen in hole 1, roll 5 laps to close the line.

    """
  with_box(two_ring_box, () => {
    expect run_command("box 12 looped red 24 pointed 50% navy --ring 144")
      == CommandResult { stdout: expected }
  })
}

test "--ring may come first, and a layer still says where it misses" with scenarios {
  expected = """
    24 petals, pointed tips, 50% opening, 130 mm wide, on ring 96 (2 choices)
    choice  ring  wheel  hole  petals  laps  opening  width  tips
       > 1    96     52     1      24    13       2%  90 mm  pointed
         2    96     52     2      24    13      22%  72 mm  looped

    Layer 1: red pen
      24 petals, pointed tips, 2% opening, 90 mm wide
      ! You asked for an opening of 50%, but this one is 2%.
      ! You asked for a width of 130 mm, but this one is 90 mm.
      1. Pin ring 96 to the paper, and call its top tooth 0.
      2. Set wheel 52 so that hole 1 points at tooth 0.
      3. With the pen in hole 1, roll 13 laps to close the line.

    Layer 2: gold pen
      24 petals, pointed tips, 2% opening, 90 mm wide
      ! You asked for an opening of 50%, but this one is 2%.
      ! You asked for a width of 130 mm, but this one is 90 mm.
      1. Leave ring 96 where it is.
      2. Set wheel 52 so that hole 1 points at tooth 2, counting clockwise.
      3. With the pen in hole 1, roll 13 laps to close the line.

    """
  with_box(two_ring_box, () => {
    expect run_command("--ring 96 box 24 pointed 50% 130mm red gold")
      == CommandResult { stdout: expected }
  })
}

test "with --ring, a substitute's choice goes by the shorter list" with scenarios {
  expected = """
    13 petals, on ring 144 (2 choices)
    choice  ring  wheel  hole  petals  laps  opening   width  tips
         1   144     84     1      12     7      18%  102 mm  looped  substitute
       > 2   144     84     2      12     7      29%   93 mm  looped  substitute

    Layer 1: red pen
      12 petals, looped tips, 29% opening, 93 mm wide
      ! Substitute: nothing in your box draws 13 petals. The nearest is 12.
      1. Pin ring 144 to the paper, and call its top tooth 0.
      2. Set wheel 84 so that hole 2 points at tooth 0.
      3. With the pen in hole 2, roll 7 laps to close the line.

    """
  with_box(two_ring_box, () => {
    expect run_command("box 13 choice=2 red --ring 144") == CommandResult { stdout: expected }
  })
}

test "with --ring, a chain is made from that ring's combinations" with scenarios {
  expected = """
    8 petals, inside the next, on ring 96 (1 choice)
    choice  ring  wheel  hole  petals  laps  opening  width  tips
       > 1    96     84     2       8     7      47%  45 mm  looped

    16 petals, around the one before, on ring 96 (1 choice)
    choice  ring  wheel  hole  petals  laps  opening  width  tips
       > 1    96     30     2      16     5      69%  78 mm  rounded

    Layer 1: gold pen
      8 petals, looped tips, 47% opening, 45 mm wide, inside layer 2
      1. Pin ring 96 to the paper, and call its top tooth 0.
      2. Set wheel 84 so that hole 2 points at tooth 0.
      3. With the pen in hole 2, roll 7 laps to close the line.

    Layer 2: red pen
      16 petals, rounded tips, 69% opening, 78 mm wide
      1. Leave ring 96 where it is.
      2. Set wheel 30 so that hole 2 points at tooth 3, counting clockwise.
      3. With the pen in hole 2, roll 5 laps to close the line.

    """
  with_box("{two_ring_box}\nwheel 27 holes 6", () => {
    expect run_command("box 8 gold inside 16 red --ring 96") == CommandResult { stdout: expected }
  })
}

test "what --ring can't do is explained, and no sheet is made or changed" with scenarios {
  no_18 = "ring 96 can't draw 18 petals, but ring 144 can"
  no_link = "8 petals can't go inside 24 on ring 96: "
    + "that takes a blank center of 47 mm, and the widest is 16 mm"
  (words, message) = each(
    ("8 inside 24 --ring 96", no_link),
    (
      "12 looped choice=3 --ring 144",
      "the box has only 2 choices for 12 petals, looped tips, on ring 144",
    ),
    ("12 --ring 100", "the box has no ring 100"),
    ("8 inside 24 choice=9 --ring 10000", "the box has no ring 10000"),
    ("12 --ring 1", "the box has no ring 1"),
    // The petals are never changed to stay on the ring.
    ("18 --ring 96", no_18),
    (
      "35 --ring 96",
      "nothing in your box draws 35 petals. The nearest is 36, which ring 96 can't draw, but ring 144 can",
    ),
    // The first thing that can't be done is the one that's reported.
    ("12 18 36 --ring 96", no_18),
    ("18 8 inside 24 --ring 96", no_18),
    ("18 inside 24 --ring 96", no_18),
    ("8 choice=9 inside 16 inside 18 --ring 96", no_18),
    ("8 inside 24 inside 18 --ring 96", no_link),
    ("8 choice=9 18 --ring 96", "the box has only 2 choices for 8 petals, on ring 96"),
  )
  with_box(two_ring_box, () => {
    check_refused_with_no_sheet("box {words}", refused(1, message))
  })
}

test "--ring may name a ring that no wheel fits" with scenarios {
  with_box("{basic_box}\nring 20", () => {
    expect run_command("box 12 --ring 20")
      == refused(1, "ring 20 can't draw 12 petals, but ring 96 can")
    write_file("bare", "scale 96 teeth 96 mm\nring 96")
    expect run_command("bare 12 --ring 96")
      == refused(1, "the box has no wheel that fits inside one of its rings")
    expect run_command("bare 12 --ring 100") == refused(1, "the box has no ring 100")
  })
}

test "--ring takes only a whole number from 1 to 10000" with scenarios {
  value = each("0", "10001", "-96", "96.0", "9,6", "96mm", "big", "99999999999999999999", "''", "")
  with_box(basic_box, () => {
    write_file("old.svg", old_sheet)
    ran = run_command("box 12 -o old.svg --ring {value}")
    expect ran.exit_code == 2 and ran.stdout == "" and ran.stderr.contains("--ring")
    expect read_file("old.svg") == old_sheet
  })
}

test "--ring names another ring that draws the petals, or their substitute" with scenarios {
  other = "but ring 144 can"
  no_19 = "nothing in your box draws 19 petals. The nearest is 18, which ring 96 can't draw"
  with_box(three_wheel_box, () => {
    expect run_command("box 12 18 --ring 96") == refused(1, "ring 96 can't draw 18 petals, {other}")
    expect run_command("box 19 --ring 96") == refused(1, "{no_19}, {other}")
  })
}
