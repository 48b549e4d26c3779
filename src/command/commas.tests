// Which commas are read as spaces, and which are refused.
import server/scenarios { CommandResult, read_file, run_command, write_file }
import ../main { basic_box, check_refused_with_no_sheet, one_ring_box, refused, with_box }

test "a comma between digits is refused, and no sheet is made or changed" with scenarios {
  (words, quoted) = each(
    ("12 looped 12,5%", "12,5%"),
    ("1,200", "1,200"),
    ("12,24", "12,24"),
    ("12 choice=2,24", "choice=2,24"),
    ("'12 red,#c03,30% looped'", "red,#c03,30%"),
  )
  advice = "Use a whole number, or put a space after the comma"
  with_box(one_ring_box, () => {
    check_refused_with_no_sheet(
      "box {words}",
      refused(2, "'{quoted}' has a comma between digits. {advice}"),
    )
  })
}

test "a comma may come before a space, and anywhere in a file's name" with scenarios {
  expected = """
    12 petals (2 choices)
    choice  ring  wheel  hole  petals  laps  opening  width  tips
       > 1    96     56     2      12     7      23%  65 mm  looped
         2    96     56     1      12     7       0%  80 mm  looped

    24 petals (2 choices)
    choice  ring  wheel  hole  petals  laps  opening  width  tips
       > 1    96     52     1      24    13      22%  72 mm  looped
         2    96     52     2      24    13      17%  75 mm  looped

    Layer 1: crimson pen
      12 petals, looped tips, 23% opening, 65 mm wide
      1. Pin ring 96 to the paper, and call its top tooth 0.
      2. Set wheel 56 so that hole 2 points at tooth 0.
      3. With the pen in hole 2, roll 7 laps to close the line.

    Layer 2: royalblue pen
      24 petals, looped tips, 22% opening, 72 mm wide
      1. Leave ring 96 where it is.
      2. Set wheel 52 so that hole 1 points at tooth 2, counting clockwise.
      3. With the pen in hole 1, roll 13 laps to close the line.

    """
  with_box(basic_box, () => {
    write_file("room1,2.txt", one_ring_box)
    expect run_command("room1,2.txt 12, 24") == CommandResult { stdout: expected }
    expect run_command("room1,2.txt 12, 24 -o 3,4.svg") == CommandResult { stdout: expected }
    expect read_file("3,4.svg") == run_command("room1,2.txt 12 24 -o -").stdout
  })
}

test "a comma with a digit on only one side is read as a space" with scenarios {
  expected = """
    12 petals, 25% opening (2 choices)
    choice  ring  wheel  hole  petals  laps  opening  width  tips
       > 1    96     56     2      12     7      23%  65 mm  looped
         2    96     56     1      12     7       0%  80 mm  looped

    24 petals (2 choices)
    choice  ring  wheel  hole  petals  laps  opening  width  tips
       > 1    96     52     1      24    13      22%  72 mm  looped
         2    96     52     2      24    13      17%  75 mm  looped

    Layer 1: red pen
      12 petals, looped tips, 23% opening, 65 mm wide
      1. Pin ring 96 to the paper, and call its top tooth 0.
      2. Set wheel 56 so that hole 2 points at tooth 0.
      3. With the pen in hole 2, roll 7 laps to close the line.

    Layer 2: blue pen
      12 petals, looped tips, 23% opening, 65 mm wide
      1. Leave ring 96 where it is.
      2. Set wheel 56 so that hole 2 points at tooth 4, counting clockwise.
      3. With the pen in hole 2, roll 7 laps to close the line.

    Layer 3: crimson pen
      24 petals, looped tips, 22% opening, 72 mm wide
      1. Leave ring 96 where it is.
      2. Set wheel 52 so that hole 1 points at tooth 2, counting clockwise.
      3. With the pen in hole 1, roll 13 laps to close the line.

    """
  with_box(one_ring_box, () => {
    expect run_command("box 12,red,blue 25%,24") == CommandResult { stdout: expected }
  })
}
