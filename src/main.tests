// Runs the real main on a simulated machine. Each file in command/ tests one subject that way, with
// the boxes and helpers that are here.
import server/scenarios { CommandResult, read_file, run_command, start_command, write_file }

// For tests in which the gears hardly matter. It draws 5 and 12 petals, among others.
pub const basic_box = """
  scale 96 teeth 96 mm  # one millimeter across for each tooth
  ring 96
  ring 105
  wheel 56 holes 20 5=12.5
  wheel 63 holes 21
  """

pub const one_ring_box = """
  scale 96 teeth 96 mm
  ring 96
  wheel 52 holes 14 15.5
  wheel 56 holes 20 12.5
  """

pub const two_ring_box = """
  scale 96 teeth 96 mm
  ring 96
  ring 144
  wheel 30 holes 12 6
  wheel 40 holes 17 8
  wheel 52 holes 23 14
  wheel 56 holes 20 12.5
  wheel 84 holes 21 16.5
  """

// Draws pointed tips on 6 and 8 petals, with both a small wheel and a large one.
pub const stars_box = """
  scale 96 teeth 96 mm
  ring 96
  ring 144
  wheel 24 holes 9 6
  wheel 36 holes 15
  wheel 60 holes 27 12
  wheel 80 holes 31 20
  """

pub const old_sheet = "<svg></svg>"

// Runs the scene on a new machine, whose only file is named box and holds `listing`.
pub fn with_box(listing: Str, scene: fn()) {
  scenarios.run(main, autostart: false, files: [("box", listing)], scene)
}

pub fn refused(exit_code: u8, message: Str) -> CommandResult {
  CommandResult { exit_code, stderr: "flower: {message}\n" }
}

// Wherever the sheet was to go, the command gives this refusal, and no sheet is made or changed.
pub fn check_refused_with_no_sheet(command: Str, refusal: CommandResult) {
  write_file("old.svg", old_sheet)
  for out in ["", "-o -", "-o new.svg", "-o old.svg"] {
    expect run_command("{command} {out}") == refusal
    expect read_file("new.svg") is none and read_file("old.svg") == old_sheet
  }
}

test "a request prints its ranking and its steps" with scenarios {
  expected = """
    12 petals, looped tips, 25% opening (2 choices)
    choice  ring  wheel  hole  petals  laps  opening  width  tips
       > 1    96     56     5      12     7      23%  65 mm  looped

    Layer 1: red pen
      12 petals, looped tips, 23% opening, 65 mm wide
      1. Pin ring 96 to the paper, and call its top tooth 0.
      2. Set wheel 56 so that hole 5 points at tooth 0.
      3. With the pen in hole 5, roll 7 laps to close the line.

    """
  with_box(basic_box, () => {
    expect run_command("box 12 looped 25% red --top 1") == CommandResult { stdout: expected }
  })
}

test "a mistake in the request or the box is explained" with scenarios {
  with_box(basic_box, () => {
    expect run_command("box 12 120%") == refused(2, "'120%' isn't from 0% to 100%")
    expect run_command("box -3") == refused(2, "'-3' is too few petals")
    expect run_command("box 99999999999999999999")
      == refused(2, "'99999999999999999999' is too many petals")
    expect run_command("box") == refused(2, "ask for some petals, as in 12 looped 30% red")
    expect run_command("lost 12") == refused(2, "\"lost\": no such file or folder")
    write_file("typo", "ring 96\nring 1o5")
    expect run_command("typo 12")
      == refused(2, "typo, line 2: '1o5' isn't a tooth count from 1 to 10000")
  })
}

test "a width steers the ranking, and a layer that misses it says so" with scenarios {
  expected = """
    12 petals, 30% opening, 70 mm wide (6 choices)
    choice  ring  wheel  hole  petals  laps  opening  width  tips
       > 1    96     56     2      12     7      23%  65 mm  looped
         2   144     84     2      12     7      29%  93 mm  looped
         3    96     40     1      12     5      24%  90 mm  pointed
         4    96     40     2      12     5      56%  72 mm  rounded
         5    96     56     1      12     7       0%  80 mm  looped

    24 petals, pointed tips, 100 mm wide (4 choices)
    choice  ring  wheel  hole  petals  laps  opening   width  tips
       > 1    96     52     1      24    13       2%   90 mm  pointed
         2   144     30     1      24     5      65%  138 mm  pointed
         3   144     30     2      24     5      81%  126 mm  rounded
         4    96     52     2      24    13      22%   72 mm  looped

    Layer 1: red pen
      12 petals, looped tips, 23% opening, 65 mm wide
      ! You asked for an opening of 30%, but this one is 23%.
      1. Pin ring 96 to the paper, and call its top tooth 0.
      2. Set wheel 56 so that hole 2 points at tooth 0.
      3. With the pen in hole 2, roll 7 laps to close the line.

    Layer 2: blue pen
      24 petals, pointed tips, 2% opening, 90 mm wide
      ! You asked for a width of 100 mm, but this one is 90 mm.
      1. Leave ring 96 where it is.
      2. Set wheel 52 so that hole 1 points at tooth 2, counting clockwise.
      3. With the pen in hole 1, roll 13 laps to close the line.

    """
  with_box(two_ring_box, () => {
    expect run_command("box 12 30% 70mm red 24 pointed 100MM blue")
      == CommandResult { stdout: expected }
  })
}

test "pointed tips are drawn with a small wheel, which makes no loops" with scenarios {
  expected = """
    6 petals, pointed tips (4 choices)
    choice  ring  wheel  hole  petals  laps  opening   width  tips
       > 1   144     24     1       6     1      74%  138 mm  pointed
         2    96     80     1       6     5      59%   78 mm  pointed
         3   144     24     2       6     1      82%  132 mm  rounded
         4    96     80     2       6     5      43%   56 mm  looped

    Layer 1: red pen
      6 petals, pointed tips, 74% opening, 138 mm wide
      1. Pin ring 144 to the paper, and call its top tooth 0.
      2. Set wheel 24 so that hole 1 points at tooth 0.
      3. With the pen in hole 1, roll 1 lap to close the line.

    """
  with_box(stars_box, () => {
    expect run_command("box 6 pointed red") == CommandResult { stdout: expected }
  })
}

test "keeping the ring matters more than a small wheel" with scenarios {
  expected = """
    8 petals, pointed tips, 20% opening, 90 mm wide (3 choices)
    choice  ring  wheel  hole  petals  laps  opening  width  tips
       > 1    96     60     1       8     5      20%  90 mm  pointed
         2    96     36     1       8     3      33%  90 mm  pointed
         3    96     60     2       8     5      20%  60 mm  looped

    6 petals, pointed tips (4 choices)
    choice  ring  wheel  hole  petals  laps  opening   width  tips
       > 1    96     80     1       6     5      59%   78 mm  pointed
         2   144     24     1       6     1      74%  138 mm  pointed
         3   144     24     2       6     1      82%  132 mm  rounded
         4    96     80     2       6     5      43%   56 mm  looped

    Layer 1: red pen
      8 petals, pointed tips, 20% opening, 90 mm wide
      1. Pin ring 96 to the paper, and call its top tooth 0.
      2. Set wheel 60 so that hole 1 points at tooth 0.
      3. With the pen in hole 1, roll 5 laps to close the line.

    Layer 2: blue pen
      6 petals, pointed tips, 59% opening, 78 mm wide
      1. Leave ring 96 where it is.
      2. Set wheel 80 so that hole 1 points at tooth 2, counting clockwise.
      3. With the pen in hole 1, roll 5 laps to close the line.

    """
  with_box(stars_box, () => {
    expect run_command("box 8 pointed 20% 90mm red 6 pointed blue")
      == CommandResult { stdout: expected }
  })
}

test "an option that's given twice is refused, and no sheet is made" with scenarios {
  (options, name) = each(
    ("--ring abc --ring 96", "--ring"),
    ("--ring 96 --ring=96", "--ring"),
    ("--top 1 red --top 2", "--top"),
    ("-o a.svg -o b.svg", "--out"),
    ("-o - --out a.svg", "--out"),
    ("--out=a.svg -ob.svg", "--out"),
  )
  with_box(basic_box, () => {
    expect run_command("box 12 {options}") == refused(2, "{name} was given twice (see --help)")
    expect read_file("a.svg") is none and read_file("b.svg") is none
  })
}

test "a request that the box can't meet exits with 1" with scenarios {
  with_box(basic_box, () => {
    expect run_command("box 12 choice=3") == refused(1, "the box has only 2 choices for 12 petals")
    write_file("bare", "scale 96 teeth 96 mm\nring 96")
    expect run_command("bare {each("12", "12 inside 24")}")
      == refused(1, "the box has no wheel that fits inside one of its rings")
  })
}

test "the help explains the box and the requests" with scenarios {
  with_box(basic_box, () => {
    help = run_command("--help").stdout
    expect help.contains("wheel 40 holes") and help.contains("choice=2")
    expect help.contains("70mm") and help.contains("\ninside  ")
    expect help.contains("--ring")
  })
}

test "every line that's suggested for a box can be copied into one" with scenarios {
  with_box(basic_box, () => {
    var suggested = List<Text>()
    for mistake in ["rack 150", "ring 96"] {
      write_file("box", mistake)
      advice = run_command("box 12").stderr.cut_text("a line like ").1 else panic("it has advice")
      for at, part in advice.split('\'').list() {
        if at % 2 == 1 { suggested.push_unique(part) }
      }
    }

    // In the help, each line is followed by two spaces and what it means.
    help = run_command("--help").stdout.cut_text("like these:\n").1 else panic("it has a sample")
    shown = help.cut_text("\n\n").0.lines().map(line => Text(line.trim().cut_text("  ").0))

    write_file("box", each(suggested, shown).join("\n"))
    ran = run_command("box 12")
    expect ran.stderr == "" and ran.exit_code == 0
  })
}

test "a reader that goes away ends the tool with 141" with scenarios {
  with_box(basic_box, () => {
    process = start_command("box 12")
    process.close_output()
    expect process.wait_for_exit(1m) == 141
  })
}
