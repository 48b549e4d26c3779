// Runs the real main on a simulated machine. Each file in command/ tests one subject that way, with
// the boxes and helpers that are here.
import server/scenarios { CommandResult, read_file, run_command, start_command, write_file }

// For tests in which the gears hardly matter. It draws 5 and 12 petals, among others.
pub const basic_box = """
  scale 96 teeth 96 mm  # one millimeter across for each tooth
  ring 96
  ring 105
  wheel 56 holes 20 5=12.5
  wheel 63 holes 21
  """

pub const one_ring_box = """
  scale 96 teeth 96 mm
  ring 96
  wheel 52 holes 14 15.5
  wheel 56 holes 20 12.5
  """

pub const two_ring_box = """
  scale 96 teeth 96 mm
  ring 96
  ring 144
  wheel 30 holes 12 6
  wheel 40 holes 17 8
  wheel 52 holes 23 14
  wheel 56 holes 20 12.5
  wheel 84 holes 21 16.5
  """

// Ring 96 draws 12, 16 and 32 petals, and ring 144 draws 16, 18 and 24.
pub const three_wheel_box = """
  scale 96 teeth 96 mm
  ring 96
  ring 144
  wheel 30 holes 12 6
  wheel 40 holes 17 8
  wheel 45 holes 19 10
  """

// Draws pointed tips on 6 and 8 petals, with both a small wheel and a large one.
pub const stars_box = """
  scale 96 teeth 96 mm
  ring 96
  ring 144
  wheel 24 holes 9 6
  wheel 36 holes 15
  wheel 60 holes 27 12
  wheel 80 holes 31 20
  """

pub const old_sheet = "<svg></svg>"

// Runs the scene on a new machine, whose only file is named box and holds `listing`.
pub fn with_box(listing: Str, scene: fn()) {
  scenarios.run(main, autostart: false, files: [("box", listing)], scene)
}

pub fn refused(exit_code: u8, message: Str) -> CommandResult {
  CommandResult { exit_code, stderr: "flower: {message}\n" }
}

// Wherever the sheet was to go, the command gives this refusal, and no sheet is made or changed.
pub fn check_refused_with_no_sheet(command: Str, refusal: CommandResult) {
  write_file("old.svg", old_sheet)
  for out in ["", "-o -", "-o new.svg", "-o old.svg"] {
    expect run_command("{command} {out}") == refusal
    expect read_file("new.svg") is none and read_file("old.svg") == old_sheet
  }
}

test "a request prints its ranking and its steps" with scenarios {
  expected = """
    12 petals, looped tips, 25% opening (2 choices)
    choice  ring  wheel  hole  petals  laps  opening  width  tips
       > 1    96     56     5      12     7      23%  65 mm  looped

    Layer 1: red pen
      12 petals, looped tips, 23% opening, 65 mm wide
      1. Pin ring 96 to the paper, and call its top tooth 0.
      2. Set wheel 56 so that hole 5 points at tooth 0.
      3. With the pen in hole 5, roll 7 laps to close the line.

    """
  with_box(basic_box, () => {
    expect run_command("box 12 looped 25% red --top 1") == CommandResult { stdout: expected }
  })
}

test "the help explains the box and the requests" with scenarios {
  with_box(basic_box, () => {
    help = run_command("--help").stdout
    expect help.contains("wheel 40 holes") and help.contains("choice=2")
    expect help.contains("70mm") and help.contains("\ninside  ")
    expect help.contains("--ring")
  })
}

test "a reader that goes away ends the tool with 141" with scenarios {
  with_box(basic_box, () => {
    process = start_command("box 12")
    process.close_output()
    expect process.wait_for_exit(1m) == 141
  })
}
