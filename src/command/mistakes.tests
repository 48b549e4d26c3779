// What's said about a mistake in the requests, the options or the box.
import server/scenarios { read_file, run_command, write_file }
import ../main { basic_box, refused, with_box }

test "a mistake in the request or the box is explained" with scenarios {
  with_box(basic_box, () => {
    expect run_command("box 12 120%") == refused(2, "'120%' isn't from 0% to 100%")
    expect run_command("box -3") == refused(2, "'-3' is too few petals")
    expect run_command("box 99999999999999999999")
      == refused(2, "'99999999999999999999' is too many petals")
    expect run_command("box") == refused(2, "ask for some petals, as in 12 looped 30% red")
    expect run_command("lost 12") == refused(2, "\"lost\": no such file or folder")
    write_file("typo", "ring 96\nring 1o5")
    expect run_command("typo 12")
      == refused(2, "typo, line 2: '1o5' isn't a tooth count from 1 to 10000")
  })
}

test "an option that's given twice is refused, and no sheet is made" with scenarios {
  (options, name) = each(
    ("--ring abc --ring 96", "--ring"),
    ("--ring 96 --ring=96", "--ring"),
    ("--top 1 red --top 2", "--top"),
    ("-o a.svg -o b.svg", "--out"),
    ("-o - --out a.svg", "--out"),
    ("--out=a.svg -ob.svg", "--out"),
  )
  with_box(basic_box, () => {
    expect run_command("box 12 {options}") == refused(2, "{name} was given twice (see --help)")
    expect read_file("a.svg") is none and read_file("b.svg") is none
  })
}

test "a request that the box can't meet exits with 1" with scenarios {
  with_box(basic_box, () => {
    expect run_command("box 12 choice=3") == refused(1, "the box has only 2 choices for 12 petals")
    write_file("bare", "scale 96 teeth 96 mm\nring 96")
    expect run_command("bare {each("12", "12 inside 24")}")
      == refused(1, "the box has no wheel that fits inside one of its rings")
  })
}

test "every line that's suggested for a box can be copied into one" with scenarios {
  with_box(basic_box, () => {
    var suggested = List<Text>()
    for mistake in ["rack 150", "ring 96"] {
      write_file("box", mistake)
      advice = run_command("box 12").stderr.cut_text("a line like ").1 else panic("it has advice")
      for at, part in advice.split('\'').list() {
        if at % 2 == 1 { suggested.push_unique(part) }
      }
    }

    // In the help, each line is followed by two spaces and what it means.
    help = run_command("--help").stdout.cut_text("like these:\n").1 else panic("it has a sample")
    shown = help.cut_text("\n\n").0.lines().map(line => Text(line.trim().cut_text("  ").0))

    write_file("box", each(suggested, shown).join("\n"))
    ran = run_command("box 12")
    expect ran.stderr == "" and ran.exit_code == 0
  })
}

test "a hole on its wheel's rim is refused, even if the scale comes later" with scenarios {
  with_box("ring 96\nwheel 40 holes 12 15\nscale 96 teeth 72 mm\n", () => {
    expect run_command("box 12")
      == refused(2, "box, line 2: hole 2 isn't inside wheel 40, whose radius is 15.00 mm")
  })
}
