// What -o saves, and which files it leaves alone.
import file_details
import server/scenarios {
  check_all_or_nothing, main_host, read_file, read_file_bytes, run_command, write_file,
}
import ../main { basic_box, old_sheet, refused, with_box }

test "--out saves the sheet, and the same report is printed" with scenarios {
  with_box(basic_box, () => {
    expect run_command("box 12 red -o a.svg") == run_command("box 12 red")
    expect (read_file("a.svg") else "").contains(">Layer 1: red pen<")
  })
}

test "a sheet that was saved before may be saved over" with scenarios {
  with_box(basic_box, () => {
    expect run_command("box 12 red -o a.svg").exit_code == 0
    expect run_command("box 5 blue -o a.svg").exit_code == 0
    expect read_file("a.svg") == run_command("box 5 blue -o -").stdout
  })
}

test "--out - prints the sheet and nothing else" with scenarios {
  with_box(basic_box, () => {
    expect run_command("box 12 red -o a.svg").exit_code == 0
    expect read_file("a.svg") == run_command("box 12 red -o -").stdout
  })
}

test "the list of gears is never overwritten" with scenarios {
  with_box(basic_box, () => {
    out = each("box", "./box")
    expect run_command("box 12 -o {out}") == refused(2, "--out would overwrite your list of gears")
    expect read_file("box") == basic_box
  })
}

const other_list = "scale 96 teeth 72 mm\nring 96\nwheel 40 holes 12 10.5 9\n"

test "another list of gears isn't overwritten either" with scenarios {
  with_box(basic_box, () => {
    write_file("room2.txt", other_list)
    expect run_command("box 8 red -o room2.txt")
      == refused(2, "--out would overwrite room2.txt, which isn't a sheet")
    expect read_file("room2.txt") == other_list
  })
}

const file_starts = [
  "",
  "<",
  "<sv",
  "<svg",
  "<SVG",
  " <svg",
  "\u{feff}<svg",
  "<?xml?><svg",
  "ring 96",
]

test "a file is replaced just if it's empty or begins with <svg" (rest: List<u8>) with scenarios {
  start = each(file_starts)
  with_box(basic_box, () => {
    for contents in [concat([start]), concat([start, rest])] {
      write_file("a.svg", contents)
      ran = run_command("box 12 -o a.svg")
      if contents.is_empty() or contents.starts_with("<svg") {
        expect ran == run_command("box 12")
        expect read_file("a.svg") == run_command("box 12 -o -").stdout
      } else {
        expect ran == refused(2, "--out would overwrite a.svg, which isn't a sheet")
        expect read_file_bytes("a.svg") == contents
      }
    }
  })
}

test "a file that can't be read to find out is left alone" with scenarios {
  with_box(basic_box, () => {
    write_file("room2.txt", other_list)
    main_host().run_function(() => file_details.chmod("room2.txt", 0o200))
    expect run_command("box 12 -o room2.txt") == refused(3, "\"room2.txt\": access is denied")
    main_host().run_function(() => file_details.chmod("room2.txt", 0o600))
    expect read_file("room2.txt") == other_list
  })
}

test "a sheet that can't be saved exits with 3" with scenarios {
  with_box(basic_box, () => {
    expect run_command("box 12 -o lost/a.svg")
      == refused(3, "\"lost/a.svg\": no such file or folder")
  })
}

test "whatever fails, the sheet is the old one or the new one" with scenarios {
  with_box(basic_box, () => {
    write_file("a.svg", old_sheet)
    check_all_or_nothing("box 5 -o a.svg")
  })
}
