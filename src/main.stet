// flower BOX REQUEST... [-o FILE]
//
// Reads the box of gears and the requests, prints how to draw the flower, and saves its picture.
import cli
import io
import system
import ./flower { Flower }
import ./gears { Teeth }
import ./instructions
import ./inventory { Inventory }
import ./request { Positive, Request }
import ./sheet

// These are only ever added to, even if the shell has sent them to an ordinary file.
const output_streams = ["/dev/stdout", "/dev/stderr", "/dev/fd/1", "/dev/fd/2"]

// No list of gears is ever overwritten. The program has one way to change a file, and only uses it
// on a path that it has found not to be the one that it read.
claim never uses files except [
  io.read_text,
  io.is_same_file,
  io.stat,
  io.open,
  io.File.read_exact,
  io.save_or_print,
]

claim before io.save_or_print(target, _) {
  every io.read_text(box, _) returned _ {
    target is some(out) and io.is_same_file(out, box) returned false
  }
}

// Nor does it replace any other ordinary file, unless it has found it to be empty or a sheet.
claim before io.save_or_print(target, _) {
  target is some(out)
    and (output_streams.has(out.display()) or any io.stat(path) returned found {
      path == out
        and if found is some(file) and file.kind == :file and file.size != 0 {
          every contents: List<u8> {
            if io.holds(out.display(), contents) { contents.starts_with("<svg") }
          }
        }
    })
}

// Chooses rings, wheels and pen holes from your box to draw a layered flower.
//
// BOX is a text file that lists your gears, in lines like these:
//   scale 96 teeth 72 mm       the inside diameter of any one ring
//   ring 96
//   wheel 40 holes 12 10.5 9   each hole's distance from the center, in mm
//
// A REQUEST is a petal count, and then any of these:
//   30%                        the center opening, as a share of the width
//   70mm                       the width
//   pointed, rounded, looped   the kind of tips
//   red gold ...               a pen's color for each layer
//   choice=2                   to draw the second best combination
//   inside                     to go in the next request's blank center
//
// For example: flower box.txt 12 looped 30% red gold 24 pointed navy -o flower.svg
data Options {
  box: cli.File,
  words: List<Text>,
  out: cli.FileOrDash?,  // where to save the SVG sheet, or - to print only that
  ring: Teeth?,          // draw the whole flower on the ring with this many teeth
  top: Positive = 5,     // how many combinations to list for each request
}

Options is cli.Cli { box as "BOX", words as "REQUEST", out as "-o --out FILE" }

// The ways that a run can fail. Each one holds the message for the user.
type Failure = not_in_box(Text) | bad_input(Text) | write_failed(Text)

fn read_requests(words: [Text], ring: Teeth?) -> List<Request> {
  requests = request.parse(words.join(" "), ring) catch bad {
    fail Failure.bad_input("'{bad.word}' {bad.reason}")
  }

  if requests.is_empty() {
    fail Failure.bad_input("ask for some petals, as in 12 looped 30% red")
  }

  requests
}

fn read_box(path: Path, name: Str) -> Inventory {
  text = io.read_text(path) catch e { fail Failure.bad_input("{e}") }
  inventory.parse(text) catch mistake {
    line = if mistake.line is some(number) { ", line {number}" } else { "" }
    fail Failure.bad_input("{name}{line}: {mistake.message}")
  }
}

// Whether saving there would replace an ordinary file that has something other than a sheet in it.
fn would_lose_contents(out: Path) -> Bool {
  if output_streams.has(out.display()) { return false }
  found = io.stat(out) else return false
  if found.kind != :file or found.size == 0 { return false }
  start = io.open(out).read_exact(0, "<svg".size) else return true
  start != "<svg".bytes
}

fn save_sheet(designed: Flower, out: Path, name: Str, box: Path) {
  // Nothing is saved until the file is known not to be the list of gears.
  claim before io.save_or_print(_, _) { io.is_same_file(out, box) returned false }

  is_box = io.is_same_file(out, box) catch e { fail Failure.write_failed("{e}") }
  if is_box {
    fail Failure.bad_input("--out would overwrite your list of gears")
  }

  would_lose = would_lose_contents(out) catch e { fail Failure.write_failed("{e}") }
  if would_lose {
    fail Failure.bad_input("--out would overwrite {name}, which isn't a sheet")
  }

  svg = sheet.draw(designed)
  io.save_or_print(out, add => add(svg)) catch e { fail Failure.write_failed("{e}") }
}

fn print(text: Str) {
  io.with_stdout(add => add(text)) catch e {
    fail Failure.write_failed("the output is incomplete: {e.text()}")
  }
}

fn run(options: Options) {
  // What's printed and drawn is the design for the box and the requests that were read.
  claim before flower.design(box, asked) {
    inventory.parse returned box and request.parse returned asked
  }

  claim before request.parse(_, ring) { ring == options.ring }
  claim before instructions.report(shown, _) { flower.design returned shown }
  claim before sheet.draw(shown) { flower.design returned shown }

  requests = read_requests(options.words, options.ring)
  owned = read_box(options.box.path(), options.box.text())
  designed = flower.design(owned, requests) catch refusal {
    fail Failure.not_in_box(refusal.message(requests))
  }

  if options.out is some(out) {
    path = out.path() else return print(sheet.draw(designed))
    save_sheet(designed, path, out.text(), options.box.path())
  }

  print(instructions.report(designed, options.top))
}

// Prints the message on standard error, with any control characters escaped, and returns the code.
fn report_error(exit_code: u8, message: Str) -> u8 {
  io.report(exit_code, "flower: {system.unquoted_line(message)}")
}

fn main() -> u8 {
  options = cli.read<Options>("flower", reject_repeats: true) catch e { return cli.report(e) }
  run(options) catch failure {
    return match failure {
      :not_in_box(message) => report_error(1, message)
      :bad_input(message) => report_error(2, message)
      :write_failed(message) => report_error(3, message)
    }
  }

  0
}
