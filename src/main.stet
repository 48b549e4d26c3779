// flower BOX REQUEST... [-o FILE]
//
// Reads the box of gears and the requests, prints how to draw the flower, and saves its picture.
import cli
import io
import system
import ./flower
import ./gears { Teeth }
import ./instructions
import ./inventory { Inventory }
import ./request { Positive, Request }
import ./saving
import ./sheet

// The program has one way to change a file, which is always told the list of gears that was read.
// Its own claims say which files it leaves alone.
claim never uses files except [io.read_text, saving.save_sheet]

claim before saving.save_sheet(_, _, box) {
  every io.read_text(path, _) returned _ { path == box }
}

// Chooses rings, wheels and pen holes from your box to draw a layered flower.
//
// BOX is a text file that lists your gears, in lines like these:
//   scale 96 teeth 72 mm       the inside diameter of any one ring
//   ring 96
//   wheel 40 holes 12 10.5 9   each hole's distance from the center, in mm
//
// A REQUEST is a petal count, and then any of these:
//   30%                        the center opening, as a share of the width
//   70mm                       the width
//   pointed, rounded, looped   the kind of tips
//   red gold ...               a pen's color for each layer
//   choice=2                   to draw the second best combination
//   inside                     to go in the next request's blank center
//
// For example: flower box.txt 12 looped 30% red gold 24 pointed navy -o flower.svg
data Options {
  box: cli.File,
  words: List<Text>,
  out: cli.FileOrDash?,  // where to save the SVG sheet, or - to print only that
  ring: Teeth?,          // draw the whole flower on the ring with this many teeth
  top: Positive = 5,     // how many combinations to list for each request
}

Options is cli.Cli { box as "BOX", words as "REQUEST", out as "-o --out FILE" }

// The ways that a run can fail. Each one holds the message for the user.
type Failure = not_in_box(Text) | bad_input(Text) | write_failed(Text)

fn read_requests(words: [Text], ring: Teeth?) -> List<Request> {
  requests = request.parse(words.join(" "), ring) catch bad {
    fail Failure.bad_input("'{bad.word}' {bad.reason}")
  }

  if requests.is_empty() {
    fail Failure.bad_input("ask for some petals, as in 12 looped 30% red")
  }

  requests
}

fn read_box(path: Path, name: Str) -> Inventory {
  text = io.read_text(path) catch e { fail Failure.bad_input("{e}") }
  inventory.parse(text) catch mistake {
    line = if mistake.line is some(number) { ", line {number}" } else { "" }
    fail Failure.bad_input("{name}{line}: {mistake.message}")
  }
}

fn print(text: Str) {
  io.with_stdout(add => add(text)) catch e {
    fail Failure.write_failed("the output is incomplete: {e.text()}")
  }
}

fn run(options: Options) {
  // What's printed and drawn is the design for the box and the requests that were read.
  claim before flower.design(box, asked) {
    inventory.parse returned box and request.parse returned asked
  }

  claim before request.parse(_, ring) { ring == options.ring }
  claim before instructions.report(shown, _) { flower.design returned shown }
  claim before sheet.draw(shown) { flower.design returned shown }

  requests = read_requests(options.words, options.ring)
  owned = read_box(options.box.path(), options.box.text())
  designed = flower.design(owned, requests) catch refusal {
    fail Failure.not_in_box(refusal.message(requests))
  }

  if options.out is some(out) {
    path = out.path() else return print(sheet.draw(designed))
    saving.save_sheet(designed, path, options.box.path()) catch e {
      fail match e {
        saving.WouldOverwrite(loss) => Failure.bad_input(loss.message(out.text()))
        io.Error(error) => Failure.write_failed("{error}")
      }
    }
  }

  print(instructions.report(designed, options.top))
}

// Prints the message on standard error, with any control characters escaped, and returns the code.
fn report_error(exit_code: u8, message: Str) -> u8 {
  io.report(exit_code, "flower: {system.unquoted_line(message)}")
}

fn main() -> u8 {
  options = cli.read<Options>("flower", reject_repeats: true) catch e { return cli.report(e) }
  run(options) catch failure {
    return match failure {
      :not_in_box(message) => report_error(1, message)
      :bad_input(message) => report_error(2, message)
      :write_failed(message) => report_error(3, message)
    }
  }

  0
}
