// Saves the sheet for -o, without losing a file that isn't one.
import io
import ./flower { Flower }
import ./sheet

// These are only ever added to, even if the shell has sent them to an ordinary file.
const output_streams = ["/dev/stdout", "/dev/stderr", "/dev/fd/1", "/dev/fd/2"]

const sheet_start = "<svg"

pub type WouldOverwrite = list_of_gears | other_file

// `name` is the file's, as it was typed.
pub fn WouldOverwrite.message(self, name: Str) -> Text {
  match self {
    :list_of_gears => "--out would overwrite your list of gears"
    :other_file => "--out would overwrite {name}, which isn't a sheet"
  }
}

// `box` is the list of gears that was read.
pub fn save_sheet(designed: Flower, out: Path, box: Path) {
  // It has one way to change a file.
  claim never uses files except [
    io.is_same_file,
    io.stat,
    io.open,
    io.File.read_exact,
    io.save_or_print,
  ]

  // It only uses that on a path that it has found not to be the list of gears.
  claim before io.save_or_print(target, _) {
    target is some(saved) and io.is_same_file(saved, box) returned false
  }

  // Nor does it replace any other ordinary file, unless it has found it to be empty or a sheet.
  claim before io.save_or_print(target, _) {
    target is some(saved)
      and (output_streams.has(saved.display()) or any io.stat(path) returned found {
        path == saved
          and if found is some(file) and file.kind == :file and file.size != 0 {
            every contents: List<u8> {
              if io.holds(saved.display(), contents) { contents.starts_with("<svg") }
            }
          }
      })
  }

  if io.is_same_file(out, box) { fail WouldOverwrite.list_of_gears }
  if would_lose_contents(out) { fail WouldOverwrite.other_file }
  svg = sheet.draw(designed)
  io.save_or_print(out, add => add(svg))
}

// Whether saving there would replace an ordinary file that has something other than a sheet in it.
fn would_lose_contents(out: Path) -> Bool {
  if output_streams.has(out.display()) { return false }
  found = io.stat(out) else return false
  if found.kind != :file or found.size == 0 { return false }

  // A file that ends before all of `sheet_start` can be read is too short to be a sheet.
  start = io.open(out).read_exact(0, sheet_start.size) else return true
  start != sheet_start.bytes
}
