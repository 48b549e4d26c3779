// What the teacher asks for, in words such as `12 looped 30% crimson gold`.
import colors
import ./gears { Teeth }
import ./rosette { Percent, Tips }

pub type Positive = Int where it >= 1
pub type Width = Int where 1 <= it <= 100_000  // in millimeters

pub data Pen { name: Text, color: colors.Color }

// One shape, which is drawn once with each pen. `choice` is its place in the ranking.
pub data Request {
  petals: Positive,
  opening: Percent? = none,
  width: Width? = none,
  tips: Tips? = none,
  choice: Positive? = none,
  pens: List<Pen> = [],
  is_inside: Bool = false,  // It goes in the blank center of the next request.
  ring: Teeth? = none,      // It has to be drawn on this ring.
}

pub data BadWord { word: Text, reason: Text }

// A request that names no pen gets the first of these that's free.
const spare_pens = ["crimson", "royalblue", "darkorange", "seagreen", "purple", "teal", "sienna"]

// The color as #rrggbb.
pub fn Pen.hex(self) -> Text { "#{Int(@color.rgba >> 8).hex(6)}" }

// Whether the request before the one at `index` goes in its blank center.
pub fn is_around(requests: [Request], index: Size) -> Bool {
  index > 0 and requests[index - 1].is_inside
}

// The request at `index`, in the words of its heading.
pub fn describe(requests: [Request], index: Size) -> Text {
  request = requests[index]
  var parts: List<Text> = [request.petals.with_noun("petal", "petals")]
  if request.tips is some(tips) { parts.push("{tips.name} tips") }
  if request.opening is some(opening) { parts.push("{opening}% opening") }
  if request.width is some(width) { parts.push("{width} mm wide") }
  if is_around(requests, index) { parts.push("around the one before") }
  if request.is_inside { parts.push("inside the next") }
  if request.ring is some(ring) { parts.push("on ring {ring}") }
  parts.join(", ")
}

fn parse_pen(word: Str) -> Pen? {
  color = try colors.parse(word)
  if color.alpha() != 255 { return none }
  Pen { name: word.lower_ascii(), color }
}

fn parse_width(digits: Str) -> Width? { Width.of(try digits.to_int()) }

fn says_inside(word: Str) -> Bool { word.equals_no_case_ascii("inside") }

fn refuse(word: Str, reason: Str) -> BadWord { BadWord { word, reason } }

// Returns none for a word that isn't a plain number.
fn parse_petals(word: Str) -> Positive? {
  number = word.parse_int() catch e {
    if e is :too_large and not word.starts_with("-") { fail refuse(word, "is too many petals") }
    return none
  }

  petals = Positive.of(number) else fail refuse(word, "is too few petals")
  petals
}

fn Request.add_word(edit self, word: Str) {
  if word.strip_suffix("%") is some(digits) {
    if @opening is not none { fail refuse(word, "is a second opening for one petal count") }
    number = digits.to_int() else fail refuse(word, "isn't a whole percentage")
    @opening = Percent.of(number) else fail refuse(word, "isn't from 0% to 100%")
  } else if word.lower_ascii().strip_suffix("mm") is some(digits) {
    if @width is not none { fail refuse(word, "is a second width for one petal count") }
    @width = parse_width(digits)
      else fail refuse(word, "isn't a width in whole millimeters, from 1mm to 100000mm")
  } else if word.lower_ascii().strip_prefix("choice=") is some(digits) {
    if @choice is not none { fail refuse(word, "is a second choice for one petal count") }
    number = digits.to_int() else fail refuse(word, "needs a number, as in choice=2")
    @choice = Positive.of(number) else fail refuse(word, "isn't a choice, since they count from 1")
  } else if Tips.from_name(word.lower_ascii()) is some(tips) {
    if @tips is not none {
      fail refuse(word, "is a second kind of tip for one petal count")
    }

    @tips = tips
  } else if says_inside(word) {
    if @is_inside { fail refuse(word, "is said twice for one petal count") }
    @is_inside = true
  } else {
    pen = parse_pen(word) else fail refuse(
      word,
      "isn't a petal count, an opening such as 30%, a width such as 70mm, "
        + "pointed, rounded, looped, inside or a pen's color",
    )
    @pens.push(pen)
  }
}

// Gives a pen to each request that has none, and repeats colors as little as it can.
fn lend_pens(edit requests: List<Request>) {
  spares = spare_pens.map(name => parse_pen(name) else panic("each spare pen has a color's name"))
  var times_used = Map<u32, Int>()
  for request in requests {
    for pen in request.pens { times_used.increment(pen.color.rgba) }
  }

  for edit request in requests {
    if not request.pens.is_empty() { continue }
    pen = spares.min_by(spare => times_used.get(spare.color.rgba) else 0)
      else panic("there are spare pens")
    times_used.increment(pen.color.rgba)
    request.pens.push(pen)
  }
}

// The word that holds the byte at `at`, from one space to the next.
fn word_around(text: Str, at: Size) -> Str {
  var start = at, end = at
  while start > 0 and not text[start - 1].is_space() { start -= 1 }
  while end < text.size and not text[end].is_space() { end += 1 }
  text[start..end]
}

// Nobody can tell whether `12,5` is one number or a list of two, so it's read as neither.
fn check_commas(text: Str) {
  for at in 1..text.size - 1 {
    if text[at - 1].is_digit() and text[at] == ',' and text[at + 1].is_digit() {
      fail refuse(
        word_around(text, at),
        "has a comma between digits. Use a whole number, or put a space after the comma",
      )
    }
  }
}

// Each plain number begins a request, and the words after it describe that request. A comma is read
// as a space, unless it's between digits. If there's a `ring`, every request is for that one.
pub fn parse(text: Str, ring: Teeth? = none) -> List<Request> {
  // A request without a pen would be ranked, but never drawn.
  claim if succeeds {
    every request in result { not request.pens.is_empty() }
  }

  claim if succeeds {
    every request in result { request.ring == ring }
  }

  // A number is never split in two at a comma.
  claim if succeeds {
    every at in 1..text.size - 1 {
      if text[at] == ',' { not (text[at - 1].is_digit() and text[at + 1].is_digit()) }
    }
  }

  check_commas(text)

  var requests = List<Request>(), last_inside = ""
  for word in text.replace(",", " ").words() {
    if parse_petals(word) is some(petals) {
      requests.push(Request { petals, ring })
    } else {
      edit request = requests.last()
        else fail refuse(word, "needs a petal count before it, as in 12 looped 30% red")
      request.add_word(word)
      if says_inside(word) { last_inside = word }
    }
  }

  if requests.last() is some(last) and last.is_inside {
    fail refuse(last_inside, "needs a petal count after it, as in 12 inside 24")
  }

  lend_pens(edit requests)
  requests
}
