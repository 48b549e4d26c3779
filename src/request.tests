fn summary(text: Str) -> Text {
  requests = parse(text) catch bad { return "{bad.word} {bad.reason}" }
  pens = requests.map(request => request.pens.map(pen => pen.name).join(" "))
  List.filled_by(requests.size, at => "{describe(requests, at)}: {pens[at]}").join("; ")
}

test summary {
  "12 looped 30% red Gold" => "12 petals, looped tips, 30% opening: red gold"
  "5,#c03, 0%,Pointed 1"   => "5 petals, pointed tips, 0% opening: #c03; 1 petal: crimson"
  "8 9 10 crimson"         => "8 petals: royalblue; 9 petals: darkorange; 10 petals: crimson"
  "0"                      => "0 is too few petals"
  "red 12"                 => "red needs a petal count before it, as in 12 looped 30% red"
  "12 101%"                => "101% isn't from 0% to 100%"
  "12 2.5%"                => "2.5% isn't a whole percentage"
  "12 10% 20%"             => "20% is a second opening for one petal count"
  "12 looped pointed"      => "pointed is a second kind of tip for one petal count"
  "12 choice=0"            => "choice=0 isn't a choice, since they count from 1"
  "12 choice=b"            => "choice=b needs a number, as in choice=2"
  "12 choice=1 choice=2"   => "choice=2 is a second choice for one petal count"
}

test "a width may be in capitals, and is described after the opening" {
  expect summary("12 70mm 30% looped red 5 1MM blue 6 100000Mm gold")
    == "12 petals, looped tips, 30% opening, 70 mm wide: red; 5 petals, 1 mm wide: blue; "
      + "6 petals, 100000 mm wide: gold"
}

test "a request has one width, in whole millimeters" {
  word = each("0mm", "70.5mm", "100001MM", "-70mm", "mm", "99999999999999999999mm")
  expect summary("12 {word}") == "{word} isn't a width in whole millimeters, from 1mm to 100000mm"
  expect summary("12 70mm red 70MM") == "70MM is a second width for one petal count"
}

test "inside may be in capitals, and anywhere after its petal count" {
  expect summary("8 INSIDE 40mm red 16 blue inside 24 gold 5 navy")
    == "8 petals, 40 mm wide, inside the next: red; "
      + "16 petals, around the one before, inside the next: blue; "
      + "24 petals, around the one before: gold; 5 petals: navy"
}

test "inside is said once, between two petal counts" {
  expect summary("8 inside red Inside 16") == "Inside is said twice for one petal count"
  expect summary("inside 16").starts_with("inside needs a petal count before it")
  expect summary("8 inside 16 INSIDE red")
    == "INSIDE needs a petal count after it, as in 12 inside 24"
}

// Things that she might type between commas or spaces, and whether each has a digit at either end.
table Piece | typed: Str | has_digit_first: Bool | has_digit_last: Bool {
  count     | "12"       | true                  | true
  one_digit | "9"        | true                  | true
  opening   | "0%"       | true                  | false
  choice    | "choice=2" | false                 | true
  hex_pen   | "#c03"     | false                 | true
  named_pen | "red"      | false                 | false
  tips      | "looped"   | false                 | false
  mistake   | "é"        | false                 | false
  nothing   | ""         | false                 | false
}

// The pieces from one space to the next, which have commas between them.
type Word = List<Piece> where 1 <= it.size <= 4
type Words = List<Word> where it.size <= 4

fn spelled(word: [Piece], comma: Str) -> Text { word.map(piece => piece.typed).join(comma) }

fn has_digits_side_by_side(word: [Piece]) -> Bool {
  any at in 1..word.size { word[at - 1].has_digit_last and word[at].has_digit_first }
}

test "a comma between digits is refused, and any other is a space" (words: Words) {
  space = each(" ", "\t")
  typed = words.map(word => spelled(word, ",")).join(space)
  if words.first_where(word => has_digits_side_by_side(word)) is some(word) {
    expect summary("7 {typed}").starts_with("{spelled(word, ",")} has a comma between digits.")
  } else {
    spaced = words.map(word => spelled(word, " ")).join(space)
    expect summary("7 {typed}") == summary("7 {spaced}")
  }
}

test "the first word with a comma between digits is named, ahead of any other mistake" {
  (text, quoted) = each(
    ("5,#c03,0%,Pointed 1", "5,#c03,0%,Pointed"),
    ("1,2", "1,2"),
    ("12 1,2 3,4", "1,2"),
    ("loopy 0 12,5%", "12,5%"),
    ("12\né,1,2,é\r\n", "é,1,2,é"),
  )
  expect summary(text).starts_with("{quoted} has a comma between digits.")
}

test "a choice belongs to the petal count before it" {
  expect parse("12 choice=3 8").map(request => request.choice) == [some(3), none]
}

test "a count that's too large to read is too many petals, in any request" {
  count = each("9223372036854775808", "99999999999999999999", "+99999999999999999999")
  expect summary("{each("", "12 ", "12 red inside ")}{count}{each("", " red 8")}")
    == "{count} is too many petals"
}

test "no other long word is too many petals" {
  expect parse("9223372036854775807")[0].petals == Int.max_value()
  expect parse("00000000000000000000012")[0].petals == 12
  word = each("99999999999999999999%", "99999999999999999999x", "-99999999999999999999")
  expect summary(word).starts_with("{word} needs a petal count before it")
}

test "a choice may be in capitals" {
  expect parse("12 CHOICE=2")[0].choice == 2
  expect summary("12 choice=1 Choice=2") == "Choice=2 is a second choice for one petal count"
}

test "any of a request's letters may be capitals" (capitals: [Bool; 64]) {
  typed = "8 {each(Tips.all).name} 30% 70mm choice=2 red #c0f inside 16"
  var mixed = copy typed.bytes
  for at, edit letter in mixed {
    if capitals[at] { letter = letter.upper_ascii() }
  }

  expect parse(mixed.utf8_lossy()) == parse(typed)
}

test "a pen has to be a color that shows" {
  word = each("loopy", "transparent", "#ff000080")
  expect parse("12 {word}") fails BadWord { .. }
}

test "the spare pens are used again when they run out" {
  expect parse("3 4 5 6 7 8 9 10")[7].pens[0].name == "crimson"
}
