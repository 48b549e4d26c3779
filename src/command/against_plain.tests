// Compares what the command prints with plain.tests, on generated boxes and requests.
import server/scenarios { read_file, run_command }
import ../boxes { SampleBox }
import ../inventory { Inventory }
import ../main { refused, with_box }
import ../plain { Wish }

type Wishes = List<Wish> where 1 <= it.size <= 4
type Top = Int where 1 <= it <= 40

fn check_against_plain(owned: Inventory, wishes: [Wish], top: Top, ring: Int? = none) {
  option = if ring is some(teeth) { "--ring {teeth}" } else { "" }
  with_box(boxes.listing(owned), () => {
    ran = run_command("box {plain.command_words(wishes)} --top {top} {option} -o a.svg")
    if plain.report(owned, wishes, ring, top, plain.starts_in(ran.stdout)) is some(lines) {
      expect ran.exit_code == 0 and plain.outline(ran.stdout) == lines
      expect card_words(read_file("a.svg") else "") == step_words(ran.stdout)
    } else {
      expect ran.exit_code == 1 and ran.stdout == "" and read_file("a.svg") is none
      if wishes.all(wish => wish.choice is none) {
        expect plain.refusal(owned, wishes, ring) is some(message) and ran == refused(1, message)
      }
    }
  })
}

test "the report agrees with a plain version, and the sheet has the same steps" (
  sample: SampleBox,
  wishes: Wishes,
  top: Top,
) with scenarios {
  check_against_plain(sample.contents(), wishes.map(wish => Wish { ..wish, is_inside: false }), top)
}

// At least the first wish is inside another, and the last one isn't.
fn chained(take wishes: List<Wish>, last: Wish) -> List<Wish> {
  wishes[0].is_inside = true
  wishes + [Wish { ..last, is_inside: false }]
}

test "nested requests agree with the plain version, in any box" (
  sample: SampleBox,
  wishes: Wishes,
  last: Wish,
) with scenarios {
  first_choices = chained(wishes, last).map(wish => Wish { ..wish, choice: none })
  check_against_plain(sample.contents(), first_choices, 40)
}

// Few generated boxes can make a long chain, but this one draws each count at many widths.
const roomy_box = """
  scale 7 teeth 9.31 mm
  ring 12
  ring 24
  ring 48
  ring 96
  ring 192
  wheel 2 holes 1.1 0.4
  wheel 4 holes 2.3 0.9
  wheel 8 holes 4.9 2.2 0.5
  wheel 16 holes 9.7 4.1 1
  wheel 22 holes 13 3.3
  wheel 32 holes 19.5 8
  wheel 44 holes 27 11.25
  """

test "long chains and their choices agree with the plain version" (
  wishes: Wishes,
  last: Wish,
  top: Top,
) with scenarios {
  check_against_plain(inventory.parse(roomy_box), chained(wishes, last), top)
}

test "--ring agrees with the plain version, on each ring of any box and on one that it lacks" (
  sample: SampleBox,
  wishes: Wishes,
) with scenarios {
  owned = sample.contents()
  var first_choices = wishes.map(wish => Wish { ..wish, choice: none })
  first_choices[wishes.size - 1].is_inside = false
  for ring in owned.rings { check_against_plain(owned, first_choices, 40, ring) }
  check_against_plain(owned, first_choices, 40, 100)
}

// Both rings draw 3, 4, 6, 12, 24 and 48 petals, but only ring 96 draws 8 and only ring 144
// draws 36. Some wheels are nearly as large as a ring, so that a chain can stay on one.
const shared_counts_box = """
  scale 7 teeth 9.31 mm
  ring 96
  ring 144
  wheel 2 holes 1.1 0.4
  wheel 3 holes 1.7
  wheel 4 holes 2.3 0.9
  wheel 6 holes 3.1 1
  wheel 32 holes 19.5 8
  wheel 48 holes 27 11.25
  wheel 72 holes 30 4
  wheel 80 holes 14 2
  wheel 84 holes 20 1
  wheel 88 holes 9 3
  wheel 92 holes 6 1
  wheel 94 holes 3 0.5
  wheel 108 holes 33 5
  wheel 120 holes 18 3
  wheel 132 holes 12 2
  wheel 138 holes 7 1.5
  wheel 141 holes 4 0.3
  """

test "chains and choices on one ring agree with the plain version" (
  inner: Wish,
  middle: Wish?,
  outer: Wish,
  top: Top,
) with scenarios {
  var wishes: List<Wish> = [inner]
  if middle is some(wish) { wishes.push(wish) }
  for ring in [96, 144] {
    check_against_plain(inventory.parse(shared_counts_box), chained(wishes, outer), top, ring)
  }
}

// Few generated boxes draw one count's pointed tips with both a small wheel and a large one. An
// opening or a width would nearly always decide before the wheel does.
test "requests for pointed tips agree with the plain version" (wishes: Wishes) with scenarios {
  pointed = wishes.map(wish => Wish {
    ..wish,
    tips: :pointed,
    opening: none,
    width: none,
    is_inside: false,
  })

  check_against_plain(boxes.example(), pointed, 40)
}

// The words beside the pictures on a sheet's cards.
fn card_words(svg: Str) -> List<Text> {
  cards = svg.cut_text("class='card'").1 else ""
  cards.split_text(`<text x="`).list()[1..].flat_map(element => {
    text = (element.cut('>').1 else "").cut('<').0.replace("&#39;", "'")
    text.words().map(word => Text(word))
  })
}

// The words that follow the rankings in a report, without the marks before its warnings.
fn step_words(printed: Str) -> List<Text> {
  steps = printed[printed.find_bytes("Layer 1:") else 0..]
  steps.words().filter(word => word != "!").map(word => Text(word))
}
