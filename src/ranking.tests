import ./inventory
import ./request as requests

// Ranks a box in which a gear's radius is one millimeter for each tooth. Each combination is shown
// as ring/wheel/hole.
fn ranked(gears: Str, words: Str, ring_on_paper: Teeth? = none) -> Text {
  owned = inventory.parse("scale 96 teeth 192 mm\n{gears.replace("; ", "\n")}")
  rank(owned, requests.parse(words)[0], ring_on_paper)
    .map(it => "{it.pair.ring}/{it.pair.wheel}/{it.hole.number}")
    .join(" ")
}

test "only the requested petal count is listed when the box has it" {
  expect ranked("ring 96; wheel 36 holes 28; wheel 40 holes 5", "12 pointed 36%") == "96/40/1"
}

test "the nearest counts on both sides compete when it doesn't" {
  gears = "ring 96; wheel 24 holes 19; wheel 36 holes 28; wheel 56 holes 30"
  expect ranked(gears, "10 pointed") == "96/36/1 96/56/1"
  expect ranked(gears, "10 looped") == "96/56/1 96/36/1"
  expect ranked(gears, "1") == "96/24/1"
  expect ranked(gears, "9223372036854775807") == "96/56/1"
}

test "the tips matter more than the opening, and rounded ones are second best" {
  gears = "ring 96; wheel 40 holes 32 18; wheel 56 holes 40"
  expect ranked(gears, "12 looped 27%") == "96/56/1 96/40/2 96/40/1"
  expect ranked(gears, "12 pointed 0%") == "96/40/1 96/40/2 96/56/1"
  expect ranked(gears, "12 45%") == "96/40/2 96/40/1 96/56/1"
  expect ranked(gears, "12") == "96/40/1 96/56/1 96/40/2"
}

test "the millimeters off the width are added to the points off the opening" {
  // These are 176 mm wide with a 27% opening, 148 mm with 51%, and 160 mm with 0%.
  gears = "ring 96; wheel 40 holes 32 18; wheel 56 holes 40"
  expect ranked(gears, "12 150mm") == "96/40/2 96/56/1 96/40/1"
  expect ranked(gears, "12 27% 149mm") == "96/40/2 96/40/1 96/56/1"
  expect ranked(gears, "12 27% 151mm") == "96/40/1 96/40/2 96/56/1"
  expect ranked(gears, "12 pointed 148mm") == "96/40/1 96/40/2 96/56/1"
}

test "a ring with a starting tooth for each pen comes first" {
  gears = "ring 96; ring 144; wheel 46 holes 30; wheel 69 holes 30"
  expect ranked(gears, "48 25% red blue") == "96/46/1 144/69/1"
  expect ranked(gears, "48 25% red blue green") == "144/69/1 96/46/1"
}

test "the pinned ring is kept, unless another fits the request better" {
  gears = "ring 96; ring 144; wheel 40 holes 32; wheel 60 holes 20"
  expect ranked(gears, "12") == "96/40/1 144/60/1"
  expect ranked(gears, "12", ring_on_paper: 144) == "144/60/1 96/40/1"
  expect ranked(gears, "12 27%", ring_on_paper: 144) == "96/40/1 144/60/1"
}

test "only for pointed tips, a wheel of up to half the ring comes before the usual opening" {
  // All of these are pointed. Wheel 60 has an opening of 20%, and wheel 36 has 33%.
  gears = "ring 96; wheel 60 holes 54; wheel 36 holes 30"
  expect ranked(gears, "8 pointed") == "96/36/1 96/60/1"
  expect ranked(gears, "8 {each("", "rounded", "looped", "pointed 20%")}") == "96/60/1 96/36/1"

  // Wheel 48 is exactly half of its ring, and has an opening of 1%. Wheel 24 has 53%.
  expect ranked("ring 96; wheel 24 holes 22; wheel 48 holes 47", "3 pointed") == "96/48/1 96/24/1"
}

test "of two that look alike, the one with fewer laps comes first" {
  expect ranked("ring 96; wheel 56 holes 20; wheel 40 holes 28", "12") == "96/40/1 96/56/1"
}

test "a wheel has to be smaller than its ring" {
  expect ranked("ring 40; wheel 40 holes 5; wheel 60 holes 5", "2") == ""
  expect ranked("", "2") == ""
}

test "asking for a ring leaves out the others, and keeps the whole box's nearest count" {
  // Ring 96 draws 12 and 16 petals, and ring 144 draws 18 and 24.
  owned =
    inventory.parse("scale 96 teeth 192 mm\nring 96\nring 144\nwheel 30 holes 9\nwheel 40 holes 9")
  (words, ring, expected) =
    each(("17", 96, "16"), ("17", 144, "18"), ("18", 96, ""), ("19", 96, ""))
  listed = rank(owned, requests.parse(words, ring)[0], none)
  expect listed.map(it => "{it.pair.petals()}").join(" ") == expected
}
