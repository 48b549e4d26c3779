import ./inventory

// These are each count's widths and blank centers, in millimeters:
//   8 petals    54 and 30, 45 and 21
//   12 petals   90 and 22, 72 and 40, 102 and 18, 93 and 27
//   16 petals   90 and 42, 78 and 54
//   24 petals   138 and 90, 126 and 102
const box = """
  scale 1 teeth 1 mm
  ring 96
  ring 144
  wheel 30 holes 12 6
  wheel 40 holes 17 8
  wheel 84 holes 21 16.5
  """

fn chain(counts: [Positive]) -> List<Request> {
  List.filled_by(counts.size, at => Request { petals: counts[at], is_inside: at + 1 < counts.size })
}

fn centers_in_mm(requests: [Request]) -> List<Int?> {
  outer_centers(inventory.parse(box), requests).map(center => center.map(parts => parts / 100))
}

test "an inner request is offered the widest blank center that finishes its chain" {
  expect centers_in_mm(chain([8, 16, 24])) == [some(54), some(102), none]
  expect centers_in_mm(chain([8, 16]) + chain([12, 24])) == [some(54), none, some(102), none]
  expect centers_in_mm(chain([8, 16, 12])) == [some(0), some(40), none]
  expect centers_in_mm([]).is_empty()
}

test "the first link that can't be made is found" {
  owned = inventory.parse(box)
  expect first_broken_link(owned, chain([8, 16, 24]) + chain([8, 16])) is none
  expect first_broken_link(owned, chain([12, 24]) + chain([8, 16, 12, 8]))
    == BrokenLink { inner_petals: 16, outer_petals: 12, needed_center: 80, widest_center: 40 }
}

test "a broken link counts only the inner combinations that go around the chain before them" {
  // Wheel 90 draws 16 petals only 16 mm wide, but the 8 can't go inside those.
  owned = inventory.parse("{box}\nwheel 90 holes 5".replace("ring 144", ""))
  expect first_broken_link(owned, chain([16, 12])) is none
  expect first_broken_link(owned, chain([8, 16, 12]))?.needed_center == 80
}

test "exactly 2 mm to spare is enough, and a hair less isn't" {
  gears = "scale 96 teeth 96 mm\nring 96\nwheel 84 holes 16.5\nwheel 30 holes"
  expect first_broken_link(inventory.parse("{gears} 9.5"), chain([8, 16])) is none
  expect first_broken_link(inventory.parse("{gears} 9.51"), chain([8, 16]))
    == BrokenLink { inner_petals: 8, outer_petals: 16, needed_center: 47, widest_center: 46 }
}
