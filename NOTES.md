# Notes

## Rules that must always hold
1. The petals and laps that I'm told are exactly what my gears draw: the line closes on that lap, and
   no sooner.
2. I'm only told to use rings, wheels and holes that are in my box, and the wheel fits in the ring.
   With `--ring`, every combination that's listed or drawn is on that ring.
3. If my box can draw the petals that I asked for, I get them. If it can't, I get the nearest count,
   and it's labeled as a substitute. The count is never changed to make one layer fit inside another,
   or to stay on one ring.
4. No combination is ranked above one that fits my request better, with or without `--ring`.
5. Layers start on whole teeth, and one never lands on top of another while there's a tooth to spare.
6. The picture shows what I'll get by following the instructions.
7. `-o` never replaces a list of gears, however I gave my box.
8. A number that I type is never split into two at a comma.
9. A layer that's inside another never touches it: there's at least 1 mm of blank paper between them,
   all the way around.
10. I'm told that a chain can't be made only when no combinations with the nearest petal counts make it.
    With `--ring`, only that ring's combinations count, and the message names the ring.

## Other rules
### The box
- A gear has 1 to 10,000 teeth, and a length is 0.01 to 100,000 mm. So a hole at a wheel's very
  center, which only draws a circle, can't be listed.
- A hole on or beyond its wheel's rim is refused, and so is a ring, wheel or hole that's listed twice.
- Every wheel that's smaller than a ring is taken to roll in it, and every hole is taken to line up
  with a tooth.

### Requests
- Each color's name is a pen, so `navy blue` draws two layers. A request that names no pen gets a color
  that no other layer has, while any of seven is free.
- A second width or `inside` in one request is a mistake.

### Choosing the gears
- Tips are named by how the drawing looks. A wheel with more than half of the ring's teeth has *looped*
  tips, unless the pen turns them in less than 1% of the flower's radius, when they're *pointed*. A
  smaller wheel's are *pointed* if the pen turns them in less than 4%, and otherwise *rounded*. That
  goes for a hole near a wheel's center too.
- Combinations that tie keep the box's order. Rounded tips are second best to pointed or looped ones,
  and those two tie if rounded ones were asked for.
- The width that's asked for is compared with a combination's as that's printed.
- The ranking counts only a request's own pens, and not the teeth that earlier requests took. So a
  later request may retrace an earlier one's line.
- If two petal counts are equally near to a request's, a chain may use either. Two requests for one
  count may get different substitutes.

### Staggering
Layers with the same ring and petal count form a set, which shares the teeth across one petal. They're
numbered and drawn in the order asked, whichever teeth they take.
- If there's a tooth for each, they're spread evenly. They take their teeth in order of a fraction: the
  pen's place among its own request's pens, counting from 0, over that request's number of pens. A tie
  goes to the earlier request. The set is turned to put the fewest tips in line with those of the sets
  before it, and then to keep as far as it can from the nearest layer, from the next nearest, and so on.
- If there are too few teeth, the layers take them in the order asked. Each extra one takes the least
  used tooth that gives it a line of its own, and retraces another layer if none does.

### The report and the sheet
- A heading, and the message for a `choice` that doesn't exist, give the width, `around the one before`,
  `inside the next` and `on ring 144`, in that order after the opening.
- A nested layer's summary names the first layer of the next request.
- A layer says so if its tips aren't the kind asked for, its opening is more than 5 points off, or its
  width is more than 5 mm off, in that order.
- The sheet's flower is scaled to fill the page, and its caption gives the real width.
- `/dev/stdout`, `/dev/stderr`, `/dev/fd/1` and `/dev/fd/2` count as devices for `-o`, even if the shell
  has sent them to a file, since the sheet is only added to them. Only `-o -` leaves out the report, so
  with `-o /dev/stdout` it's printed after the sheet.

### Mistakes and refusals
- If several things are wrong, the first of these is reported:
  1. A mistake in the requests or the box. The first word with a comma between digits comes ahead of
     any other mistake in the requests.
  2. A `--ring` that isn't in the box.
  3. The first request or chain that can't be met. A chain is checked from the inside out: whether
     `--ring` can draw a request's petals, and then whether that request can go around the one before.
     Any `choice` in it comes after all of that.
  4. A file that `-o` may not replace.
- If `--ring` can't draw a request's petals, the message names the box's first ring that can.
- A link that can't be made is named by the counts that were asked for. The blank center that it takes
  is 2 mm more than the narrowest inner combination that goes around the chain before it, rounded up.
  The outer request's widest is rounded down. With `--ring`, both lengths go by that ring's combinations.
