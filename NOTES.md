# Notes

## Open questions
- **What counts as a pointed or a looped tip?** In a textbook, a point needs a hole on the wheel's
  very rim and a loop needs one beyond it, and no real wheel has either. So the words go by how the
  drawing looks. A wheel with more than half of the ring's teeth sweeps each petal into a loop. Its
  tips are *looped*, unless the pen turns them within 1% of the flower's radius, when the loop closes
  up and they're *pointed*. A smaller wheel draws a star, whose tips are *pointed* if the pen turns
  them within 4%, and otherwise *rounded*. So a hole very near a large wheel's center is called looped,
  though it draws little more than a circle.
- **May layers use different rings?** They may, since otherwise a petal count that she owns the gears
  for could become a substitute. The instructions say when to swap rings.
- **Does every smaller wheel roll in every larger ring?** It's taken to. A real wheel that's only a
  few teeth smaller than its ring may jam.
- **Does each hole line up with a tooth?** It's taken to. If one doesn't, its layer is turned from the
  preview by less than a tooth.
- **Should the ranking count the teeth that earlier requests took?** It only counts a request's own
  pens. In the sample box, `24 red blue green gold 24 navy` has navy retrace red, and says so, though
  the next choice would have given it a line of its own.

## Rules that must always hold
1. The petals and laps that I'm told are exactly what my gears draw: the line closes on that lap, and
   no sooner.
2. I'm only told to use rings, wheels and holes that are in my box, and the wheel fits in the ring.
3. If my box can draw the petals that I asked for, I get them. If it can't, I get the nearest count,
   and it's labeled as a substitute.
4. No combination is ranked above one that fits my request better.
5. Layers start on whole teeth, and one never lands on top of another while there's a tooth to spare.
6. The picture shows what I'll get by following the instructions.
7. My list of gears is never overwritten.
8. A number that I type is never split into two at a comma.

## Other rules
- A gear has 1 to 10,000 teeth, and a length is 0.01 to 100,000 mm. So a hole at a wheel's very
  center, which only draws a circle, can't be listed.
- A hole on or beyond its wheel's rim is refused, and so is a ring, wheel or hole that's listed twice.
- The first word with a comma between digits is reported ahead of any other mistake in the requests.
- A request that names no pen gets a color that no other layer has, while any of seven is free.
- Combinations that tie keep the box's order. Rounded tips are second best to pointed or looped ones,
  and those two tie if rounded ones were asked for.
- Layers with the same ring and petal count are spread evenly across one petal. Each other set of
  layers is then turned to put the fewest tips in line with those of the sets before it, and then to
  keep as far as it can from the nearest layer, from the next nearest, and so on.
- If there are more such layers than teeth between two tips, each extra one takes the least used tooth
  that gives it a line of its own. If none does, it retraces another layer, and says so.
- A layer says so if its tips aren't the kind asked for, or its opening is more than 5 points off.
- Only `-o -` leaves out the report. With `-o /dev/stdout`, it's printed after the sheet.
- The sheet's flower is scaled to fill the page, and its caption gives the real width.
