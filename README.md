# Gears for a Flower

Chooses toothed rings, wheels and pen holes from your own drawing set to draw a layered flower. It
ranks the combinations that you own, staggers the layers by whole teeth, and makes an SVG sheet with
the whole flower, a preview of each layer, and the setup for each pen.

Build it with `stet build`, which writes the command to tmp/main. Then:

    tmp/main examples/box.txt 12 looped 10% crimson orange 24 pointed navy -o tmp/flower.svg

That prints the best combinations for each request, and then steps like these:

    Layer 2: orange pen
      12 petals, looped tips, 11% opening, 72 mm wide
      1. Leave ring 96 where it is.
      2. Set wheel 56 so that hole 7 points at tooth 4, counting clockwise.
      3. With the pen in hole 7, roll 7 laps to close the line.

## Listing your box
Copy examples/box.txt, whose measurements are made up, and put in your own.

    scale 96 teeth 72 mm            # across the inside of any one ring, from halfway up its teeth
    ring 96                         # the teeth on its inside
    wheel 40 holes 12 10.5 9        # mm from the wheel's center to holes 1, 2 and 3
    wheel 84 holes 1=28 10=21.5     # or only some holes, by their numbers

## Asking for a flower
Each request is a petal count, followed by any of these, which may be in capitals:

| Word | What it asks for |
|-|-|
| `30%` | The blank center's width, as a share of that layer's width |
| `70mm` | The layer's width, as a whole number from 1 to 100000 |
| `pointed`, `rounded`, `looped` | The kind of tips |
| `red gold '#08c'` | One layer for each pen, by a CSS color's name or hex code |
| `choice=2` | The second combination in the ranking, in place of the first |
| `inside` | This request's layers go within the blank center of the next request's |

A comma with a digit directly before it and a digit directly after it is a mistake, since `12,5` could
be one number or two. So `12,5%`, `1,200`, `12,24` and `#c03,30%` are refused, and no sheet is made or
changed. Use a whole number, or put a space after the comma. Every other comma in a request is read as
a space, as in `12, 24`, `12,red,blue` and `25%,24`. The name of the box or the sheet may have any comma.

`-o FILE` saves the sheet, and `-o -` prints only the sheet. `--top N` lists N combinations for each
request, in place of five. `--ring 144` draws the whole flower on ring 144. Each may be given once.

`-o` only replaces an ordinary file if it's empty or begins with `<svg`, and a link goes by the file
that it leads to. So a list of gears is safe, but any file that begins with `<svg` is taken for a
sheet, even a picture from another program.

The petal count comes first. If nothing in your box draws it, you get the nearest count, labeled as a
substitute, as in `tmp/main examples/box.txt 13`. Combinations are then ranked by their tips, by how
many of the request's pens get a starting tooth of their own, by the points off the opening plus the
millimeters off the width, by not needing a change of ring, by having a wheel with at most half of its
ring's teeth if you asked for `pointed`, by nearness to a 20% opening, and by fewer laps. An opening or
a width that you didn't ask for counts as 0.

It exits with 1 if no wheel fits a ring, there's no such choice, the layers can't be nested, or the ring
that you asked for isn't in the box or can't draw the petals. It exits with 2 for a mistake in the
request, an option or the box, or a file that `-o` may not replace. It exits with 3 if it can't write
its output, or can't read that file to find out.

## Nesting layers

    tmp/main examples/box.txt 12 looped crimson orange inside 24 pointed navy

One combination fits inside another if it's at least 2 mm narrower than the other's blank center, by
the exact measurements. Requests may form a chain, as in `8 inside 16 inside 24`. The last request
can't say `inside`, and requests outside a chain may still cross it.

Requests are settled in order, so the inner one has the first say. Each ranking lists only the
combinations that go around the one drawn before it and leave some way to finish the chain, and
`choice` goes by that list. A narrower inner layer leaves the outer one more choices, so if the outer
one isn't what you wanted, give the inner one a smaller width, as in `12 60mm inside 24 pointed`.

A petal count is never changed to make something fit. If no combinations make the chain, you're told
the first link that can't be made, and no sheet is made or changed.

## Staying on one ring

    tmp/main examples/box.txt 12 looped red 24 pointed 50% navy --ring 144

Swapping rings means finding the center again. With `--ring` and a tooth count from 1 to 10000, each
ranking lists only that ring's combinations, in their usual order. `choice` goes by that shorter list,
and chains are made from it.

A petal count is never changed to stay on the ring. If only another ring draws your petals, or the
nearest count to them, you're told of a ring that does, and no sheet is made or changed.

## Before you draw
- A wheel that's only a few teeth smaller than its ring may jam.
- A hole that doesn't line up with a tooth turns its layer a little from the preview.
- A pointed tip may still have a narrow loop, if its wheel has more than half of the ring's teeth.
- A layer with a very large opening is little more than a circle, whatever its tips are called.
- The gap between nested layers is measured between the middles of their lines, so a broad pen takes
  some of it. The sheet's lines don't shrink with a very large flower, so they may hide a narrow gap.
- When a layer retraces another, its steps say so, and a different `choice` may give it a line of its
  own.

## What's proved, and what's tested
### Proved
A request with a **comma between digits** is never accepted. Passing your words on to be read is only
tested, and so are the message, the exit code and reading every other comma as a space.

The rules below are proved of the gears and starting teeth that the program chooses, for every box and
request, in any run that finishes. It's also proved that the report and the sheet are given those
choices unchanged. But reading your box, requests and options is only tested. So is all that's printed
or drawn, even the numbers in the steps and the messages, except where a rule says otherwise.
- **Petals and laps** follow exactly from the tooth counts, and the line closes on no earlier lap.
- **Your gears.** Every ranked combination and every layer uses a ring, a wheel and a hole from the
  box, and the wheel is smaller than the ring.
- **Substitutes.** Nothing in the box comes nearer to the requested petals. A row of the ranking, and
  a layer's list of warnings, says "substitute" exactly when nothing in the box draws them.
- **The ranking** has every combination with the nearest petal count, in the order given above. With
  `--ring`, it has just those on that ring, in that same order. In a chain, it has just those that go
  around the one drawn before and leave some way to finish.
  Working out a combination's opening, printed width and kind of tips is only tested, and so is listing
  each just once, with ties in the box's order.
- **What's drawn** is the first in the ranking, which nothing there beats, or else the `choice` that
  you asked for. Its row is the one that's marked, even below `--top`, and each row has its own
  combination's ring, wheel, hole, petals and laps.
- **Refusals.** A flower is only refused if no wheel fits any ring, your `--ring` isn't in the box or
  can't draw the petals, a chain can't be made, or the ranking is shorter than your `choice`. Which
  reason you're given, when there are several, is only tested.
- **One ring.** With `--ring`, every ranked combination and every layer is on that ring. If you're told
  that the box has no such ring, it hasn't. If you're sent to another ring, that one draws the box's
  nearest petal count, and yours doesn't.
- **Nesting.** A request that says `inside` is drawn at least 2 mm narrower than the blank center of
  each later one in its chain. That this leaves 1 mm between the lines of rolling wheels is only tested.
  You're only told that a chain can't be made if no combinations with the nearest petal counts make
  all of your chains, on your `--ring` if you gave one. Which link is named, and its two lengths, are
  only tested.
- **Pens.** Every request has a pen. There's one layer for each pen, in the order asked, and it uses
  the combination that was picked for that pen's request.
- **Staggering.** Every layer starts on a whole tooth, less than a petal from the top. Layers with the
  same ring and petal count only share a tooth once every tooth across that petal is taken.
  A layer only retraces another's line if it would from every tooth, with the gears that were picked.
  Spreading like layers evenly, the order in which they take their teeth, and turning other layers
  away from them are only tested.

### Checked on every run
The sheet isn't saved over a list of gears. It's proved that the program has no other way to change a
file, and only saves after finding that the output isn't the file that it read. It's also proved to
replace an ordinary file only after finding that it's empty or begins with `<svg`. That doesn't cover
your shell's `>` or `>>`, even by way of `-o /dev/stdout`, or a file that's swapped between the check
and the save. That those files and new ones do get saved is only tested, and so are the messages and
exit codes.

### Only tested
- **Reading** the box, and the rest of the requests. Generated boxes are written out and read back.
- **The printed report** is compared with a plain version's (src/plain.tests), on generated boxes of
  up to 53 teeth, with and without `--ring`. That covers the headings, the summaries, the steps, the
  other warnings, and the same words on the sheet.
- **The pictures.** A test follows each card's instructions with a model of the gears
  (src/rolling.tests), in boxes of many scales. It compares the lines, the setup diagram, the colors
  and the widths with the sheet's.
- **The opening and the kind of tips** are compared with the line that's drawn. Where one kind ends and
  the next begins was judged by eye.

Nothing has been tried with real gears.
