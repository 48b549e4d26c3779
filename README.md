# Gears for a Flower

This program is for anyone who has a drawing set of toothed rings and wheels, and wants to draw a
layered flower with it. You list the gears that you own, and ask for some petals. It ranks the rings,
wheels and pen holes that draw them, and staggers the layers by whole teeth. It can also save an SVG
sheet with the whole flower, a preview of each layer, and the setup for each pen.

From this folder, build the program and draw a flower with the sample box:

    stet build
    tmp/main examples/box.txt 12 looped 10% crimson orange 24 pointed navy -o tmp/flower.svg

That asks for 12 looped petals with a 10% opening, once in crimson and once in orange, and then for 24
pointed petals in navy. It saves the sheet as tmp/flower.svg. It prints the best combinations for each
request, and then steps like these:

    Layer 2: orange pen
      12 petals, looped tips, 11% opening, 72 mm wide
      1. Leave ring 96 where it is.
      2. Set wheel 56 so that hole 7 points at tooth 4, counting clockwise.
      3. With the pen in hole 7, roll 7 laps to close the line.

## Listing your box
Copy examples/box.txt, whose measurements are made up, and put in your own.

    scale 96 teeth 72 mm            # across the inside of any one ring, from halfway up its teeth
    ring 96                         # the teeth on its inside
    wheel 40 holes 12 10.5 9        # mm from the wheel's center to holes 1, 2 and 3
    wheel 84 holes 1=28 10=21.5     # or only some holes, by their numbers

## Asking for a flower
Each request is a petal count, followed by any of these, which may be in capitals:

| Word | What it asks for |
|-|-|
| `30%` | The blank center's width, as a share of that layer's width |
| `70mm` | The layer's width, as a whole number from 1 to 100000 |
| `pointed`, `rounded`, `looped` | The kind of tips |
| `red gold '#08c'` | One layer for each pen, by a CSS color's name or hex code |
| `choice=2` | The second combination in the ranking, in place of the first |
| `inside` | This request's layers go within the blank center of the next request's |

A comma with a digit directly before it and a digit directly after it is a mistake, since `12,5` could
be one number or two. So `12,5%`, `1,200`, `12,24` and `#c03,30%` are refused, and no sheet is made or
changed. Use a whole number, or put a space after the comma. Every other comma in a request is read as
a space, as in `12, 24`, `12,red,blue` and `25%,24`. The name of the box or the sheet may have any comma.

## Options
Each option may be given once.

| Option | What it does |
|-|-|
| `-o FILE` | Saves the sheet. `-o -` prints only the sheet. |
| `--top N` | Lists N combinations for each request, in place of five. |
| `--ring 144` | Draws the whole flower on ring 144. |

`-o` only replaces an ordinary file if it's empty or begins with `<svg`, and a link goes by the file
that it leads to. So a list of gears is safe, but any file that begins with `<svg` is taken for a
sheet, even a picture from another program. The check doesn't cover your shell's `>` or `>>`, even by
way of `-o /dev/stdout`, or a file that's swapped between the check and the save.

## How combinations are ranked
The petal count comes first. If nothing in your box draws it, you get the nearest count, labeled as a
substitute, as in `tmp/main examples/box.txt 13`.

The combinations with that count are then compared by these steps. Each step only breaks a tie in the
ones above it. The better combination is the one that:
1. has the tips that you asked for, or the nearest kind.
2. gives more of the request's pens a starting tooth of their own.
3. is nearer to your opening and width. The points off the opening are added to the millimeters off
   the width, and one that you didn't ask for counts as 0.
4. needs no change of ring.
5. has a wheel with at most half of its ring's teeth, if you asked for `pointed`.
6. is nearer to a 20% opening.
7. takes fewer laps.

## Nesting layers

    tmp/main examples/box.txt 12 looped crimson orange inside 24 pointed navy

One combination fits inside another if it's at least 2 mm narrower than the other's blank center, by
the exact measurements. Requests may form a chain, as in `8 inside 16 inside 24`. The last request
can't say `inside`, and requests outside a chain may still cross it.

Requests are settled in order, so the inner one has the first say. Each ranking lists only the
combinations that go around the one drawn before it and leave some way to finish the chain, and
`choice` goes by that list. A narrower inner layer leaves the outer one more choices, so if the outer
one isn't what you wanted, give the inner one a smaller width, as in `12 60mm inside 24 pointed`.

A petal count is never changed to make something fit. If no combinations make the chain, you're told
the first link that can't be made, and no sheet is made or changed.

## Staying on one ring

    tmp/main examples/box.txt 12 looped red 24 pointed 50% navy --ring 144

Swapping rings means finding the center again. With `--ring` and a tooth count from 1 to 10000, each
ranking lists only that ring's combinations, in their usual order. `choice` goes by that shorter list,
and chains are made from it.

A petal count is never changed to stay on the ring. If only another ring draws your petals, or the
nearest count to them, you're told of a ring that does, and no sheet is made or changed.

## Exit codes
| Code | When |
|-|-|
| 1 | No wheel fits a ring, there's no such choice, the layers can't be nested, or the ring that you asked for isn't in the box or can't draw the petals. |
| 2 | There's a mistake in a request, an option or the box, or `-o` names a file that it may not replace. |
| 3 | The output can't be written, or the file that `-o` names can't be read to check it. |

## Before you draw
- A wheel that's only a few teeth smaller than its ring may jam.
- A hole that doesn't line up with a tooth turns its layer a little from the preview.
- A pointed tip may still have a narrow loop, if its wheel has more than half of the ring's teeth.
- A layer with a very large opening is little more than a circle, whatever its tips are called.
- The gap between nested layers is measured between the middles of their lines, so a broad pen takes
  some of it. The sheet's lines don't shrink with a very large flower, so they may hide a narrow gap.
- When a layer retraces another, its steps say so, and a different `choice` may give it a line of its
  own.

## What's proved, and what's tested
The proofs are about the gears and starting teeth that the program chooses. Reading what you typed, and
nearly all that's printed or drawn, are only tested. Nothing has been tried with real gears.

### Proved
These hold for every box and request that's been read, in any run that finishes. The report and the
sheet are given these choices unchanged.
- **Petals and laps** follow exactly from the tooth counts, and the line closes on no earlier lap.
- **Your gears.** Every ranked combination and every layer uses a ring, a wheel and a hole from the
  box, and the wheel is smaller than the ring.
- **Substitutes.** Nothing in the box comes nearer to the requested petals. A row of the ranking, and
  a layer's list of warnings, says "substitute" exactly when nothing in the box draws them.
- **The ranking** has every combination with the nearest petal count, in the order given above. With
  `--ring`, it has just those on that ring, in that same order. In a chain, it has just those that go
  around the one drawn before and leave some way to finish.
- **What's drawn** is the first in the ranking, which nothing there beats, or else the `choice` that
  you asked for. Its row is the one that's marked, even below `--top`, and each row has its own
  combination's ring, wheel, hole, petals and laps.
- **Refusals.** A flower is only refused if no wheel fits any ring, your `--ring` isn't in the box or
  can't draw the petals, a chain can't be made, or the ranking is shorter than your `choice`.
- **One ring.** With `--ring`, every ranked combination and every layer is on that ring. If you're told
  that the box has no such ring, it hasn't. If you're sent to another ring, that one draws the box's
  nearest petal count, and yours doesn't.
- **Nesting.** A request that says `inside` is drawn at least 2 mm narrower than the blank center of
  each later one in its chain. You're only told that a chain can't be made if no combinations with the
  nearest petal counts make all of your chains, on your `--ring` if you gave one.
- **Pens.** Every request has a pen. There's one layer for each pen, in the order asked, and it uses
  the combination that was picked for that pen's request.
- **Staggering.** Every layer starts on a whole tooth, less than a petal from the top. Layers with the
  same ring and petal count only share a tooth once every tooth across that petal is taken. A layer
  only retraces another's line if it would from every tooth, with the gears that were picked.

### Checked on every run
The program makes these checks as it runs, and it's proved that it can't skip them.
- **Commas.** The reader of requests never accepts a comma between digits.
- **Saving.** The program has one way to change a file. It only saves after finding that the output
  isn't the box that it read, and only replaces an ordinary file after finding that it's empty or
  begins with `<svg`. The limits of that check are under "Options".

### Only tested
- **Reading** the box, the options and the requests is tested, including passing your words on to be
  read, and taking every other comma as a space. Generated boxes are written out and read back.
- **The opening, the printed width and the kind of tips,** which the ranking goes by, are compared with
  the line that's drawn. Where one kind of tip ends and the next begins was judged by eye.
- **The printed report** is compared with a plain version's (src/plain.tests), on generated boxes of up
  to 53 teeth and a few larger ones, with and without `--ring`. That covers the headings, the summaries,
  the steps and their numbers, the other warnings, and the same words on the sheet. It also covers
  listing each combination just once, with ties in the box's order.
- **The messages and exit codes** are tested. So are which reason you're given when there are several,
  which link of a chain is named, and its two lengths.
- **The spacing of the layers** is tested: spreading like layers evenly, the order in which they take
  their teeth, and turning other layers away from them.
- **The pictures** are tested by following each card's instructions with a model of the gears
  (src/rolling.tests), in boxes of many scales. The lines, the setup diagram, the colors and the widths
  are compared with the sheet's. The same model checks that nested lines are 1 mm apart.
- **Saving** is tested to work for a new file, an empty one and an old sheet.
