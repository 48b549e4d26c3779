# Gears for a Flower

Chooses toothed rings, wheels and pen holes from your own drawing set to draw a layered flower. It
ranks the combinations that you own, staggers the layers by whole teeth, and makes an SVG sheet with
the whole flower, a preview of each layer, and the setup for each pen.

Build it with `stet build`, which writes the command to tmp/main. Then:

    tmp/main examples/box.txt 12 looped 10% crimson orange 24 pointed navy -o tmp/flower.svg

That prints the best combinations for each request, and then steps like these:

    Layer 2: orange pen
      12 petals, looped tips, 11% opening, 72 mm wide
      1. Leave ring 96 where it is.
      2. Set wheel 56 so that hole 7 points at tooth 4, counting clockwise.
      3. With the pen in hole 7, roll 7 laps to close the line.

## Listing your box
Copy examples/box.txt, whose measurements are made up, and put in your own.

    scale 96 teeth 72 mm            # across the inside of any one ring, from halfway up its teeth
    ring 96                         # the teeth on its inside
    wheel 40 holes 12 10.5 9        # mm from the wheel's center to holes 1, 2 and 3
    wheel 84 holes 1=28 10=21.5     # or only some holes, by their numbers

## Asking for a flower
Each request is a petal count, followed by any of these:

| Word | What it asks for |
|-|-|
| `30%` | The blank center's width, as a share of that layer's width |
| `pointed`, `rounded`, `looped` | The kind of tips |
| `red gold '#08c'` | One layer for each pen, by any CSS color |
| `choice=2` | The second combination in the ranking, in place of the first |

`-o FILE` saves the sheet, and `-o -` prints only the sheet. `--top N` lists N combinations for each
request, in place of five.

The petal count comes first. If nothing in your box draws it, you get the nearest count, labeled as a
substitute, as in `tmp/main examples/box.txt 13`. Combinations are then ranked by their tips, by having
a starting tooth for each pen, by their opening, by not needing a change of ring, by nearness to a 20%
opening, and by fewer laps.

It exits with 1 if no wheel fits a ring or there's no such choice, with 2 for a mistake in the
request or the box, and with 3 if it can't write its output.

## What's proved, and what's tested
Proved, for every box and request:
- The petals and laps follow exactly from the tooth counts, and the line closes on no earlier lap.
- Every ranked combination and every layer uses a ring, a wheel and a hole from the box as it was
  read, and the wheel is smaller than the ring.
- Nothing in the box comes nearer to the requested petals. A layer is a substitute exactly when
  nothing in the box draws them.
- There are as many layers as pens. Unless you ask for a `choice`, the choosing only fails if no
  wheel fits any ring.
- The ranking has every combination with the nearest petal count, in order of its scores. Working
  out the scores is only tested.
- The staggering gives layers with the same ring and petal count different starting teeth, unless
  there are more of them than teeth between two tips. Handing those teeth to the layers, and
  spreading them evenly, is only tested.

Checked on every run: the sheet isn't saved over the list of gears.

Only tested: reading the box and the requests, the opening and the kind of tips, the wording and
labels, and the pictures. One test reads each card's instructions, rolls a model of the gears by
them, and compares its line with the sheet's. Nothing has been tried with real gears.
