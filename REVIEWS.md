# Reviews

## 2027-01-06, at c303045
**No bug found.**

### What was tried
- 5,000 random commands, on the sample box and on generated ones of up to 239 teeth, against a separate
  model in exact fractions. Of those, 2,959 drew a flower (1,328 with `--ring`, 721 with a chain), and
  the rest were refused. Every ranking row, refusal, broken link's lengths and retracing warning agreed,
  and so did the whole flower's lines on the sheet. No like layers shared a tooth while one was free,
  and no refusal printed a report or changed the sheet.
- Edges of the numbers and options, odd commas, units and colors, and `--ring` with a substitute whose
  nearest counts tie.
- Boxes that are empty, doubled, cut short, in other encodings or line endings, or read from a pipe, and
  the program's own report and sheet as the box.
- Saving over the box through links, `..` and open descriptors, and eight runs that save one sheet.
- Three sheets in a browser, with nested layers, pale pens and four warnings on a card.
- Large input: 1,000 requests took 1 s, and 300 layers on rings of about 10,000 teeth took 4 s.

### For the owner to decide
README.md or NOTES.md allows each of these, but they could cost a user something. The commands use the
sample box.
1. **Should a later request avoid retracing by itself?** `105 105` draws the same line with both pens,
   and says so, though `105 105 choice=2` gives two lines. The fourth layer of `35 35 35 35` retraces too.
2. **Should `--ring` give that ring's nearest count?** This is NOTES.md's open question. `14 --ring 96`
   draws nothing, because the box's nearest count, 15, is on ring 105. No ring draws 14, so it would be
   a substitute either way, and ring 96 draws 12 and 16.
3. **Should a layer warn that its wheel may jam, or that it's nearly a circle?** With
   `wheel 95 holes 40 20` added, `96` and `90` both say to roll it 95 laps in ring 96, for "pointed tips"
   on a band 1 mm wide. Only README.md warns of either.
4. **Should a tooth for each pen outrank the width?** `24 pointed 90mm red blue gold green` is 90 mm
   wide. A fifth pen moves all of them to ring 144, at 129 mm, with a warning that doesn't say why.
5. **Should `-o` refuse to replace a file that isn't a sheet?**
   `cat box.txt | tmp/main /dev/stdin 12 -o box.txt` replaces the list of gears, since the program can't
   tell where a pipe's text came from. With `< box.txt`, it's refused.

### Also noticed
- In `8 looped red 7 pointed`, the second layer is lent crimson, which is hard to tell from red.
- A sheet is taller than A4 if it has four layers (341 mm), or three with many warnings.
