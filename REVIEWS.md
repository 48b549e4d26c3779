# Reviews
The owner has settled every question below. `-o` no longer replaces a file that isn't a sheet, each
request's pens take turns across a petal, and `pointed` prefers a wheel that makes no loops. The rest
stay as they were.

## 2027-01-06, at c303045
**No bug found.**

### What was tried
- 5,000 random commands, on the sample box and on generated ones of up to 239 teeth, against a separate
  model in exact fractions. Of those, 2,959 drew a flower (1,328 with `--ring`, 721 with a chain), and
  the rest were refused. Every ranking row, refusal, broken link's lengths and retracing warning agreed,
  and so did the whole flower's lines on the sheet. No like layers shared a tooth while one was free,
  and no refusal printed a report or changed the sheet.
- Edges of the numbers and options, odd commas, units and colors, and `--ring` with a substitute whose
  nearest counts tie.
- Boxes that are empty, doubled, cut short, in other encodings or line endings, or read from a pipe, and
  the program's own report and sheet as the box.
- Saving over the box through links, `..` and open descriptors, and eight runs that save one sheet.
- Three sheets in a browser, with nested layers, pale pens and four warnings on a card.
- Large input: 1,000 requests took 1 s, and 300 layers on rings of about 10,000 teeth took 4 s.

### For the owner to decide
README.md or NOTES.md allows each of these, but they could cost a user something. The commands use the
sample box.
1. **Should a later request avoid retracing by itself?** `105 105` draws the same line with both pens,
   and says so, though `105 105 choice=2` gives two lines. The fourth layer of `35 35 35 35` retraces too.
2. **Should `--ring` give that ring's nearest count?** This is NOTES.md's open question. `14 --ring 96`
   draws nothing, because the box's nearest count, 15, is on ring 105. No ring draws 14, so it would be
   a substitute either way, and ring 96 draws 12 and 16.
3. **Should a layer warn that its wheel may jam, or that it's nearly a circle?** With
   `wheel 95 holes 40 20` added, `96` and `90` both say to roll it 95 laps in ring 96, for "pointed tips"
   on a band 1 mm wide. Only README.md warns of either.
4. **Should a tooth for each pen outrank the width?** `24 pointed 90mm red blue gold green` is 90 mm
   wide. A fifth pen moves all of them to ring 144, at 129 mm, with a warning that doesn't say why.
5. **Should `-o` refuse to replace a file that isn't a sheet?**
   `cat box.txt | tmp/main /dev/stdin 12 -o box.txt` replaces the list of gears, since the program can't
   tell where a pipe's text came from. With `< box.txt`, it's refused.

### Also noticed
- In `8 looped red 7 pointed`, the second layer is lent crimson, which is hard to tell from red.
- A sheet is taller than A4 if it has four layers (341 mm), or three with many warnings.

## 2027-01-06, a second review, at fd5063d
**No bug found.**

### What was tried
- 2,000 random commands, on the sample box and on generated ones at many scales. Of those, 1,456 drew a
  flower, and a separate model of a rolling wheel followed the steps of their 7,520 layers. It agreed
  with each card's preview, diagram, color, width, opening and tips (but for one tie, below), with the
  captions' widths, and with the gaps of 468 nested layers. Each card had the report's words.
- The staggering of those flowers, from a list of every tip. Like layers were evenly spread, and no
  other turn would have been better for any of the 1,484 sets that were turned.
- Rules 11 and 13, against builds from before widths (b7cf764, 667 commands) and before `--ring`
  (51c46f9, 1,605 commands). Every report, sheet, message and exit code was the same.
- Saves that are cut short, which leave the old sheet whole and no stray file. A full or closed standard
  output, a named pipe, dangling and looping links, and a box that's named like a temporary file.
- Odd lengths and hole numbers in the box, such as `12,5`, `1e1`, `0=12` and numbers out of order.
- Ten flowers in a browser, to judge the staggering and the names of the tips by eye.

### For the owner to decide
README.md or NOTES.md allows each of these. The commands use the sample box.
1. **Should each request's own pens be evenly spaced?** `8 pointed red blue` starts on teeth 0 and 6 of
   12. Add `8 looped green orange`, and blue moves to tooth 3, with green and orange on 6 and 9. The
   outer tips then bunch in pairs. Teeth 0 and 6, and then 3 and 9, would space both shapes evenly.
2. **Should `pointed` prefer a tip with no loop?** `4 pointed` and `6 pointed` draw a small but plain
   loop at every tip, with no warning. The box has pointed stars with no loops, at choices 4 and 6, but
   the ranking calls both kinds "pointed".
3. **Should one count get one substitute throughout a flower?** `17 red 17 40% blue` draws 16 petals in
   red and 18 in blue, so their tips can't alternate. One layer says "The nearest is 16", and the other
   "The nearest is 18".
4. **Should `navy blue` be one pen?** `12 navy blue` and `12 lime green` each draw two layers.

### Also noticed
- A tip that turns in exactly 4% of the radius (the first choice for `2`) is called rounded. NOTES.md's
  "within 4%" could be read either way.
- The message for a bad line in the box suggests `wheel 40 holes 17 15.5` and `scale 96 teeth 72 mm`. A
  box with both is refused, since that wheel's radius is 15 mm.
- As README.md warns, nested layers that are 1 mm apart seem to touch on the sheet of a 346 mm flower.
