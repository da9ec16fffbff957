# Reviews

## 2027-01-07, of 6165c0c (after `--well-width`)

Two small bugs, both in how a view looks. I found no wrong log, lost layer, lost file or panic.

### What I tried
All on the built program, with models of my own:
- 8,000 widened columns against true cylinders, and 500 collars from the side. Each had the right size and place, and each column two layers.
- 1,500 scenes' logs against exact fractions, with many wells on edges and corners, and 400 views against a ray caster. All agreed.
- 800 scenes full of ties, reordered, with CR LF, with other tiles and pools, and with labels and without. Nothing changed that shouldn't.
- 6,000 scenes with numbers from 1e-320 to 1.7e308. Each was drawn or refused.
- Wrong widths, links, pipes, a full disk, a scene given twice or cut short, and the program's output as its input.
- A million triangles with 2,000 widened and named wells, at extreme sizes, tiles and pools, and with 20,000. The slowest took 12 s.

### Bugs
1. **A name covers a wide well's top, with plenty of room elsewhere.** Draw this with `--labels --well-width 40 --bearing 180 --elevation 90`:

       frame 0 0 -100 1000 1000 0
       material red #ff0000 100%
       material green #00ff00 100%
       well school red 500 500 0 -90 0.1
       well hotel green 500 547 0 -90 0.1

   Both tops should be whole, since NOTES.md says that names keep off the tops of other named wells unless there's no other room. But "school" is lettered across the hotel's well, and hides 404 of its top's 1,250 pixels, in a picture that's otherwise empty. It also happens with a RADIUS of 17.5 and no `--well-width`.

   A name that has moved can cover its own well too. Keep only the school, at `500 990`, and use `--well-width 80`. NOTES.md has the name keep about a letter's width from its well, but it hides the upper 25 of the top's 80 rows.

2. **Two materials at one height can give a striped collar.** Draw this with `--elevation 0`:

       frame 0 0 -20 100 100 20
       material a #80ff00 20%
       material b #8100ff 20%
       triangle a 0 0 0 100 0 0 50 100 0
       triangle b 0 0 0 100 0 0 50 100 0
       well w a 50 30 12 -5 1.5

   The ticket and README.md say that one collar shows, so it should be all green or all violet. Row 600 crosses 13 upright stripes, violet and green by turns. It depends on the colors: pure red and green gave one collar in each of 600 views.

### Gaps for the owner to decide
Each follows the rules as they're written, and gives no warning.
- **Widening can hide whether a well draws fresh water or salt.** Give the sample's wells a RADIUS of 0.1. At `--well-width 40`, or at the recommended 8 in a 480×360 picture, the columns swallow all four green and red intakes. The key still lists them.
- **A collar can be wholly hidden at the recommended width,** though README.md warns only of a large one. Take `frame -1000 -1000 -85 1000 1000 15`, no exaggeration, and a thin well through land (#00ff00) at 3, a water table (#00ffff) at 0.05 and seawater (#0000ff) at -2. At `--well-width 8 --elevation 0`, the water table's collar has no pixel, so the well seems to go from land straight to salt.
- **A well that's 4 mm under opaque ground loses its name.** In that frame with `exaggerate 9`, put opaque land at 5.004 and a well's TOP at 5. The log has both at 5.00, and the well shows at `--well-width 8`, but `--labels` neither names nor mentions it. With the land at 5, it's named.
- **At `--well-width 1`, a well can vanish from the side, where a thinner one shows.** With `frame 0 0 -95 10 10 0`, a well at `5 5 0 -90 0.5` is just one pixel wide at `--width 100 --height 100 --elevation 0`. It's left alone, and gets no pixel. With a RADIUS of 0.1, it shows. README.md's limit names only collars, and wells seen from above.
- **A log rounds twice.** A level surface at 1.0046 is logged at 1.01, not 1.00.
- **A scene that's cut off at the end of a line passes as whole.** With the sample's triangles moved to the end, its first 60,000 lines give the harbor a log with no clay or basalt.

## 2027-01-08, of 432e97b (a second look at the same code)

Three more bugs: misleading names, a slow view, and a coarse sample that contradicts itself. I found no wrong log, lost layer or panic. The two bugs above are still open.

### What I tried
All on the built program:
- 19,000 wells' tops on, over and under rough opaque ground, against a ray caster. Just the right ones were in sight.
- 13,000 names in pictures of odd sizes, read back from the pixels. Each was whole, or on standard error. A slow reader of that lost none of 29,000 lines.
- Rows and clusters of up to eight named wells, by eye.
- 4,000 pairs of surfaces in one plane, meshed differently, many at survey coordinates. None speckled. Four differed at a pixel or three on the outline.
- Long, thin triangles, stacks of faint layers, a pixel that just fills the default pool and one that overfills it, close-ups, and `sample --detail`.
- Odd numbers, colors and line endings, and names that look like keywords, comments or blanks.
- Closed and redirected streams, and odd paths. In 200 pairs of runs to the same outputs, with the scene being replaced and 66 runs killed, both PNGs were always whole.

### Bugs
1. **Names' lines merge, so that names seem to belong to the wrong wells.** Draw this with `--labels --well-width 8 --bearing 180 --elevation 0`:

       frame 0 0 -100 1000 1000 0
       material c #ff0000 100%
       well school c 480 500 -50 -90 0.1
       well hotel c 492 500 -50 -90 0.1
       well harbor c 504 500 -50 -90 0.1
       well village c 516 500 -50 -90 0.1
       well clinic c 528 500 -50 -90 0.1

   A moved name gets "a line to its well", so a resident should be able to tell which that is. The school's well is the leftmost, but "school" is put beside the rightmost, and "hotel" beside the school's. Their lines become one level stroke from name to name, across all five tops, with only a speck at each one's end. "village" is lettered across all five columns. The rest of the picture is empty.

2. **Long, thin triangles take minutes when they run diagonally in a large picture.** This is a cross-section of ten beds, sampled every meter and stretched north, in 40,000 triangles:

       awk 'BEGIN { print "frame 0 0 -100 2000 2000 0\nexaggerate 5\nmaterial bed #4080c0 20%"
         for (k = 1; k <= 10; k++) for (x = 0; x < 2000; x++) {
           a = 3 * sin(x / 100) - 9 * k; b = 3 * sin((x + 1) / 100) - 9 * k
           print "triangle bed", x, 0, a, x + 1, 0, b, x + 1, 2000, b
           print "triangle bed", x, 0, a, x, 2000, a, x + 1, 2000, b } }'

   As a poster, with `--width 14000 --height 10000 --elevation 45 --bearing 135`, it took 124 s on four cores. Seconds would do: it takes 7 s from bearing 180, and the very same view takes 14 s with `--tile 1024 --pool 16777216`. The sample with a million triangles takes 1.7 s at that size. At the default size, the beds take only 2 s.

3. **A coarse sample's intakes disagree with its own water.** README.md says that wells end in green where they draw fresh water, and red where they draw salt. With `sample --detail 2`, the hotel ends at -31.00, above the base of fresh water at -42.75 in its log, but is red. With `--detail 1`, the village ends at -24.00, below that base at -9.04, but is green. The default is right, as are 3, 4, 6, 8 and 12.

### Gaps for the owner to decide
- **A hidden well's name can stand over another well,** since columns never hide a name. In the frame and view of bug 1, put just a red hotel at `500 900` and a green school at `500 100`. Only the school's column shows, with "hotel" straight above it and "school" off to the side.
- **Names in another alphabet can't be told apart.** Σχολή and Χωριό are both lettered `?????`, with no warning.
- **A close-up of a real borehole can be refused for triangles far outside it.** The sample with `frame 329.5 -250.5 0.4 330.5 -249.5 0.5`, a meter around the hotel's water table, draws at the default size but not at 3840×2160. A far triangle is refused even if its material is turned off at 0%.
- **An opacity of 1% is drawn as 1.18%,** which adds up over many layers. Fifty black ones on white give a gray of 196, not 204. Neither README.md nor NOTES.md says that opacity is rounded.

## Since these reviews

All of their bugs are fixed but the coarse sample's intakes. So is the collar that was wholly hidden at the recommended width.
