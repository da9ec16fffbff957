# Reviews

## 2027-01-07, of 6165c0c (after `--well-width`)

Two small bugs, both in how a view looks. I found no wrong log, lost layer, lost file or panic.

### What I tried
All on the built program, with models of my own:
- 8,000 widened columns against true cylinders, and 500 collars from the side. Each had the right size and place, and each column two layers.
- 1,500 scenes' logs against exact fractions, with many wells on edges and corners, and 400 views against a ray caster. All agreed.
- 800 scenes full of ties, reordered, with CR LF, with other tiles and pools, and with labels and without. Nothing changed that shouldn't.
- 6,000 scenes with numbers from 1e-320 to 1.7e308. Each was drawn or refused.
- Wrong widths, links, pipes, a full disk, a scene given twice or cut short, and the program's output as its input.
- A million triangles with 2,000 widened and named wells, at extreme sizes, tiles and pools, and with 20,000. The slowest took 12 s.

### Bugs
1. **A name covers a wide well's top, with plenty of room elsewhere.** Draw this with `--labels --well-width 40 --bearing 180 --elevation 90`:

       frame 0 0 -100 1000 1000 0
       material red #ff0000 100%
       material green #00ff00 100%
       well school red 500 500 0 -90 0.1
       well hotel green 500 547 0 -90 0.1

   Both tops should be whole, since NOTES.md says that names keep off the tops of other named wells unless there's no other room. But "school" is lettered across the hotel's well, and hides 404 of its top's 1,250 pixels, in a picture that's otherwise empty. It also happens with a RADIUS of 17.5 and no `--well-width`.

   A name that has moved can cover its own well too. Keep only the school, at `500 990`, and use `--well-width 80`. NOTES.md has the name keep about a letter's width from its well, but it hides the upper 25 of the top's 80 rows.

2. **Two materials at one height can give a striped collar.** Draw this with `--elevation 0`:

       frame 0 0 -20 100 100 20
       material a #80ff00 20%
       material b #8100ff 20%
       triangle a 0 0 0 100 0 0 50 100 0
       triangle b 0 0 0 100 0 0 50 100 0
       well w a 50 30 12 -5 1.5

   The ticket and README.md say that one collar shows, so it should be all green or all violet. Row 600 crosses 13 upright stripes, violet and green by turns. It depends on the colors: pure red and green gave one collar in each of 600 views.

### Gaps for the owner to decide
Each follows the rules as they're written, and gives no warning.
- **Widening can hide whether a well draws fresh water or salt.** Give the sample's wells a RADIUS of 0.1. At `--well-width 40`, or at the recommended 8 in a 480×360 picture, the columns swallow all four green and red intakes. The key still lists them.
- **A collar can be wholly hidden at the recommended width,** though README.md warns only of a large one. Take `frame -1000 -1000 -85 1000 1000 15`, no exaggeration, and a thin well through land (#00ff00) at 3, a water table (#00ffff) at 0.05 and seawater (#0000ff) at -2. At `--well-width 8 --elevation 0`, the water table's collar has no pixel, so the well seems to go from land straight to salt.
- **A well that's 4 mm under opaque ground loses its name.** In that frame with `exaggerate 9`, put opaque land at 5.004 and a well's TOP at 5. The log has both at 5.00, and the well shows at `--well-width 8`, but `--labels` neither names nor mentions it. With the land at 5, it's named.
- **At `--well-width 1`, a well can vanish from the side, where a thinner one shows.** With `frame 0 0 -95 10 10 0`, a well at `5 5 0 -90 0.5` is just one pixel wide at `--width 100 --height 100 --elevation 0`. It's left alone, and gets no pixel. With a RADIUS of 0.1, it shows. README.md's limit names only collars, and wells seen from above.
- **A log rounds twice.** A level surface at 1.0046 is logged at 1.01, not 1.00.
- **A scene that's cut off at the end of a line passes as whole.** With the sample's triangles moved to the end, its first 60,000 lines give the harbor a log with no clay or basalt.
