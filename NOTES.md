# Notes

## Rules that must always hold
1. Reordering a scene's lines changes no log and no pixel, in the view, its labels or the map.
2. No visible layer is silently discarded: I get every layer, blended in order of depth, or an error.
3. Nothing behind an opaque surface affects the color in front, to within the depth tolerance below. A well that opaque triangles wholly hide at its real size, collars included, changes no pixel of the view or the map at any `--well-width`.
4. The pool never grows. A tile that exhausts it is split and redrawn, and looks just as it would have with room to spare.
5. Triangles that share an edge leave no crack and no doubled line between them, but for the limit on slivers below.
6. A well's log shows every crossing exactly once, and invents none, even where the well meets a shared edge or corner.
7. Showing a well wider never moves it or its collars, and changes no log. Where every well is already that wide, `--well-width` changes no picture or message.
8. Names stay whole, and clear of each other, the key and other wells' lines. Whatever is left out is named on standard error.
9. Labels change only the pixels that they're drawn on, and never the map or the summary line.

## Other rules

### Scenes and outputs
- A scene may have tabs, CR LF and a byte-order mark, and its numbers may have exponents.
- A scene is refused if a triangle's corner is more than 2,000,000 pixels from the picture's top left corner, across, down or in depth, even at 0%. That goes for a drawn well's column and collars too, as they're shown, but not for `log`.
- Each output is replaced whole, or written in order if it's a pipe, the view first. If the map then can't be saved, the new view stays, and the command fails.
- An output that would overwrite the scene or the other output is refused, even if the scene is redirected to standard input.
- The sample's intakes are open tubes of triangles, so they're in no log, and can't be seen from straight above.

### The view
- The view has no perspective. Each pixel is sampled once, at its center, so edges aren't smoothed.
- A layer is a surface with one opacity, whatever the thickness behind it. A closed body counts as two layers, its front and its back.
- Both sides of a triangle are drawn. A lamp above the viewer's left shoulder leaves each between half and all of its color.
- The frame only aims the camera. Triangles outside it are drawn wherever they fall in the picture.
- Depth is rounded to 1/1024 of a pixel's width. At one depth, the less opaque surface is in front, and then the one whose color is the lower number. So water that lies right on bedrock shows.
- That step is the depth tolerance: a surface that's less far behind an opaque one may tie with it and show. In the sample, seen from above, it's about 0.3 mm of height.
- The limit on slivers: snapping can turn over a triangle that's thinner than about a billionth of a pixel. There's still no crack, but a pixel whose center falls in it gets three layers of that surface in place of one. A face that's seen exactly edge on can get pixels whose centers are in line with it.

### Logs, columns and collars
- A log rounds numbers with more than three decimals to the nearest thousandth first, so a surface at 1.0046 is logged at 1.01. The refusals and the column go by the numbers as they're written.
- A column or a collar has flat sides, enough of them to be within 1/16 of a pixel of round.
- A well is already wide enough for `--well-width` if its true circle is, to within a millionth of a pixel. It keeps its flat sides, so it may look up to 1/8 of a pixel narrower. A widened well is the full width from every bearing.
- A column that's partly widened is one closed body with steps in it. A line of sight that leaves it and enters it again meets two more layers.
- A collar is centered at its row's rounded height, before an earlier one cuts its top. It's a surface of its own, so it shows wherever it sticks out of opaque rock, even if the triangle that it marks is buried.
- Whether a collar is widened goes by its crossing's own height, to within half a thousandth, and not by its row's. If that crossing is beyond both the column and its real collar, the nearest place on them is judged instead.
- If widening adds no more than 1/16 of a pixel to a well's width, its buried and widened collars count as one size, and cut one another in the log's order.

### Labels
- A well's top that lies on an opaque triangle, to within 1/1024 of a pixel, is named, even if it's too far under to be widened. Columns and collars never hide a name.
- Names are placed in three rounds: off every top in sight, then off the tops of the wells named so far, and last over any top. Where two names want one place, the well that's higher in the picture keeps it, and then the first in byte order. With up to 64 wells in sight, a few other orders are tried if a name is left out, and the one that names the most is used.
- A name keeps about a letter's width from the key. If it has moved, it keeps that far from its own top too, or else from that top's center, so that its line shows. It's left out only if no such place with a clear line remains near its well, among the names already placed. It covers a named top only for lack of room off the tops, or if another name covers its own.
- A line stops at the rim of its well's top. If that overlaps another named top, or is under the name itself, the line runs on to the center.
- A line to a well is straight, starts at its name's nearest point, and may pass under the key. A well whose top is under the key is still named, if there's a place near enough.
- A line touches whatever is on its pixels or next to them, its white edges included. Two tops that are too small or flat to overlap count as overlapping if they're within half a pixel.
- The key is one column. A material whose row would pass the picture's right or bottom edge is left out. A swatch shows its material's own color, opaque and unshaded.
- What's left out is named before the summary line, one to a line: materials and then wells, each in byte order. A well whose top is hidden or outside the picture isn't mentioned.
- Lettering shows control characters, and bytes that aren't UTF-8, as `?` too. The log prints names as they're written.
