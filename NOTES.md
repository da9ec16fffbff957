# Notes

## Open questions
- A buried crossing's thin collar can come just before a widened one in the log. By the log's order it would cut that one's top off, so that something behind rock changed what's in front, against rule 3. I keep rule 3, and the widened collar stays whole and covers the thin one, unless widening adds no more than 1/16 of a pixel. Is that right?
- A name may have room off the tops, but no line that can reach it there. I leave it out, and don't let it cover a named top, where it would seem to be that well's. Should it cover one instead?

## Rules that must always hold
1. Reordering a scene's lines changes no log and no pixel, in the view, its labels or the map.
2. No visible layer is silently discarded: I get every layer, blended in order of depth, or an error.
3. Nothing behind an opaque surface affects the color in front, to within the depth tolerance below.
4. A tile that exhausts the pool is split and redrawn, and looks just as it would have with room to spare.
5. The pool never grows.
6. Triangles that share an edge leave no crack and no doubled line between them, but for the limit on slivers below.
7. A well's log shows every crossing exactly once, and invents none, even where the well meets a shared edge or corner.
8. A scene without wells, drawn without labels, gives the same pictures as it did before there were wells.
9. Names stay whole, and clear of each other and the key. Whatever is left out for lack of room is named on standard error.
10. Labels change only the pixels that they're drawn on, and never the map or the summary line.
11. Where every well is already that wide, `--well-width` changes no picture or message.
12. Showing a well wider never moves it or its collars, and changes no log.
13. A well that opaque triangles wholly hide at its real size, collars included, changes no pixel of the view or the map at any `--well-width`.
14. No name's line touches another well's name, so none passes under one.

## Other rules
- Scenes are plain text, with a line for each triangle or well.
- A pixel with more layers than the pool has entries can't be split. The command then writes nothing, names the most crowded pixel, and says what size of pool would do.
- The view has no perspective. Each pixel is sampled once, at its center, so edges aren't smoothed.
- A layer is a surface with one opacity, whatever the thickness behind it. A closed body counts as two layers, its front and its back.
- Both sides of a triangle are drawn. A lamp above the viewer's left shoulder leaves each between half and all of its color.
- The frame only aims the camera. Triangles outside it are drawn wherever they fall in the picture.
- Depth is rounded to 1/1024 of a pixel's width. At one depth, the less opaque surface is in front, and then the one whose color is the lower number. So water that lies right on bedrock shows.
- That step is the depth tolerance: a surface that's less far behind an opaque one may tie with it and show. In the sample, seen from above, it's about 0.3 mm of height.
- The limit on slivers: snapping can turn over a triangle that's thinner than about a billionth of a pixel. There's still no crack, but a pixel whose center falls in it gets three layers of that surface in place of one. A face that's seen exactly edge on can get pixels whose centers are in line with it.
- A scene is refused if a corner is more than 2,000,000 pixels from the picture's top left corner, across, down or in depth. That goes for a drawn well's column and collars too, as they're shown, but not for `log`.
- Each output is replaced whole, or written in order if it's a pipe, the view first. If the map then can't be saved, the new view stays, and the command fails.
- An output that would overwrite the scene or the other output is refused, even if the scene is redirected to standard input.
- A line on standard error gives the most crowded pixel, counted from (0, 0) at the top left, and the number of splits.
- A log rounds numbers with more than three decimals to the nearest thousandth. The refusals and the column go by the numbers as they're written.
- A collar is centered at its row's rounded height, before an earlier one cuts its top. It's a surface of its own, so it shows wherever it sticks out of opaque rock, even if the triangle that it marks is buried.
- A column or a collar has flat sides, enough of them to be within 1/16 of a pixel of round.
- A well is already wide enough for `--well-width` if its true circle is, to within a millionth of a pixel. It keeps its flat sides, so it may look up to 1/8 of a pixel narrower. A widened well is the full width from every bearing.
- Whether a collar is widened goes by its crossing's own height, to within half a thousandth, and not by its row's. If that crossing is beyond both the column and its real collar, the nearest place on them is judged instead.
- A column that's partly widened is one closed body with steps in it. A line of sight that leaves it and enters it again meets two more layers.
- The sample's intakes are open tubes of triangles, so they're in no log, and can't be seen from straight above.
- A well's top that lies on an opaque triangle, to within 1/1024 of a pixel, is named, even if it's too far under to be widened. Columns and collars never hide a name.
- The key is one column. A material whose row would pass the picture's right or bottom edge is left out.
- Names are placed in three rounds: off every top in sight, then off the tops of the wells named so far, and last over any top. Where two names want one place, the well that's higher in the picture keeps it, and then the first in byte order. With up to 64 wells in sight, a few other orders are tried if a name is left out, and the one that names the most is used.
- A name keeps about a letter's width from the key. If it has moved, it keeps that far from its own top too, or else from that top's center, so that its line shows. It's left out only if no such place remains near its well, among the names already placed.
- A line stops at the rim of its well's top. If that overlaps another named top, or is under the name itself, the line runs on to the center.
- A line to a well is straight, starts at its name's nearest point, and may pass under the key. A well whose top is under the key is still named, if there's a place near enough.
- A line touches whatever is on its pixels or next to them, its white edges included. Two tops that are too small or flat to overlap count as overlapping if they're within half a pixel.
- What's left out is named before the summary line, one to a line: materials and then wells, each in byte order. A well whose top is hidden or outside the picture isn't mentioned.
- A swatch shows its material's own color, opaque and unshaded.
- Lettering shows control characters, and bytes that aren't UTF-8, as `?` too. The log prints names as they're written.
