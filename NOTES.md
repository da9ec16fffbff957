# Notes

## Open questions
- **What if one pixel alone has more layers than the pool has entries?** It can't be split. The command then writes nothing, names the most crowded pixel, and says what size of pool would do.
- **Is 1/1024 of a pixel's width close enough to count as touching?** Depth is rounded to that, so a surface that's less far behind an opaque one may tie with it and show, despite rule 3. In the sample, seen from above, that's about 0.3 mm of height. Some tolerance is needed for water that lies on bedrock to show. A finer one would take larger pool entries, or less reach.
- **Does rule 6 have to hold for slivers thinner than about a billionth of a pixel?** Snapping corners to that grid can turn one over. There's still no crack, but a pixel whose center falls in the sliver sees a fold, and gets three layers of that surface in place of one. Likewise, a face that's seen exactly edge on can get pixels whose centers are in line with it. Ruling those out would take a camera with exact arithmetic.
- **What format do the engineers' models come in?** The spec names none, so scenes are plain text, with a line for each triangle.

## Rules that must always hold
1. Reordering the triangles never changes a pixel, in the view or in the map.
2. No visible layer is silently discarded: I get every layer, blended in order of depth, or an error.
3. Nothing behind an opaque surface affects the color in front.
4. A tile that exhausts the pool is split and redrawn, and looks just as it would have with room to spare.
5. The pool never grows.
6. Triangles that share an edge leave no crack and no doubled line between them.

## Other rules
- The view has no perspective. Each pixel is sampled once, at its center, so edges aren't smoothed.
- A layer is a surface with one opacity, whatever the thickness behind it. A closed body counts as two layers, its front and its back.
- Both sides of a triangle are drawn. A lamp above the viewer's left shoulder leaves each between half and all of its color.
- The frame only aims the camera. Triangles outside it are drawn wherever they fall in the picture.
- Depth is rounded to 1/1024 of a pixel's width. At one depth, the less opaque surface is in front, and then the one whose color is the lower number. So water that lies right on bedrock shows.
- A scene is refused if a corner is more than 2,000,000 pixels from the picture's top left corner, across, down or in depth.
- Each output is replaced whole, or written in order if it's a pipe, the view first. If the map then can't be saved, the new view stays, and the command fails.
- An output that would overwrite the scene or the other output is refused, even if the scene is redirected to standard input.
- A line on standard error gives the most crowded pixel, counted from (0, 0) at the top left, and the number of splits.
