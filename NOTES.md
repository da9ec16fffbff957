# Notes

## Open questions
- **What if one pixel alone has more layers than the pool has entries?** It can't be split. The command then writes nothing, names the most crowded pixel, and says what size of pool would do.
- **What format do the engineers' models come in?** The spec names none, so scenes are plain text, with a line for each triangle.

## Rules that must always hold
1. Reordering the triangles never changes a pixel, in the view or in the map.
2. No visible layer is silently discarded: I get every layer, blended in order of depth, or an error.
3. Nothing behind an opaque surface affects the color in front.
4. A tile that exhausts the pool is split and redrawn, and looks just as it would have with room to spare.
5. The pool never grows.
6. Triangles that share an edge leave no crack and no doubled line between them.
