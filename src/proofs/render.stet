// The invariants and lemmas behind render.stet's claims. `was` and `now` are a band's pixels,
// before and after some of the painter's work.
part of render

// A pixel has the right count, and the right color too unless it's too crowded for the pool.
spec fn shows(pixel: Pixel, triangles: [Triangle], canvas: Canvas, x: Int, y: Int) -> Bool {
  seen = sight.seen(triangles, canvas.background, x, y)
  pixel.layers == seen.layers
    and (seen.layers > canvas.pool or pixel.color == color.channels(seen.color))
}

// The tile's pixels are finished, and the band's others are as they were.
spec fn is_drawn(
  was: [Pixel],
  now: [Pixel],
  band: Rect,
  tile: Rect,
  triangles: [Triangle],
  canvas: Canvas,
) -> Bool {
  now.size == was.size and every at in 0..was.size {
    (x, y) = (band.x_at(at), band.y_at(at))
    if tile.has(x, y) {
      is_on_cut = sight.is_on_cut(triangles, canvas.background, canvas.pool, tile, x, y)
      shows(now[at], triangles, canvas, x, y)
        and now[at].is_on_cut == (was[at].is_on_cut or is_on_cut)
    } else {
      now[at] == was[at]
    }
  }
}

spec fn is_resolved_up_to(
  was: [Pixel],
  now: [Pixel],
  band: Rect,
  tile: Rect,
  triangles: [Triangle],
  canvas: Canvas,
  column: Int,
  row: Int,
) -> Bool {
  now.size == was.size and every at in 0..was.size {
    (x, y) = (band.x_at(at), band.y_at(at))
    if tile.has(x, y) and (y < row or (y == row and x < column)) {
      shows(now[at], triangles, canvas, x, y) and now[at].is_on_cut == was[at].is_on_cut
    } else {
      now[at] == was[at]
    }
  }
}

spec fn is_marked_up_to(
  was: [Pixel],
  now: [Pixel],
  band: Rect,
  first: Rect,
  second: Rect,
  column: Int,
  row: Int,
) -> Bool {
  now.size == was.size and every at in 0..was.size {
    (x, y) = (band.x_at(at), band.y_at(at))
    is_marked = sight.is_past_cut(first, second, x, y) and (y < row or (y == row and x < column))
    now[at] == Pixel { ..was[at], is_on_cut: was[at].is_on_cut or is_marked }
  }
}

spec fn are_side_by_side(first: Rect, second: Rect) -> Bool {
  (first.right == second.left and first.top == second.top and first.bottom == second.bottom)
    or (first.bottom == second.top and first.left == second.left and first.right == second.right)
}

spec fn touches(triangles: [Triangle], id: u32, tile: Rect) -> Bool {
  id < triangles.size and triangles[id].bounds.overlaps(tile)
}

proof fn only_touching_hit(triangles: [Triangle], ids: [u32], tile: Rect, x: Int, y: Int) {
  require tile.has(x, y)
  claim hits_of(triangles, ids.filter(id => touches(triangles, id, tile)), x, y)
    == hits_of(triangles, ids, x, y)

  if ids.size > 0 {
    only_touching_hit(triangles, ids[..ids.size - 1], tile, x, y)
  }
}

proof fn one_pixel(triangles: [Triangle], background: Rgb, tile: Rect) {
  require tile.halves() is none
  claim sight.layers_in(triangles, background, tile)
    == sight.seen(triangles, background, tile.left, tile.top).layers

  prove tile.area() == 1 and tile.x_at(0) == tile.left and tile.y_at(0) == tile.top

  unfold sight.layers_in(triangles, background, tile)
}

proof fn whole_tile_is_drawn(
  was: [Pixel],
  now: [Pixel],
  band: Rect,
  tile: Rect,
  triangles: [Triangle],
  canvas: Canvas,
) {
  require is_resolved_up_to(was, now, band, tile, triangles, canvas, tile.left, tile.bottom)
  require sight.layers_in(triangles, canvas.background, tile) <= canvas.pool
  claim is_drawn(was, now, band, tile, triangles, canvas)
}

proof fn halves_are_drawn(
  was: [Pixel],
  marked: [Pixel],
  halfway: [Pixel],
  now: [Pixel],
  band: Rect,
  tile: Rect,
  triangles: [Triangle],
  canvas: Canvas,
) {
  require sight.layers_in(triangles, canvas.background, tile) > canvas.pool
  require tile.halves() is some((first, second))
    and is_marked_up_to(was, marked, band, first, second, second.left, second.bottom)
    and is_drawn(marked, halfway, band, first, triangles, canvas)
    and is_drawn(halfway, now, band, second, triangles, canvas)
  claim is_drawn(was, now, band, tile, triangles, canvas)
}
