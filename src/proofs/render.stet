// The invariants and lemmas behind render.stet's claims. `was` and `now` are a band's pixels,
// before and after some of the painter's work.
part of render

// A pixel has the right count, and the right color too unless it's too crowded for the pool.
spec fn shows(pixel: Pixel, triangles: [Triangle], canvas: Canvas, x: Int, y: Int) -> Bool {
  seen = sight.seen(triangles, canvas.background, x, y)
  pixel.layers == seen.layers
    and (seen.layers > canvas.pool or pixel.color == color.channels(seen.color))
}

// The tile's pixels are finished, and the band's others are as they were.
spec fn is_drawn(
  was: [Pixel],
  now: [Pixel],
  band: Rect,
  tile: Rect,
  triangles: [Triangle],
  canvas: Canvas,
) -> Bool {
  now.size == was.size and every at in 0..was.size {
    (x, y) = (band.x_at(at), band.y_at(at))
    if tile.has(x, y) {
      is_on_cut = sight.is_on_cut(triangles, canvas.background, canvas.pool, tile, x, y)
      shows(now[at], triangles, canvas, x, y)
        and now[at].is_on_cut == (was[at].is_on_cut or is_on_cut)
    } else {
      now[at] == was[at]
    }
  }
}

spec fn is_resolved_up_to(
  was: [Pixel],
  now: [Pixel],
  band: Rect,
  tile: Rect,
  triangles: [Triangle],
  canvas: Canvas,
  column: Int,
  row: Int,
) -> Bool {
  now.size == was.size and every at in 0..was.size {
    (x, y) = (band.x_at(at), band.y_at(at))
    if tile.has(x, y) and (y < row or (y == row and x < column)) {
      shows(now[at], triangles, canvas, x, y) and now[at].is_on_cut == was[at].is_on_cut
    } else {
      now[at] == was[at]
    }
  }
}

spec fn is_marked_up_to(
  was: [Pixel],
  now: [Pixel],
  band: Rect,
  first: Rect,
  second: Rect,
  column: Int,
  row: Int,
) -> Bool {
  now.size == was.size and every at in 0..was.size {
    (x, y) = (band.x_at(at), band.y_at(at))
    is_marked = sight.is_past_cut(first, second, x, y) and (y < row or (y == row and x < column))
    now[at] == Pixel { ..was[at], is_on_cut: was[at].is_on_cut or is_marked }
  }
}

spec fn are_side_by_side(first: Rect, second: Rect) -> Bool {
  (first.right == second.left and first.top == second.top and first.bottom == second.bottom)
    or (first.bottom == second.top and first.left == second.left and first.right == second.right)
}

spec fn touches(triangles: [Triangle], id: u32, tile: Rect) -> Bool {
  id < triangles.size and triangles[id].may_touch(tile)
}

proof fn only_touching_hit(triangles: [Triangle], ids: [u32], tile: Rect, x: Int, y: Int) {
  require tile.has(x, y)
  claim hits_of(triangles, ids.filter(id => touches(triangles, id, tile)), x, y)
    == hits_of(triangles, ids, x, y)

  if ids.size > 0 {
    only_touching_hit(triangles, ids[..ids.size - 1], tile, x, y)
  }
}

proof fn one_pixel(triangles: [Triangle], background: Rgb, tile: Rect) {
  require tile.halves() is none
  claim sight.layers_in(triangles, background, tile)
    == sight.seen(triangles, background, tile.left, tile.top).layers
}

spec fn is_finished(
  pixel: Pixel,
  area: Rect,
  at: Int,
  triangles: [Triangle],
  canvas: Canvas,
) -> Bool {
  (x, y) = (area.x_at(at), area.y_at(at))
  shows(pixel, triangles, canvas, x, y) and pixel.is_on_cut == should_mark(triangles, canvas, x, y)
}

spec fn is_finished_up_to(
  was: [Pixel],
  now: [Pixel],
  band: Rect,
  triangles: [Triangle],
  canvas: Canvas,
  column: Int,
) -> Bool {
  now.size == was.size and every at in 0..was.size {
    if band.x_at(at) < column {
      was[at].is_on_cut or is_finished(now[at], band, at, triangles, canvas)
    } else {
      now[at] == was[at]
    }
  }
}

spec fn is_band(canvas: Canvas, band: Rect) -> Bool {
  band.left == 0
    and band.right == canvas.width
    and band.top % canvas.tile_side == 0
    and band.bottom == min(band.top + canvas.tile_side, canvas.height)
}

spec fn is_tile(canvas: Canvas, band: Rect, tile: Rect, index: Int) -> Bool {
  tile.top == band.top
    and tile.bottom == band.bottom
    and tile.left == index * canvas.tile_side
    and tile.right == min(tile.left + canvas.tile_side, canvas.width)
}

proof fn one_more_tile(
  was: [Pixel],
  before: [Pixel],
  now: [Pixel],
  band: Rect,
  tile: Rect,
  index: Int,
  triangles: [Triangle],
  canvas: Canvas,
) {
  require is_band(canvas, band), is_tile(canvas, band, tile, index), was.size == band.area()
  require is_finished_up_to(was, before, band, triangles, canvas, tile.left)
  require is_drawn(before, now, band, tile, triangles, canvas)
  claim is_finished_up_to(was, now, band, triangles, canvas, (index + 1) * canvas.tile_side)
}

proof fn band_continues_canvas(canvas: Canvas, band: Rect) {
  require is_band(canvas, band)

  spec start = band.top * canvas.width
  claim every at in start..start + band.area() {
    canvas.bounds().x_at(at) == band.x_at(at - start)
      and canvas.bounds().y_at(at) == band.y_at(at - start)
  }
}

proof fn all_ids_list_all(triangles: [Triangle], ids: [u32], area: Rect) {
  require ids.size == triangles.size, every at, id in ids { id == at }
  claim lists_all(triangles, ids, area)

  prove every x: Int, y: Int { hits_of(triangles, ids, x, y) == sight.hits(triangles, x, y) } by {
    first_ids_hit(triangles, ids, ids.size, x, y)
  }
}

proof fn first_ids_hit(triangles: [Triangle], ids: [u32], count: Int, x: Int, y: Int) {
  require 0 <= count <= ids.size, ids.size == triangles.size, every at, id in ids { id == at }
  claim hits_of(triangles, ids[..count], x, y) == sight.hits(triangles[..count], x, y)

  if count > 0 { first_ids_hit(triangles, ids, count - 1, x, y) }
}

// Within one step along an axis, the ids that were kept give each pixel all that `ids` do.
spec fn keeps_hits(
  triangles: [Triangle],
  ids: [u32],
  kept: [u32],
  axis: Axis,
  side: Side,
  index: Int,
) -> Bool {
  every x: Int, y: Int {
    along = if axis is :down { y } else { x }
    is_in_band = if axis is :across(band) { band.top <= y < band.bottom } else { true }
    if is_in_band and index * side <= along < (index + 1) * side {
      hits_of(triangles, kept, x, y) == hits_of(triangles, ids, x, y)
    }
  }
}

spec fn binned(triangles: [Triangle], ids: [u32], axis: Axis, side: Side, index: Int) -> [u32] {
  last = ids.last() else return []
  earlier = binned(triangles, ids[..ids.size - 1], axis, side, index)
  triangle = triangles.get(last) else return earlier
  (start, end) = axis.span(triangle)
  if start / side <= index < end.ceil_div(side) { earlier + [last] } else { earlier }
}

proof fn binning_keeps_hits(triangles: [Triangle], ids: [u32], axis: Axis, side: Side, index: Int) {
  claim keeps_hits(triangles, ids, binned(triangles, ids, axis, side, index), axis, side, index)

  if ids.size > 0 {
    binning_keeps_hits(triangles, ids[..ids.size - 1], axis, side, index)
  }
}
