// Rasterizes a tile's triangles into the pool.
part proofs/filling

import ./color { Rgb }
import ./fragment { Fragment }
import ./pool { Pool, lists_add_up }
import ./raster { Triangle }
import ./rect { Rect }
import ./sight { hit, hits, in_front_of, layers_in, nearest_opaque, seen }

// The fragments that the triangles with these ids have at a pixel.
pub spec fn hits_of(triangles: [Triangle], ids: [u32], x: Int, y: Int) -> [Fragment] {
  last = ids.last() else return []
  earlier = hits_of(triangles, ids[..ids.size - 1], x, y)
  if last < triangles.size { earlier + hit(triangles[last], x, y) } else { earlier }
}

// Each triangle that covers any of the tile is among the ids, just once.
pub spec fn lists_all(triangles: [Triangle], ids: [u32], tile: Rect) -> Bool {
  every x: Int, y: Int {
    if tile.has(x, y) { hits_of(triangles, ids, x, y) == hits(triangles, x, y) }
  }
}

// Each of the tile's pixels has just the layers and the backdrop that should be seen there.
pub spec fn holds(pool: Pool, tile: Rect, triangles: [Triangle], background: Rgb) -> Bool {
  pool.backdrops().size == tile.area() and every at in 0..tile.area() {
    expected = seen(triangles, background, tile.x_at(at), tile.y_at(at))
    pool.layers(at).size == expected.layers
      and fragment.blended(pool.layers(at), pool.backdrops()[at]) == expected.color
  }
}

// Returns false if the tile's visible layers don't all fit. Its backdrops are there even then.
pub fn fill(
  edit pool: Pool,
  tile: Rect,
  triangles: [Triangle],
  ids: [u32],
  background: Rgb,
) -> Bool {
  proved require lists_all(triangles, ids, tile)
  claim pool.capacity == old pool.capacity
  claim result == (layers_in(triangles, background, tile) <= pool.capacity)
  claim if result { holds(pool, tile, triangles, background) }
  claim pool.backdrops().first() == nearest_opaque(hits(triangles, tile.left, tile.top), background)

  pool.start_tile(tile.area(), Fragment.background(background))
  for done, id in ids {
    invariant pool.used() == 0 and pool.capacity == old pool.capacity
    invariant are_backdrops(pool.backdrops(), tile, triangles, ids[..done], background)

    if triangles[id].paint.is_opaque() { add_opaque(edit pool, tile, triangles[id]) }
  }

  spec backdrops = pool.backdrops()
  prove are_backdrops(backdrops, tile, triangles, ids, background)
  prove tile.x_at(0) == tile.left and tile.y_at(0) == tile.top
  prove backdrops.first() == nearest_opaque(hits(triangles, tile.left, tile.top), background)
  for done, id in ids {
    invariant pool.backdrops() == backdrops and pool.capacity == old pool.capacity
    invariant every at in 0..tile.area() {
      pool.layers(at) == layers_of(triangles, ids[..done], tile, at, backdrops[at])
    }

    if not triangles[id].paint.is_translucent() { continue }
    if not add_translucent(edit pool, tile, triangles[id]) {
      proof overflow_is_real(pool, tile, triangles, ids, done, background)
      return false
    }
  }

  proof all_are_held(pool, tile, triangles, ids, background)
  true
}

inline fn add_opaque(edit pool: Pool, tile: Rect, triangle: Triangle) {
  proved require pool.backdrops().size == tile.area() and pool.used() == 0
  claim has_opaque_up_to(old pool, pool, triangle, tile, tile.left, tile.bottom)

  for y in max(tile.top, triangle.bounds.top)..min(tile.bottom, triangle.bounds.bottom) {
    invariant has_opaque_up_to(old pool, pool, triangle, tile, tile.left, y)

    (start, end) = triangle.span(tile, y)
    for x in start..end {
      invariant has_opaque_up_to(old pool, pool, triangle, tile, x, y)

      pool.add_opaque(tile.index_of(x, y), triangle.fragment_at(x, y))
    }
  }
}

// Returns false if the pool is exhausted.
inline fn add_translucent(edit pool: Pool, tile: Rect, triangle: Triangle) -> Bool {
  proved require pool.backdrops().size == tile.area() and triangle.paint.is_translucent()
  claim if result {
    has_layers_up_to(old pool, pool, triangle, tile, tile.left, tile.bottom)
  } else {
    ran_out(old pool, pool, triangle, tile)
  }

  for y in max(tile.top, triangle.bounds.top)..min(tile.bottom, triangle.bounds.bottom) {
    invariant has_layers_up_to(old pool, pool, triangle, tile, tile.left, y)

    (start, end) = triangle.span(tile, y)
    for x in start..end {
      invariant has_layers_up_to(old pool, pool, triangle, tile, x, y)

      if not pool.add_layer(tile.index_of(x, y), triangle.fragment_at(x, y)) { return false }
    }
  }

  true
}

// Counts the layers in front of a backdrop at a tile's first pixel, without using the pool.
pub fn count_layers(tile: Rect, triangles: [Triangle], ids: [u32], backdrop: Fragment) -> u32 {
  claim result == in_front_of(hits_of(triangles, ids, tile.left, tile.top), backdrop).size

  var count = u32(0)
  for done, id in ids {
    invariant count
      == in_front_of(hits_of(triangles, ids[..done], tile.left, tile.top), backdrop).size

    triangle = triangles[id]
    if not (triangle.paint.is_translucent()
        and triangle.bounds.top <= tile.top < triangle.bounds.bottom) {
      continue
    }

    (start, end) = triangle.span(tile, tile.top)
    if start <= tile.left < end and triangle.fragment_at(tile.left, tile.top) < backdrop {
      count += 1
    }
  }

  count
}
