// The invariants and lemmas behind filling.stet's claims.
part of filling

spec fn are_backdrops(
  backdrops: [Fragment],
  tile: Rect,
  triangles: [Triangle],
  ids: [u32],
  background: Rgb,
) -> Bool {
  backdrops.size == tile.area() and every at in 0..tile.area() {
    backdrops[at]
      == nearest_opaque(hits_of(triangles, ids, tile.x_at(at), tile.y_at(at)), background)
  }
}

// A pixel's backdrop, once an opaque triangle has been drawn.
spec fn nearer(triangle: Triangle, x: Int, y: Int, backdrop: Fragment) -> Fragment {
  if triangle.covers(x, y) { min(backdrop, triangle.fragment_at(x, y)) } else { backdrop }
}

// The layer that a triangle adds to one of a tile's pixels, if any.
spec fn layer_of(triangle: Triangle, tile: Rect, at: Int, backdrop: Fragment) -> [Fragment] {
  (x, y) = (tile.x_at(at), tile.y_at(at))
  if triangle.paint.is_translucent()
      and triangle.covers(x, y)
      and triangle.fragment_at(x, y) < backdrop {
    [triangle.fragment_at(x, y)]
  } else {
    []
  }
}

// The same for several triangles, newest first.
spec fn layers_of(
  triangles: [Triangle],
  ids: [u32],
  tile: Rect,
  at: Int,
  backdrop: Fragment,
) -> [Fragment] {
  last = ids.last() else return []
  earlier = layers_of(triangles, ids[..ids.size - 1], tile, at, backdrop)
  if last < triangles.size {
    layer_of(triangles[last], tile, at, backdrop) + earlier
  } else {
    earlier
  }
}

// Whether a pass along a tile's rows has left one of its pixels behind, when it gets to (x, y).
spec fn is_done(tile: Rect, at: Int, x: Int, y: Int) -> Bool {
  tile.y_at(at) < y or (tile.y_at(at) == y and tile.x_at(at) < x)
}

// The pool is as it was, but for an opaque triangle that has been drawn as far as (x, y).
spec fn has_opaque_up_to(
  was: Pool,
  now: Pool,
  triangle: Triangle,
  tile: Rect,
  x: Int,
  y: Int,
) -> Bool {
  now.capacity == was.capacity
    and now.used() == 0
    and now.backdrops().size == was.backdrops().size
    and every at, backdrop in was.backdrops() {
      drawn = nearer(triangle, tile.x_at(at), tile.y_at(at), backdrop)
      now.backdrops()[at] == if is_done(tile, at, x, y) { drawn } else { backdrop }
    }
}

// The same for a translucent triangle.
spec fn has_layers_up_to(
  was: Pool,
  now: Pool,
  triangle: Triangle,
  tile: Rect,
  x: Int,
  y: Int,
) -> Bool {
  now.capacity == was.capacity
    and now.backdrops() == was.backdrops()
    and every at in 0..was.backdrops().size {
      drawn = with_layer(was, triangle, tile, at)
      now.layers(at) == if is_done(tile, at, x, y) { drawn } else { was.layers(at) }
    }
}

// The pool is full, though it has no layer that it shouldn't, and lacks one that it should have.
spec fn ran_out(was: Pool, now: Pool, triangle: Triangle, tile: Rect) -> Bool {
  count = was.backdrops().size
  now.capacity == was.capacity
    and now.backdrops() == was.backdrops()
    and now.used() == now.capacity
    and (every at in 0..count {
      now.layers(at).size <= with_layer(was, triangle, tile, at).size
    })
    and (any at in 0..count {
      now.layers(at).size < with_layer(was, triangle, tile, at).size
    })
}

spec fn with_layer(pool: Pool, triangle: Triangle, tile: Rect, at: Int) -> [Fragment] {
  require 0 <= at < pool.backdrops().size

  layer_of(triangle, tile, at, pool.backdrops()[at]) + pool.layers(at)
}

proof fn layers_are_the_hits_in_front(
  triangles: [Triangle],
  ids: [u32],
  tile: Rect,
  at: Int,
  backdrop: Fragment,
) {
  claim is_permutation(
    layers_of(triangles, ids, tile, at, backdrop),
    in_front_of(hits_of(triangles, ids, tile.x_at(at), tile.y_at(at)), backdrop),
  )

  if ids.size > 0 {
    layers_are_the_hits_in_front(triangles, ids[..ids.size - 1], tile, at, backdrop)
  }
}

proof fn layers_are_seen(
  backdrops: [Fragment],
  tile: Rect,
  triangles: [Triangle],
  ids: [u32],
  background: Rgb,
  at: Int,
) {
  require lists_all(triangles, ids, tile),
    are_backdrops(backdrops, tile, triangles, ids, background),
    0 <= at < tile.area()

  spec layers = layers_of(triangles, ids, tile, at, backdrops[at])
  spec expected = seen(triangles, background, tile.x_at(at), tile.y_at(at))
  claim layers.size == expected.layers and fragment.blended(layers, backdrops[at]) == expected.color

  spec all = hits(triangles, tile.x_at(at), tile.y_at(at))
  prove hits_of(triangles, ids, tile.x_at(at), tile.y_at(at)) == all
  layers_are_the_hits_in_front(triangles, ids, tile, at, backdrops[at])
  fragment.order_is_ignored(layers, in_front_of(all, backdrops[at]), backdrops[at])
}

proof fn layers_only_grow(
  triangles: [Triangle],
  ids: [u32],
  count: Int,
  tile: Rect,
  at: Int,
  backdrop: Fragment,
) {
  require 0 <= count <= ids.size
  claim layers_of(triangles, ids[..count], tile, at, backdrop).size
    <= layers_of(triangles, ids, tile, at, backdrop).size

  if count < ids.size {
    layers_only_grow(triangles, ids[..ids.size - 1], count, tile, at, backdrop)
  }
}

proof fn all_are_held(pool: Pool, tile: Rect, triangles: [Triangle], ids: [u32], background: Rgb) {
  require lists_all(triangles, ids, tile),
    are_backdrops(pool.backdrops(), tile, triangles, ids, background)
  require every at in 0..tile.area() {
    pool.layers(at) == layers_of(triangles, ids, tile, at, pool.backdrops()[at])
  }

  claim holds(pool, tile, triangles, background)
  claim layers_in(triangles, background, tile) <= pool.capacity

  prove every at in 0..tile.area() {
    expected = seen(triangles, background, tile.x_at(at), tile.y_at(at))
    pool.layers(at).size == expected.layers
      and fragment.blended(pool.layers(at), pool.backdrops()[at]) == expected.color
  } by {
    layers_are_seen(pool.backdrops(), tile, triangles, ids, background, at)
  }

  lists_add_up(pool)
}

proof fn overflow_is_real(
  pool: Pool,
  tile: Rect,
  triangles: [Triangle],
  ids: [u32],
  done: Int,
  background: Rgb,
) {
  require lists_all(triangles, ids, tile),
    are_backdrops(pool.backdrops(), tile, triangles, ids, background)
  require 0 <= done < ids.size, pool.used() == pool.capacity
  require every at in 0..tile.area() {
    pool.layers(at).size
      <= layers_of(triangles, ids[..done + 1], tile, at, pool.backdrops()[at]).size
  }

  require any at in 0..tile.area() {
    pool.layers(at).size
      < layers_of(triangles, ids[..done + 1], tile, at, pool.backdrops()[at]).size
  }

  claim layers_in(triangles, background, tile) > pool.capacity

  prove every at in 0..tile.area() {
    layers_of(triangles, ids[..done + 1], tile, at, pool.backdrops()[at]).size
      <= seen(triangles, background, tile.x_at(at), tile.y_at(at)).layers
  } by {
    layers_only_grow(triangles, ids, done + 1, tile, at, pool.backdrops()[at])
    layers_are_seen(pool.backdrops(), tile, triangles, ids, background, at)
  }

  sum_is_less(
    tile.area(),
    at => pool.layers(at).size,
    at => seen(triangles, background, tile.x_at(at), tile.y_at(at)).layers,
  )
  lists_add_up(pool)
}

proof fn sum_is_less(count: Int, less: fn(Int) -> Int, more: fn(Int) -> Int) {
  require every at in 0..count { less(at) <= more(at) }
  require any at in 0..count { less(at) < more(at) }
  claim range_list(0, count).sum(less) < range_list(0, count).sum(more)

  if less(count - 1) == more(count - 1) {
    sum_is_less(count - 1, less, more)
  } else {
    sum_le(range_list(0, count - 1), less, more)
  }
}
