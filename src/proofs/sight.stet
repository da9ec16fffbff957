// The lemmas behind rules.stet.
part of sight

pub proof fn order_is_unseen(a: [Triangle], b: [Triangle], background: Rgb, x: Int, y: Int) {
  require is_permutation(a, b)
  claim seen(a, background, x, y) == seen(b, background, x, y)

  spec (ours, theirs) = (hits(a, x, y), hits(b, x, y))
  prove every one in ours + theirs { ours.count_of(one) == theirs.count_of(one) } by {
    hits_are_counted(a, x, y, one)
  }

  prove is_permutation(ours, theirs)
  spec backdrop = nearest_opaque(ours, background)
  prove backdrop == nearest_opaque(theirs, background)
  fragment.order_is_ignored(in_front_of(ours, backdrop), in_front_of(theirs, backdrop), backdrop)
}

proof fn hits_are_counted(triangles: [Triangle], x: Int, y: Int, one: Fragment) {
  claim hits(triangles, x, y).count_of(one)
    == triangles.sum(triangle => hit(triangle, x, y).count_of(one))
}

pub proof fn hidden_is_unseen(
  front: [Triangle],
  hidden: [Triangle],
  background: Rgb,
  x: Int,
  y: Int,
) {
  require every triangle in hidden { is_hidden(triangle, front, x, y) }
  claim seen(front + hidden, background, x, y) == seen(front, background, x, y)

  spec (near, far) = (hits(front, x, y), hits(hidden, x, y))
  spec backdrop = nearest_opaque(near, background)
  prove hits(front + hidden, x, y) == near + far
  prove every wall in front {
    if wall.covers(x, y) { near.has(wall.fragment_at(x, y)) }
  }

  prove every triangle in hidden {
    if triangle.covers(x, y) { backdrop < triangle.fragment_at(x, y) }
  }

  prove every one in far { backdrop < one }
  prove nearest_opaque(near + far, background) == backdrop
  prove in_front_of(near + far, backdrop) == in_front_of(near, backdrop)
}

pub proof fn unhidden_is_seen(triangles: [Triangle], background: Rgb, x: Int, y: Int) {
  claim seen(triangles, background, x, y).layers == triangles.count(
    triangle => triangle.paint.is_translucent() and not is_hidden(triangle, triangles, x, y)
  )

  spec all = hits(triangles, x, y)
  spec backdrop = nearest_opaque(all, background)
  prove every wall in triangles {
    if wall.covers(x, y) { all.has(wall.fragment_at(x, y)) }
  }

  prove every one in all {
    any wall in triangles { wall.covers(x, y) and wall.fragment_at(x, y) == one }
  }

  prove every triangle in triangles {
    is_in_front(triangle, x, y, backdrop)
      == (triangle.paint.is_translucent() and not is_hidden(triangle, triangles, x, y))
  }

  layers_are_counted(triangles, x, y, backdrop)
}

spec fn is_in_front(triangle: Triangle, x: Int, y: Int, backdrop: Fragment) -> Bool {
  triangle.paint.is_translucent()
    and triangle.covers(x, y)
    and triangle.fragment_at(x, y) < backdrop
}

proof fn layers_are_counted(triangles: [Triangle], x: Int, y: Int, backdrop: Fragment) {
  claim in_front_of(hits(triangles, x, y), backdrop).size
    == triangles.count(triangle => is_in_front(triangle, x, y, backdrop))

  if triangles.size > 0 {
    layers_are_counted(triangles[..triangles.size - 1], x, y, backdrop)
  }
}

pub proof fn cuts_follow_what_is_seen(
  a: [Triangle],
  b: [Triangle],
  background: Rgb,
  pool: Int,
  tile: Rect,
  x: Int,
  y: Int,
) {
  require every column: Int, row: Int {
    seen(a, background, column, row) == seen(b, background, column, row)
  }

  decreases tile.area()
  claim is_on_cut(a, background, pool, tile, x, y) == is_on_cut(b, background, pool, tile, x, y)

  if tile.halves() is some((first, second)) {
    cuts_follow_what_is_seen(a, b, background, pool, first, x, y)
    cuts_follow_what_is_seen(a, b, background, pool, second, x, y)
  }
}
