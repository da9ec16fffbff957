// What a picture should show. It's only for claims, and never runs.
part proofs/sight

import ./color { Rgb }
import ./fragment { Fragment }
import ./raster { Triangle }
import ./rect { Rect }

// A pixel's color, and how many translucent layers show there.
pub spec data Seen { color: Rgb, layers: Int }

pub spec fn seen(triangles: [Triangle], background: Rgb, x: Int, y: Int) -> Seen {
  opaque

  backdrop = nearest_opaque(hits(triangles, x, y), background)
  layers = in_front_of(hits(triangles, x, y), backdrop)
  Seen { color: fragment.blended(layers, backdrop), layers: layers.size }
}

// A triangle's fragment at a pixel, if it has one.
pub spec fn hit(triangle: Triangle, x: Int, y: Int) -> [Fragment] {
  if triangle.covers(x, y) { [triangle.fragment_at(x, y)] } else { [] }
}

pub spec fn hits(triangles: [Triangle], x: Int, y: Int) -> [Fragment] {
  triangles.flat_map(triangle => hit(triangle, x, y))
}

pub spec fn nearest_opaque(fragments: [Fragment], background: Rgb) -> Fragment {
  claim result <= Fragment.background(background)
  claim every other in fragments {
    if other.paint().is_opaque() { result <= other }
  }

  claim result == Fragment.background(background)
    or (fragments.has(result) and result.paint().is_opaque())

  last = fragments.last() else return Fragment.background(background)
  earlier = nearest_opaque(fragments[..fragments.size - 1], background)
  if last.paint().is_opaque() { min(earlier, last) } else { earlier }
}

pub spec fn in_front_of(fragments: [Fragment], backdrop: Fragment) -> [Fragment] {
  fragments.filter(layer => layer.paint().is_translucent() and layer < backdrop)
}

// Whether a triangle misses a pixel, or is further away there than one of the opaque `others`.
pub spec fn is_hidden(triangle: Triangle, others: [Triangle], x: Int, y: Int) -> Bool {
  not triangle.covers(x, y) or any wall in others {
    wall.paint.is_opaque()
      and wall.covers(x, y)
      and wall.fragment_at(x, y) < triangle.fragment_at(x, y)
  }
}

// How many entries a tile needs.
pub spec fn layers_in(triangles: [Triangle], background: Rgb, tile: Rect) -> Int {
  opaque

  range_list(0, tile.area())
    .sum(at => seen(triangles, background, tile.x_at(at), tile.y_at(at)).layers)
}

// Whether a pixel lies just past a cut, when a tile is halved until each part's layers fit in a
// pool.
pub spec fn is_on_cut(
  triangles: [Triangle],
  background: Rgb,
  pool: Int,
  tile: Rect,
  x: Int,
  y: Int,
) -> Bool {
  decreases tile.area()

  if layers_in(triangles, background, tile) <= pool { return false }
  (first, second) = tile.halves() else return false
  half = if first.has(x, y) { first } else { second }
  is_past_cut(first, second, x, y) or is_on_cut(triangles, background, pool, half, x, y)
}

pub spec fn is_past_cut(first: Rect, second: Rect, x: Int, y: Int) -> Bool {
  second.has(x, y) and (first.has(x - 1, y) or first.has(x, y - 1))
}
