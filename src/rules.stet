// The spec's rules, for whole pictures. Each follows from what `render.draw` claims, which includes
// that it succeeds just when `has_at_most` is true of its pool.
import ./raster { Triangle }
import ./rect { Rect }
import ./render { Canvas, draw, has_at_most }
import ./sight { is_hidden }

// That goes for the map too, since a pixel holds its count and its mark.
pub proof fn reordering_changes_no_pixel(a: [Triangle], b: [Triangle], canvas: Canvas) {
  require is_permutation(a, b)
  claim has_at_most(a, canvas, canvas.pool) == has_at_most(b, canvas, canvas.pool)
  claim if draw(a, canvas) returns first and draw(b, canvas) returns second {
    first.pixels == second.pixels
  }

  prove every x: Int, y: Int {
    sight.seen(a, canvas.background, x, y) == sight.seen(b, canvas.background, x, y)
  } by {
    sight.order_is_unseen(a, b, canvas.background, x, y)
  }

  prove every tile: Rect, x: Int, y: Int {
    sight.is_on_cut(a, canvas.background, canvas.pool, tile, x, y)
      == sight.is_on_cut(b, canvas.background, canvas.pool, tile, x, y)
  } by {
    sight.cuts_follow_what_is_seen(a, b, canvas.background, canvas.pool, tile, x, y)
  }
}

// A pixel has a layer for each translucent triangle that covers it with nothing opaque in the way.
pub proof fn no_layer_is_discarded(triangles: [Triangle], canvas: Canvas, at: Size) {
  spec (x, y) = (canvas.bounds().x_at(at), canvas.bounds().y_at(at))

  require at < canvas.bounds().area()

  claim if draw(triangles, canvas) returns picture {
    picture.pixels[at].layers == triangles.count(
      triangle => triangle.paint.is_translucent() and not is_hidden(triangle, triangles, x, y)
    )
  }

  sight.unhidden_is_seen(triangles, canvas.background, x, y)
}

// The added triangles only have to be hidden at this pixel, and may show anywhere else.
pub proof fn hidden_triangles_change_no_color(
  front: [Triangle],
  added: [Triangle],
  both: [Triangle],
  canvas: Canvas,
  at: Size,
) {
  spec (x, y) = (canvas.bounds().x_at(at), canvas.bounds().y_at(at))

  require at < canvas.bounds().area(), is_permutation(both, front + added)
  require every triangle in added { is_hidden(triangle, front, x, y) }

  claim if draw(front, canvas) returns without and draw(both, canvas) returns picture {
    picture.pixels[at].color == without.pixels[at].color
      and picture.pixels[at].layers == without.pixels[at].layers
  }

  sight.order_is_unseen(both, front + added, canvas.background, x, y)
  sight.hidden_is_unseen(front, added, canvas.background, x, y)
}

// Any tiles will do, and any pool that holds the most crowded pixel.
pub proof fn splitting_changes_no_color(triangles: [Triangle], roomy: Canvas, tight: Canvas) {
  require tight == Canvas { ..roomy, tile_side: tight.tile_side, pool: tight.pool }
  claim if draw(triangles, roomy) returns picture {
    has_at_most(triangles, tight, picture.most_crowded().layers)
  }

  claim if draw(triangles, roomy) returns whole and draw(triangles, tight) returns split {
    every at, pixel in split.pixels {
      pixel.color == whole.pixels[at].color and pixel.layers == whole.pixels[at].layers
    }
  }
}
