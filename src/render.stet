// Draws triangles a tile at a time, and splits any tile that exhausts the pool.
part proofs/render

import parallel
import ./color { Rgb }
import ./filling { hits_of, lists_all }
import ./fragment { Fragment }
import ./pool { Capacity, Pool }
import ./raster { Triangle }
import ./rect { Position, Rect }
import ./sight

pub type Side = Int where 1 <= it <= rect.max_side

pub data Canvas { width: Side, height: Side, background: Rgb, tile_side: Side, pool: Capacity }

pub fn Canvas.bounds(self) -> Rect { Rect { left: 0, top: 0, right: @width, bottom: @height } }

pub data Pixel {
  color: [u8; 3] = [0; 3],
  is_on_cut: Bool = false,  // A tile was split just above it, or just to its left.
  layers: u32 = 0,          // This counts the translucent layers that can be seen.
}

pub data Picture { width: Side, height: Side, pixels: List<Pixel>, splits: Size }

pub data CrowdedPixel { x: Size, y: Size, layers: u32 }

pub CrowdedPixel is Shown {
  fn text(self) -> Text {
    "pixel ({@x}, {@y}) has {Int(@layers).with_noun("layer", "layers")}"
  }
}

// The first of the pixels that have the most layers.
pub fn Picture.most_crowded(self) -> CrowdedPixel {
  var most = u32(0), most_at = 0
  for at, pixel in @pixels {
    if pixel.layers > most { (most, most_at) = (pixel.layers, at) }
  }

  CrowdedPixel { x: most_at % @width, y: most_at / @width, layers: most }
}

// Fails with the most crowded pixel, if its layers alone don't fit in the pool.
pub fn draw(triangles: [Triangle], canvas: Canvas) -> Picture {
  side = canvas.tile_side
  all_ids = List.filled_by(triangles.size, id => u32(id))
  bands =
    bin(all_ids, canvas.height, side, id => (triangles[id].bounds.top, triangles[id].bounds.bottom))
  tops = List.filled_by(bands.size + 1, index => min(index * side, canvas.height))
  starts = tops.map(top => top * canvas.width)

  var pixels = List.filled(canvas.width * canvas.height, Pixel {})
  splits = parallel.map_parts(edit pixels, starts, (index, edit part) => {
    band = Rect { ..canvas.bounds(), top: tops[index], bottom: tops[index + 1] }
    var painter = Painter { triangles, canvas, band, pool: Pool(canvas.pool) }
    painter.draw_band(bands[index], edit part)
    painter.splits
  })

  picture = Picture { width: canvas.width, height: canvas.height, pixels, splits: splits.sum() }
  worst = picture.most_crowded()
  if worst.layers > canvas.pool { fail worst }
  picture
}

// Cuts a length into steps of `side`, and lists for each the ids whose span of pixels touches it.
fn bin(
  ids: [u32],
  length: Side,
  side: Side,
  span: fn(u32) -> (Position, Position),
) -> List<List<u32>> {
  var bins = List.filled(length.ceil_div(side), List<u32>())
  for id in ids {
    (start, end) = span(id)
    for index in start / side..end.ceil_div(side) { bins[index].push(id) }
  }

  bins
}

// Draws a band, which is one row of tiles. Its methods take the ids of the triangles that may touch
// their part of it, and the whole band's pixels.
type Painter {
  triangles: [Triangle],
  canvas: Canvas,
  band: Rect,
  pool: Pool,
  layers: List<Fragment> = [],  // This is where one pixel's list is sorted.
  splits: Size = 0,
}

fn Painter.draw_band(edit self, ids: [u32], edit pixels: [Pixel]) {
  side = @canvas.tile_side
  tiles =
    bin(ids, @canvas.width, side, id => (@triangles[id].bounds.left, @triangles[id].bounds.right))
  for index, tile_ids in tiles {
    tile = Rect { ..@band, left: index * side, right: min((index + 1) * side, @canvas.width) }
    @draw_tile(tile, tile_ids, edit pixels)
  }
}

fn Painter.touching(self, tile: Rect, ids: [u32]) -> List<u32> {
  claim every x: Int, y: Int {
    if tile.has(x, y) {
      hits_of(@triangles, result, x, y) == hits_of(@triangles, ids, x, y)
    }
  }

  kept = ids.filter(id => @triangles[id].bounds.overlaps(tile))
  prove kept == ids.filter(id => touches(@triangles, id, tile))
  prove every x: Int, y: Int {
    if tile.has(x, y) {
      hits_of(@triangles, kept, x, y) == hits_of(@triangles, ids, x, y)
    }
  } by {
    only_touching_hit(@triangles, ids, tile, x, y)
  }

  kept
}

fn Painter.draw_tile(edit self, tile: Rect, ids: [u32], edit pixels: [Pixel]) {
  proved require @band.contains(tile)
    and pixels.size == @band.area()
    and @pool.capacity == @canvas.pool
  proved require lists_all(@triangles, ids, tile)
  claim identical(@triangles, old @triangles) and @canvas == old @canvas and @band == old @band
  claim @pool.capacity == @canvas.pool
  claim is_drawn(old pixels, pixels, @band, tile, @triangles, @canvas)

  if filling.fill(edit @pool, tile, @triangles, ids, @canvas.background) {
    @resolve(tile, edit pixels)
    proof whole_tile_is_drawn(old pixels, pixels, @band, tile, @triangles, @canvas)
  } else if tile.halves() is some((first, second)) {
    @splits += 1
    @mark_cut(first, second, edit pixels)
    spec marked = pixels
    @draw_tile(first, @touching(first, ids), edit pixels)
    spec halfway = pixels
    @draw_tile(second, @touching(second, ids), edit pixels)
    proof halves_are_drawn(old pixels, marked, halfway, pixels, @band, tile, @triangles, @canvas)
  } else {
    // `draw` will fail, once it knows how large a pool the whole picture needs.
    count = filling.count_layers(tile, @triangles, ids, @pool.backdrop(0))
    proof one_pixel(@triangles, @canvas.background, tile)
    prove count == sight.seen(@triangles, @canvas.background, tile.left, tile.top).layers
    pixels[@band.index_of(tile.left, tile.top)].layers = count
  }
}

fn Painter.resolve(edit self, tile: Rect, edit pixels: [Pixel]) {
  proved require @band.contains(tile) and pixels.size == @band.area()
  proved require filling.holds(@pool, tile, @triangles, @canvas.background)
  claim is_resolved_up_to(
    old pixels,
    pixels,
    @band,
    tile,
    @triangles,
    @canvas,
    tile.left,
    tile.bottom,
  )

  for y in tile.top..tile.bottom {
    invariant is_resolved_up_to(old pixels, pixels, @band, tile, @triangles, @canvas, tile.left, y)

    for x in tile.left..tile.right {
      invariant is_resolved_up_to(old pixels, pixels, @band, tile, @triangles, @canvas, x, y)

      at = tile.index_of(x, y)
      @pool.copy_layers(at, edit @layers)
      edit pixel = pixels[@band.index_of(x, y)]
      pixel.layers = u32(@layers.size)
      pixel.color = color.channels(fragment.resolve(edit @layers, @pool.backdrop(at)))
      prove shows(pixel, @triangles, @canvas, x, y)
    }
  }
}

fn Painter.mark_cut(self, first: Rect, second: Rect, edit pixels: [Pixel]) {
  proved require are_side_by_side(first, second)
    and @band.contains(second)
    and pixels.size == @band.area()
  claim is_marked_up_to(old pixels, pixels, @band, first, second, second.left, second.bottom)

  for y in second.top..min(first.bottom + 1, second.bottom) {
    invariant is_marked_up_to(old pixels, pixels, @band, first, second, second.left, y)

    for x in second.left..min(first.right + 1, second.right) {
      invariant is_marked_up_to(old pixels, pixels, @band, first, second, x, y)

      pixels[@band.index_of(x, y)].is_on_cut = true
    }
  }
}
