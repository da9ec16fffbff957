// Draws triangles a tile at a time, and splits any tile that exhausts the pool.
part proofs/render

import parallel
import ./color { Rgb }
import ./filling { hits_of, lists_all }
import ./fragment { Fragment }
import ./pool { Capacity, Pool }
import ./raster { Triangle }
import ./rect { Position, Rect }
import ./sight

pub type Side = Int where 1 <= it <= rect.max_side

pub data Canvas { width: Side, height: Side, background: Rgb, tile_side: Side, pool: Capacity }

pub fn Canvas.bounds(self) -> Rect { Rect { left: 0, top: 0, right: @width, bottom: @height } }

// The tile that a pixel is in, before any split.
spec fn Canvas.tile_at(self, x: Int, y: Int) -> Rect {
  opaque

  require @bounds().has(x, y)

  (left, top) = (x - x % @tile_side, y - y % @tile_side)
  Rect { left, top, right: min(left + @tile_side, @width), bottom: min(top + @tile_side, @height) }
}

pub data Pixel {
  color: [u8; 3] = [0; 3],
  is_on_cut: Bool = false,  // A tile was split just above it, or just to its left.
  layers: u32 = 0,          // This counts the translucent layers that can be seen.
}

pub data Picture { width: Side, height: Side, pixels: List<Pixel>, splits: Size }

pub data CrowdedPixel { x: Size, y: Size, layers: u32 }

pub CrowdedPixel is Shown {
  fn text(self) -> Text {
    "pixel ({@x}, {@y}) has {Int(@layers).with_noun("layer", "layers")}"
  }
}

// The first of the pixels that have the most layers.
pub fn Picture.most_crowded(self) -> CrowdedPixel {
  claim every pixel in @pixels { pixel.layers <= result.layers }
  claim @pixels.is_empty() or any at, pixel in @pixels {
    pixel.layers == result.layers and result.x == at % @width and result.y == at / @width
  }

  var most = u32(0), most_at = 0
  for at, pixel in @pixels {
    invariant if at == 0 {
      most == 0 and most_at == 0
    } else {
      0 <= most_at < at and @pixels[most_at].layers == most
    }

    if pixel.layers > most { (most, most_at) = (pixel.layers, at) }
  }

  CrowdedPixel { x: most_at % @width, y: most_at / @width, layers: most }
}

// Each pixel has the color and the count that should be seen there, and is marked if it's on a cut.
pub spec fn Picture.is_right(self, triangles: [Triangle], canvas: Canvas) -> Bool {
  @width == canvas.width
    and @height == canvas.height
    and @pixels.size == canvas.bounds().area()
    and every at, pixel in @pixels {
      (x, y) = (canvas.bounds().x_at(at), canvas.bounds().y_at(at))
      seen = sight.seen(triangles, canvas.background, x, y)
      pixel.color == color.channels(seen.color)
        and pixel.layers == seen.layers
        and pixel.is_on_cut == should_mark(triangles, canvas, x, y)
    }
}

spec fn should_mark(triangles: [Triangle], canvas: Canvas, x: Int, y: Int) -> Bool {
  canvas.bounds().has(x, y)
    and sight.is_on_cut(triangles, canvas.background, canvas.pool, canvas.tile_at(x, y), x, y)
}

// No pixel should show more layers than this.
pub spec fn has_at_most(triangles: [Triangle], canvas: Canvas, layers: Int) -> Bool {
  every at in 0..canvas.bounds().area() {
    sight.seen(
      triangles,
      canvas.background,
      canvas.bounds().x_at(at),
      canvas.bounds().y_at(at),
    ).layers <= layers
  }
}

// Fails with the most crowded pixel, if its layers alone don't fit in the pool.
pub fn draw(triangles: [Triangle], canvas: Canvas) -> Picture fails CrowdedPixel {
  claim succeeds == has_at_most(triangles, canvas, canvas.pool)
  claim if succeeds { result.is_right(triangles, canvas) }
  claim if fails worst {
    canvas.bounds().has(worst.x, worst.y)
      and sight.seen(triangles, canvas.background, worst.x, worst.y).layers == worst.layers
      and has_at_most(triangles, canvas, worst.layers)
  }

  picture = draw_bands(triangles, canvas)
  worst = picture.most_crowded()
  prove every at in 0..picture.pixels.size {
    canvas.bounds().x_at(at) == at % canvas.width and canvas.bounds().y_at(at) == at / canvas.width
  }

  if worst.layers > canvas.pool { fail worst }
  picture
}

// A pixel that's too crowded for the pool gets its count, but no color.
fn draw_bands(triangles: [Triangle], canvas: Canvas) -> Picture {
  claim result.width == canvas.width
    and result.height == canvas.height
    and result.pixels.size == canvas.bounds().area()
  claim every at, pixel in result.pixels {
    is_finished(pixel, canvas.bounds(), at, triangles, canvas)
  }

  side = canvas.tile_side
  all_ids = List.filled_by(triangles.size, id => u32(id))
  proof all_ids_list_all(triangles, all_ids, canvas.bounds())
  bands = bin(triangles, all_ids, :down, canvas.height, side)
  tops = List.filled_by(bands.size + 1, index => min(index * side, canvas.height))
  starts = tops.map(top => top * canvas.width)
  prove starts[0] == 0
    and tops[bands.size] == canvas.height
    and starts[bands.size] == canvas.bounds().area()

  var pixels = List.filled(canvas.width * canvas.height, Pixel {})
  splits = parallel.map_parts(edit pixels, starts, (index, edit part) => {
    // The bands above are finished, and nothing has marked the rest.
    invariant every at in 0..pixels.size {
      if at < starts[index] {
        is_finished(pixels[at], canvas.bounds(), at, triangles, canvas)
      } else {
        not pixels[at].is_on_cut
      }
    }

    band = Rect { ..canvas.bounds(), top: tops[index], bottom: tops[index + 1] }
    proof band_continues_canvas(canvas, band)
    var painter = Painter { triangles, canvas, band, pool: Pool(canvas.pool) }
    painter.draw_band(bands[index], edit part)
    painter.splits
  })

  Picture { width: canvas.width, height: canvas.height, pixels, splits: splits.sum() }
}

type Axis = across(band: Rect) | down

inline fn Axis.span(self, triangle: Triangle) -> (Position, Position) {
  match self {
    :across(band) => triangle.columns_in(band)
    :down => (triangle.bounds.top, triangle.bounds.bottom)
  }
}

// Cuts a length into steps of `side`, and lists for each the ids whose triangles may touch it.
fn bin(triangles: [Triangle], ids: [u32], axis: Axis, length: Side, side: Side) -> List<List<u32>> {
  claim result.size == length.ceil_div(side)
  claim every index, kept in result { keeps_hits(triangles, ids, kept, axis, side, index) }

  var bins = List.filled(length.ceil_div(side), List<u32>())
  for done, id in ids {
    invariant every index, kept in bins {
      kept == binned(triangles, ids[..done], axis, side, index)
    }

    (start, end) = axis.span(triangles[id])
    for index in start / side..end.ceil_div(side) { bins[index].push(id) }
  }

  prove every index, kept in bins { keeps_hits(triangles, ids, kept, axis, side, index) } by {
    binning_keeps_hits(triangles, ids, axis, side, index)
  }

  bins
}

// Draws a band, which is one row of tiles. Its methods take the ids of the triangles that may touch
// their part of it, and the whole band's pixels.
type Painter {
  triangles: [Triangle],
  canvas: Canvas,
  band: Rect,
  pool: Pool,
  layers: List<Fragment> = [],  // This is where one pixel's list is sorted.
  splits: Size = 0,
}

fn Painter.draw_band(edit self, ids: [u32], edit pixels: [Pixel]) {
  proved require is_band(@canvas, @band)
    and pixels.size == @band.area()
    and @pool.capacity == @canvas.pool
  proved require lists_all(@triangles, ids, @band)
  claim is_finished_up_to(old pixels, pixels, @band, @triangles, @canvas, @canvas.width)
  claim identical(@triangles, old @triangles) and @canvas == old @canvas and @band == old @band

  side = @canvas.tile_side
  tiles = bin(@triangles, ids, :across(@band), @canvas.width, side)
  for index, tile_ids in tiles {
    // The tiles to the left are finished, and the rest are untouched.
    invariant is_finished_up_to(old pixels, pixels, @band, @triangles, @canvas, index * side)

    tile = Rect { ..@band, left: index * side, right: min((index + 1) * side, @canvas.width) }
    spec before = pixels
    @draw_tile(tile, tile_ids, edit pixels)
    proof one_more_tile(old pixels, before, pixels, @band, tile, index, @triangles, @canvas)
  }
}

fn Painter.touching(self, tile: Rect, ids: [u32]) -> List<u32> {
  claim every x: Int, y: Int {
    if tile.has(x, y) {
      hits_of(@triangles, result, x, y) == hits_of(@triangles, ids, x, y)
    }
  }

  kept = ids.filter(id => @triangles[id].may_touch(tile))
  prove every x: Int, y: Int {
    if tile.has(x, y) {
      hits_of(@triangles, kept, x, y) == hits_of(@triangles, ids, x, y)
    }
  } by {
    only_touching_hit(@triangles, ids, tile, x, y)
  }

  kept
}

fn Painter.draw_tile(edit self, tile: Rect, ids: [u32], edit pixels: [Pixel]) {
  proved require @band.contains(tile)
    and pixels.size == @band.area()
    and @pool.capacity == @canvas.pool
  proved require lists_all(@triangles, ids, tile)
  claim identical(@triangles, old @triangles) and @canvas == old @canvas and @band == old @band
  claim @pool.capacity == @canvas.pool
  claim is_drawn(old pixels, pixels, @band, tile, @triangles, @canvas)

  if filling.fill(edit @pool, tile, @triangles, ids, @canvas.background) {
    @resolve(tile, edit pixels)
  } else if tile.halves() is some((first, second)) {
    @splits += 1
    @mark_cut(first, second, edit pixels)
    @draw_tile(first, @touching(first, ids), edit pixels)
    @draw_tile(second, @touching(second, ids), edit pixels)
  } else {
    // `draw` will fail, once it knows how large a pool the whole picture needs.
    count = filling.count_layers(tile, @triangles, ids, @pool.backdrop(0))
    proof one_pixel(@triangles, @canvas.background, tile)
    pixels[@band.index_of(tile.left, tile.top)].layers = count
  }
}

fn Painter.resolve(edit self, tile: Rect, edit pixels: [Pixel]) {
  proved require @band.contains(tile) and pixels.size == @band.area()
  proved require filling.holds(@pool, tile, @triangles, @canvas.background)
  claim is_resolved_up_to(
    old pixels,
    pixels,
    @band,
    tile,
    @triangles,
    @canvas,
    tile.left,
    tile.bottom,
  )

  for y in tile.top..tile.bottom {
    for x in tile.left..tile.right {
      invariant is_resolved_up_to(old pixels, pixels, @band, tile, @triangles, @canvas, x, y)

      at = tile.index_of(x, y)
      @pool.copy_layers(at, edit @layers)
      edit pixel = pixels[@band.index_of(x, y)]
      pixel.layers = u32(@layers.size)
      pixel.color = color.channels(fragment.resolve(edit @layers, @pool.backdrop(at)))
    }
  }
}

fn Painter.mark_cut(self, first: Rect, second: Rect, edit pixels: [Pixel]) {
  proved require are_side_by_side(first, second)
    and @band.contains(second)
    and pixels.size == @band.area()
  claim is_marked_up_to(old pixels, pixels, @band, first, second, second.left, second.bottom)

  for y in second.top..min(first.bottom + 1, second.bottom) {
    for x in second.left..min(first.right + 1, second.right) {
      invariant is_marked_up_to(old pixels, pixels, @band, first, second, x, y)

      pixels[@band.index_of(x, y)].is_on_cut = true
    }
  }
}
