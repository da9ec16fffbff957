import random
import vectors { vec3 }
import ./model { Sheet, Spot, Stuff, three }

type SmallSide = Int where 1 <= it <= 12
type SmallPool = Int where 1 <= it <= 40

const background = 0xf0e0d0

fn canvas_with(tile_side: Side, pool: Capacity) -> Canvas {
  Canvas { width: model.width, height: model.height, background, tile_side, pool }
}

fn triangles_of(sheets: [Sheet], further: F64 = 0.0) -> List<Triangle> {
  sheets.filter_map(sheet => {
    corners = three(at => sheet.corners[at].point() + vec3(0.0, 0.0, further))
    paint = fragment.paint(sheet.stuff.color, sheet.stuff.opacity)
    Triangle.of(corners, paint, canvas_with(1, 1).bounds())
  })
}

// Generated corners lean toward 0, and these are spread over the picture so that they cross.
fn scattered(seed: u32) -> List<Sheet> {
  var rng = random.new(seed)
  List.filled_by(rng.below(30), _ => Sheet {
    corners: three(_ => Spot { x: rng.below(31) - 4, y: rng.below(31) - 4, z: rng.below(4) }),
    stuff: Stuff.all[rng.below(if seed % 2 == 0 { Stuff.all.size } else { 5 })],
  })
}

// Two triangles that fill the picture, from one depth on its left to another on its right.
fn wall(stuff: Stuff, left: model.Distance, right: model.Distance) -> List<Sheet> {
  (a, b) = (Spot { x: 0, y: 0, z: left }, Spot { x: 22, y: 0, z: right })
  (c, d) = (Spot { x: 22, y: 18, z: right }, Spot { x: 0, y: 18, z: left })
  [Sheet { corners: [a, b, c], stuff }, Sheet { corners: [a, c, d], stuff }]
}

type Outcome = drawn(Picture) | refused(CrowdedPixel)

fn outcome(triangles: [Triangle], canvas: Canvas) -> Outcome {
  :drawn(draw(triangles, canvas) catch worst { return :refused(worst) })
}

test "it matches the model with any tiles and pool, or names the pool that it needs" (
  generated: List<Sheet>,
  seed: u32,
  tile_side: SmallSide,
  pool: SmallPool,
) {
  sheets = generated + scattered(seed)
  seen = List.filled_by(model.width * model.height, at => {
    model.look(sheets, background, at % model.width, at / model.width)
  })

  needed = seen.map(pixel => pixel.layers).max() else panic("there are pixels")
  match outcome(triangles_of(sheets), canvas_with(tile_side, pool)) {
    :refused(worst) => {
      expect needed > pool
      expect worst.layers == needed and seen[worst.y * model.width + worst.x].layers == needed
    }
    :drawn(picture) => {
      expect needed <= pool and picture.pixels.size == seen.size
      for at, pixel in picture.pixels {
        expect pixel.layers == seen[at].layers
        expect seen[at].rounds_to(pixel.color)
      }
    }
  }
}

test "reordering the triangles changes nothing" (seed: u32, tile_side: SmallSide, pool: SmallPool) {
  triangles = triangles_of(scattered(seed))
  var shuffled = copy triangles, rng = random.new(seed)
  rng.shuffle(edit shuffled)
  canvas = canvas_with(tile_side, pool)
  expect outcome(shuffled, canvas) == outcome(triangles, canvas)
}

test "the smallest pool that fits gives just the colors of a roomy one" (
  seed: u32,
  side: SmallSide,
) {
  triangles = triangles_of(scattered(seed))
  roomy = draw(triangles, canvas_with(64, 4096))
  tight = draw(triangles, canvas_with(side, max(roomy.most_crowded().layers, 1)))
  expect roomy.splits == 0
  expect tight.pixels.map(pixel => Pixel { ..pixel, is_on_cut: false }) == roomy.pixels
}

test "what's behind an opaque wall changes no color, and takes no room in the pool" (
  front_seed: u32,
  hidden_seed: u32,
  tile_side: SmallSide,
  pool: SmallPool,
) {
  visible = triangles_of(scattered(front_seed) + wall(:basalt, 3, 3))
  hidden = triangles_of(scattered(hidden_seed), further: 3.001)
  canvas = canvas_with(tile_side, pool)
  expect outcome(hidden + visible, canvas) == outcome(visible, canvas)
}

test "surfaces that cut through each other change places where they cross" {
  picture = draw(triangles_of(wall(:casing, 0, 2) + wall(:clay, 2, 0)), canvas_with(4, 99))
  expect picture.pixels[..11].map(pixel => pixel.layers) == [0, 0, 0, 0, 0, 1, 1, 1, 1, 1, 1]
  expect picture.pixels[4].color == [0xff, 0x20, 0] and picture.pixels[5].color == [0x81, 0x40, 0]
}

test "a tile is split only when it needs more entries than there are" {
  triangles = triangles_of(wall(:seawater, 0, 0))
  expect draw(triangles, canvas_with(64, 99)).splits == 0

  picture = draw(triangles, canvas_with(64, 98))
  expect picture.splits == 1
  for at, pixel in picture.pixels { expect pixel.is_on_cut == (at % 11 == 5) }
}

test "tiles are split down to single pixels, and no further" {
  triangles = triangles_of(wall(:seawater, 0, 0) + wall(:limestone, 1, 1))
  expect draw(triangles, canvas_with(64, 2)).splits == 98
  expect draw(triangles, canvas_with(64, 1)) fails CrowdedPixel { x: 0, y: 0, layers: 2 }
}

test "every split is counted and marked, and no other" (
  seed: u32,
  tile_side: SmallSide,
  least_pool: SmallPool,
) {
  sheets = scattered(seed)
  layers = List.filled_by(model.width * model.height, at => {
    model.look(sheets, background, at % model.width, at / model.width).layers
  })

  pool = max(least_pool, layers.max() else panic("there are pixels"))
  expected = model.cuts(layers, model.width, tile_side, pool)
  picture = draw(triangles_of(sheets), canvas_with(tile_side, pool))
  expect picture.splits == expected.count
  for at, pixel in picture.pixels {
    expect pixel.is_on_cut == expected.marked.has((at % model.width, at / model.width))
  }
}

test "level and upright cuts are both marked, and the splits of all bands add up" {
  picture = draw(triangles_of(wall(:seawater, 0, 0)), canvas_with(6, 15))
  marks = picture.pixels.map(pixel => if pixel.is_on_cut { "#" } else { "." })
  expect picture.splits == 5
  expect marks.chunks(model.width).map(row => row.join("")).join("\n") == """
    ...#.......
    ...#.......
    ...#.......
    ###########
    ...#.......
    ...#.......
    ...#.......
    ...#.......
    ...#.......
    """
}

// The halves of a tile that are given a triangle, once they've been split down to 16 pixels a side.
fn Painter.parts_given(self, tile: Rect, ids: [u32]) -> List<Rect> {
  if ids.is_empty() { return [] }
  if tile.area() <= 16 * 16 { return [tile] }

  (first, second) = tile.halves() else panic("it's more than a pixel")
  @parts_given(first, @touching(first, ids)) + @parts_given(second, @touching(second, ids))
}

test "a long, thin triangle is only given to tiles that it comes near, split or not" (seed: u32) {
  var rng = random.new(seed)
  side = each(16, 64, 512)
  canvas = Canvas { width: 1024, height: 1024, background, tile_side: side, pool: 1 }
  [from, to, nudge] = three(_ => vec3(rng.float(), rng.float(), 0.0).scale(1024.0))
  corners = [from, to, from.mix(to, rng.float()) + nudge.scale(0.002)]
  triangles = [Triangle.of(corners, fragment.paint(0, 9), canvas.bounds()) else return]
  sideways = (to - from).xy().perpendicular().normalize_or_zero()

  for row, ids in bin(triangles, [0], :down, 1024, side) {
    band = Rect { ..canvas.bounds(), top: row * side, bottom: (row + 1) * side }
    painter = Painter { triangles, canvas, band, pool: Pool(1) }
    for column, tile_ids in bin(triangles, ids, :across(band), 1024, side) {
      tile = Rect { ..band, left: column * side, right: (column + 1) * side }
      for part in painter.parts_given(tile, tile_ids) {
        middle = vec3(F64(part.left + 8), F64(part.top + 8), 0.0)
        expect (middle - from).xy().dot(sideways).abs() < 32.0
      }
    }
  }
}
