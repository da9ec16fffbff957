// A slow, plain picture of what should be drawn, in exact arithmetic, for other tests to compare
// with. It calls nothing of the program's.
import colors
import vectors { Vec3, vec3 }

pub const width = 11
pub const height = 9

// In half pixels, so that edges often pass through centers, and on past the picture's sides.
pub type Halves = Int where -4 <= it <= 26
pub type Distance = Int where 0 <= it <= 3
pub data Spot { x: Halves, y: Halves, z: Distance }

pub fn three<T>(make: fn(Int) -> T) -> [T; 3] { [make(0), make(1), make(2)] }

pub fn Spot.point(self) -> Vec3<F64> { vec3(F64(@x) / 2.0, F64(@y) / 2.0, F64(@z)) }

// Twice the area of a, b and (x, y), which is positive if they go clockwise.
fn turn(a: Spot, b: Spot, x: Int, y: Int) -> Int {
  (b.x - a.x) * (y - a.y) - (b.y - a.y) * (x - a.x)
}

// A triangle's depth at a pixel's center, to the nearest 1/1024, or none if it isn't covered.
pub fn depth_at(corners: [Spot; 3], column: Int, row: Int) -> Int? {
  [a, b, c] = corners
  area = turn(a, b, c.x, c.y)
  if area == 0 { return none }
  if area < 0 { return depth_at([a, c, b], column, row) }

  var weighted = 0
  for (from, to, opposite) in [(a, b, c), (b, c, a), (c, a, b)] {
    weight = turn(from, to, 2 * column + 1, 2 * row + 1)
    is_top_or_left = to.y < from.y or (to.y == from.y and to.x > from.x)
    if weight < 0 or (weight == 0 and not is_top_or_left) { return none }
    weighted += weight * opposite.z
  }

  (2048 * weighted + area) / (2 * area)
}

pub table Stuff | color: u32 | opacity: u8 {
  fresh_water   | 0x20c0ff   | 90
  seawater      | 0x103080   | 90
  limestone     | 0xe0d0a0   | 40
  clay          | 0x804000   | 254
  mist          | 0xffffff   | 1
  air           | 0xff00ff   | 0
  basalt        | 0x303030   | 255
  casing        | 0xff2000   | 255
}

pub data Sheet { corners: [Spot; 3], stuff: Stuff }
pub data Seen { color: [F64; 3], layers: Int }

// Rounding to a byte accounts for 0.5, and the table that leads back to sRGB for the rest.
pub fn Seen.rounds_to(self, color: [u8; 3]) -> Bool {
  every at in 0..3 { (F64(color[at]) - @color[at]).abs() <= 0.61 }
}

pub fn look(sheets: [Sheet], background: u32, column: Int, row: Int) -> Seen {
  hits = sheets.filter_map(sheet => {
    depth_at(sheet.corners, column, row)
      .map(depth => (depth, sheet.stuff.opacity, sheet.stuff.color))
  })

  blend(hits, background)
}

// Follows a line of sight from the viewer, until something opaque stops it. A hit is a depth, an
// opacity and a color.
pub fn blend(hits: [(Int, u8, u32)], background: u32) -> Seen {
  var light = [0.0; 3], let_through = 1.0, layers = 0
  for (_, opacity, color) in hits.sorted() + [(0, 255, background)] {
    share = let_through * F64(opacity) / 255.0
    for at, channel in color.be_bytes()[1..] {
      light[at] += share * colors.srgb_to_linear(F64(channel) / 255.0)
    }

    let_through -= share
    if opacity == 255 { break }
    if opacity > 0 { layers += 1 }
  }

  Seen { color: three(at => 255.0 * colors.linear_to_srgb(light[at])), layers }
}

// The number of tiles that were split, and the pixels that lie just past a cut.
pub data Cuts { count: Int = 0, marked: Set<(Int, Int)> = Set() }

// Works out the splits from each pixel's number of layers, which are listed a row at a time.
pub fn cuts(layers: [Int], columns: Int, tile_side: Int, pool: Int) -> Cuts {
  cells = List.filled_by(layers.size, at => Cell {
    place: [at % columns, at / columns],
    layers: layers[at],
  })

  var found = Cuts {}
  for _, tile in cells.group_by(cell => (cell.place[0] / tile_side, cell.place[1] / tile_side)) {
    found.split(tile, pool)
  }

  found
}

type Cell { place: [Int; 2], layers: Int }

fn Cuts.split(edit self, tile: [Cell], pool: Int) {
  if tile.size == 1 or tile.sum(cell => cell.layers) <= pool { return }

  (first, last) = (tile[0].place, tile[tile.size - 1].place)
  axis = if last[0] - first[0] > last[1] - first[1] { 0 } else { 1 }
  middle = (first[axis] + last[axis] + 1) / 2
  @count += 1
  for cell in tile {
    if cell.place[axis] == middle { @marked.add((cell.place[0], cell.place[1])) }
  }

  @split(tile.filter(cell => cell.place[axis] < middle), pool)
  @split(tile.filter(cell => cell.place[axis] >= middle), pool)
}
