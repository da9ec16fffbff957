// Which pixels a triangle covers, and how deep it is at each.
//
// Both are worked out from the pixel's place in the whole picture, and never by stepping from a
// neighbor, so neither depends on where a tile begins.
part proofs/raster

import vectors { Vec3 }
import ./fragment { Fragment, Paint, max_depth }
import ./rect { Position, Rect }

// In pixels: x is to the right of the picture's top left corner, y is below it, and z is away from
// the viewer.
pub type Point = Vec3<F64>

// How many pixels from the origin a corner may be, so that an edge's products fit in an i128, and a
// depth in a Fragment.
pub const reach = 2_000_000

pub fn is_in_reach(point: Point) -> Bool {
  point.x.abs() <= F64(reach) and point.y.abs() <= F64(reach) and point.z.abs() <= F64(reach)
}

// Corners are snapped to a grid of this many steps to the pixel, on which coverage is exact. It has
// to be far finer than a step of depth, or moving an edge could change which surface is in front.
const subpixels = 1 << 30
pub const depth_steps_per_pixel = 1024.0

type Subpixel = Int where -reach * subpixels <= it <= reach * subpixels
type Corner { x: Subpixel, y: Subpixel }

fn snap(point: Point) -> Corner { Corner { x: to_subpixel(point.x), y: to_subpixel(point.y) } }

fn to_subpixel(pixels: F64) -> Subpixel {
  (pixels * F64(subpixels)).round().to_int() else panic("a corner is in reach")
}

fn center_of(pixel: Position) -> Int { pixel * subpixels + subpixels / 2 }

spec fn grid_center(pixel: Int) -> Int { pixel * subpixels + subpixels / 2 }

// The first pixel whose center is at or past a place on the grid.
fn first_pixel_from(place: Subpixel) -> Int { (place - subpixels / 2).ceil_div(subpixels) }

// A triangle's depth, in steps. It comes from the corners before they're snapped, so that surfaces
// in one plane tie however they're cut into triangles, and don't speckle.
type DepthPlane { at_first_pixel: F64, per_column: F64, per_row: F64 }

fn DepthPlane.at(self, x: Position, y: Position) -> F64 {
  @at_first_pixel + @per_row * F64(y) + @per_column * F64(x)
}

// The plane of a sliver, such as a face that's seen edge on, could give any depth at all. So it
// keeps its corners' depths, which are slower to use.
type Depths = plane(DepthPlane) | at_corners([F64; 3])

// A sliver is about this many times as long, counting depth, as it looks wide. Short of that, a
// plane magnifies rounding and snapping to far less than a step of depth.
const sliver_ratio = 16_384.0

// An opaque face is set back by this many pixels, which is more than a float's error. So a layer
// that lies on it is never rounded to the step behind.
const opaque_setback = 2.5e-7

fn Depths.of(a: Point, b: Point, c: Point, paint: Paint) -> Depths {
  setback = if paint.is_opaque() { opaque_setback } else { 0.0 }
  steps = [
    to_depth_steps(a.z + setback),
    to_depth_steps(b.z + setback),
    to_depth_steps(c.z + setback),
  ]
  normal = (b - a).cross(c - a)
  length_squared = max((b - a).length_squared(), (c - a).length_squared())
  if length_squared >= sliver_ratio * normal.z.abs() { return :at_corners(steps) }

  per_column = -normal.x / normal.z * depth_steps_per_pixel
  per_row = -normal.y / normal.z * depth_steps_per_pixel
  at_first_pixel = steps[0] + per_column * (0.5 - a.x) + per_row * (0.5 - a.y)
  :plane(DepthPlane { at_first_pixel, per_column, per_row })
}

// The extra half makes truncation round to the nearest step.
fn to_depth_steps(z: F64) -> F64 { (z + F64(reach)) * depth_steps_per_pixel + 0.5 }

pub type Triangle {
  pub readonly bounds: Rect,
  pub readonly paint: Paint,
  top: Corner,
  middle: Corner,
  bottom: Corner,
  depths: Depths,
}
  claim @top.y <= @middle.y <= @bottom.y

// Puts corners in a fixed order, from the top down, so that the order in which they were listed
// can't change how anything is rounded.
pub fn top_down(take corners: [Point; 3]) -> [Point; 3] {
  for at in [0, 1, 0] {
    (a, b) = (corners[at], corners[at + 1])
    if (b.y, b.x, b.z) < (a.y, a.x, a.z) { corners.swap(at, at + 1) }
  }

  corners
}

// Returns none if the triangle is outside the picture, or lies between its rows or columns.
pub fn Triangle.of(corners: [Point; 3], paint: Paint, picture: Rect) -> Triangle? {
  require corners.all(is_in_reach)
  claim if result is some(triangle) { triangle.paint == paint }
  claim every x: Int, y: Int {
    (result is some(triangle) and triangle.covers(x, y))
      == (picture.has(x, y) and encloses(corners, x, y))
  }

  [a, b, c] = top_down(corners)
  (top, middle, bottom) = (snap(a), snap(b), snap(c))
  left = max(picture.left, first_pixel_from(min(top.x, min(middle.x, bottom.x))))
  right = min(picture.right, first_pixel_from(max(top.x, max(middle.x, bottom.x))))
  first_row = max(picture.top, first_pixel_from(top.y))
  end_row = min(picture.bottom, first_pixel_from(bottom.y))
  prove a.y <= b.y <= c.y
  prove top.y <= middle.y <= bottom.y by {
    snapping_keeps_order(a.y, b.y)
    snapping_keeps_order(b.y, c.y)
  }

  prove every x: Int, y: Int {
    encloses(corners, x, y) == is_inside(top, middle, bottom, x, y)
  }

  prove every x: Int, y: Int {
    if picture.has(x, y) and is_inside(top, middle, bottom, x, y) {
      left <= x < right and first_row <= y < end_row
    }
  } by {
    inside_is_between_the_corners(top, middle, bottom, x, y)
  }

  if left >= right or first_row >= end_row { return none }

  bounds = Rect { left, top: first_row, right, bottom: end_row }
  Triangle { bounds, paint, top, middle, bottom, depths: Depths.of(a, b, c, paint) }
}

// The first column whose center is on an edge or to its right, at a height on the grid.
fn first_column_from(upper: Corner, lower: Corner, y: Int) -> Int {
  require upper.y <= y < lower.y
  claim every column: Int {
    is_on_or_right_of(upper, lower, column, y) == (column >= result)
  }

  (run, drop) = (i128(lower.x - upper.x), i128(lower.y - upper.y))
  crossing = (upper.x - subpixels / 2) * drop + (y - upper.y) * run
  Int((crossing - 1).floor_div(drop * subpixels) + 1)  // This rounds up.
}

spec fn is_on_or_right_of(upper: Corner, lower: Corner, column: Int, y: Int) -> Bool {
  x = grid_center(column)
  (x - upper.x) * (lower.y - upper.y) >= (y - upper.y) * (lower.x - upper.x)
}

// Whether an edge crosses a pixel's row at its center, or to the left of that. It's the same for
// both triangles that share the edge, whichever end they name first.
spec fn is_past(a: Corner, b: Corner, column: Int, row: Int) -> Bool {
  y = grid_center(row)
  (a.y <= y < b.y and is_on_or_right_of(a, b, column, y))
    or (b.y <= y < a.y and is_on_or_right_of(b, a, column, y))
}

// A center is inside a triangle if it's past an odd number of its edges. So one on a top or left
// edge is inside, and one on a bottom or right edge is left to the neighbor.
spec fn is_inside(a: Corner, b: Corner, c: Corner, x: Int, y: Int) -> Bool {
  (is_past(a, b, x, y) != is_past(b, c, x, y)) != is_past(c, a, x, y)
}

// Whether a pixel's center is inside three corners, once they're snapped.
pub spec fn encloses(corners: [Point; 3], x: Int, y: Int) -> Bool {
  is_inside(snap(corners[0]), snap(corners[1]), snap(corners[2]), x, y)
}

pub spec fn Triangle.covers(self, x: Int, y: Int) -> Bool {
  opaque

  claim if result { @bounds.has(x, y) }

  @bounds.has(x, y) and is_inside(@top, @middle, @bottom, x, y)
}

// The first of a tile's columns that the triangle covers in a row, and the one after the last.
pub inline fn Triangle.span(self, tile: Rect, y: Position) -> (Int, Int) {
  require @bounds.top <= y < @bounds.bottom
  claim tile.left <= result.0 and result.1 <= tile.right
  claim every x in tile.left..tile.right { @covers(x, y) == (result.0 <= x < result.1) }

  center = center_of(y)
  long_side = first_column_from(@top, @bottom, center)
  short_side = if center < @middle.y {
    first_column_from(@top, @middle, center)
  } else {
    first_column_from(@middle, @bottom, center)
  }

  start = max(max(tile.left, @bounds.left), min(long_side, short_side))
  end = min(min(tile.right, @bounds.right), max(long_side, short_side))
  (start, end)
}

// The bounds of a triangle that's no wider than this are close enough, and quicker to use.
const narrow = 16

// Columns that hold all that it covers in an area's rows: the first, and the one after the last.
// For a thin triangle that runs diagonally, they're far fewer than its bounds have.
pub fn Triangle.columns_in(self, area: Rect) -> (Position, Position) {
  claim every x: Int, y: Int {
    if area.top <= y < area.bottom and @covers(x, y) { result.0 <= x < result.1 }
  }

  if @bounds.width() <= narrow { return (@bounds.left, @bounds.right) }

  long = edge_columns(@top, @bottom, area)
  upper = edge_columns(@top, @middle, area)
  lower = edge_columns(@middle, @bottom, area)
  (start, end) = (min(long.0, min(upper.0, lower.0)), max(long.1, max(upper.1, lower.1)))
  (start.clamp(@bounds.left, @bounds.right), end.clamp(@bounds.left, @bounds.right))
}

pub fn Triangle.may_touch(self, tile: Rect) -> Bool {
  claim every x: Int, y: Int {
    if tile.has(x, y) and @covers(x, y) { result }
  }

  if not @bounds.overlaps(tile) { return false }
  (start, end) = @columns_in(tile)
  start < tile.right and tile.left < end
}

// The least and the most that an edge's first column is, in an area's rows. If it has none of those
// rows, they're the wrong way round.
fn edge_columns(upper: Corner, lower: Corner, area: Rect) -> (Int, Int) {
  claim every x: Int, y: Int {
    if area.top <= y < area.bottom and upper.y <= grid_center(y) < lower.y {
      if is_on_or_right_of(upper, lower, x, grid_center(y)) { result.0 <= x } else { x < result.1 }
    }
  }

  first = max(upper.y, center_of(area.top))
  last = min(lower.y - 1, center_of(area.bottom - 1))
  if first > last { return (rect.max_side, 0) }

  // An edge is straight, so its two ends in those rows bound the rest.
  (a, b) = (first_column_from(upper, lower, first), first_column_from(upper, lower, last))
  prove every x: Int, y: Int {
    if first <= grid_center(y) <= last {
      if is_on_or_right_of(upper, lower, x, grid_center(y)) {
        min(a, b) <= x
      } else {
        x < max(a, b)
      }
    }
  } by {
    edge_is_straight(upper, lower, x, first, grid_center(y), last)
  }

  (min(a, b), max(a, b))
}

pub inline fn Triangle.fragment_at(self, x: Position, y: Position) -> Fragment {
  claim result.paint() == @paint

  steps = match @depths {
    :plane(plane) => plane.at(x, y)
    :at_corners(depths) => @mean_at(depths, x, y)
  }

  Fragment.at(steps.to_int_clamped(0, max_depth), @paint)
}

// Weights each corner's depth by the area between a pixel's center and the opposite edge. The areas
// are exact, so a pixel that's covered gets the depth of a place on the triangle.
fn Triangle.mean_at(self, depths: [F64; 3], x: Position, y: Position) -> F64 {
  top = doubled_area(@middle, @bottom, x, y)
  middle = doubled_area(@bottom, @top, x, y)
  bottom = doubled_area(@top, @middle, x, y)
  (top * depths[0] + middle * depths[1] + bottom * depths[2]) / (top + middle + bottom)
}

fn doubled_area(a: Corner, b: Corner, x: Position, y: Position) -> F64 {
  F64(i128(b.x - a.x) * (center_of(y) - a.y) - i128(b.y - a.y) * (center_of(x) - a.x))
}

// Twice the area of a, b and a place on the grid, which is positive if they go clockwise.
spec fn turn(a: Corner, b: Corner, x: Int, y: Int) -> Int {
  (b.x - a.x) * (y - a.y) - (b.y - a.y) * (x - a.x)
}

// Two triangles on opposite sides of the edge from a to c cover each pixel inside their outline
// exactly once, and no other.
pub proof fn shared_edge_is_seamless(a: Point, b: Point, c: Point, d: Point, x: Int, y: Int) {
  spec (p, q, r, s) = (snap(a), snap(b), snap(c), snap(d))

  require turn(p, r, q.x, q.y) <= 0, turn(p, r, s.x, s.y) >= 0

  spec is_in_outline =
    (is_past(p, q, x, y) != is_past(q, r, x, y)) != (is_past(r, s, x, y) != is_past(s, p, x, y))
  claim Int(encloses([a, b, c], x, y)) + Int(encloses([a, c, d], x, y)) == Int(is_in_outline)

  if is_inside(r, p, q, x, y) and is_inside(p, r, s, x, y) {
    inside_is_on_the_inner_side(r, p, q, x, y)
    inside_is_on_the_inner_side(p, r, s, x, y)
  }
}
