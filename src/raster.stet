// Which pixels a triangle covers, and how deep it is at each.
//
// Both are worked out from the pixel's place in the whole picture, and never by stepping from a
// neighbor, so neither depends on where a tile begins.
import vectors { Vec3, is_finite }
import ./fragment { Depth, Fragment, Paint, max_depth }
import ./rect { Position, Rect }

// In pixels: x is to the right of the picture's top left corner, y is below it, and z is away from
// the viewer.
pub type Point = Vec3<F64>

// How many pixels from the origin a corner may be, so that an edge's products fit in an Int, and a
// depth in a Fragment.
pub const reach = 2_000_000

pub fn is_in_reach(point: Point) -> Bool {
  point.x.abs() <= F64(reach) and point.y.abs() <= F64(reach) and point.z.abs() <= F64(reach)
}

// Corners are snapped to a grid of this many steps to the pixel, on which coverage is exact.
const subpixels = 256
const depth_steps_per_pixel = 1024.0

type Subpixel = i32 where -reach * subpixels <= it <= reach * subpixels
type Corner { x: Subpixel, y: Subpixel }

fn snap(point: Point) -> Corner { Corner { x: to_subpixel(point.x), y: to_subpixel(point.y) } }

fn to_subpixel(pixels: F64) -> Subpixel {
  i32((pixels * F64(subpixels)).round().to_int() else panic("a corner is in reach"))
}

fn center_of(pixel: Position) -> Int { pixel * subpixels + subpixels / 2 }

// The first pixel whose center is at or past a place on the grid.
fn first_pixel_from(place: Subpixel) -> Int { (Int(place) - subpixels / 2).ceil_div(subpixels) }

// A triangle's depth, in steps. It comes from the corners before they're snapped, so that surfaces
// in one plane tie however they're cut into triangles, and don't speckle.
type DepthPlane { at_first_pixel: F64, per_column: F64, per_row: F64, near: Depth, far: Depth }
  where near <= far

fn DepthPlane.through(a: Point, b: Point, c: Point) -> DepthPlane {
  normal = (b - a).cross(c - a)
  per_column = slope(-normal.x, normal.z)
  per_row = slope(-normal.y, normal.z)
  DepthPlane {
    at_first_pixel: to_depth_steps(a.z) + per_column * (0.5 - a.x) + per_row * (0.5 - a.y),
    per_column,
    per_row,
    near: to_depth(min(a.z, min(b.z, c.z))),
    far: to_depth(max(a.z, max(b.z, c.z))),
  }
}

// A triangle that's seen edge on has no slope, though snapping may still give it a pixel.
fn slope(rise: F64, run: F64) -> F64 {
  steps = rise / run * depth_steps_per_pixel
  if is_finite(steps) { steps } else { 0.0 }
}

// The extra half makes truncation round to the nearest step.
fn to_depth_steps(z: F64) -> F64 { (z + F64(reach)) * depth_steps_per_pixel + 0.5 }

fn to_depth(z: F64) -> Depth {
  to_depth_steps(z).to_int(0, max_depth) else panic("a corner is in reach")
}

// Snapping can cover a pixel just outside the true triangle, where a steep plane would overshoot.
fn DepthPlane.at(self, x: Position, y: Position) -> Depth {
  (@at_first_pixel + @per_row * F64(y) + @per_column * F64(x)).to_int_clamped(@near, @far)
}

pub type Triangle {
  pub readonly bounds: Rect,
  pub readonly paint: Paint,
  top: Corner,
  middle: Corner,
  bottom: Corner,
  depth: DepthPlane,
}

// Puts corners in a fixed order, from the top down, so that the order in which they were listed
// can't change how anything is rounded.
pub fn top_down(take corners: [Point; 3]) -> [Point; 3] {
  for at in [0, 1, 0] {
    (a, b) = (corners[at], corners[at + 1])
    if (b.y, b.x, b.z) < (a.y, a.x, a.z) { corners.swap(at, at + 1) }
  }

  corners
}

// Returns none if the triangle is outside the picture, or lies between its rows or columns.
pub fn Triangle.of(corners: [Point; 3], paint: Paint, picture: Rect) -> Triangle? {
  require corners.all(is_in_reach)

  [a, b, c] = top_down(corners)
  (top, middle, bottom) = (snap(a), snap(b), snap(c))
  left = max(picture.left, first_pixel_from(min(top.x, min(middle.x, bottom.x))))
  right = min(picture.right, first_pixel_from(max(top.x, max(middle.x, bottom.x))))
  first_row = max(picture.top, first_pixel_from(top.y))
  end_row = min(picture.bottom, first_pixel_from(bottom.y))
  if left >= right or first_row >= end_row { return none }

  bounds = Rect { left, top: first_row, right, bottom: end_row }
  Triangle { bounds, paint, top, middle, bottom, depth: DepthPlane.through(a, b, c) }
}

// The first column whose center is on an edge or to its right, at a height on the grid.
fn first_column_from(upper: Corner, lower: Corner, y: Int) -> Int {
  require upper.y <= y < lower.y
  claim is_on_or_right_of(upper, lower, result, y)
  claim not is_on_or_right_of(upper, lower, result - 1, y)

  (run, drop) = (Int(lower.x) - upper.x, Int(lower.y) - upper.y)
  ((Int(upper.x) - subpixels / 2) * drop + (y - upper.y) * run).ceil_div(drop * subpixels)
}

spec fn is_on_or_right_of(upper: Corner, lower: Corner, column: Int, y: Int) -> Bool {
  x = column * subpixels + subpixels / 2
  (x - upper.x) * (lower.y - upper.y) >= (y - upper.y) * (lower.x - upper.x)
}

// Visits each pixel of the tile whose center the triangle covers, for as long as `visit` returns
// true, and returns whether it always did. A center on a top or left edge is covered, and one on a
// bottom or right edge is left to the neighbor.
pub inline fn Triangle.each_fragment(
  self,
  tile: Rect,
  visit: fn(Position, Position, Fragment) -> Bool,
) -> Bool {
  for y in max(tile.top, @bounds.top)..min(tile.bottom, @bounds.bottom) {
    center = center_of(y)
    long_side = first_column_from(@top, @bottom, center)
    short_side = if center < @middle.y {
      first_column_from(@top, @middle, center)
    } else {
      first_column_from(@middle, @bottom, center)
    }

    start = max(tile.left, min(long_side, short_side))
    end = min(tile.right, max(long_side, short_side))
    for x in start..end {
      if not visit(x, y, Fragment.at(@depth.at(x, y), @paint)) { return false }
    }
  }

  true
}
