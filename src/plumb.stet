// Where an upright line crosses a triangle. It's worked out in whole numbers, so an edge or a
// corner is never missed, and triangles that share one agree about its height.
import ./scene { Place, max_number }

pub type Thousandths = Int where -1000 * max_number <= it <= 1000 * max_number
pub type Hundredths = Int where -100 * max_number <= it <= 100 * max_number

// This is exact for a number that was written with up to three decimals, since the nearest float
// is off by less than a millionth.
pub fn to_thousandths(number: F64) -> Thousandths {
  (number * 1000.0).round().to_int() else panic("a scene with wells has no larger number")
}

// Halves go upward.
pub fn to_hundredths(height: Thousandths) -> Hundredths { (height + 5).floor_div(10) }

pub data Spot { x: Thousandths, y: Thousandths, z: Thousandths }

pub fn Spot.of(place: Place) -> Spot {
  Spot { x: to_thousandths(place.x), y: to_thousandths(place.y), z: to_thousandths(place.z) }
}

// An upright line.
pub data Plumb { x: Thousandths, y: Thousandths }

// Twice the area that an edge makes with the line, from above. It's positive if the line is on the
// edge's left.
fn Plumb.area_with(self, from: Spot, to: Spot) -> i128 {
  i128(from.x - @x) * (to.y - @y) - i128(from.y - @y) * (to.x - @x)
}

// The height at which the line touches a triangle, with halves going upward. It's none if the line
// misses, or if the triangle has no area from above.
pub fn Plumb.crossing(self, a: Spot, b: Spot, c: Spot) -> Hundredths? {
  claim (result is not none) == @touches(a, b, c)
  claim if result is some(height) {
    not @is_above_plane(10 * height - 5, a, b, c) and @is_above_plane(10 * height + 5, a, b, c)
  }

  (for_a, for_b, for_c) = (@area_with(b, c), @area_with(c, a), @area_with(a, b))
  is_left_of_one = for_a > 0 or for_b > 0 or for_c > 0
  is_right_of_one = for_a < 0 or for_b < 0 or for_c < 0
  if is_left_of_one == is_right_of_one { return none }

  area = for_a.abs() + for_b.abs() + for_c.abs()
  weighted = for_a.abs() * a.z + for_b.abs() * b.z + for_c.abs() * c.z
  rounded = Int((weighted + 5 * area).floor_div(10 * area))

  spec (low, high) = (10 * rounded - 5, 10 * rounded + 5)
  spec (whole, total) = (for_a + for_b + for_c, for_a * a.z + for_b * b.z + for_c * c.z)
  prove low * area <= weighted < high * area
  prove whole == side(a, b, c.x, c.y)

  // The weighted mean of the corners lies on the plane.
  prove @along_normal(low, a, b, c) == low * whole - total
    and @along_normal(high, a, b, c) == high * whole - total
  proof signs_cancel(for_a, for_b, for_c, a.z, b.z, c.z, low)
  proof signs_cancel(for_a, for_b, for_c, a.z, b.z, c.z, high)
  rounded
}

// From above, it's positive if a place is to the left of an edge, and 0 if it's in line with it.
spec fn side(from: Spot, to: Spot, x: Int, y: Int) -> Int {
  (to.x - from.x) * (y - from.y) - (to.y - from.y) * (x - from.x)
}

// Whether the line is on an edge, or on the same side of it as the third corner.
spec fn Plumb.is_within(self, from: Spot, to: Spot, third: Spot) -> Bool {
  (inner, own) = (side(from, to, third.x, third.y), side(from, to, @x, @y))
  (inner > 0 and own >= 0) or (inner < 0 and own <= 0)
}

spec fn Plumb.touches(self, a: Spot, b: Spot, c: Spot) -> Bool {
  @is_within(a, b, c) and @is_within(b, c, a) and @is_within(c, a, b)
}

// How far the line's point at height z is along a triangle's normal, times that normal's length.
spec fn Plumb.along_normal(self, z: Int, a: Spot, b: Spot, c: Spot) -> Int {
  east = (b.y - a.y) * (c.z - a.z) - (b.z - a.z) * (c.y - a.y)
  north = (b.z - a.z) * (c.x - a.x) - (b.x - a.x) * (c.z - a.z)
  east * (@x - a.x) + north * (@y - a.y) + side(a, b, c.x, c.y) * (z - a.z)
}

spec fn Plumb.is_above_plane(self, z: Int, a: Spot, b: Spot, c: Spot) -> Bool {
  if side(a, b, c.x, c.y) > 0 {
    @along_normal(z, a, b, c) > 0
  } else {
    @along_normal(z, a, b, c) < 0
  }
}

// A triangle is only crossed between its corners, so other lines needn't be tried.
pub proof fn crossing_is_between_the_corners(line: Plumb, a: Spot, b: Spot, c: Spot) {
  require line.crossing(a, b, c) is not none

  claim min(a.x, min(b.x, c.x)) <= line.x <= max(a.x, max(b.x, c.x))
  claim min(a.y, min(b.y, c.y)) <= line.y <= max(a.y, max(b.y, c.y))

  (p, q, r) = (side(b, c, line.x, line.y), side(c, a, line.x, line.y), side(a, b, line.x, line.y))
  balance_is_between(p, q, r, a.x - line.x, b.x - line.x, c.x - line.x)
  balance_is_between(p, q, r, a.y - line.y, b.y - line.y, c.y - line.y)
}

proof fn balance_is_between(p: Int, q: Int, r: Int, a: Int, b: Int, c: Int) {
  require min(p, min(q, r)) >= 0 or max(p, max(q, r)) <= 0, p + q + r != 0
  require p * a + q * b + r * c == 0

  claim min(a, min(b, c)) <= 0 <= max(a, max(b, c))
}

// Weights that all have one sign give the same mean without it.
proof fn signs_cancel(p: Int, q: Int, r: Int, a: Int, b: Int, c: Int, z: Int) {
  require min(p, min(q, r)) >= 0 or max(p, max(q, r)) <= 0

  spec signed = z * (p + q + r) - (p * a + q * b + r * c)
  spec unsigned = z * (p.abs() + q.abs() + r.abs()) - (p.abs() * a + q.abs() * b + r.abs() * c)
  claim unsigned == if p + q + r > 0 { signed } else { -signed }
}
