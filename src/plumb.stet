// Where an upright line crosses a triangle. It's worked out in whole numbers, so an edge or a
// corner is never missed, and triangles that share one agree about its height.
import ./scene { Place, max_number }

pub type Thousandths = Int where -1000 * max_number <= it <= 1000 * max_number
pub type Hundredths = Int where -100 * max_number <= it <= 100 * max_number

// This is exact for a number that was written with up to three decimals, since the nearest float
// is off by less than a millionth.
pub fn to_thousandths(number: F64) -> Thousandths {
  (number * 1000.0).round().to_int() else panic("a scene with wells has no larger number")
}

// Halves go upward.
pub fn to_hundredths(height: Thousandths) -> Hundredths { (height + 5).floor_div(10) }

pub data Spot { x: Thousandths, y: Thousandths, z: Thousandths }

pub fn Spot.of(place: Place) -> Spot {
  Spot { x: to_thousandths(place.x), y: to_thousandths(place.y), z: to_thousandths(place.z) }
}

// An upright line.
pub data Plumb { x: Thousandths, y: Thousandths }

// Twice the area that an edge makes with the line, from above. It's positive if the line is on the
// edge's left.
fn Plumb.area_with(self, from: Spot, to: Spot) -> i128 {
  i128(from.x - @x) * (to.y - @y) - i128(from.y - @y) * (to.x - @x)
}

// The height at which the line touches a triangle, with halves going upward. It's none if the line
// misses, or if the triangle has no area from above.
pub fn Plumb.crossing(self, a: Spot, b: Spot, c: Spot) -> Hundredths? {
  (for_a, for_b, for_c) = (@area_with(b, c), @area_with(c, a), @area_with(a, b))
  is_left_of_one = for_a > 0 or for_b > 0 or for_c > 0
  is_right_of_one = for_a < 0 or for_b < 0 or for_c < 0
  if is_left_of_one == is_right_of_one { return none }

  area = for_a.abs() + for_b.abs() + for_c.abs()
  weighted = for_a.abs() * a.z + for_b.abs() * b.z + for_c.abs() * c.z
  Int((weighted + 5 * area).floor_div(10 * area))
}
