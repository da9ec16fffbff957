// Which wells' tops can be seen. It looks along the line of sight through a top's exact center,
// since sloping ground may be nearer than that at the center of its pixel.
import ./raster { Point }
import ./rect { Rect }
import ./scene { Name }

// A well's top in the picture. Its rim reaches `radius` pixels to each side, and `rise` above.
pub data Wellhead { name: Name, center: Point, radius: F64, rise: F64 }

// Those whose centers are in the picture and behind no opaque outline, in byte order of name.
pub fn in_sight(heads: [Wellhead], opaque: [[Point; 3]], picture: Rect) -> List<Wellhead> {
  var from_left = heads.filter(head => is_within(head.center, picture))
  from_left.sort_by(head => head.center.x)

  var is_hidden = List.filled(from_left.size, false)
  for [a, b, c] in opaque {
    start = from_left.partition_point(head => head.center.x < min(a.x, min(b.x, c.x)))
    end = from_left.partition_point(head => head.center.x <= max(a.x, max(b.x, c.x)))
    for at in start..end {
      center = from_left[at].center
      if hides_origin(a - center, b - center, c - center) { is_hidden[at] = true }
    }
  }

  var seen = List<Wellhead>()
  for at, head in from_left {
    if not is_hidden[at] { seen.push(head) }
  }

  seen.sorted_by(head => head.name[..])
}

fn is_within(point: Point, picture: Rect) -> Bool {
  F64(picture.left) <= point.x < F64(picture.right)
    and F64(picture.top) <= point.y < F64(picture.bottom)
}

// A face that looks thinner than this many pixels is edge on, but for a float's error.
const edge_on = 1e-6

// Edges count as inside, and two faces work out the same products for one that they share. So a
// mesh has no crack to see through.
fn hides_origin(a: Point, b: Point, c: Point) -> Bool {
  (for_a, for_b, for_c) = (turn(b, c), turn(c, a), turn(a, b))
  if min(for_a, min(for_b, for_c)) < 0.0 < max(for_a, max(for_b, for_c)) { return false }

  area = for_a + for_b + for_c
  if area.abs() <= edge_on * max((b - a).xy().length(), (c - a).xy().length()) { return false }

  depth = (for_a * a.z + for_b * b.z + for_c * c.z) / area
  depth < -1.0 / raster.depth_steps_per_pixel
}

fn turn(from: Point, to: Point) -> F64 { from.x * to.y - from.y * to.x }
