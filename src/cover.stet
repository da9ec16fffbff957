// Which of the wells' tops, and which stretches of their center lines, are behind opaque triangles.
import ./raster { Point }

// How many pixels behind a triangle something has to be to count as hidden. The two differ on
// purpose. A top is named wherever the picture may show it, which is up to a step of depth behind.
// But widening a stretch that's even slightly buried would bring it out in front of the rock.
const top_tolerance = 1.0 / raster.depth_steps_per_pixel
const line_tolerance = slack

// This many pixels is more than a float's error.
const slack = 1e-6

// Visits each outline with the items that are across the picture from its left to its right, or
// within `margin` of that. Each item comes with its position in `items`.
fn sweep<T: Copy>(
  items: [T],
  x_of: fn(T) -> F64,
  outlines: [[Point; 3]],
  margin: F64,
  visit: fn([Point; 3], [(Int, T)]),
) {
  from_left = List.filled_by(items.size, at => (at, items[at])).sorted_by(pair => x_of(pair.1))
  for [a, b, c] in outlines {
    (left, right) = (min(a.x, min(b.x, c.x)) - margin, max(a.x, max(b.x, c.x)) + margin)
    start = from_left.partition_point(pair => x_of(pair.1) < left)
    end = from_left.partition_point(pair => x_of(pair.1) <= right)
    if start < end { visit([a, b, c], from_left[start..end]) }
  }
}

// A triangle that looks no wider than a float's error hides nothing.
fn is_edge_on(a: Point, b: Point, c: Point, twice_area: F64) -> Bool {
  twice_area.abs() <= slack * max((b - a).xy().length(), (c - a).xy().length())
}

// Whether each top is hidden. It looks along the line of sight through a top's exact center, since
// sloping ground may be nearer than that at the center of its pixel.
pub fn of_tops(centers: [Point], opaque: [[Point; 3]]) -> List<Bool> {
  var is_hidden = List.filled(centers.size, false)
  sweep(centers, center => center.x, opaque, 0.0, ([a, b, c], nearby) => {
    for (at, center) in nearby {
      if hides_origin(a - center, b - center, c - center) { is_hidden[at] = true }
    }
  })

  is_hidden
}

// Edges count as inside, and two faces work out the same products for one that they share. So a
// mesh has no crack to see through.
fn hides_origin(a: Point, b: Point, c: Point) -> Bool {
  (for_a, for_b, for_c) = (turn(b, c), turn(c, a), turn(a, b))
  if min(for_a, min(for_b, for_c)) < 0.0 < max(for_a, max(for_b, for_c)) { return false }

  twice_area = for_a + for_b + for_c
  if is_edge_on(a, b, c, twice_area) { return false }

  depth = (for_a * a.z + for_b * b.z + for_c * c.z) / twice_area
  depth < -top_tolerance
}

fn turn(from: Point, to: Point) -> F64 { from.x * to.y - from.y * to.x }

// Two heights.
pub data Stretch { top: F64, bottom: F64 }

// `top_center` is where it starts, in the picture. It's also looked at for `margin` beyond each
// end.
pub data CenterLine { ends: Stretch, top_center: Point, margin: F64 }

// The hidden stretches of one line, from the top down.
pub type Cover { pub readonly stretches: List<Stretch> }
  where every at in 1..stretches.size { stretches[at - 1].top >= stretches[at].top }

pub fn Cover.empty() -> Cover { Cover { stretches: [] } }

pub fn Cover.hides(self, part: Stretch) -> Bool {
  @stretches.any(hidden => hidden.bottom <= part.bottom and part.top <= hidden.top)
}

// `up` is a unit of height, in the picture.
pub fn of_lines(lines: [CenterLine], up: Point, opaque: [[Point; 3]]) -> List<Cover> {
  var found = List.filled(lines.size, List<Stretch>())
  sweep(lines, line => line.top_center.x, opaque, slack, (outline, nearby) => {
    shadow = shadow_of(raster.top_down(outline)) else return
    for (at, line) in nearby {
      if line.within(shadow, up) is some(stretch) { found[at].push(stretch) }
    }
  })

  List.filled_by(lines.size, at => Cover {
    stretches: joined(found[at]).filter(stretch => not lines[at].is_only_grazed(stretch, up)),
  })
}

// The places whose offset from `origin` has a part along `inward` of at least `least`.
type HalfSpace { origin: Point, inward: Point, least: F64 }

// What a triangle hides is inside its three edges, and behind its plane.
fn shadow_of(corners: [Point; 3]) -> [HalfSpace; 4]? {
  [a, b, c] = corners
  normal = (b - a).cross(c - a)
  if is_edge_on(a, b, c, normal.z) { return none }

  (second, third) = if normal.z > 0.0 { (b, c) } else { (c, b) }
  behind = HalfSpace { origin: a, inward: normal.scale(1.0 / normal.z), least: line_tolerance }
  [inside_of(a, second), inside_of(second, third), inside_of(third, a), behind]
}

// It reaches a little beyond the edge, so that a mesh has no crack.
fn inside_of(from: Point, to: Point) -> HalfSpace {
  inward = Point { x: from.y - to.y, y: to.x - from.x, z: 0.0 }
  HalfSpace { origin: from, inward, least: -slack * inward.length() }
}

fn CenterLine.within(self, shadow: [HalfSpace; 4], up: Point) -> Stretch? {
  // These are heights above the line's top.
  var high = @margin, low = @ends.bottom - @ends.top - @margin
  for side in shadow {
    (shortfall, gain) =
      (side.least - side.inward.dot(@top_center - side.origin), side.inward.dot(up))
    if gain > 0.0 {
      low = max(low, shortfall / gain)
    } else if gain < 0.0 {
      high = min(high, shortfall / gain)
    } else if shortfall > 0.0 {
      return none
    }
  }

  if low < high { Stretch { top: @ends.top + high, bottom: @ends.top + low } } else { none }
}

fn joined(stretches: [Stretch]) -> List<Stretch> {
  var found = List<Stretch>()
  for next in stretches.sorted_by(stretch => -stretch.top) {
    if edit found.last() is some(last) and next.top >= last.bottom {
      last.bottom = min(last.bottom, next.bottom)
    } else {
      found.push(next)
    }
  }

  found
}

// A corner that just touches the line mustn't cut its column in two.
fn CenterLine.is_only_grazed(self, hidden: Stretch, up: Point) -> Bool {
  @ends.bottom < hidden.bottom
    and hidden.top < @ends.top
    and up.scale(hidden.top - hidden.bottom).length() < 1.0 / raster.depth_steps_per_pixel
}
