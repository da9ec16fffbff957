// Which stretches of the wells' center lines are behind opaque triangles.
import ./raster { Point }

// Two heights.
pub data Stretch { top: F64, bottom: F64 }

// `head` is its top, in the picture. It's also looked at for `margin` beyond each end.
pub data CenterLine { ends: Stretch, head: Point, margin: F64 }

// The hidden stretches of one line, from the top down.
pub type Cover { pub readonly stretches: List<Stretch> }
  where every at in 1..stretches.size { stretches[at - 1].top >= stretches[at].top }

pub fn Cover.empty() -> Cover { Cover { stretches: [] } }

pub fn Cover.hides(self, part: Stretch) -> Bool {
  @stretches.any(hidden => hidden.bottom <= part.bottom and part.top <= hidden.top)
}

// `up` is a unit of height, in the picture.
pub fn of_lines(lines: [CenterLine], up: Point, opaque: [[Point; 3]]) -> List<Cover> {
  from_left = List.filled_by(lines.size, at => (at, lines[at])).sorted_by(pair => pair.1.head.x)
  var found = List.filled(lines.size, List<Stretch>())
  for [a, b, c] in opaque {
    (left, right) = (min(a.x, min(b.x, c.x)) - slack, max(a.x, max(b.x, c.x)) + slack)
    start = from_left.partition_point(pair => pair.1.head.x < left)
    end = from_left.partition_point(pair => pair.1.head.x <= right)
    if start >= end { continue }

    shadow = shadow_of(raster.top_down([a, b, c])) else continue
    for (at, line) in from_left[start..end] {
      if line.within(shadow, up) is some(stretch) { found[at].push(stretch) }
    }
  }

  List.filled_by(lines.size, at => Cover {
    stretches: joined(found[at]).filter(stretch => not lines[at].is_only_grazed(stretch, up)),
  })
}

// This many pixels is more than a float's error. A triangle hides that much beyond its edges, so
// that a mesh has no crack, and only what's that far behind it, so that what lies on it shows.
const slack = 1e-6

// The places whose offset from `origin` has a part along `inward` of at least `least`.
type HalfSpace { origin: Point, inward: Point, least: F64 }

// What a triangle hides is inside its three edges, and behind its plane. One that's edge on hides
// nothing.
fn shadow_of(corners: [Point; 3]) -> [HalfSpace; 4]? {
  [a, b, c] = corners
  normal = (b - a).cross(c - a)
  if normal.z.abs() <= slack * max((b - a).xy().length(), (c - a).xy().length()) { return none }

  (second, third) = if normal.z > 0.0 { (b, c) } else { (c, b) }
  behind = HalfSpace { origin: a, inward: normal.scale(1.0 / normal.z), least: slack }
  [inside_of(a, second), inside_of(second, third), inside_of(third, a), behind]
}

fn inside_of(from: Point, to: Point) -> HalfSpace {
  inward = Point { x: from.y - to.y, y: to.x - from.x, z: 0.0 }
  HalfSpace { origin: from, inward, least: -slack * inward.length() }
}

fn CenterLine.within(self, shadow: [HalfSpace; 4], up: Point) -> Stretch? {
  // These are heights above the line's top.
  var high = @margin, low = @ends.bottom - @ends.top - @margin
  for side in shadow {
    (shortfall, gain) = (side.least - side.inward.dot(@head - side.origin), side.inward.dot(up))
    if gain > 0.0 {
      low = max(low, shortfall / gain)
    } else if gain < 0.0 {
      high = min(high, shortfall / gain)
    } else if shortfall > 0.0 {
      return none
    }
  }

  if low < high { Stretch { top: @ends.top + high, bottom: @ends.top + low } } else { none }
}

fn joined(stretches: [Stretch]) -> List<Stretch> {
  var found = List<Stretch>()
  for next in stretches.sorted_by(stretch => -stretch.top) {
    if edit found.last() is some(last) and next.top >= last.bottom {
      last.bottom = min(last.bottom, next.bottom)
    } else {
      found.push(next)
    }
  }

  found
}

// A corner that just touches the line mustn't cut its column in two.
fn CenterLine.is_only_grazed(self, hidden: Stretch, up: Point) -> Bool {
  @ends.bottom < hidden.bottom
    and hidden.top < @ends.top
    and up.scale(hidden.top - hidden.bottom).length() < 1.0 / raster.depth_steps_per_pixel
}
