import random { Rng }
import vectors { vec3 }
import ./model { Spot, three }

const picture = Rect { left: 0, top: 0, right: model.width, bottom: model.height }
const gray = fragment.paint(0x808080, 128)

fn fragments_of(corners: [Point; 3]) -> List<(Int, Int, Fragment)> {
  var found = List<(Int, Int, Fragment)>()
  triangle = Triangle.of(corners, gray, picture) else return found
  for y in triangle.bounds.top..triangle.bounds.bottom {
    (start, end) = triangle.span(picture, y)
    for x in start..end { found.push((x, y, triangle.fragment_at(x, y))) }
  }

  found
}

// The fragments of the triangles between a hub and each side of a polygon, in order of pixel.
fn fan(hub: Point, rim: [Point]) -> List<(Int, Int, Fragment)> {
  var found = List<(Int, Int, Fragment)>()
  for at, corner in rim {
    found.append(fragments_of([hub, corner, rim[(at + 1) % rim.size]]))
  }

  found.sorted()
}

fn expect_each_pixel_once(found: [(Int, Int, Fragment)]) {
  expect found.map(((x, y, _)) => x * model.height + y) == List.filled_by(picture.area(), at => at)
}

test "coverage and depth match the model" (corners: [Spot; 3]) {
  var expected = List<(Int, Int, Fragment)>()
  for y in 0..model.height {
    for x in 0..model.width {
      depth = model.depth_at(corners, x, y) else continue
      expected.push((x, y, Fragment.at(reach * 1024 + depth, gray)))
    }
  }

  expect fragments_of(three(at => corners[at].point())) == expected
}

fn on_slope(x: F64, y: F64) -> Point { vec3(x, y, 0.37 * x - 1.21 * y) }

test "however a plane is cut up, it covers each pixel once, at the same depth" (seed: u32) {
  var rng = random.new(seed)
  rim = [(-2.0, -2.0), (12.0, -2.0), (12.0, 10.0), (-2.0, 10.0)].map(
    ((x, y)) => on_slope(x + rng.float(), y + rng.float())
  )
  found = fan(on_slope(11.0 * rng.float(), 9.0 * rng.float()), rim)
  expect_each_pixel_once(found)
  expect found == fan(on_slope(4.5, 4.5), rim)
}

// The fragment at one pixel of a sloping plane, whose triangle is cut by `seed`.
fn fragment_on_slope(paint: Paint, further: F64, seed: u32) -> Fragment {
  var rng = random.new(seed)
  rim = [(-2.0, -2.0), (30.0, -2.0), (-2.0, 30.0)]
  corners = three(at => {
    on_slope(rim[at].0 + rng.float(), rim[at].1 + rng.float()) + vec3(0.0, 0.0, further)
  })

  triangle = Triangle.of(corners, paint, picture) else panic("it fills the picture")
  triangle.fragment_at(5, 4)
}

test "wherever a depth is rounded, rock shows what's on it and hides what's behind" (
  depth: i16,
  rock_seed: u32,
  water_seed: u32,
) {
  // Closes in on the two sides of a place where the rock's depth takes a step.
  basalt = fragment.paint(0x303030, 255)
  var near = F64(depth), far = near + 1.0
  first = fragment_on_slope(basalt, near, rock_seed)
  for _ in 0..50 {
    middle = (near + far) / 2.0
    if fragment_on_slope(basalt, middle, rock_seed) == first { near = middle } else { far = middle }
  }

  for place in [near, far] {
    rock = fragment_on_slope(basalt, place, rock_seed)
    expect fragment_on_slope(gray, place + 1e-7, water_seed) < rock
    expect fragment_on_slope(gray, place + 1e-3, water_seed) > rock
  }
}

test "corners at the limit of reach" {
  far = F64(reach)
  rim = [vec3(-far, -far, -far), vec3(far, -far, far), vec3(far, far, -far), vec3(-far, far, far)]
  expect_each_pixel_once(fan(each(rim[0], rim[1], vec3(3.5, 3.5, far), vec3(3.5, 3.5, -far)), rim))
}

test "depth keeps its steps out to the limit of reach" {
  z = each(-reach, 1 - reach, reach - 1, reach)
  corners = [vec3(0.0, 0.0, F64(z)), vec3(1.5, 0.0, F64(z)), vec3(0.0, 1.5, F64(z))]
  expect fragments_of(corners) == [(0, 0, Fragment.at((reach + z) * 1024, gray))]
}

test "a triangle that's seen edge on has the depth of the part that's on the pixel" {
  // These are in a line, until snapping moves the middle one onto a pixel's center.
  nudge = 0.25 / F64(subpixels)
  corners = [
    vec3(0.5 - nudge, 0.0, 1.0),
    vec3(0.5 + nudge, 0.5, 9.0),
    vec3(0.5 + 3.0 * nudge, 1.0, 2.0),
  ]
  expect fragments_of(corners) == [(0, 0, Fragment.at((reach + 9) * 1024, gray))]
}

// A triangle of any size and thinness, along a line through pixels' centers. Its corners may be in
// line in depth too.
fn any_sliver(edit rng: Rng) -> [Point; 3] {
  center = vec3(5.5, 4.5, 1e6 * (rng.float() - 0.5))
  along = vec3(F64(rng.between(-2, 2)), F64(rng.between(-2, 2)), 4.0 * rng.float() - 2.0)
  length = 10.0.powi(rng.between(-3, 6))
  (width, height) = (0.5.powi(rng.below(50)), length * 0.5.powi(rng.between(-50, 50).clamp(0, 50)))
  three(_ => {
    jitter = vec3(rng.float(), rng.float(), rng.float()).map(part => part - 0.5)
    center + along.scale(length * (rng.float() - 0.5)) + jitter.times(vec3(width, width, height))
  })
}

test "a fragment is on the same side of any plane as its triangle's three corners" (seed: u32) {
  var rng = random.new(seed)
  for _ in 0..500 {
    corners = any_sliver(edit rng)

    // A plane that runs along an edge fits most tightly, so it's used unless it's edge on itself.
    tilted = vec3(4.0 * rng.normal(), 4.0 * rng.normal(), 1.0)
    fitted = (corners[1] - corners[0]).cross(tilted)
    across = if fitted.length() < 1000.0 * fitted.z.abs() {
      fitted.scale(1.0 / fitted.z)
    } else {
      tilted
    }

    for (x, y, found) in fragments_of(corners) {
      z = F64(u64(found) >> 32) / 1024.0 - F64(reach)
      gaps = corners.map(corner => across.dot(corner - vec3(F64(x) + 0.5, F64(y) + 0.5, z)))

      // Rounding accounts for half a step of depth.
      expect gaps.any(gap => gap < 0.6 / 1024.0) and gaps.any(gap => gap > -0.6 / 1024.0)
    }
  }
}

test "the order of a triangle's corners doesn't matter" (seed: u32) {
  var rng = random.new(seed)
  [a, b, c] = three(_ => vec3(rng.float(), rng.float(), rng.float()).scale(11.0))
  for other in [[a, c, b], [b, a, c], [b, c, a], [c, a, b], [c, b, a]] {
    expect Triangle.of(other, gray, picture) == Triangle.of([a, b, c], gray, picture)
  }
}

// The fragments of a diamond, whole and then cut up so that it has a sliver a tenth of `step` wide.
fn diamond(step: F64) -> (List<(Int, Int, Fragment)>, List<(Int, Int, Fragment)>) {
  (left, right) = (vec3(0.0, 4.5 - 1.6 * step, 0.0), vec3(10.0, 4.5 + 1.4 * step, 0.0))
  (top, bottom) = (vec3(5.0, 0.0, 0.0), vec3(5.0, 9.0, 0.0))
  below = fragments_of([left, right, bottom])
  whole = fragments_of([left, top, right]) + below
  (whole, fan(vec3(5.0, 4.5 - 0.2 * step, 0.0), [left, top, right]) + below)
}

test "a sliver that's far thinner than a pixel doesn't fold its surface" {
  (whole, cut_up) = diamond(0.5.powi(each(4..=24)))
  expect cut_up.sorted() == whole.sorted()
}

// This is where `shared_edge_is_seamless` stops. NOTES.md has it as the limit on slivers.
test "a sliver that snapping turns over leaves no crack, but counts as a fold" {
  (whole, cut_up) = diamond(1.0 / F64(subpixels))
  folded = whole.filter(((x, y, _)) => y == 4 and x is 5..=6)
  expect folded.size == 2 and cut_up.sorted() == (whole + folded + folded).sorted()
}
