// Upright cylinders, and the flat faces that stand in for them.
import math { pi, tau }
import vectors { Vec2, Vec3, vec2 }
import ./fragment { Paint }
import ./raster
import ./scene { Face, MaterialId, Place }

// It's a part of a well, and `line` is that well's, in the scene.
pub data Cylinder {
  x: F64,
  y: F64,
  top: F64,
  bottom: F64,
  radius: F64,
  is_widened: Bool,
  material: MaterialId,
  paint: Paint,
  line: Size,
  top_end: End = :closed,
  bottom_end: End = :closed,
}

// Cylinders that are joined make one body, with no surface inside it. A ring leaves a hole for a
// narrower one.
pub type End = closed | open | ring(hole_radius: F64)

pub spec fn Cylinder.shares_height_with(self, top: F64, bottom: F64) -> Bool {
  bottom < @top and @bottom < top
}

// The axes that a cylinder's faces are made in. Its center line is at `center`, east is `east`
// radians round from x, and a unit looks `scale` pixels wide.
pub data Axes { center: Vec2<F64>, east: F64, scale: F64 }

pub fn Axes.faces(self, cylinder: Cylinder) -> List<Face> {
  Cylinder { top, bottom, material, paint, line, .. } = cylinder
  rim = @circle(cylinder.radius, first_angle: 0.0)
  var found = @end_faces(cylinder.top_end, top, rim)
  found.append(@end_faces(cylinder.bottom_end, bottom, rim))
  for side, corner in rim {
    next = rim[(side + 1) % rim.size]
    found.push([Vec3.of(corner, top), Vec3.of(corner, bottom), Vec3.of(next, top)])
    found.push([Vec3.of(next, top), Vec3.of(corner, bottom), Vec3.of(next, bottom)])
  }

  found.map(corners => Face { corners, material, paint, line })
}

fn Axes.circle(self, radius: F64, first_angle: F64) -> List<Vec2<F64>> {
  sides = count_sides(radius * @scale)
  List.filled_by(sides, side => {
    angle = first_angle + tau * F64(side) / F64(sides)
    vec2(@center.x + radius * angle.cos(), @center.y + radius * angle.sin())
  })
}

fn Axes.end_faces(self, end: End, height: F64, rim: [Vec2<F64>]) -> List<[Place; 3]> {
  flat: List<[Vec2<F64>; 3]> = match end {
    :closed => List.filled_by(rim.size, at => [@center, rim[at], rim[(at + 1) % rim.size]])
    :open => []
    // The cylinder that fills the hole has its first corner to the east.
    :ring(radius) => ring(rim, @circle(radius, first_angle: @east), @east)
  }

  flat.map(([a, b, c]) => [Vec3.of(a, height), Vec3.of(b, height), Vec3.of(c, height)])
}

// Fills the space between two circles' corners. The hole's start at an angle, and the rim's at 0.
fn ring(rim: [Vec2<F64>], hole: [Vec2<F64>], angle: F64) -> List<[Vec2<F64>; 3]> {
  // Each of the rim's corners is joined to the hole's next one, going round.
  lead = angle / tau * F64(rim.size * hole.size)
  offset = lead.round().to_int() else panic("the angle is finite")
  joins = List.filled_by(rim.size + 1, at => (at * hole.size - offset).ceil_div(rim.size))

  var found = List<[Vec2<F64>; 3]>()
  for at, corner in rim {
    next = rim[(at + 1) % rim.size]
    found.push([corner, next, hole[joins[at].floor_mod(hole.size)]])
    for inner in joins[at]..joins[at + 1] {
      found.push([next, hole[inner.floor_mod(hole.size)], hole[(inner + 1).floor_mod(hole.size)]])
    }
  }

  found
}

// How many pixels a flat side may be from the true circle.
pub const max_flat = 1.0 / 16.0

// The camera refuses any column that's wider than this, so it needs no more sides.
const max_radius = 2.0 * F64(raster.reach)

// The count is a multiple of four, so that a column is as wide as it's long from above.
fn count_sides(radius_in_pixels: F64) -> Int {
  needed = pi * (min(radius_in_pixels, max_radius) / (2.0 * max_flat)).sqrt()
  max(needed.ceil().to_int() else panic("the radius is finite"), 8).round_up(4)
}
