// The line from a name to its well, and what it touches. Lengths are in pixels.
//
// A line touches whatever is on its pixels or next to them. Two convex shapes are apart if there's
// an axis along which they don't overlap, and each test here tries the few that could show it.
import vectors { Vec2, vec2 }
import ./rect { Rect }
import ./tops { Top, pixel_center }

// Its ends are pixels.
pub data Leader { from: (Int, Int), to: (Int, Int), thickness: Int }

// It's drawn as squares that overlap, and these are their middle pixels.
pub fn Leader.stamps(self) -> List<(Int, Int)> {
  (run, drop) = (@to.0 - @from.0, @to.1 - @from.1)
  steps = max(run.abs(), drop.abs()) / @thickness.ceil_div(6) + 1
  List.filled_by(steps + 1, step => (@from.0 + run * step / steps, @from.1 + drop * step / steps))
}

pub fn Leader.touches_area(self, area: Rect) -> Bool {
  (first, last) = (pixel_center(area.left, area.top), pixel_center(area.right - 1, area.bottom - 1))
  [across, down, @normal()].all(axis => {
    @along(axis).adjoins(axis, Extent {
      middle: axis.dot(first + last) / 2.0,
      reach: axis.abs().dot(last - first) / 2.0,
    })
  })
}

pub fn Leader.touches_line(self, other: Leader) -> Bool {
  [across, down, @normal(), other.normal()].all(axis => {
    @along(axis).adjoins(axis, other.along(axis))
  })
}

pub fn Leader.touches_top(self, top: Top) -> Bool {
  // However small or flat a top is, it's in some pixel.
  radii = vec2(max(top.radius, 0.5), max(top.rise, 0.5))
  (from, to) = @ends()
  [across, down, @normal(), top.normal_toward(from), top.normal_toward(to)].all(axis => {
    @along(axis)
      .adjoins(axis, Extent { middle: axis.dot(top.center), reach: axis.times(radii).length() })
  })
}

// An axis may have any length.
type Axis = Vec2<F64>

const across: Axis = vec2(1.0, 0.0)
const down: Axis = vec2(0.0, 1.0)

// Where a shape lies along an axis.
type Extent { middle: F64, reach: F64 }

// The furthest along an axis that a pixel's neighbor is.
fn one_pixel(axis: Axis) -> F64 { axis.x.abs() + axis.y.abs() }

// The extra thousandth keeps a float's error from parting two neighbors.
fn Extent.adjoins(self, axis: Axis, other: Extent) -> Bool {
  (@middle - other.middle).abs() <= @reach + other.reach + 1.001 * one_pixel(axis)
}

fn Leader.ends(self) -> (Vec2<F64>, Vec2<F64>) {
  (pixel_center(@from.0, @from.1), pixel_center(@to.0, @to.1))
}

fn Leader.normal(self) -> Axis { vec2(F64(@from.1 - @to.1), F64(@to.0 - @from.0)) }

fn Leader.along(self, axis: Axis) -> Extent {
  // Rounding moves a stamp by less than a pixel, and never out of the box between the ends.
  (from, to) = @ends()
  rounding = if axis.x == 0.0 or axis.y == 0.0 { 0 } else { 1 }
  Extent {
    middle: axis.dot(from + to) / 2.0,
    reach: axis.dot(to - from).abs() / 2.0 + F64(@thickness / 2 + rounding) * one_pixel(axis),
  }
}
