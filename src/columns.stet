// Turns a well into faces: a column, and a collar wherever it passes through something.
import math { pi, tau }
import vectors { vec3 }
import ./color
import ./fragment { Paint }
import ./raster
import ./scene { Face, MaterialId, Scene, Well }
import ./well_log { Row, WellLog }

pub fn is_drawn(well: Well, scene: Scene) -> Bool { scene.materials[well.material].is_shown() }

// The fewest pixels wide that a well is shown.
pub type WellWidth = Int where 0 <= it <= 1000

// `scale` is how many pixels wide a unit of the scene looks.
pub data Widening { width: WellWidth, scale: F64 }

// A well that falls short by less than this many pixels is wide enough, but for a float's error.
const width_tolerance = 1e-6

fn Widening.applies_to(self, well: Well) -> Bool {
  2.0 * well.radius * @scale < F64(@width) - width_tolerance
}

pub fn Widening.shown_radius(self, well: Well) -> F64 {
  if @applies_to(well) { F64(@width) / 2.0 / @scale } else { well.radius }
}

// It's upright, and closed at both ends. `line` is its well's, in the scene.
pub type Cylinder {
  pub readonly x: F64,
  pub readonly y: F64,
  top: F64,
  bottom: F64,
  radius: F64,
  pub readonly is_widened: Bool,
  material: MaterialId,
  paint: Paint,
  line: Size,
}

pub fn of_scene(scene: Scene, widening: Widening) -> List<Cylinder> {
  well_log.of_scene(scene).flat_map(log => of_well(log, scene, widening))
}

// Whether it has a row's material, and reaches this far above and below that row's height.
spec fn Cylinder.marks(self, log: WellLog, row: Row, reach: F64) -> Bool {
  height = F64(log.height_at(row.depth)) / 100.0
  @material == row.material
    and identical(@top, height + reach)
    and identical(@bottom, height - reach)
}

fn of_well(log: WellLog, scene: Scene, widening: Widening) -> List<Cylinder> {
  // However wide it's shown, a well keeps its center line, its ends and its material.
  claim result.is_empty() == (scene.materials[log.well.material].paint.opacity() == 0)
  claim every part in result {
    identical(part.x, log.well.x) and identical(part.y, log.well.y)
  }

  claim if result.first() is some(first) {
    identical(first.top, log.well.top)
      and identical(first.bottom, log.well.bottom)
      and first.paint == scene.materials[log.well.material].paint
  }

  // Each collar is centered on a row of the log.
  claim every at in 1..result.size {
    any row in log.drilled() {
      result[at].marks(log, row, result[0].radius / scene.exaggeration / 2.0)
    }
  }

  // One that's wide enough is left alone.
  claim if 2.0 * log.well.radius * widening.scale >= F64(widening.width) and result.size > 0 {
    identical(result[0].radius, log.well.radius) and every part in result { not part.is_widened }
  }

  if not is_drawn(log.well, scene) { return [] }

  Well { x, y, top, bottom, material, line, .. } = log.well
  radius = widening.shown_radius(log.well)
  is_widened = widening.applies_to(log.well)
  paint = scene.materials[material].paint
  column = Cylinder { x, y, top, bottom, radius, is_widened, material, paint, line }

  var found: List<Cylinder> = [column]
  half_height = radius / scene.exaggeration / 2.0
  for row in log.drilled() {
    crossed = scene.materials[row.material]
    if not crossed.is_shown() { continue }

    height = F64(log.height_at(row.depth)) / 100.0
    found.push(Cylinder {
      ..column,
      top: height + half_height,
      bottom: height - half_height,
      radius: 2.0 * radius,
      material: row.material,
      paint: fragment.paint(crossed.paint.color(), color.opaque),
    })
  }

  found
}

pub fn Cylinder.at_origin(self) -> Cylinder { Cylinder { ..self, x: 0.0, y: 0.0 } }

// `scale` is how many pixels wide a unit of the scene looks.
pub fn Cylinder.faces(self, scale: F64) -> List<Face> {
  sides = count_sides(@radius * scale)
  rim = List.filled_by(sides, side => {
    angle = tau * F64(side) / F64(sides)
    (@x + @radius * angle.cos(), @y + @radius * angle.sin())
  })

  (top_center, bottom_center) = (vec3(@x, @y, @top), vec3(@x, @y, @bottom))
  var found = List<Face>()
  for side, (x, y) in rim {
    (next_x, next_y) = rim[(side + 1) % sides]
    (top, next_top) = (vec3(x, y, @top), vec3(next_x, next_y, @top))
    (bottom, next_bottom) = (vec3(x, y, @bottom), vec3(next_x, next_y, @bottom))
    for corners in [
      [top_center, top, next_top],
      [top, bottom, next_top],
      [next_top, bottom, next_bottom],
      [bottom_center, next_bottom, bottom],
    ] {
      found.push(Face { corners, material: @material, paint: @paint, line: @line })
    }
  }

  found
}

// How many pixels a flat side may be from the true circle.
const max_flat = 1.0 / 16.0

// The camera refuses any column that's wider than this, so it needs no more sides.
const max_radius = 2.0 * F64(raster.reach)

// The count is a multiple of four, so that a column is as wide as it's long from above.
fn count_sides(radius_in_pixels: F64) -> Int {
  needed = pi * (min(radius_in_pixels, max_radius) / (2.0 * max_flat)).sqrt()
  max(needed.ceil().to_int() else panic("the radius is finite"), 8).round_up(4)
}
