// What's shown of a well: a column, and a collar wherever it passes through something.
import ./color
import ./cover { Cover, Stretch }
import ./cylinders { Cylinder }
import ./fragment
import ./scene { Scene, Well }
import ./well_log { Crossing, Row, WellLog }

pub fn is_drawn(well: Well, scene: Scene) -> Bool { scene.materials[well.material].is_shown() }

// The fewest pixels wide that a well is shown.
pub type WellWidth = Int where 0 <= it <= 1000

// `scale` is how many pixels wide a unit of the scene looks.
pub data Widening { width: WellWidth, scale: F64 }

// A well that falls short by less than this many pixels is wide enough, but for a float's error.
const width_tolerance = 1e-6

pub fn Widening.applies_to(self, well: Well) -> Bool {
  2.0 * well.radius * @scale < F64(@width) - width_tolerance
}

pub fn Widening.shown_radius(self, well: Well) -> F64 {
  if @applies_to(well) { F64(@width) / 2.0 / @scale } else { well.radius }
}

pub fn of_well(log: WellLog, hidden: Cover, scene: Scene, widening: Widening) -> List<Cylinder> {
  // However wide it's shown, a well keeps its center line.
  claim result.is_empty() == (scene.materials[log.well.material].paint.opacity() == 0)
  claim every part in result { is_part_of(part, log.well, widening) }

  if not is_drawn(log.well, scene) { return [] }

  stretches = column(log.well, hidden, scene, widening)
  whole = collars(log, hidden, scene, widening)

  // A buried collar mustn't change a widened one, which is in sight. So each size is stacked by
  // itself, unless they're so alike that their flat sides could cross, and make stripes.
  growth = 2.0 * (widening.shown_radius(log.well) - log.well.radius) * widening.scale
  if growth <= cylinders.max_flat { return stretches + stacked(whole) }

  wide = stacked(whole.filter(part => part.is_widened))
  thin = stacked(whole.filter(part => not part.is_widened))
  stretches + wide + thin
}

// It's on the well's center line, and isn't widened if the well is wide enough.
spec fn is_part_of(part: Cylinder, well: Well, widening: Widening) -> Bool {
  identical(part.x, well.x)
    and identical(part.y, well.y)
    and not (part.is_widened and 2.0 * well.radius * widening.scale >= F64(widening.width))
}

// Its stretches, from the top down.
fn column(well: Well, hidden: Cover, scene: Scene, widening: Widening) -> List<Cylinder> {
  // They run from the well's top to its bottom with no gap, in its material.
  claim result.first() is some(first) and identical(first.top, well.top)
  claim result.last() is some(last) and identical(last.bottom, well.bottom)
  claim every at in 1..result.size { identical(result[at].top, result[at - 1].bottom) }
  claim every part in result {
    is_part_of(part, well, widening) and part.paint == scene.materials[well.material].paint
  }

  // Each has the well's real radius, unless none of it is hidden.
  claim every part in result {
    is_wide_only_in_sight(part, hidden) and (part.is_widened or identical(part.radius, well.radius))
  }

  Well { x, y, top, bottom, material, line, .. } = well
  radius = widening.shown_radius(well)
  is_widened = widening.applies_to(well)
  paint = scene.materials[material].paint

  var found = List<Cylinder>()
  var rest = Cylinder { x, y, top, bottom, radius, is_widened, material, paint, line }
  if not is_widened { return [rest] }

  for done, stretch in hidden.stretches {
    invariant every passed in hidden.stretches[..done] {
      not rest.shares_height_with(passed.top, passed.bottom)
    }

    invariant every part in found { is_wide_only_in_sight(part, hidden) }

    prove every later in done..hidden.stretches.size {
      later == done or hidden.stretches[later].top <= stretch.top
    }

    if not (stretch.bottom < rest.top and bottom < stretch.top) { continue }

    var thin = Cylinder { ..rest, radius: well.radius, is_widened: false }
    if stretch.top < rest.top {
      found.push(Cylinder { ..rest, bottom: stretch.top, bottom_end: :ring(well.radius) })
      thin = Cylinder { ..thin, top: stretch.top, top_end: :open }
    }

    if stretch.bottom <= bottom { return found + [thin] }
    found.push(Cylinder { ..thin, bottom: stretch.bottom, bottom_end: :open })
    rest = Cylinder { ..rest, top: stretch.bottom, top_end: :ring(well.radius) }
  }

  found + [rest]
}

spec fn is_wide_only_in_sight(part: Cylinder, hidden: Cover) -> Bool {
  not part.is_widened or every stretch in hidden.stretches {
    not part.shares_height_with(stretch.top, stretch.bottom)
  }
}

// How far a collar reaches above and below its row, on a column of this radius.
fn collar_reach(radius: F64, scene: Scene) -> F64 { radius / scene.exaggeration / 2.0 }

fn height_of(row: Row, log: WellLog) -> F64 { F64(log.height_at(row.depth)) / 100.0 }

// How far beyond a well's ends its collars may reach, at its real size. Their rows are rounded.
pub fn overhang(well: Well, scene: Scene) -> F64 { collar_reach(well.radius, scene) + 0.01 }

// A log goes by thousandths, so heights that are closer than this are the same.
const height_tolerance = 0.0005

// Rounding could sink a row into the rock that it marks, so this goes by the crossing itself. If
// that's beyond both the column and its real collar, the nearest place on them stands in for it.
fn is_in_sight(crossing: Crossing, log: WellLog, hidden: Cover, scene: Scene) -> Bool {
  (height, reach) = (height_of(crossing.row, log), collar_reach(log.well.radius, scene))
  (low, high) = (min(log.well.bottom, height - reach), max(log.well.top, height + reach))
  not hidden.hides(Stretch {
    top: (crossing.height + height_tolerance).clamp(low, high),
    bottom: (crossing.height - height_tolerance).clamp(low, high),
  })
}

// Whether it has a row's material, and is centered on that row's height.
spec fn marks(part: Cylinder, row: Row, log: WellLog, scene: Scene, widening: Widening) -> Bool {
  height = F64(log.height_at(row.depth)) / 100.0
  radius = if part.is_widened { widening.shown_radius(log.well) } else { log.well.radius }
  reach = radius / scene.exaggeration / 2.0
  part.material == row.material
    and identical(part.top, height + reach)
    and identical(part.bottom, height - reach)
}

// They're whole, so they may overlap.
fn collars(log: WellLog, hidden: Cover, scene: Scene, widening: Widening) -> List<Cylinder> {
  claim every part in result {
    is_part_of(part, log.well, widening)
      and any row in log.drilled() { marks(part, row, log, scene, widening) }
  }

  seen = log.crossings.filter(crossing => is_in_sight(crossing, log, hidden, scene))
  widened = if widening.applies_to(log.well) { Set.of(seen.map(at => at.row)) } else { Set<Row>() }
  rows = log.drilled().filter(row => scene.materials[row.material].is_shown())
  whole = rows.map(row => collar(row, widened.has(row), log, scene, widening))
  prove every at, part in whole {
    marks(part, rows[at], log, scene, widening) and log.drilled().has(rows[at])
  }

  whole
}

spec fn is_cut_from(part: Cylinder, whole: Cylinder) -> Bool {
  (identical(part.top, whole.top) or part.top < whole.top) and identical(part, Cylinder {
    ..whole,
    top: part.top,
    top_end: part.top_end,
    bottom_end: part.bottom_end,
  })
}

spec fn run_down(stack: [Cylinder]) -> Bool {
  every later in 0..stack.size, earlier in 0..later {
    stack[later].bottom < stack[earlier].bottom and not (stack[later].top > stack[earlier].bottom)
  }
}

// Keeps the part of each collar that reaches below the earlier ones.
fn stacked(wholes: [Cylinder]) -> List<Cylinder> {
  // No two share a height, where they'd tie in depth and leave their colors to decide.
  claim every later in 0..result.size, earlier in 0..later {
    not result[later].shares_height_with(result[earlier].top, result[earlier].bottom)
  }

  claim every part in result {
    any whole in wholes { is_cut_from(part, whole) }
  }

  var found = List<Cylinder>()
  for uncut in wholes {
    invariant run_down(found)

    var next = uncut
    if edit found.last() is some(last) {
      if not (next.bottom < last.bottom) { continue }
      if next.top > last.bottom { hang_from(edit next, edit last) }
    }

    found.push(next)
  }

  found
}

// Cuts a collar down to the part that's below another.
fn hang_from(edit part: Cylinder, edit above: Cylinder) {
  // If little is left, their two bottoms could tie in depth, so they're made one body.
  if part.is_widened == above.is_widened and above.bottom < (part.top + part.bottom) / 2.0 {
    above.bottom_end = :open
    part.top_end = :open
  }

  part.top = above.bottom
}

fn collar(row: Row, is_widened: Bool, log: WellLog, scene: Scene, widening: Widening) -> Cylinder {
  claim marks(result, row, log, scene, widening)

  radius = if is_widened { widening.shown_radius(log.well) } else { log.well.radius }
  Cylinder {
    x: log.well.x,
    y: log.well.y,
    top: height_of(row, log) + collar_reach(radius, scene),
    bottom: height_of(row, log) - collar_reach(radius, scene),
    radius: 2.0 * radius,
    is_widened,
    material: row.material,
    paint: fragment.paint(scene.materials[row.material].paint.color(), color.opaque),
    line: log.well.line,
  }
}
