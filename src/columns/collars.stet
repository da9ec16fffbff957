// Makes a collar for each row of a well's log, and cuts those that overlap.
part of columns

fn WellInView.collars(self) -> List<Cylinder> {
  claim every part in result { @has_collar(part) }

  whole = @whole_collars()

  // A buried collar mustn't change a widened one, which is in sight. So each size is stacked by
  // itself, unless they're so alike that their flat sides could cross, and make stripes.
  growth = 2.0 * (@widening.shown_radius(@log.well) - @log.well.radius) * @widening.scale
  if growth <= cylinders.max_flat { return stacked(whole) }

  wide = stacked(whole.filter(part => part.is_widened))
  thin = stacked(whole.filter(part => not part.is_widened))
  wide + thin
}

// They may overlap.
fn WellInView.whole_collars(self) -> List<Cylinder> {
  claim every part in result {
    @has_part(part) and any row in @log.drilled() { @is_centered_on(part, row) }
  }

  widened = @widened_rows()
  rows = @log.drilled().filter(row => @scene.materials[row.material].is_shown())
  whole = rows.map(row => @collar(row, widened.has(row)))
  prove every at, part in whole {
    @is_centered_on(part, rows[at]) and @log.drilled().has(rows[at])
  }

  whole
}

// Whether a collar has a row's material, and is centered on that row's height.
spec fn WellInView.is_centered_on(self, part: Cylinder, row: Row) -> Bool {
  (top, bottom) = @ends_around(row, part.is_widened)
  part.material == row.material and identical(part.top, top) and identical(part.bottom, bottom)
}

fn WellInView.collar(self, row: Row, is_widened: Bool) -> Cylinder {
  claim @is_centered_on(result, row)

  well = @log.well
  radius = if is_widened { @widening.shown_radius(well) } else { well.radius }
  Cylinder {
    x: well.x,
    y: well.y,
    top: @height_of(row) + collar_reach(radius, @scene),
    bottom: @height_of(row) - collar_reach(radius, @scene),
    radius: 2.0 * radius,
    is_widened,
    material: row.material,
    paint: fragment.paint(@scene.materials[row.material].paint.color(), color.opaque),
    line: well.line,
  }
}

fn WellInView.height_of(self, row: Row) -> F64 { F64(@log.height_at(row.depth)) / 100.0 }

// How far a collar reaches above and below its row, on a column of this radius.
fn collar_reach(radius: F64, scene: Scene) -> F64 { radius / scene.exaggeration / 2.0 }

// How far beyond a well's ends its collars may reach, at its real size. Their rows are rounded.
pub fn overhang(well: Well, scene: Scene) -> F64 { collar_reach(well.radius, scene) + 0.01 }

fn WellInView.widened_rows(self) -> Set<Row> {
  if not @widening.applies_to(@log.well) { return Set() }
  seen = @log.crossings.filter(crossing => @is_in_sight(crossing))
  Set.of(seen.map(crossing => crossing.row))
}

// A log goes by thousandths, so heights that are closer than this are the same.
const height_tolerance = 0.0005

// Rounding could sink a row into the rock that it marks, so this goes by the crossing itself. If
// that's beyond both the column and its real collar, the nearest place on them stands in for it.
fn WellInView.is_in_sight(self, crossing: Crossing) -> Bool {
  (height, reach) = (@height_of(crossing.row), collar_reach(@log.well.radius, @scene))
  (low, high) = (min(@log.well.bottom, height - reach), max(@log.well.top, height + reach))
  not @hidden.hides(Stretch {
    top: (crossing.height + height_tolerance).clamp(low, high),
    bottom: (crossing.height - height_tolerance).clamp(low, high),
  })
}

// Keeps the part of each collar that reaches below the earlier ones.
fn stacked(wholes: [Cylinder]) -> List<Cylinder> {
  // No two share a height, where they'd tie in depth and leave their colors to decide.
  claim every later in 0..result.size, earlier in 0..later {
    not result[later].shares_height_with(result[earlier].top, result[earlier].bottom)
  }

  claim every part in result {
    any whole in wholes { is_cut_from(part, whole) }
  }

  var found = List<Cylinder>()
  for uncut in wholes {
    invariant run_down(found)

    var next = uncut
    if edit found.last() is some(last) {
      if not (next.bottom < last.bottom) { continue }
      if next.top > last.bottom { hang_from(edit next, edit last) }
    }

    found.push(next)
  }

  found
}

spec fn is_cut_from(part: Cylinder, whole: Cylinder) -> Bool {
  (identical(part.top, whole.top) or part.top < whole.top) and identical(part, Cylinder {
    ..whole,
    top: part.top,
    top_end: part.top_end,
    bottom_end: part.bottom_end,
  })
}

spec fn run_down(stack: [Cylinder]) -> Bool {
  every later in 0..stack.size, earlier in 0..later {
    stack[later].bottom < stack[earlier].bottom and not (stack[later].top > stack[earlier].bottom)
  }
}

// Cuts a collar down to the part that's below another.
fn hang_from(edit part: Cylinder, edit above: Cylinder) {
  // If little is left, their two bottoms could tie in depth, so they're made one body.
  if part.is_widened == above.is_widened and above.bottom < (part.top + part.bottom) / 2.0 {
    above.bottom_end = :open
    part.top_end = :open
  }

  part.top = above.bottom
}
