// What's shown of a well: a column, and a collar wherever it passes through something.
part columns/stretches, columns/collars

import ./color
import ./cover { Cover, Stretch }
import ./cylinders { Cylinder }
import ./fragment
import ./scene { Scene, Well }
import ./well_log { Crossing, Row, WellLog }
import ./widening { Widening }

pub fn is_drawn(well: Well, scene: Scene) -> Bool { scene.materials[well.material].is_shown() }

// A well, and all that decides how it's shown in one view.
pub data WellInView { log: read WellLog, hidden: read Cover, scene: read Scene, widening: Widening }

// The column is in stretches, from the top down.
pub data Shape { column: List<Cylinder>, collars: List<Cylinder> }

pub fn of_well(view: WellInView) -> Shape {
  claim if view.scene.materials[view.log.well.material].paint.opacity() == 0 {
    result.column.is_empty() and result.collars.is_empty()
  } else {
    view.has_column(result.column)
  }

  claim every part in result.collars { view.has_collar(part) }

  if not is_drawn(view.log.well, view.scene) { return Shape { column: [], collars: [] } }
  Shape { column: view.column(), collars: view.collars() }
}

// The stretches run from the well's top to its bottom with no gap, in its paint. Each has the
// well's real radius, unless none of it is hidden.
spec fn WellInView.has_column(self, stretches: [Cylinder]) -> Bool {
  well = @log.well
  (stretches.first() is some(first) and identical(first.top, well.top))
    and (stretches.last() is some(last) and identical(last.bottom, well.bottom))
    and (every at in 1..stretches.size { identical(stretches[at].top, stretches[at - 1].bottom) })
    and every part in stretches {
      @has_part(part)
        and part.paint == @scene.materials[well.material].paint
        and identical(part.radius, @column_radius(part.is_widened))
        and @widens_only_in_sight(part)
    }
}

// It marks a row of the log, in that row's material, though its top may have been cut off.
spec fn WellInView.has_collar(self, part: Cylinder) -> Bool {
  @has_part(part) and any row in @log.drilled() {
    (top, bottom) = @ends_around(row, part.is_widened)
    part.material == row.material
      and (identical(part.top, top) or part.top < top)
      and identical(part.bottom, bottom)
  }
}

// It's on the well's center line, and isn't widened if the well is wide enough.
spec fn WellInView.has_part(self, part: Cylinder) -> Bool {
  well = @log.well
  identical(part.x, well.x)
    and identical(part.y, well.y)
    and not (part.is_widened and 2.0 * well.radius * @widening.scale >= F64(@widening.width))
}

spec fn WellInView.widens_only_in_sight(self, part: Cylinder) -> Bool {
  not part.is_widened or every stretch in @hidden.stretches {
    not part.shares_height_with(stretch.top, stretch.bottom)
  }
}

spec fn WellInView.column_radius(self, is_widened: Bool) -> F64 {
  if is_widened { @widening.shown_radius(@log.well) } else { @log.well.radius }
}

// The top and bottom of a whole collar that's centered on a row's height.
spec fn WellInView.ends_around(self, row: Row, is_widened: Bool) -> (F64, F64) {
  height = F64(@log.height_at(row.depth)) / 100.0
  reach = @column_radius(is_widened) / @scene.exaggeration / 2.0
  (height + reach, height - reach)
}
