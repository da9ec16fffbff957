// What's shown of a well: a column, and a collar wherever it passes through something.
part columns/stretches, columns/collars

import ./color
import ./cover { Cover, Stretch }
import ./cylinders { Cylinder }
import ./fragment
import ./scene { Scene, Well }
import ./well_log { Crossing, Row, WellLog }
import ./widening { Widening }

pub fn is_drawn(well: Well, scene: Scene) -> Bool { scene.materials[well.material].is_shown() }

// A well, and all that decides how it's shown in one view.
pub data WellInView { log: read WellLog, hidden: read Cover, scene: read Scene, widening: Widening }

pub fn of_well(view: WellInView) -> List<Cylinder> {
  // However wide it's shown, a well keeps its center line.
  claim result.is_empty() == (view.scene.materials[view.log.well.material].paint.opacity() == 0)
  claim every part in result { view.has_part(part) }

  if not is_drawn(view.log.well, view.scene) { return [] }
  view.column() + view.collars()
}

// It's on the well's center line, and isn't widened if the well is wide enough.
spec fn WellInView.has_part(self, part: Cylinder) -> Bool {
  well = @log.well
  identical(part.x, well.x)
    and identical(part.y, well.y)
    and not (part.is_widened and 2.0 * well.radius * @widening.scale >= F64(@widening.width))
}
