// How bad each place is for a name that has to move, as a distance in dots.
import ../grid { Grid }
import ../rect { Rect }
import ../tops { Top }
import ./rounds { shortest_line }
import ./tags { top_clearance }

// A name would rather move this much further than hang over its column, stand beside another well,
// or stand straight above or below one that still needs a line.
const detour = 60

pub type Costs {
  grid: Grid,
  home: (Int, Int),
  center_row: Int,
  waiting_columns: List<Int>,
  nearby: List<Top>,
}

// `center` is the dot at the center of the well's top, and `home` is the top left of its plate if
// that hadn't moved. The other tops are those nearby.
pub fn Costs.new(
  center: Rect,
  home: (Int, Int),
  waiting: [Top],
  named: [Top],
  grid: Grid,
) -> Costs {
  Costs {
    grid,
    home,
    center_row: center.top,
    waiting_columns: waiting.map(other => Int(grid.center_of(other).left)),
    nearby: waiting + named,
  }
}

pub fn Costs.of(self, plate: Rect) -> Int { @of_moving(plate) + @of_crowding(plate) }

// Most places are ruled out by their distance, which is quicker to work out.
pub fn Costs.is_below(self, plate: Rect, limit: Int) -> Bool {
  moving = @of_moving(plate)
  moving < limit and moving + @of_crowding(plate) < limit
}

fn Costs.of_moving(self, plate: Rect) -> Int {
  moved = ((plate.left - @home.0).pow(2) + (plate.top - @home.1).pow(2)).isqrt()
  moved + detour * Int(plate.top > @center_row)
}

fn Costs.of_crowding(self, plate: Rect) -> Int {
  (left, right) = (plate.left - top_clearance, plate.right + top_clearance)
  hemmed_in = @waiting_columns.count(column => left <= column < right)

  (area, margin) = (@grid.to_pixels(plate), 2 * shortest_line * @grid.dot)
  beside = @nearby.count(top => top.reaches(area, margin))
  detour * (hemmed_in + beside)
}
