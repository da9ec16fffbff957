// How wide `--well-width` shows a well.
import ./scene { Well }

// The fewest pixels wide that a well is shown.
pub type WellWidth = Int where 0 <= it <= 1000

// `scale` is how many pixels wide a unit of the scene looks.
pub data Widening { width: WellWidth, scale: F64 }

// A well that falls short by less than this many pixels is wide enough, but for a float's error.
const width_tolerance = 1e-6

pub fn Widening.applies_to(self, well: Well) -> Bool {
  2.0 * well.radius * @scale < F64(@width) - width_tolerance
}

pub fn Widening.shown_radius(self, well: Well) -> F64 {
  if @applies_to(well) { F64(@width) / 2.0 / @scale } else { well.radius }
}
