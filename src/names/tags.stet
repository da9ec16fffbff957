// A tag is the plate for a well's name, with any line from there to the well's top.
import ../font
import ../grid { Grid }
import ../leaders { Leader }
import ../pen { Pen }
import ../rect { Rect }
import ../scene { Name }
import ../tops { Top }

// A plate's sizes are in dots.
pub const padding = 2
pub const plate_height = font.height + 2 * padding

pub fn plate_width(name: [u8]) -> Size { font.width(font.spell(name)) + 2 * padding }

// How many dots a plate keeps from a top that has no name yet, its own included.
pub const top_clearance = 2

// `plate` is in dots, and `area` is the same in pixels, as the top and the line are.
pub type Tag {
  pub readonly top: Top,
  pub readonly plate: Rect,
  area: Rect,
  pub readonly line: Leader?,
}

pub data NamedTag { name: Name, tag: Tag }

// Whether its area is just its plate's pixels.
pub spec fn Tag.is_on(self, grid: Grid) -> Bool {
  (@area.left, @area.right) == (@plate.left * grid.dot, @plate.right * grid.dot)
    and (@area.top, @area.bottom) == (@plate.top * grid.dot, @plate.bottom * grid.dot)
}

// A plate that's just above its well needs no line.
pub fn Tag.at_home(top: Top, plate: Rect, grid: Grid) -> Tag {
  Tag { top, plate, area: grid.to_pixels(plate), line: none }
}

// Its line starts at the plate's dot that's nearest to `center`, the dot that has the top's center.
pub fn Tag.moved(top: Top, center: Rect, plate: Rect, grid: Grid) -> Tag {
  column = center.left.clamp(plate.left, plate.right - 1)
  row = center.top.clamp(plate.top, plate.bottom - 1)
  line = line_to(top, grid.middle_pixel(column, row), grid)
  Tag { top, plate, area: grid.to_pixels(plate), line }
}

fn line_to(top: Top, from: (Int, Int), grid: Grid) -> Leader {
  Leader { from, to: top.center_pixel(), thickness: Pen { dot: grid.dot }.edged_stroke() }
}

// The margin is in pixels.
pub fn Tag.covers(self, top: Top, margin: Int = 0) -> Bool { top.reaches(@area, margin) }

// Whether a line to another well's top would seem to be this tag's.
fn Tag.obstructs(self, line: Leader, top: Top) -> Bool {
  if line.touches_area(@area) { return true }
  if top.overlaps(@top) { return false }
  line.touches_top(@top) or (@line is some(own) and line.touches_line(own))
}

// Whether its line would seem to be another tag's.
pub fn Tag.tangles(self, other: Tag) -> Bool { @line is some(line) and other.obstructs(line, @top) }

// Whether a tag is in the way at a top's center, where any line to it would have to end.
pub fn is_cut_off(top: Top, placed: [NamedTag], grid: Grid) -> Bool {
  end = line_to(top, top.center_pixel(), grid)
  placed.any(other => other.tag.obstructs(end, top))
}
