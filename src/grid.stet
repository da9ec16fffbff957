// The grid of the font's dots, on which labels are laid out, and where a well's top lies on it.
import ./rect { Rect, max_side }
import ./tops { Top, to_pixel }

// How many pixels square a dot is.
pub type Dot = Int where 1 <= it <= max_side

// The page is the dots that are wholly in the picture.
pub data Grid { dot: Dot, page: Rect }

// At most this many dots span the picture's shorter side.
const dots_per_side = 600

pub fn Grid.of_picture(width: Int, height: Int) -> Grid {
  dot = min(width, height).ceil_div(dots_per_side)
  Grid { dot, page: Rect { left: 0, top: 0, right: width / dot, bottom: height / dot } }
}

pub fn Grid.to_pixels(self, dots: Rect) -> Rect {
  Rect { left, top, right, bottom } = dots
  Rect { left: left * @dot, top: top * @dot, right: right * @dot, bottom: bottom * @dot }
}

pub fn Grid.middle_pixel(self, column: Int, row: Int) -> (Int, Int) {
  (column * @dot + @dot / 2, row * @dot + @dot / 2)
}

fn Grid.dot_at(self, pixels: F64) -> Int { to_pixel(pixels).floor_div(@dot) }

// The one dot that has a top's center.
pub fn Grid.center_of(self, top: Top) -> Rect {
  (x, y) = (@dot_at(top.center.x), @dot_at(top.center.y))
  Rect { left: x, top: y, right: x + 1, bottom: y + 1 }
}

// A top's highest row, which may be above the page.
pub fn Grid.rim_of(self, top: Top) -> Int { @dot_at(top.center.y - top.rise) }

// The page's dots that have any of a top, a row at a time.
pub fn Grid.rows_of(self, top: Top) -> List<Rect> {
  var found = List<Rect>()
  for row in max(@rim_of(top), 0)..min(@dot_at(top.center.y + top.rise) + 1, @page.bottom) {
    radius = top.radius_between(F64(row * @dot), F64((row + 1) * @dot))
    left = max(@dot_at(top.center.x - radius), 0)
    right = min(@dot_at(top.center.x + radius) + 1, @page.right)
    if left < right { found.push(Rect { left, top: row, right, bottom: row + 1 }) }
  }

  found
}

// The box around a top, with this many more dots on each side.
pub fn Grid.box_around(self, top: Top, across: Int, down: Int) -> Rect {
  Rect {
    left: max(@dot_at(top.center.x - top.radius) - across, 0),
    top: max(@rim_of(top) - down, 0),
    right: min(@dot_at(top.center.x + top.radius) + 1 + across, max_side),
    bottom: min(@dot_at(top.center.y + top.rise) + 1 + down, max_side),
  }
}
