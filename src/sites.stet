// Where a well's top is, on the grid of the font's dots.
import ./leaders
import ./pen { Pen }
import ./rect
import ./tops

// How many pixels square a dot is.
pub type Dot = Int where 1 <= it <= rect.max_side

// Where a well is. `head` is the dot that has the center of its top, and `rim` is that top's
// highest row. Every line to it ends in `tip`.
pub data Site { top: tops.Top, dot: Dot, head: rect.Rect, rim: Int, tip: leaders.Leader }

pub fn Site.new(top: tops.Top, dot: Dot) -> Site {
  (x, y) = (dot_at(top.center.x, dot), dot_at(top.center.y, dot))
  head = rect.Rect { left: x, top: y, right: x + 1, bottom: y + 1 }
  center = (tops.to_pixel(top.center.x), tops.to_pixel(top.center.y))
  tip = leaders.Leader { from: center, to: center, thickness: Pen { dot }.edged_stroke() }
  Site { top, dot, head, rim: dot_at(top.center.y - top.rise, dot), tip }
}

fn dot_at(pixels: F64, dot: Dot) -> Int { tops.to_pixel(pixels).floor_div(dot) }

// The page's dots that have any of the top, a row at a time.
pub fn Site.rows(self, page: rect.Rect) -> List<rect.Rect> {
  var found = List<rect.Rect>()
  for top in max(@rim, 0)..min(dot_at(@top.center.y + @top.rise, @dot) + 1, page.bottom) {
    radius = @top.radius_between(F64(top * @dot), F64((top + 1) * @dot))
    left = max(dot_at(@top.center.x - radius, @dot), 0)
    right = min(dot_at(@top.center.x + radius, @dot) + 1, page.right)
    if left < right { found.push(rect.Rect { left, top, right, bottom: top + 1 }) }
  }

  found
}

// The box around the top, with this many more dots on each side.
pub fn Site.grown_box(self, across: Int, down: Int) -> rect.Rect {
  rect.Rect {
    left: max(dot_at(@top.center.x - @top.radius, @dot) - across, 0),
    top: max(@rim - down, 0),
    right: min(dot_at(@top.center.x + @top.radius, @dot) + 1 + across, rect.max_side),
    bottom: min(dot_at(@top.center.y + @top.rise, @dot) + 1 + down, rect.max_side),
  }
}
