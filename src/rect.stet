// Rectangles of pixels.

// The most pixels along a side of a picture.
pub const max_side = 16_384

pub type Position = Int where 0 <= it <= max_side

// `right` and `bottom` are just outside it.
pub data Rect { left: Position, top: Position, right: Position, bottom: Position }
  where left < right and top < bottom

pub fn Rect.width(self) -> Position { @right - @left }
pub fn Rect.height(self) -> Position { @bottom - @top }
pub fn Rect.area(self) -> Size { @width() * @height() }

pub fn Rect.overlaps(self, other: Rect) -> Bool {
  claim every x: Int, y: Int {
    if @has(x, y) and other.has(x, y) { result }
  }

  @left < other.right and other.left < @right and @top < other.bottom and other.top < @bottom
}

// Cuts across the longer side.
pub fn Rect.halves(self) -> (Rect, Rect)? {
  // Splitting ends, and only at a single pixel.
  claim (result is none) == (@width() == 1 and @height() == 1)
  claim if result is some((a, b)) { a.area() < @area() and b.area() < @area() }

  // No pixel is lost, gained or drawn twice.
  claim if result is some((a, b)) {
    every x: Int, y: Int { Int(a.has(x, y)) + Int(b.has(x, y)) == Int(@has(x, y)) }
  }

  if @width() > @height() {
    middle = @left + @width() / 2
    (Rect { ..self, right: middle }, Rect { ..self, left: middle })
  } else if @height() > 1 {
    middle = @top + @height() / 2
    (Rect { ..self, bottom: middle }, Rect { ..self, top: middle })
  } else {
    none
  }
}

pub spec fn Rect.has(self, x: Int, y: Int) -> Bool { @left <= x < @right and @top <= y < @bottom }
