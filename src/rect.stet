// Rectangles on a grid, whose cells are either pixels or the font's dots.

// The most pixels along a side of a picture.
pub const max_side = 16_384

pub type Position = Int where 0 <= it <= max_side

// `right` and `bottom` are just outside it.
pub data Rect { left: Position, top: Position, right: Position, bottom: Position }
  where left < right and top < bottom

pub fn Rect.width(self) -> Position { @right - @left }
pub fn Rect.height(self) -> Position { @bottom - @top }
pub fn Rect.area(self) -> Size { @width() * @height() }

// A cell's index, counting along the rows from the top left.
pub fn Rect.index_of(self, x: Position, y: Position) -> Size {
  proved require @has(x, y)
  claim result < @area() and @x_at(result) == x and @y_at(result) == y
  claim every index in 0..@area() {
    if @x_at(index) == x and @y_at(index) == y { index == result }
  }

  (y - @top) * @width() + x - @left
}

pub spec fn Rect.x_at(self, index: Int) -> Int {
  opaque

  claim @left <= result < @right

  @left + index.floor_mod(@width())
}

pub spec fn Rect.y_at(self, index: Int) -> Int {
  opaque

  claim if 0 <= index < @area() { @top <= result < @bottom }

  @top + index.floor_div(@width())
}

pub fn Rect.overlaps(self, other: Rect) -> Bool {
  claim every x: Int, y: Int {
    if @has(x, y) and other.has(x, y) { result }
  }

  @left < other.right and other.left < @right and @top < other.bottom and other.top < @bottom
}

// How many columns or rows lie between the two, whichever is more.
pub fn Rect.distance_to(self, other: Rect) -> Int {
  max(max(@left - other.right, other.left - @right), max(@top - other.bottom, other.top - @bottom))
}

// Cuts across the longer side.
pub fn Rect.halves(self) -> (Rect, Rect)? {
  // Splitting ends, and only at a single cell.
  claim (result is none) == (@width() == 1 and @height() == 1)
  claim if result is some((a, b)) { a.area() < @area() and b.area() < @area() }

  // No cell is lost, gained or in both halves.
  claim if result is some((a, b)) {
    every x: Int, y: Int { Int(a.has(x, y)) + Int(b.has(x, y)) == Int(@has(x, y)) }
  }

  if @width() > @height() {
    middle = @left + @width() / 2
    (Rect { ..self, right: middle }, Rect { ..self, left: middle })
  } else if @height() > 1 {
    middle = @top + @height() / 2
    (Rect { ..self, bottom: middle }, Rect { ..self, top: middle })
  } else {
    none
  }
}

pub spec fn Rect.has(self, x: Int, y: Int) -> Bool { @left <= x < @right and @top <= y < @bottom }

pub spec fn Rect.contains(self, other: Rect) -> Bool {
  @left <= other.left and other.right <= @right and @top <= other.top and other.bottom <= @bottom
}
