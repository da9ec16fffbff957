// Finds a place for each well's name. Lengths are in the font's dots.
import ./font
import ./rect { Position, Rect }
import ./room { Room }
import ./scene { Name }

// `head` is the dot that has the center of the well's top, and `rim` is that top's highest row.
pub data Request { name: Name, head: Rect, rim: Int }

// A name that was moved needs a line to its head.
pub data Tag { name: Name, head: Rect, plate: Rect, is_moved: Bool }

pub data Layout { tags: List<Tag>, left_out: List<Request> }

pub const padding = 2
const plate_height = font.height + 2 * padding

// How far a plate keeps from other things. A line needs room to be seen, even if it leads under the
// key.
const plate_clearance = 1
const head_clearance = 2
const shortest_line = 5

fn Request.width(self) -> Size { font.width(font.spell(@name)) + 2 * padding }

// The top left of a plate that's just above the well.
fn Request.home(self, width: Size) -> (Int, Int) {
  (@head.left - width / 2, @rim - head_clearance - plate_height)
}

pub fn lay_out(requests: [Request], page: Rect, key: Rect?) -> Layout {
  var layout = Layout { tags: [], left_out: requests.sorted_by(request => request.head.top) }
  for spares_heads in [true, false] {
    var free = Room(page.right, page.bottom, plate_height)
    if key is some(plate) { free.block(plate, shortest_line) }
    for tag in layout.tags { free.block(tag.plate, plate_clearance) }
    if spares_heads {
      for request in requests { free.block(request.head, head_clearance) }
    }

    // No name is moved until the others have had the chance to stay at home.
    layout.place(edit free, is_moved: false)
    layout.place(edit free, is_moved: true)
  }

  layout
}

// Gives each name that's still left out another try.
fn Layout.place(edit self, edit free: Room, is_moved: Bool) {
  waiting = replace(edit @left_out, [])
  for request in waiting {
    found = if is_moved { request.elsewhere(free, @tags) } else { request.at_home(free) }
    if found is some(plate) {
      free.block(plate, plate_clearance)
      @tags.push(Tag { name: request.name, head: request.head, plate, is_moved })
    } else {
      @left_out.push(request)
    }
  }
}

fn Request.at_home(self, free: Room) -> Rect? {
  width = @width()
  (left, top) = @home(width)
  if not free.has(left, top, width) { return none }
  Rect { left, top, right: left + width, bottom: top + plate_height }
}

fn Request.elsewhere(self, free: Room, placed: [Tag]) -> Rect? {
  width = @width()
  lefts = [@home(width).0, @head.right + shortest_line, @head.left - shortest_line - width]
  plates = free.plates(width, lefts).filter(plate => distance(plate, @head) >= shortest_line)
  if plates.is_empty() { return none }

  neighbors = @neighbors(placed)
  plates.min_by(plate => @cost(plate, neighbors))
}

// How many columns or rows lie between two rectangles, whichever is more.
fn distance(a: Rect, b: Rect) -> Int {
  max(max(a.left - b.right, b.left - a.right), max(a.top - b.bottom, b.top - a.bottom))
}

// A name would rather move this much further than hang over its column, and twice as much than
// have a line pass under a plate.
const detour = 60

// Tangles are only counted with a few names, so that a crowd is still quick to place.
const max_neighbors = 16

fn Request.neighbors(self, placed: [Tag]) -> List<Tag> {
  var near = List<Tag>()
  for tag in placed {
    if near.size == max_neighbors { break }
    if min(distance(tag.plate, @head), distance(tag.head, @head)) < detour { near.push(tag) }
  }

  near
}

fn Request.cost(self, plate: Rect, neighbors: [Tag]) -> Int {
  (left, top) = @home(plate.width())
  moved = ((plate.left - left).pow(2) + (plate.top - top).pow(2)).isqrt()
  tangles = neighbors.count(other => {
    passes_under(plate, @head, other.plate) or passes_under(other.plate, other.head, plate)
  })

  moved + detour * (2 * tangles + Int(plate.top > @head.top))
}

// A line starts at the plate's nearest dot to its head.
pub fn line_start(plate: Rect, head: Rect) -> (Int, Int) {
  (head.left.clamp(plate.left, plate.right - 1), head.top.clamp(plate.top, plate.bottom - 1))
}

// Whether the line from a plate to its head touches another plate.
fn passes_under(plate: Rect, head: Rect, other: Rect) -> Bool {
  (x, y) = line_start(plate, head)
  if max(x, head.left) < other.left or min(x, head.left) >= other.right { return false }
  if max(y, head.top) < other.top or min(y, head.top) >= other.bottom { return false }

  (run, drop) = (head.left - x, head.top - y)
  off_center = run * (other.top + other.bottom - 2 * y) - drop * (other.left + other.right - 2 * x)
  off_center.abs() <= run.abs() * other.height() + drop.abs() * other.width()
}
