// Finds a place for each well's name. Lengths are in the font's dots.
import ./font
import ./rect { Position, Rect }
import ./room { Room }
import ./scene { Name }

// `head` is the dot that has the center of the well's top, and `rim` is that top's highest row.
pub data Request { name: Name, head: Rect, rim: Int }

// A name that was moved needs a line to its head.
pub data Tag { name: Name, head: Rect, plate: Rect, is_moved: Bool }

pub data Layout { tags: List<Tag>, left_out: List<Request> }

pub const padding = 2
const plate_height = font.height + 2 * padding

// How far a plate keeps from other things. A line needs room to be seen, even if it leads under the
// key.
const plate_clearance = 1
const head_clearance = 2
const shortest_line = 5

fn plate_width(name: [u8]) -> Size { font.width(font.spell(name)) + 2 * padding }

// The top left of a plate that's just above the well.
fn Request.home(self, width: Size) -> (Int, Int) {
  (@head.left - width / 2, @rim - head_clearance - plate_height)
}

spec fn is_usable(plate: Rect, page: Rect, key: Rect?) -> Bool {
  plate.right <= page.right
    and plate.bottom <= page.bottom
    and not (key is some(taken) and plate.overlaps(taken))
}

// Each plate is wholly on the page, and clear of the key and the others.
spec fn are_apart(placed: [Tag], page: Rect, key: Rect?) -> Bool {
  every at, tag in placed {
    is_usable(tag.plate, page, key)
      and every before in 0..at { not tag.plate.overlaps(placed[before].plate) }
  }
}

spec fn keeps_clear(free: Room, placed: [Tag], page: Rect, key: Rect?) -> Bool {
  free.plate_height == plate_height and every plate: Rect {
    if free.fits(plate) {
      is_usable(plate, page, key) and every tag in placed { not plate.overlaps(tag.plate) }
    }
  }
}

spec fn Layout.count(self, name: Name) -> Int {
  @tags.count(tag => tag.name == name) + @left_out.count(request => request.name == name)
}

pub fn lay_out(requests: [Request], page: Rect, key: Rect?) -> Layout {
  claim are_apart(result.tags, page, key)

  // Each name is either placed or left out, once.
  claim every name: Name {
    result.count(name) == requests.count(request => request.name == name)
  }

  var layout = Layout { tags: [], left_out: requests.sorted_by(request => request.head.top) }
  layout.fill(page, key, spared: requests)
  layout.fill(page, key, spared: [])
  layout
}

// Places as many more names as fit without covering the heads that are spared.
fn Layout.fill(edit self, page: Rect, key: Rect?, spared: [Request]) {
  proved require are_apart(@tags, page, key)
  claim are_apart(@tags, page, key)
  claim every name: Name { @count(name) == (old self).count(name) }

  var free = room_around(@tags, page, key, spared)

  // No name is moved until the others have had the chance to stay at home.
  @place(edit free, is_moved: false)
  @place(edit free, is_moved: true)
}

fn room_around(placed: [Tag], page: Rect, key: Rect?, spared: [Request]) -> Room {
  claim keeps_clear(result, placed, page, key)

  var free = Room(page.right, page.bottom, plate_height)
  if key is some(plate) { free.block(plate, shortest_line) }
  for done, tag in placed {
    invariant keeps_clear(free, placed[..done], page, key)

    free.block(tag.plate, plate_clearance)
  }

  for request in spared { free.block(request.head, head_clearance) }

  free
}

// Gives each name that's still left out another try.
fn Layout.place(edit self, edit free: Room, is_moved: Bool) {
  claim every page: Rect, key: Rect? {
    if are_apart(old @tags, page, key) and keeps_clear(old free, old @tags, page, key) {
      are_apart(@tags, page, key) and keeps_clear(free, @tags, page, key)
    }
  }

  claim every name: Name { @count(name) == (old self).count(name) }

  waiting = replace(edit @left_out, [])
  for done, request in waiting {
    invariant every page: Rect, key: Rect? {
      if are_apart(old @tags, page, key) and keeps_clear(old free, old @tags, page, key) {
        are_apart(@tags, page, key) and keeps_clear(free, @tags, page, key)
      }
    }

    invariant every name: Name {
      @count(name)
        == (old @tags).count(tag => tag.name == name)
          + waiting[..done].count(tried => tried.name == name)
    }

    found = if is_moved { request.elsewhere(free, @tags) } else { request.at_home(free) }
    if found is some(plate) {
      free.block(plate, plate_clearance)
      @tags.push(Tag { name: request.name, head: request.head, plate, is_moved })
    } else {
      @left_out.push(request)
    }
  }
}

fn Request.at_home(self, free: Room) -> Rect? {
  claim if result is some(plate) { free.fits(plate) }

  width = plate_width(@name)
  (left, top) = @home(width)
  if not free.has(left, top, width) { return none }
  Rect { left, top, right: left + width, bottom: top + free.plate_height }
}

fn Request.elsewhere(self, free: Room, placed: [Tag]) -> Rect? {
  claim if result is some(plate) { free.fits(plate) }

  width = plate_width(@name)
  lefts = [@home(width).0, @head.right + shortest_line, @head.left - shortest_line - width]
  plates = free.plates(width, lefts).filter(plate => distance(plate, @head) >= shortest_line)
  if plates.is_empty() { return none }

  neighbors = @neighbors(placed)
  plates.min_by(plate => @cost(plate, neighbors))
}

// How many columns or rows lie between two rectangles, whichever is more.
fn distance(a: Rect, b: Rect) -> Int {
  max(max(a.left - b.right, b.left - a.right), max(a.top - b.bottom, b.top - a.bottom))
}

// A name would rather move this much further than hang over its column, and twice as much than
// have a line pass under a plate.
const detour = 60

// Tangles are only counted with a few names, so that a crowd is still quick to place.
const max_neighbors = 16

fn Request.neighbors(self, placed: [Tag]) -> List<Tag> {
  var near = List<Tag>()
  for tag in placed {
    if near.size == max_neighbors { break }
    if min(distance(tag.plate, @head), distance(tag.head, @head)) < detour { near.push(tag) }
  }

  near
}

fn Request.cost(self, plate: Rect, neighbors: [Tag]) -> Int {
  (left, top) = @home(plate.width())
  moved = ((plate.left - left).pow(2) + (plate.top - top).pow(2)).isqrt()
  tangles = neighbors.count(other => {
    passes_under(plate, @head, other.plate) or passes_under(other.plate, other.head, plate)
  })

  moved + detour * (2 * tangles + Int(plate.top > @head.top))
}

// A line starts at the plate's nearest dot to its head.
pub fn line_start(plate: Rect, head: Rect) -> (Int, Int) {
  (head.left.clamp(plate.left, plate.right - 1), head.top.clamp(plate.top, plate.bottom - 1))
}

// Whether the line from a plate to its head touches another plate.
fn passes_under(plate: Rect, head: Rect, other: Rect) -> Bool {
  (x, y) = line_start(plate, head)
  if max(x, head.left) < other.left or min(x, head.left) >= other.right { return false }
  if max(y, head.top) < other.top or min(y, head.top) >= other.bottom { return false }

  (run, drop) = (head.left - x, head.top - y)
  off_center = run * (other.top + other.bottom - 2 * y) - drop * (other.left + other.right - 2 * x)
  off_center.abs() <= run.abs() * other.height() + drop.abs() * other.width()
}
