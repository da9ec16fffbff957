// Finds a place for each well's name. Lengths are in the font's dots.
import ./font
import ./rect { Position, Rect }
import ./room { Room }
import ./scene { Name }
import ./tops { Top }

// How many pixels square a dot is.
pub type Dot = Int where 1 <= it <= rect.max_side

// Where a well is. `head` is the dot that has the center of its top, and `rim` is that top's
// highest row.
pub data Site { top: Top, dot: Dot, head: Rect, rim: Int }

pub fn Site.new(top: Top, dot: Dot) -> Site {
  (x, y) = (dot_at(top.center.x, dot), dot_at(top.center.y, dot))
  head = Rect { left: x, top: y, right: x + 1, bottom: y + 1 }
  Site { top, dot, head, rim: dot_at(top.center.y - top.rise, dot) }
}

fn dot_at(pixels: F64, dot: Dot) -> Int { tops.to_pixel(pixels).floor_div(dot) }

fn in_pixels(area: Rect, dot: Dot) -> Rect {
  Rect { left, top, right, bottom } = area
  Rect { left: left * dot, top: top * dot, right: right * dot, bottom: bottom * dot }
}

// The page's dots that have any of the top, a row at a time.
fn Site.rows(self, page: Rect) -> List<Rect> {
  var found = List<Rect>()
  for top in max(@rim, 0)..min(dot_at(@top.center.y + @top.rise, @dot) + 1, page.bottom) {
    radius = @top.radius_between(F64(top * @dot), F64((top + 1) * @dot))
    left = max(dot_at(@top.center.x - radius, @dot), 0)
    right = min(dot_at(@top.center.x + radius, @dot) + 1, page.right)
    if left < right { found.push(Rect { left, top, right, bottom: top + 1 }) }
  }

  found
}

pub data Request { name: Name, site: Site }

// A name that was moved needs a line to its well.
pub data Tag { name: Name, site: Site, plate: Rect, is_moved: Bool }

fn Tag.covers(self, top: Top, margin: Int = 0) -> Bool {
  top.reaches(in_pixels(@plate, @site.dot), margin * @site.dot)
}

// The tops that names keep off. Each case is for the names that the one before had no room for.
type Spared = every_top | named_tops | no_top

pub data Layout { tags: List<Tag>, left_out: List<Request> }

pub const padding = 2
const plate_height = font.height + 2 * padding

// How far a plate keeps from other things. A line needs room to be seen, even if it leads under the
// key.
const plate_clearance = 1
const head_clearance = 2
const shortest_line = 5

fn plate_width(name: [u8]) -> Size { font.width(font.spell(name)) + 2 * padding }

// The top left of a plate that's just above the well.
fn Request.home(self, width: Size) -> (Int, Int) {
  (@site.head.left - width / 2, @site.rim - head_clearance - plate_height)
}

spec fn is_usable(plate: Rect, page: Rect, key: Rect?) -> Bool {
  plate.right <= page.right
    and plate.bottom <= page.bottom
    and not (key is some(taken) and plate.overlaps(taken))
}

// Each plate is wholly on the page, and clear of the key and the others.
spec fn are_apart(placed: [Tag], page: Rect, key: Rect?) -> Bool {
  every at, tag in placed {
    is_usable(tag.plate, page, key)
      and every before in 0..at { not tag.plate.overlaps(placed[before].plate) }
  }
}

spec fn keeps_clear(free: Room, placed: [Tag], page: Rect, key: Rect?) -> Bool {
  free.plate_height == plate_height and every plate: Rect {
    if free.fits(plate) {
      is_usable(plate, page, key) and every tag in placed { not plate.overlaps(tag.plate) }
    }
  }
}

spec fn Layout.count(self, name: Name) -> Int {
  @tags.count(tag => tag.name == name) + @left_out.count(request => request.name == name)
}

pub fn lay_out(requests: [Request], page: Rect, key: Rect?) -> Layout {
  claim are_apart(result.tags, page, key)

  // Each name is either placed or left out, once.
  claim every name: Name {
    result.count(name) == requests.count(request => request.name == name)
  }

  var layout = Layout { tags: [], left_out: requests.sorted_by(request => request.site.head.top) }
  for spared in Spared.all { layout.fill(page, key, spared) }
  layout
}

// Places as many more names as fit without covering the tops that are spared.
fn Layout.fill(edit self, page: Rect, key: Rect?, spared: Spared) {
  proved require are_apart(@tags, page, key)
  claim are_apart(@tags, page, key)
  claim every name: Name { @count(name) == (old self).count(name) }

  var free = room_around(@tags, page, key)
  if spared == :every_top {
    for request in @left_out {
      for row in request.site.rows(page) { free.block(row, head_clearance) }
    }
  }

  // No name is moved until the others have had the chance to stay at home.
  @place(edit free, spared, is_moved: false)
  @place(edit free, spared, is_moved: true)
}

fn room_around(placed: [Tag], page: Rect, key: Rect?) -> Room {
  claim keeps_clear(result, placed, page, key)

  var free = Room(page.right, page.bottom, plate_height)
  if key is some(plate) { free.block(plate, shortest_line) }
  for done, tag in placed {
    invariant keeps_clear(free, placed[..done], page, key)

    free.block(tag.plate, plate_clearance)
  }

  free
}

// Gives each name that's still left out another try.
fn Layout.place(edit self, edit free: Room, spared: Spared, is_moved: Bool) {
  claim every page: Rect, key: Rect? {
    if are_apart(old @tags, page, key) and keeps_clear(old free, old @tags, page, key) {
      are_apart(@tags, page, key) and keeps_clear(free, @tags, page, key)
    }
  }

  claim every name: Name { @count(name) == (old self).count(name) }

  waiting = replace(edit @left_out, [])
  for done, request in waiting {
    invariant every page: Rect, key: Rect? {
      if are_apart(old @tags, page, key) and keeps_clear(old free, old @tags, page, key) {
        are_apart(@tags, page, key) and keeps_clear(free, @tags, page, key)
      }
    }

    invariant every name: Name {
      @count(name)
        == (old @tags).count(tag => tag.name == name)
          + waiting[..done].count(tried => tried.name == name)
    }

    found = if is_moved {
      request.elsewhere(free, @tags, spared)
    } else {
      request.at_home(free, @tags, spared)
    }

    if found is some(tag) {
      free.block(tag.plate, plate_clearance)
      @tags.push(tag)
    } else {
      @left_out.push(request)
    }
  }
}

fn Request.at_home(self, free: Room, placed: [Tag], spared: Spared) -> Tag? {
  claim if result is some(tag) { free.fits(tag.plate) and tag.name == @name }

  width = plate_width(@name)
  (left, top) = @home(width)
  if not free.has(left, top, width) { return none }

  plate = Rect { left, top, right: left + width, bottom: top + free.plate_height }
  home = Tag { name: @name, site: @site, plate, is_moved: false }
  if home.spares(placed, spared) { home } else { none }
}

fn Request.elsewhere(self, free: Room, placed: [Tag], spared: Spared) -> Tag? {
  claim if result is some(tag) { free.fits(tag.plate) and tag.name == @name }

  (width, head) = (plate_width(@name), @site.head)
  lefts = [@home(width).0, head.right + shortest_line, head.left - shortest_line - width]
  choices = free.plates(width, lefts)
    .map(plate => Tag { name: @name, site: @site, plate, is_moved: true })
    .filter(choice => choice.has_room_for_line(spared) and choice.spares(placed, spared))
  if choices.is_empty() { return none }

  neighbors = @neighbors(placed)
  choices.min_by(choice => @cost(choice.plate, neighbors))
}

fn Tag.has_room_for_line(self, spared: Spared) -> Bool {
  distance(@plate, @site.head) >= shortest_line and match spared {
    :every_top => not @covers(@site.top, shortest_line)
    :named_tops => not @covers(@site.top)
    :no_top => true
  }
}

fn Tag.spares(self, placed: [Tag], spared: Spared) -> Bool {
  spared == :no_top or not placed.any(other => @covers(other.site.top) or other.covers(@site.top))
}

// How many columns or rows lie between two rectangles, whichever is more.
fn distance(a: Rect, b: Rect) -> Int {
  max(max(a.left - b.right, b.left - a.right), max(a.top - b.bottom, b.top - a.bottom))
}

// A name would rather move this much further than hang over its column, and twice as much than
// have a line pass under a plate.
const detour = 60

// Tangles are only counted with a few names, so that a crowd is still quick to place.
const max_neighbors = 16

fn Request.neighbors(self, placed: [Tag]) -> List<Tag> {
  var near = List<Tag>()
  for tag in placed {
    if near.size == max_neighbors { break }
    if min(distance(tag.plate, @site.head), distance(tag.site.head, @site.head)) < detour {
      near.push(tag)
    }
  }

  near
}

fn Request.cost(self, plate: Rect, neighbors: [Tag]) -> Int {
  (left, top) = @home(plate.width())
  moved = ((plate.left - left).pow(2) + (plate.top - top).pow(2)).isqrt()
  tangles = neighbors.count(other => {
    passes_under(plate, @site.head, other.plate)
      or passes_under(other.plate, other.site.head, plate)
  })

  moved + detour * (2 * tangles + Int(plate.top > @site.head.top))
}

// A line starts at the plate's nearest dot to its head.
pub fn line_start(plate: Rect, head: Rect) -> (Int, Int) {
  (head.left.clamp(plate.left, plate.right - 1), head.top.clamp(plate.top, plate.bottom - 1))
}

// Whether the line from a plate to its head touches another plate.
fn passes_under(plate: Rect, head: Rect, other: Rect) -> Bool {
  (x, y) = line_start(plate, head)
  if max(x, head.left) < other.left or min(x, head.left) >= other.right { return false }
  if max(y, head.top) < other.top or min(y, head.top) >= other.bottom { return false }

  (run, drop) = (head.left - x, head.top - y)
  off_center = run * (other.top + other.bottom - 2 * y) - drop * (other.left + other.right - 2 * x)
  off_center.abs() <= run.abs() * other.height() + drop.abs() * other.width()
}
