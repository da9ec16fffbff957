// Finds a place for each well's name. Lengths are in the font's dots.
import ../font
import ../leaders { Leader }
import ../rect { Position, Rect }
import ./room { Room }
import ./rounds { Round, shortest_line }
import ../scene { Name }
import ../tops { Top }
import ../sites

pub data Request { name: Name, site: sites.Site }

// A name that was moved needs a line to its well.
pub data Tag { name: Name, site: sites.Site, plate: Rect, is_moved: Bool }

// Its plate, in pixels.
fn Tag.area(self) -> Rect {
  Rect { left, top, right, bottom } = @plate
  dot = @site.dot
  Rect { left: left * dot, top: top * dot, right: right * dot, bottom: bottom * dot }
}

pub fn Tag.covers(self, top: Top, margin: Int = 0) -> Bool {
  top.reaches(@area(), margin * @site.dot)
}

// It runs from the plate's nearest dot to the center of the top, and has a white edge on each side.
pub fn Tag.line(self) -> Leader? {
  if not @is_moved { return none }

  x = @site.head.left.clamp(@plate.left, @plate.right - 1)
  y = @site.head.top.clamp(@plate.top, @plate.bottom - 1)
  Leader { ..@site.tip, from: (x * @site.dot + @site.dot / 2, y * @site.dot + @site.dot / 2) }
}

// Whether a line to another well's top would seem to be this name's.
fn Tag.obstructs(self, line: Leader, top: Top) -> Bool {
  if line.touches_area(@area()) { return true }
  if top.overlaps(@site.top) { return false }
  line.touches_top(@site.top) or (@line() is some(own) and line.touches_line(own))
}

pub fn Tag.tangles(self, other: Tag) -> Bool {
  @line() is some(line) and other.obstructs(line, @site.top)
}

pub const padding = 2
pub const plate_height = font.height + 2 * padding

// How far a plate keeps from other things.
const plate_clearance = 1
pub const head_clearance = 2

fn plate_width(name: [u8]) -> Size { font.width(font.spell(name)) + 2 * padding }

// The top left of a plate that's just above the well.
fn Request.home(self, width: Size) -> (Int, Int) {
  (@site.head.left - width / 2, @site.rim - head_clearance - plate_height)
}

pub fn Tag.take_room(self, edit free: Room) {
  claim free.plate_height == old free.plate_height
  claim every plate: Rect {
    if free.fits(plate) { (old free).fits(plate) and not plate.overlaps(@plate) }
  }

  // A plate on its line would be refused anyway, but this saves trying it.
  if @line() is some(line) {
    var dots = line.stamps().map(((x, y)) => (x / @site.dot, y / @site.dot))
    dots.dedup()
    for (left, top) in dots {
      invariant every plate: Rect {
        if free.fits(plate) { (old free).fits(plate) }
      }

      free.block(Rect { left, top, right: left + 1, bottom: top + 1 }, 0)
    }
  }

  free.block(@plate, plate_clearance)
}

// Only a lack of room is reason to cover a named top, and not a lack of ways for a line to go. A
// well whose own top has been covered may still be named.
pub fn Request.may_cover_tops(self, free: Room, placed: [Tag]) -> Bool {
  if placed.any(other => other.covers(@site.top)) { return true }

  width = plate_width(@name)
  area = @surroundings()
  var choice = Tag { name: @name, site: @site, plate: area, is_moved: true }
  free.plates(width, area).all(plate => {
    choice.plate = plate
    not choice.has_room_for_line(:off_named_tops)
      or placed.any(other => choice.covers(other.site.top))
  })
}

pub fn Request.at_home(self, free: Room, placed: [Tag], round: Round) -> Tag? {
  claim if result is some(tag) { free.fits(tag.plate) and tag.name == @name }
  claim if result is some(tag) {
    every other in placed { not tag.clashes(other, round) }
  }

  width = plate_width(@name)
  (left, top) = @home(width)
  if not free.has(left, top, width) { return none }

  plate = Rect { left, top, right: left + width, bottom: top + free.plate_height }
  home = Tag { name: @name, site: @site, plate, is_moved: false }
  if placed.any(other => home.clashes(other, round)) { none } else { home }
}

// The best place that's near the well. `later` has the wells whose names will be moved next.
pub fn Request.elsewhere(self, free: Room, placed: [Tag], later: [Request], round: Round) -> Tag? {
  claim if result is some(tag) { free.fits(tag.plate) and tag.name == @name }
  claim if result is some(tag) {
    every other in placed { not tag.clashes(other, round) }
  }

  // In a crowd, most wells are under a name or a line, and that saves a search.
  if placed.any(other => other.obstructs(@site.tip, @site.top)) { return none }

  width = plate_width(@name)
  area = @surroundings()
  waiting = later.map(request => request.site).filter(site => site.head.overlaps(area))
  all = waiting + placed.map(tag => tag.site).filter(site => site.head.overlaps(area))
  var avoided = waiting.map(site => site.top)
  avoided.retain(top => round.spares_waiting_tops and not top.overlaps(@site.top))

  var best: Tag? = none, least = Int.max_value()
  var blockers = List<Size>(), touched = List<Size>()
  var choice = Tag { name: @name, site: @site, plate: area, is_moved: true }
  for plate in free.plates(width, area) {
    choice.plate = plate
    if best is not none
        and (@displacement(plate) >= least or @cost(choice, waiting, all) >= least) {
      continue
    }

    line = choice.line() else panic("it's moved")
    if choice.has_room_for_line(round)
        and not any_recalled(placed, edit blockers, other => choice.clashes(other, round))
        and not any_recalled(avoided, edit touched, top => line.touches_top(top)) {
      (best, least) = (choice, @cost(choice, waiting, all))
    }
  }

  best
}

// Like `any`, but it first tries the items that passed before, since whatever is in the way of one
// place is likely to be in the way of the next.
fn any_recalled<T>(items: [T], edit recalled: List<Size>, passes: fn(T) -> Bool) -> Bool {
  claim result == items.any(passes)

  for rank in 0..recalled.size {
    if passes(items[recalled[rank]]) {
      recalled.swap(0, rank)
      return true
    }
  }

  // A forward search is vectorized, and then works out every part of the test for every item.
  for at, item in reverse items {
    if passes(item) {
      recalled.push(at)
      return true
    }
  }

  false
}

// A name's plate is at most this far from the box around its well's top, both across and down.
const max_distance = 90

fn Request.surroundings(self) -> Rect {
  @site.grown_box(max_distance + plate_width(@name), max_distance + plate_height)
}

fn Tag.has_room_for_line(self, round: Round) -> Bool {
  distance(@plate, @site.head) >= shortest_line
    and not (round.own_top_margin is some(margin) and @covers(@site.top, margin))
}

fn Tag.clashes(self, other: Tag, round: Round) -> Bool {
  @tangles(other)
    or other.tangles(self)
    or (round.spares_named_tops and (@covers(other.site.top) or other.covers(@site.top)))
}

// How many columns or rows lie between two rectangles, whichever is more.
pub fn distance(a: Rect, b: Rect) -> Int {
  max(max(a.left - b.right, b.left - a.right), max(a.top - b.bottom, b.top - a.bottom))
}

// A name would rather move this much further than hang over its column, stand beside another well,
// or stand straight above or below one that still needs a line.
const detour = 60

// `all` has every well nearby, and `waiting` those that have no name yet.
fn Request.cost(self, choice: Tag, waiting: [sites.Site], all: [sites.Site]) -> Int {
  plate = choice.plate
  (left, right) = (plate.left - head_clearance, plate.right + head_clearance)
  hemmed_in = waiting.count(site => left <= site.head.left < right)
  beside = all.count(site => choice.covers(site.top, 2 * shortest_line))
  @displacement(plate) + detour * (hemmed_in + beside)
}

fn Request.displacement(self, plate: Rect) -> Int {
  (left, top) = @home(plate.width())
  moved = ((plate.left - left).pow(2) + (plate.top - top).pow(2)).isqrt()
  moved + detour * Int(plate.top > @site.head.top)
}
