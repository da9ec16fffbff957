// Finds a place for one name, among those that are already placed. Lengths are in dots.
import ../grid { Grid }
import ../rect { Rect }
import ../tops { NamedTop, Top }
import ./room { Room }
import ./rounds { Round, shortest_line }
import ./tags { NamedTag, Tag, plate_height, top_clearance }

// It's for a plate of this width, near this top.
pub data Search {
  top: Top,
  width: Size,
  round: Round,
  grid: Grid,
  free: read Room,
  placed: [NamedTag],
}

pub spec fn Search.allows(self, tag: Tag) -> Bool {
  @free.fits(tag.plate) and every other in @placed { not @round.finds_clash(tag, other.tag) }
}

// The place that's just above the well.
pub fn Search.at_home(self) -> Tag? {
  claim if result is some(tag) { @allows(tag) }

  (left, top) = @home()
  if not (@free.has(left, top, @width) and @is_eligible()) { return none }

  plate = Rect { left, top, right: left + @width, bottom: top + @free.plate_height }
  tag = Tag.at_home(@top, plate, @grid)
  if @placed.any(other => @round.finds_clash(tag, other.tag)) { none } else { tag }
}

// The best place that's near the well. `later` has the wells whose names will be moved next.
pub fn Search.elsewhere(self, later: [NamedTop]) -> Tag? {
  claim if result is some(tag) { @allows(tag) }

  // In a crowd, most wells are cut off, and that saves a search.
  if tags.is_cut_off(@top, @placed, @grid) or not @is_eligible() { return none }

  area = @surroundings()
  waiting = @centered_in(area, later.map(well => well.top))
  all = waiting + @centered_in(area, @placed.map(other => other.tag.top))
  avoided = waiting.filter(top => @round.spares_waiting_tops and not top.overlaps(@top))

  var best: Tag? = none, least = Int.max_value()
  var blockers = List<Size>(), touched = List<Size>()
  for plate in @free.plates(@width, area) {
    if best is not none and (@displacement(plate) >= least or @cost(plate, waiting, all) >= least) {
      continue
    }

    tag = Tag.moved(@top, plate, @grid)
    line = tag.line else panic("it's moved")
    if @round.leaves_room_for_line(tag, @grid)
        and not any_recalled(@placed, edit blockers, other => @round.finds_clash(tag, other.tag))
        and not any_recalled(avoided, edit touched, top => line.touches_top(top)) {
      (best, least) = (tag, @cost(plate, waiting, all))
    }
  }

  best
}

// Only a lack of room is reason to cover a named top, and not a lack of ways for a line to go. A
// well whose own top has been covered may still be named.
fn Search.is_eligible(self) -> Bool {
  @round.spares_named_tops
    or @placed.any(other => other.tag.covers(@top))
    or not @has_room_off_named_tops()
}

fn Search.has_room_off_named_tops(self) -> Bool {
  @free.plates(@width, @surroundings()).any(plate => {
    tag = Tag.moved(@top, plate, @grid)
    Round.off_named_tops.leaves_room_for_line(tag, @grid)
      and not @placed.any(other => tag.covers(other.tag.top))
  })
}

// The top left of a plate that's just above the well.
fn Search.home(self) -> (Int, Int) {
  (@grid.center_of(@top).left - @width / 2, @grid.rim_of(@top) - top_clearance - plate_height)
}

// A name's plate is at most this far from the box around its well's top, both across and down.
const max_distance = 90

fn Search.surroundings(self) -> Rect {
  @grid.box_around(@top, max_distance + @width, max_distance + plate_height)
}

fn Search.centered_in(self, area: Rect, others: [Top]) -> List<Top> {
  others.filter(top => @grid.center_of(top).overlaps(area))
}

// Like `any`, but it first tries the items that passed before, since whatever is in the way of one
// place is likely to be in the way of the next.
fn any_recalled<T>(items: [T], edit recalled: List<Size>, passes: fn(T) -> Bool) -> Bool {
  claim result == items.any(passes)

  for rank in 0..recalled.size {
    if passes(items[recalled[rank]]) {
      recalled.swap(0, rank)
      return true
    }
  }

  // A forward search is vectorized, and then works out every part of the test for every item.
  for at, item in reverse items {
    if passes(item) {
      recalled.push(at)
      return true
    }
  }

  false
}

// A name would rather move this much further than hang over its column, stand beside another well,
// or stand straight above or below one that still needs a line.
const detour = 60

// `all` has every well nearby, and `waiting` those that have no name yet.
fn Search.cost(self, plate: Rect, waiting: [Top], all: [Top]) -> Int {
  (left, right) = (plate.left - top_clearance, plate.right + top_clearance)
  hemmed_in = waiting.count(top => left <= @grid.center_of(top).left < right)
  area = @grid.to_pixels(plate)
  beside = all.count(top => top.reaches(area, 2 * shortest_line * @grid.dot))
  @displacement(plate) + detour * (hemmed_in + beside)
}

fn Search.displacement(self, plate: Rect) -> Int {
  (left, top) = @home()
  moved = ((plate.left - left).pow(2) + (plate.top - top).pow(2)).isqrt()
  moved + detour * Int(plate.top > @grid.center_of(@top).top)
}
