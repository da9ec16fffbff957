// Finds a place for one name, among those that are already placed. Lengths are in dots.
import ../grid { Grid }
import ../rect { Rect }
import ../tops { NamedTop, Top }
import ./costs { Costs }
import ./obstacles { Obstacles }
import ./room { Room }
import ./rounds { Round, shortest_line }
import ./tags { NamedTag, Tag, plate_height, top_clearance }

// It's for a plate of this width, near this top. `center` is the dot that has the top's center.
pub data Search {
  top: Top,
  center: Rect,
  width: Size,
  round: Round,
  grid: Grid,
  free: read Room,
  placed: [NamedTag],
}

pub spec fn Search.allows(self, tag: Tag) -> Bool {
  tag.is_on(@grid)
    and @free.fits(tag.plate)
    and every other in @placed { not @round.finds_clash(tag, other.tag) }
}

// The place that's just above the well.
pub fn Search.at_home(self) -> Tag? {
  claim if result is some(tag) { @allows(tag) }

  (left, top) = @home()
  if not (@free.has(left, top, @width) and @is_eligible()) { return none }

  plate = Rect { left, top, right: left + @width, bottom: top + @free.plate_height }
  tag = Tag.at_home(@top, plate, @grid)
  if @placed.any(other => @round.finds_clash(tag, other.tag)) { none } else { tag }
}

// So that a crowd is quick to place, a name makes way for only this many of the wells after it.
const look_ahead = 64

// The best place that's near the well. `later` has the wells whose names will be moved next.
pub fn Search.elsewhere(self, later: [NamedTop]) -> Tag? {
  claim if result is some(tag) { @allows(tag) }

  // In a crowd, most wells are cut off, and that saves a search.
  if tags.is_cut_off(@top, @placed, @grid) or not @is_eligible() { return none }

  area = @surroundings()
  waiting = @centered_in(area, later.first_items(look_ahead).map(well => well.top))
  named = @centered_in(area, @placed.map(other => other.tag.top))
  costs = Costs(@center, @home(), waiting, named, @grid)
  var obstacles = Obstacles(@top, @round, @placed, waiting)

  var best: Tag? = none, least = Int.max_value()
  for plate in @free.plates(@width, area) {
    if best is not none and not costs.is_below(plate, least) { continue }
    if not @leaves_room_for_line(plate, @round) { continue }

    tag = Tag.moved(@top, @center, plate, @grid)
    if not obstacles.block(tag) { (best, least) = (tag, costs.of(plate)) }
  }

  best
}

// Only a lack of room is reason to cover a named top, and not a lack of ways for a line to go. A
// well whose own top has been covered may still be named.
fn Search.is_eligible(self) -> Bool {
  @round.spares_named_tops
    or @placed.any(other => other.tag.covers(@top))
    or not @has_room_off_named_tops()
}

fn Search.has_room_off_named_tops(self) -> Bool {
  @free.plates(@width, @surroundings()).any(plate => {
    area = @grid.to_pixels(plate)
    @leaves_room_for_line(plate, :off_named_tops)
      and not @placed.any(other => other.tag.top.reaches(area))
  })
}

fn Search.leaves_room_for_line(self, plate: Rect, round: Round) -> Bool {
  if plate.distance_to(@center) < shortest_line { return false }
  margin = round.own_top_margin else return true
  not @top.reaches(@grid.to_pixels(plate), margin * @grid.dot)
}

// The top left of a plate that's just above the well.
fn Search.home(self) -> (Int, Int) {
  (@center.left - @width / 2, @grid.rim_of(@top) - top_clearance - plate_height)
}

// A name's plate is at most this far from the box around its well's top, both across and down.
const max_distance = 90

fn Search.surroundings(self) -> Rect {
  @grid.box_around(@top, max_distance + @width, max_distance + plate_height)
}

fn Search.centered_in(self, area: Rect, others: [Top]) -> List<Top> {
  others.filter(top => @grid.center_of(top).overlaps(area))
}
