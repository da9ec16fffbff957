// Gives the wells' names their turns to find a place. Lengths are in the font's dots.
import ../grid { Grid }
import ../rect { Rect }
import ../scene { Name }
import ../tops { NamedTop }
import ./room { Room }
import ./rounds { Round, shortest_line }
import ./search { Search }
import ./tags { NamedTag, Tag, plate_height, top_clearance }

pub data Layout { tags: List<NamedTag>, left_out: List<NamedTop> }

spec fn is_usable(plate: Rect, page: Rect, key: Rect?) -> Bool {
  plate.right <= page.right
    and plate.bottom <= page.bottom
    and not (key is some(taken) and plate.overlaps(taken))
}

// Each plate is wholly on the page, and clear of the key and the others.
spec fn are_apart(placed: [NamedTag], page: Rect, key: Rect?) -> Bool {
  every at, named in placed {
    is_usable(named.tag.plate, page, key)
      and every before in 0..at { not named.tag.plate.overlaps(placed[before].tag.plate) }
  }
}

// No line touches another well's name, nor its line or top unless their tops overlap.
spec fn are_untangled(placed: [NamedTag]) -> Bool {
  every later in 0..placed.size, earlier in 0..later {
    not placed[later].tag.tangles(placed[earlier].tag)
      and not placed[earlier].tag.tangles(placed[later].tag)
  }
}

spec fn keeps_clear(free: Room, placed: [NamedTag], page: Rect, key: Rect?) -> Bool {
  free.plate_height == plate_height and every plate: Rect {
    if free.fits(plate) {
      is_usable(plate, page, key) and every named in placed { not plate.overlaps(named.tag.plate) }
    }
  }
}

spec fn Layout.count(self, name: Name) -> Int {
  @tags.count(named => named.name == name) + @left_out.count(well => well.name == name)
}

pub fn lay_out(wells: [NamedTop], grid: Grid, key: Rect?) -> Layout {
  claim are_apart(result.tags, grid.page, key) and are_untangled(result.tags)

  // Each name is either placed or left out, once.
  claim every name: Name { result.count(name) == wells.count(well => well.name == name) }

  var latest = in_order(wells.sorted_by(well => grid.center_of(well.top).top), grid, key)
  var best = latest

  // The first names can hem a well in, so those that were left out get a turn to go first.
  for _ in 0..retries {
    invariant every name: Name {
      latest.count(name) == wells.count(well => well.name == name)
        and best.count(name) == latest.count(name)
    }

    if best.left_out.is_empty() or wells.size > max_wells_retried { break }
    latest = in_order(latest.unnamed_first(), grid, key)
    if latest.tags.size > best.tags.size { best = latest }
  }

  best.fill(grid, key, :over_any_top)
  best
}

const retries = 8

// Each retry places every name again, which would be slow with more wells than this.
const max_wells_retried = 64

// So that a crowd is quick to place, a name makes way for only this many of the wells after it.
const look_ahead = 64

fn Layout.unnamed_first(take self) -> List<NamedTop> {
  claim every name: Name { result.count(well => well.name == name) == @count(name) }

  @left_out + @tags.map(named => NamedTop { name: named.name, top: named.tag.top })
}

// No name covers a named well's top.
fn in_order(wells: [NamedTop], grid: Grid, key: Rect?) -> Layout {
  claim are_apart(result.tags, grid.page, key) and are_untangled(result.tags)
  claim every name: Name { result.count(name) == wells.count(well => well.name == name) }

  var layout = Layout { tags: [], left_out: wells }
  layout.fill(grid, key, :off_every_top)
  layout.fill(grid, key, :off_named_tops)
  layout
}

// Places as many more names as fit without covering the tops that are spared.
fn Layout.fill(edit self, grid: Grid, key: Rect?, round: Round) {
  proved require are_apart(@tags, grid.page, key) and are_untangled(@tags)
  claim are_apart(@tags, grid.page, key) and are_untangled(@tags)
  claim every name: Name { @count(name) == (old self).count(name) }

  var free = room_around(@tags, grid, key)
  if round.spares_waiting_tops {
    for well in @left_out {
      for row in grid.rows_of(well.top) { free.block(row, top_clearance) }
    }
  }

  // No name is moved until the others have had the chance to stay at home.
  @place(edit free, grid, round, is_moved: false)
  @place(edit free, grid, round, is_moved: true)
}

fn room_around(placed: [NamedTag], grid: Grid, key: Rect?) -> Room {
  claim keeps_clear(result, placed, grid.page, key)

  var free = Room(grid.page.right, grid.page.bottom, plate_height)
  if key is some(plate) { free.block(plate, shortest_line) }
  for named in placed { take_room(edit free, named.tag, grid) }

  free
}

// How far apart two plates stay.
const plate_clearance = 1

fn take_room(edit free: Room, tag: Tag, grid: Grid) {
  claim free.plate_height == old free.plate_height
  claim every plate: Rect {
    if free.fits(plate) { (old free).fits(plate) and not plate.overlaps(tag.plate) }
  }

  // A plate on its line would be refused anyway, but this saves trying it.
  if tag.line is some(line) {
    var dots = line.stamps().map(((x, y)) => (x / grid.dot, y / grid.dot))
    dots.dedup()
    for (left, top) in dots {
      invariant every plate: Rect {
        if free.fits(plate) { (old free).fits(plate) }
      }

      free.block(Rect { left, top, right: left + 1, bottom: top + 1 }, 0)
    }
  }

  free.block(tag.plate, plate_clearance)
}

// Gives each name that's still left out another try.
fn Layout.place(edit self, edit free: Room, grid: Grid, round: Round, is_moved: Bool) {
  proved require are_untangled(@tags)
  claim are_untangled(@tags)
  claim every page: Rect, key: Rect? {
    if are_apart(old @tags, page, key) and keeps_clear(old free, old @tags, page, key) {
      are_apart(@tags, page, key) and keeps_clear(free, @tags, page, key)
    }
  }

  claim every name: Name { @count(name) == (old self).count(name) }

  waiting = replace(edit @left_out, [])
  for done, well in waiting {
    invariant are_untangled(@tags)
    invariant every page: Rect, key: Rect? {
      if are_apart(old @tags, page, key) and keeps_clear(old free, old @tags, page, key) {
        are_apart(@tags, page, key) and keeps_clear(free, @tags, page, key)
      }
    }

    invariant every name: Name {
      @count(name)
        == (old @tags).count(named => named.name == name)
          + waiting[..done].count(tried => tried.name == name)
    }

    width = tags.plate_width(well.name)
    search = Search { top: well.top, width, round, grid, free, placed: @tags }
    later = waiting[done + 1..].first_items(look_ahead)
    found = if is_moved { search.elsewhere(later) } else { search.at_home() }
    if found is some(tag) {
      take_room(edit free, tag, grid)
      @tags.push(NamedTag { name: well.name, tag })
    } else {
      @left_out.push(well)
    }
  }
}
