// Gives the wells' names their turns to find a place. Lengths are in the font's dots.
import ../rect { Rect }
import ../scene { Name }
import ./room { Room }
import ./rounds { Round, shortest_line }
import ./tags { Request, Tag, head_clearance, plate_height }

pub data Layout { tags: List<Tag>, left_out: List<Request> }

spec fn is_usable(plate: Rect, page: Rect, key: Rect?) -> Bool {
  plate.right <= page.right
    and plate.bottom <= page.bottom
    and not (key is some(taken) and plate.overlaps(taken))
}

// Each plate is wholly on the page, and clear of the key and the others.
spec fn are_apart(placed: [Tag], page: Rect, key: Rect?) -> Bool {
  every at, tag in placed {
    is_usable(tag.plate, page, key)
      and every before in 0..at { not tag.plate.overlaps(placed[before].plate) }
  }
}

// No line touches another well's name, nor its line or top unless their tops overlap.
spec fn are_untangled(placed: [Tag]) -> Bool {
  every later in 0..placed.size, earlier in 0..later {
    not placed[later].tangles(placed[earlier]) and not placed[earlier].tangles(placed[later])
  }
}

spec fn keeps_clear(free: Room, placed: [Tag], page: Rect, key: Rect?) -> Bool {
  free.plate_height == plate_height and every plate: Rect {
    if free.fits(plate) {
      is_usable(plate, page, key) and every tag in placed { not plate.overlaps(tag.plate) }
    }
  }
}

spec fn Layout.count(self, name: Name) -> Int {
  @tags.count(tag => tag.name == name) + @left_out.count(request => request.name == name)
}

pub fn lay_out(requests: [Request], page: Rect, key: Rect?) -> Layout {
  claim are_apart(result.tags, page, key) and are_untangled(result.tags)

  // Each name is either placed or left out, once.
  claim every name: Name {
    result.count(name) == requests.count(request => request.name == name)
  }

  var latest = in_order(requests.sorted_by(request => request.site.head.top), page, key)
  var best = latest

  // The first names can hem a well in, so those that were left out get a turn to go first.
  for _ in 0..retries {
    invariant every name: Name {
      latest.count(name) == requests.count(request => request.name == name)
        and best.count(name) == latest.count(name)
    }

    if best.left_out.is_empty() or requests.size > max_wells_retried { break }
    latest = in_order(latest.unnamed_first(), page, key)
    if latest.tags.size > best.tags.size { best = latest }
  }

  best.fill(page, key, :over_any_top)
  best
}

const retries = 8

// Each retry places every name again, which would be slow with more wells than this.
const max_wells_retried = 64

// So that a crowd is quick to place, a name makes way for only this many of the wells after it.
const look_ahead = 64

fn Layout.unnamed_first(take self) -> List<Request> {
  claim every name: Name {
    result.count(request => request.name == name) == @count(name)
  }

  @left_out + @tags.map(tag => Request { name: tag.name, site: tag.site })
}

// No name covers a named well's top.
fn in_order(requests: [Request], page: Rect, key: Rect?) -> Layout {
  claim are_apart(result.tags, page, key) and are_untangled(result.tags)
  claim every name: Name {
    result.count(name) == requests.count(request => request.name == name)
  }

  var layout = Layout { tags: [], left_out: requests }
  layout.fill(page, key, :off_every_top)
  layout.fill(page, key, :off_named_tops)
  layout
}

// Places as many more names as fit without covering the tops that are spared.
fn Layout.fill(edit self, page: Rect, key: Rect?, round: Round) {
  proved require are_apart(@tags, page, key) and are_untangled(@tags)
  claim are_apart(@tags, page, key) and are_untangled(@tags)
  claim every name: Name { @count(name) == (old self).count(name) }

  var free = room_around(@tags, page, key)
  if round.spares_waiting_tops {
    for request in @left_out {
      for row in request.site.rows(page) { free.block(row, head_clearance) }
    }
  }

  // No name is moved until the others have had the chance to stay at home.
  @place(edit free, round, is_moved: false)
  @place(edit free, round, is_moved: true)
}

fn room_around(placed: [Tag], page: Rect, key: Rect?) -> Room {
  claim keeps_clear(result, placed, page, key)

  var free = Room(page.right, page.bottom, plate_height)
  if key is some(plate) { free.block(plate, shortest_line) }
  for tag in placed { tag.take_room(edit free) }

  free
}

// Gives each name that's still left out another try.
fn Layout.place(edit self, edit free: Room, round: Round, is_moved: Bool) {
  proved require are_untangled(@tags)
  claim are_untangled(@tags)
  claim every page: Rect, key: Rect? {
    if are_apart(old @tags, page, key) and keeps_clear(old free, old @tags, page, key) {
      are_apart(@tags, page, key) and keeps_clear(free, @tags, page, key)
    }
  }

  claim every name: Name { @count(name) == (old self).count(name) }

  waiting = replace(edit @left_out, [])
  for done, request in waiting {
    invariant are_untangled(@tags)
    invariant every page: Rect, key: Rect? {
      if are_apart(old @tags, page, key) and keeps_clear(old free, old @tags, page, key) {
        are_apart(@tags, page, key) and keeps_clear(free, @tags, page, key)
      }
    }

    invariant every name: Name {
      @count(name)
        == (old @tags).count(tag => tag.name == name)
          + waiting[..done].count(tried => tried.name == name)
    }

    found = if not round.spares_named_tops and not request.may_cover_tops(free, @tags) {
      none
    } else if is_moved {
      request.elsewhere(free, @tags, waiting[done + 1..].first_items(look_ahead), round)
    } else {
      request.at_home(free, @tags, round)
    }

    if found is some(tag) {
      tag.take_room(edit free)
      @tags.push(tag)
    } else {
      @left_out.push(request)
    }
  }
}
