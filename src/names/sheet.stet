// The names that have been placed so far, and the rules that they always keep. Lengths are in dots.
import ../grid { Grid }
import ../rect { Rect }
import ../scene { Name }
import ../tops { NamedTop }
import ./room { Room }
import ./rounds { Round, shortest_line }
import ./search { Search }
import ./tags { NamedTag, Tag, plate_height, plate_width, top_clearance }

// `free` is the room that's left in this round.
pub type Sheet {
  pub readonly grid: Grid,
  pub readonly key: Rect?,
  pub readonly placed: List<NamedTag>,
  round: Round,
  free: Room,
}
  claim are_apart(@placed, @grid.page, @key) and are_untangled(@placed)
  claim keeps_clear(@free, @placed, @grid.page, @key)
  claim every named in @placed { named.tag.is_on(@grid) }

spec fn is_usable(plate: Rect, page: Rect, key: Rect?) -> Bool {
  plate.right <= page.right
    and plate.bottom <= page.bottom
    and not (key is some(taken) and plate.overlaps(taken))
}

// Each plate is wholly on the page, and clear of the key and the others.
pub spec fn are_apart(placed: [NamedTag], page: Rect, key: Rect?) -> Bool {
  every at, named in placed {
    is_usable(named.tag.plate, page, key)
      and every before in 0..at { not named.tag.plate.overlaps(placed[before].tag.plate) }
  }
}

// No line touches another well's name, nor its line or top unless their tops overlap.
pub spec fn are_untangled(placed: [NamedTag]) -> Bool {
  every later in 0..placed.size, earlier in 0..later {
    not placed[later].tag.tangles(placed[earlier].tag)
      and not placed[earlier].tag.tangles(placed[later].tag)
  }
}

spec fn keeps_clear(free: Room, placed: [NamedTag], page: Rect, key: Rect?) -> Bool {
  free.plate_height == plate_height and every plate: Rect {
    if free.fits(plate) {
      is_usable(plate, page, key) and every named in placed { not plate.overlaps(named.tag.plate) }
    }
  }
}

pub spec fn Sheet.count(self, name: Name) -> Int { @placed.count(named => named.name == name) }

pub fn Sheet.new(grid: Grid, key: Rect?) -> Sheet {
  Sheet { grid, key, placed: [], round: :off_every_top, free: room_around([], grid, key) }
}

// Starts a round for the wells that have no name yet.
pub fn Sheet.begin(edit self, round: Round, waiting: [NamedTop]) {
  var free = room_around(@placed, @grid, @key)
  if round.spares_waiting_tops {
    for well in waiting {
      for row in @grid.rows_of(well.top) { free.block(row, top_clearance) }
    }
  }

  (@round, @free) = (round, free)
}

// Where a name looks for a place.
pub type Reach = at_home | elsewhere

// Returns whether the name found a place. `later` has the wells whose turns come next.
pub fn Sheet.place(edit self, well: NamedTop, reach: Reach, later: [NamedTop]) -> Bool {
  claim every name: Name {
    @count(name) == (old self).count(name) + Int(result and name == well.name)
  }

  search = Search {
    top: well.top,
    center: @grid.center_of(well.top),
    width: plate_width(well.name),
    round: @round,
    grid: @grid,
    free: @free,
    placed: @placed,
  }

  found = match reach {
    :at_home => search.at_home()
    :elsewhere => search.elsewhere(later)
  }

  tag = found else return false
  take_room(edit @free, tag, @grid)
  @placed.push(NamedTag { name: well.name, tag })
  true
}

fn room_around(placed: [NamedTag], grid: Grid, key: Rect?) -> Room {
  claim keeps_clear(result, placed, grid.page, key)

  var free = Room(grid.page.right, grid.page.bottom, plate_height)
  if key is some(plate) { free.block(plate, shortest_line) }
  for named in placed { take_room(edit free, named.tag, grid) }

  free
}

// How far apart two plates stay.
const plate_clearance = 1

fn take_room(edit free: Room, tag: Tag, grid: Grid) {
  claim free.plate_height == old free.plate_height
  claim every plate: Rect {
    if free.fits(plate) { (old free).fits(plate) and not plate.overlaps(tag.plate) }
  }

  // A plate on its line would be refused anyway, but this saves trying it.
  if tag.line is some(line) {
    var dots = line.stamps().map(((x, y)) => (x / grid.dot, y / grid.dot))
    dots.dedup()
    for (left, top) in dots {
      invariant every plate: Rect {
        if free.fits(plate) { (old free).fits(plate) }
      }

      free.block(Rect { left, top, right: left + 1, bottom: top + 1 }, 0)
    }
  }

  free.block(tag.plate, plate_clearance)
}
