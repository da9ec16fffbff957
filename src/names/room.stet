// The room that's left on a page, for plates that all have one height.
import ../rect { Position, Rect }

// `right` is just outside it.
data Gap { left: Position, right: Position }

// For each row that a plate's top may be on, it has the gaps that are clear all the way down the
// plate.
pub type Room { pub readonly plate_height: Length, rows: List<List<Gap>> }

pub type Length = Int where 1 <= it <= rect.max_side

pub fn Room.new(width: Position, height: Position, plate_height: Length) -> Room {
  claim result.plate_height == plate_height
  claim every plate: Rect {
    if result.fits(plate) { plate.right <= width and plate.bottom <= height }
  }

  whole: List<Gap> = [Gap { left: 0, right: width }]
  Room { plate_height, rows: List.filled(max(height - plate_height + 1, 0), whole) }
}

pub fn Room.has(self, left: Int, top: Int, width: Size) -> Bool {
  0 <= top < @rows.size and @rows[top].any(gap => gap.left <= left <= gap.right - width)
}

pub spec fn Room.fits(self, plate: Rect) -> Bool {
  plate.height() == @plate_height and @has(plate.left, plate.top, plate.width())
}

// Keeps later plates at least `clearance` away from an area.
pub fn Room.block(edit self, area: Rect, clearance: Position) {
  claim @plate_height == old @plate_height
  claim every plate: Rect {
    if @fits(plate) { (old self).fits(plate) and not plate.overlaps(area) }
  }

  (left, right) = (area.left - clearance, area.right + clearance)
  first = max(area.top - clearance - @plate_height + 1, 0)
  for top in first..min(area.bottom + clearance, @rows.size) {
    @rows[top] = without(@rows[top], left, right)
  }
}

spec fn is_cut_from(parts: [Gap], gaps: [Gap], left: Int, right: Int) -> Bool {
  every part in parts {
    (part.right <= left or right <= part.left)
      and any gap in gaps { gap.left <= part.left and part.right <= gap.right }
  }
}

fn without(gaps: [Gap], left: Int, right: Int) -> List<Gap> {
  claim is_cut_from(result, gaps, left, right)

  var kept = List<Gap>()
  for gap in gaps {
    if gap.left < left { kept.push(Gap { ..gap, right: min(gap.right, left) }) }
    if right < gap.right { kept.push(Gap { ..gap, left: max(gap.left, right) }) }
  }

  kept
}

// Every plate of this width that fits within an area.
pub fn Room.plates(self, width: Size, area: Rect) -> List<Rect> {
  require width > 0
  claim every plate in result { @fits(plate) and plate.width() == width }

  var found = List<Rect>()
  for top in area.top..min(area.bottom - @plate_height + 1, @rows.size) {
    for gap in @rows[top] {
      for left in max(gap.left, area.left)..min(gap.right, area.right) - width + 1 {
        found.push(Rect { left, top, right: left + width, bottom: top + @plate_height })
      }
    }
  }

  found
}
