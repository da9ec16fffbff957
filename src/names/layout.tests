import ../rect { Position }
import ../sites
import ../tops { Top }
import ./tags { distance }

const sheet = Rect { left: 0, top: 0, right: 200, bottom: 100 }

fn well_at(name: Str, x: Position, y: Position, rise: Int = 0) -> Request {
  top = Top { center: tops.pixel_center(x, y), radius: F64(rise), rise: F64(rise) }
  Request { name: name.bytes, site: sites.Site(top, 1) }
}

fn Layout.moved(self) -> List<Text> {
  @tags.filter(tag => tag.is_moved).map(tag => tag.name.utf8_lossy())
}

test "a name is centered just above its well's rim" {
  layout = lay_out([well_at("mill", 100, 50, rise: 10)], sheet, none)
  expect layout.tags.map(tag => tag.plate) == [Rect { left: 87, top: 25, right: 114, bottom: 38 }]
  expect layout.moved().is_empty()
}

test "a name moves off the picture's edges and the key" {
  (x, y) = each((0, 70), (199, 70), (100, 0), (20, 30))
  key = Rect { left: 0, top: 0, right: 40, bottom: 40 }
  expect lay_out([well_at("mill", x, y)], sheet, key).moved() == ["mill"]
}

test "the higher well keeps a place, and then the first, and the other's line goes around it" {
  (y, moved) = each((49, "farm"), (50, "mill"))
  wells = [well_at("farm", 100, 50, rise: 1), well_at("mill", 100, y, rise: 1)]
  layout = lay_out(wells, sheet, none)
  expect layout.moved() == [moved]
  expect not layout.tags[1].tangles(layout.tags[0])
}

test "a name that moves doesn't take another's home" {
  wells = [
    well_at("a", 100, 50),
    well_at("b", 100, 50),
    well_at("c", 112, 51),
    well_at("d", 88, 51),
  ]
  expect lay_out(wells, sheet, none).moved() == ["b"]
}

test "a name covers another well's top only if there's no other room" {
  wells = [well_at("mill", 13, 15), well_at("much_too_long", 13, 5)]
  expect lay_out(wells, sheet, none).moved().has("mill")

  cramped = lay_out(wells, Rect { ..sheet, right: 27, bottom: 16 }, none)
  expect cramped.tags.size == 1 and cramped.moved().is_empty()
}

test "a name is left out if any line to its well would touch another's top" {
  layout = lay_out([well_at("farm", 100, 50), well_at("mill", 100, 49)], sheet, none)
  expect layout.left_out.map(request => request.name.utf8_lossy()) == ["farm"]
}

test "a name goes up to 90 dots from its well's rim, and no further" {
  (gap, is_named) = each((90, true), (91, false))

  // The top's last row and column are 30, and a name keeps 5 from the key.
  page = Rect { ..sheet, right: 400, bottom: 400 }
  key = each(Rect { ..page, right: 26 + gap }, Rect { ..page, bottom: 26 + gap })
  expect lay_out([well_at("mill", 20, 20, rise: 10)], page, key).tags.size == Int(is_named)
}

type Across = Int where 0 <= it < 70
type Down = Int where 0 <= it < 50
type Few = Int where 1 <= it <= 12

test "names are whole and clear, and one is left out only if it fits nowhere" (
  wells: [(Across, Down, Few, Few)],
  key_size: (Across, Down)?,
) {
  page = Rect { ..sheet, right: 70, bottom: 50 }
  key = key_size.map(((x, y)) => Rect { ..page, right: x + 1, bottom: y + 1 })
  requests = wells.map(((x, y, length, rise)) => well_at("w".repeat(length), x, y, rise - 1))
  layout = lay_out(requests, page, key)
  names = layout.tags.map(tag => copy tag.name) + layout.left_out.map(request => copy request.name)
  expect names.sorted() == requests.map(request => copy request.name).sorted()

  for at, tag in layout.tags {
    expect tag.plate.width() == 6 * tag.name.size + 3 and tag.plate.height() == 13
    expect tag.plate.right <= 70
      and tag.plate.bottom <= 50
      and not tag.plate.overlaps(tag.site.head)
    expect not layout.tags[..at].any(other => other.plate.overlaps(tag.plate))
    expect not (key is some(plate) and plate.overlaps(tag.plate))
  }

  for request in layout.left_out {
    width = 6 * request.name.size + 3
    var has_room_off_tops = false, could_cover_a_top = false
    for left in 0..=70 - width {
      for top in 0..=50 - 13 {
        plate = Rect { left, top, right: left + width, bottom: top + 13 }
        if distance(plate, request.site.head) < 5
            or (key is some(taken) and distance(plate, taken) < 5)
            or layout.tags.any(tag => distance(plate, tag.plate) < 1) {
          continue
        }

        moved = Tag { name: [], site: request.site, plate, is_moved: true }
        covers = moved.covers(moved.site.top) or layout.tags.any(tag => moved.covers(tag.site.top))
        tangles = layout.tags.any(tag => moved.tangles(tag) or tag.tangles(moved))
        expect covers or tangles
        if not covers { has_room_off_tops = true }
        if not tangles { could_cover_a_top = true }
      }
    }

    expect has_room_off_tops or not could_cover_a_top
  }
}
