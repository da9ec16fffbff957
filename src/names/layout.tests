import ../rect { Position }
import ../tops { Top }
import ./tags { NamedTag, Tag }

const roomy = Rect { left: 0, top: 0, right: 200, bottom: 100 }

fn well_at(name: Str, x: Position, y: Position, rise: Int = 0) -> NamedTop {
  top = Top { center: tops.pixel_center(x, y), radius: F64(rise), rise: F64(rise) }
  NamedTop { name: name.bytes, top }
}

// A dot is one pixel here.
fn laid_out(wells: [NamedTop], page: Rect, key: Rect?) -> Layout {
  lay_out(wells, Grid { dot: 1, page }, key)
}

fn Layout.bare_tags(self) -> List<Tag> { @sheet.placed.map(named => named.tag) }

fn Layout.moved(self) -> List<Text> {
  @sheet.placed.filter(named => named.tag.line is not none).map(named => named.name.utf8_lossy())
}

test "a name is centered just above its well's rim" {
  layout = laid_out([well_at("mill", 100, 50, rise: 10)], roomy, none)
  expect layout.bare_tags().map(tag => tag.plate)
    == [Rect { left: 87, top: 25, right: 114, bottom: 38 }]
  expect layout.moved().is_empty()
}

test "a name moves off the picture's edges and the key" {
  (x, y) = each((0, 70), (199, 70), (100, 0), (20, 30))
  key = Rect { left: 0, top: 0, right: 40, bottom: 40 }
  expect laid_out([well_at("mill", x, y)], roomy, key).moved() == ["mill"]
}

test "the higher well keeps a place, and then the first, and the other's line goes around it" {
  (y, moved) = each((49, "farm"), (50, "mill"))
  wells = [well_at("farm", 100, 50, rise: 1), well_at("mill", 100, y, rise: 1)]
  layout = laid_out(wells, roomy, none)
  expect layout.moved() == [moved]
  expect not layout.bare_tags()[1].tangles(layout.bare_tags()[0])
}

test "a name that moves doesn't take another's home" {
  wells = [
    well_at("a", 100, 50),
    well_at("b", 100, 50),
    well_at("c", 112, 51),
    well_at("d", 88, 51),
  ]
  expect laid_out(wells, roomy, none).moved() == ["b"]
}

test "a name covers another well's top only if there's no other room" {
  wells = [well_at("mill", 13, 15), well_at("much_too_long", 13, 5)]
  expect laid_out(wells, roomy, none).moved().has("mill")

  cramped = laid_out(wells, Rect { ..roomy, right: 27, bottom: 16 }, none)
  expect cramped.sheet.placed.size == 1 and cramped.moved().is_empty()
}

test "a name is left out if any line to its well would touch another's top" {
  layout = laid_out([well_at("farm", 100, 50), well_at("mill", 100, 49)], roomy, none)
  expect layout.left_out.map(well => well.name.utf8_lossy()) == ["farm"]
}

test "a name goes up to 90 dots from its well's rim, and no further" {
  (gap, is_named) = each((90, true), (91, false))

  // The top's last row and column are 30, and a name keeps 5 from the key.
  page = Rect { ..roomy, right: 400, bottom: 400 }
  key = each(Rect { ..page, right: 26 + gap }, Rect { ..page, bottom: 26 + gap })
  expect laid_out([well_at("mill", 20, 20, rise: 10)], page, key).sheet.placed.size == Int(is_named)
}

type Across = Int where 0 <= it < 70
type Down = Int where 0 <= it < 50
type Few = Int where 1 <= it <= 12

test "names are whole and clear, and one is left out only for lack of room or of a clear line" (
  sites: [(Across, Down, Few, Few)],
  key_size: (Across, Down)?,
) {
  page = Rect { ..roomy, right: 70, bottom: 50 }
  grid = Grid { dot: 1, page }
  key = key_size.map(((x, y)) => Rect { ..page, right: x + 1, bottom: y + 1 })
  wells = sites.map(((x, y, length, rise)) => well_at("w".repeat(length), x, y, rise - 1))
  layout = laid_out(wells, page, key)
  placed = layout.bare_tags()
  names =
    layout.sheet.placed.map(named => copy named.name) + layout.left_out.map(well => copy well.name)
  expect names.sorted() == wells.map(well => copy well.name).sorted()

  for at, NamedTag { name, tag } in layout.sheet.placed {
    expect tag.plate.width() == 6 * name.size + 3 and tag.plate.height() == 13
    expect tag.plate.right <= 70
      and tag.plate.bottom <= 50
      and not tag.plate.overlaps(grid.center_of(tag.top))
    expect not placed[..at].any(other => other.plate.overlaps(tag.plate))
    expect not (key is some(plate) and plate.overlaps(tag.plate))
  }

  for well in layout.left_out {
    (width, center) = (6 * well.name.size + 3, grid.center_of(well.top))
    var has_room_off_tops = false, could_cover_a_top = false
    for left in 0..=70 - width {
      for top in 0..=50 - 13 {
        plate = Rect { left, top, right: left + width, bottom: top + 13 }
        if plate.distance_to(center) < 5
            or (key is some(taken) and plate.distance_to(taken) < 5)
            or placed.any(tag => plate.distance_to(tag.plate) < 1) {
          continue
        }

        moved = Tag.moved(well.top, center, plate, grid)
        covers = moved.covers(moved.top) or placed.any(tag => moved.covers(tag.top))
        tangles = placed.any(tag => moved.tangles(tag) or tag.tangles(moved))
        expect covers or tangles
        if not covers { has_room_off_tops = true }
        if not tangles { could_cover_a_top = true }
      }
    }

    expect has_room_off_tops or not could_cover_a_top
  }
}
