type Small = Int where 1 <= it <= 16
type Tiny = Int where 1 <= it <= 4
data Obstacle { left: Small, top: Small, width: Tiny, height: Tiny, clearance: Tiny }

fn Obstacle.area(self) -> Rect {
  Rect { left: @left - 1, top: @top - 1, right: @left - 1 + @width, bottom: @top - 1 + @height }
}

fn Obstacle.is_clear_of(self, plate: Rect) -> Bool {
  area = @area()
  across = max(area.left - plate.right, plate.left - area.right)
  down = max(area.top - plate.bottom, plate.top - area.bottom)
  max(across, down) >= @clearance - 1
}

test "there's room for just the plates that are on the page and clear of every obstacle" (
  page: (Small, Small),
  width: Tiny,
  height: Tiny,
  obstacles: [Obstacle; 4],
) {
  var room = Room(page.0, page.1, height)
  for obstacle in obstacles { room.block(obstacle.area(), obstacle.clearance - 1) }

  offered = Set.of(room.plates(width, Rect { left: 0, top: 0, right: 30, bottom: 30 }))
  for left in 0..18 {
    for top in 0..18 {
      plate = Rect { left, top, right: left + width, bottom: top + height }
      is_free = plate.right <= page.0
        and plate.bottom <= page.1
        and obstacles.all(obstacle => obstacle.is_clear_of(plate))
      expect room.has(left, top, width) == is_free and offered.has(plate) == is_free
    }
  }

  expect not room.has(-1, 0, width) and not room.has(0, -1, width)
}

test "plates are offered on each side of an obstacle, and only within the area" {
  var room = Room(100, 5, 5)
  room.block(Rect { left: 40, top: 4, right: 50, bottom: 9 }, 2)
  area = Rect { left: 27, top: 0, right: 63, bottom: 5 }
  expect room.plates(10, area).map(plate => Int(plate.left)) == [27, 28, 52, 53]
  expect room.plates(10, Rect { ..area, bottom: 4 }).is_empty()
}
