import vectors { vec3 }
import ./camera { Bearing, Viewpoint }
import ./rect { Rect }
import ./scene
import ./tops { NamedTop }

const header = """
  frame -10 -10 -10 10 10 10
  material rock #808080 100%
  material mud #804000 99%
  material air #000000 0%
  """

const picture = Rect { left: 0, top: 0, right: 40, bottom: 40 }

fn tops_from(lines: Str, bearing: Int, elevation: Int) -> List<NamedTop> {
  from = Viewpoint { bearing: F64(bearing), elevation: F64(elevation) }
  camera.tops_in_sight(scene.parse("{header}\n{lines}"), from, picture)
}

fn seen_from(lines: Str, bearing: Int, elevation: Int) -> Text {
  tops_from(lines, bearing, elevation).map(well => well.name.utf8_lossy()).join(" ")
}

type Steep = Int where 30 <= it <= 90

test "a top's rim rises by its radius from above or below, and not at all from the side" {
  (elevation, y, rise) = each((90, 20.0, 19.0), (-90, 20.0, 19.0), (0, 1.0, 0.0))
  [NamedTop { top, .. }] =
    tops_from("well w rock 10 0 10 0 10", 180, elevation) else panic("it's in sight")
  expect (top.center.x.round(), top.center.y.round(), top.rise.round()) == (39.0, y, rise)
}

test "a well isn't named if it's at 0%, or if its top's center is outside the picture" {
  lines = """
    well off air 0 0 1 0 1
    well out rock {each("10.6 0", "-10.6 0", "0 10.6", "0 -10.6")} 1 0 5
    well west rock -10.5 10.5 1 0 5
    well east mud 10.5 -10.5 1 0 5
    """

  expect seen_from(lines, 180, 90) == "east west"
}

test "only an opaque triangle hides a top, and not a column or a collar" {
  lid = each("rock", "mud", "air")
  lines = """
    triangle {lid} -9 -9 0  9 -9 0  0 9 0
    well over rock 0 0 5 -1 3
    well under rock 0 0 -5 -9 1
    well beside rock 8 8 -5 -9 1
    """

  expect seen_from(lines, 180, 90)
    == if lid == "rock" { "beside over" } else { "beside over under" }
  expect seen_from(lines, 180, -90)
    == if lid == "rock" { "beside under" } else { "beside over under" }
}

test "a sloping mesh hides a top that's just under it and none that's on it, even at a seam" (
  bearing: Bearing,
  elevation: Steep,
) {
  (x, y) = each((1.0, 1.0), (4.0, 4.0), (-2.0, 4.0), (3.0, 1.5))
  lines = """
    triangle rock 1 1 0.3  -9 -9 -2.7  11 -9 3.3
    triangle rock 1 1 0.3  11 11 3.3  11 -9 3.3
    triangle rock 11 11 3.3  1 1 0.3  -9 11 -2.7
    triangle rock -9 -9 -2.7  -9 11 -2.7  1 1 0.3
    well on rock {x} {y} {0.3 * x} -9 1
    well under rock {x} {y} {0.3 * x - 0.001} -9 1
    """

  expect seen_from(lines, bearing, each(elevation, 90)) == "on"
}

test "a wall that's seen edge on hides nothing" (bearing: Bearing) {
  expect seen_from("triangle rock 0 0 0  9 9 0  5 5 -30\nwell w rock 2 2 -99 -100 1", bearing, 90)
    == "w"
}

test "within a step of depth behind rock, a top is in sight and a center line isn't" {
  (depth, hides_top, hides_line) =
    each((0.0, false, false), (0.0005, false, true), (0.001, true, true))
  wall = [vec3(0.0, 0.0, 0.0), vec3(40.0, 0.0, 0.0), vec3(20.0, 40.0, 0.0)]
  (top_center, ends) = (vec3(20.0, 10.0, depth), Stretch { top: 0.0, bottom: -5.0 })
  expect of_tops([top_center], [wall]) == [hides_top]

  covers = of_lines([CenterLine { ends, top_center, margin: 0.0 }], vec3(0.0, -1.0, 0.0), [wall])
  expect covers[0].hides(ends) == hides_line
}
