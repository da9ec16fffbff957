import ./render

const picture = Rect { left: 0, top: 0, right: 400, bottom: 200 }
const from_south = Viewpoint { bearing: 180.0, elevation: 0.0 }

fn cube_with(lines: Str) -> Scene {
  scene.parse("frame -1 -1 -1 1 1 1\nmaterial clay #c86400 50%\n{lines}")
}

fn seen_at(place: Place, bearing: F64, elevation: F64) -> Point {
  Camera(cube_with(""), Viewpoint { bearing, elevation }, picture)
    .project(place)
    .map(n => n.round())
}

test "the compass and the horizon" {
  place = vec3(1.0, 0.2, 0.4)
  expect seen_at(place, 180.0, 0.0) == vec3(295.0, 62.0, 19.0)
  expect seen_at(place, 90.0, 0.0) == vec3(219.0, 62.0, -95.0)

  // From straight above, it's a map with north at the top.
  expect seen_at(place, 180.0, 90.0) == vec3(295.0, 81.0, -38.0)

  // From straight below, what's higher is further away.
  expect seen_at(place, 180.0, -90.0) == vec3(295.0, 119.0, 38.0)
}

test "exaggeration stretches only heights" {
  corner = Camera(cube_with("exaggerate 5"), from_south, picture).project(vec3(1.0, 1.0, 1.0))
  expect corner.map(n => n.round()) == vec3(219.0, 5.0, 19.0)

  // From above, heights are depths.
  above = Camera(cube_with("exaggerate 5"), Viewpoint { ..from_south, elevation: 90.0 }, picture)
  expect above.project(vec3(1.0, 1.0, 1.0)).map(n => n.round()) == vec3(295.0, 5.0, -475.0)
}

test "the whole frame is in the picture, from anywhere" (bearing: u16, elevation: i8) {
  from = Viewpoint { bearing: F64(bearing), elevation: F64(elevation) }
  camera = Camera(cube_with("exaggerate 3"), from, picture)
  corner = camera.project(vec3(each(-1.0, 1.0), each(-1.0, 1.0), each(-1.0, 1.0)))
  expect 0.0 < corner.x < 400.0 and 0.0 < corner.y < 200.0
}

test "a face is shaded the same, whichever way it winds" {
  corners = each("0 0 0  1 0 0  0 0 1", "0 0 0  0 0 1  1 0 0")
  triangles = project(cube_with("triangle clay {corners}"), from_south, picture)
  expect triangles.map(triangle => triangle.paint) == [fragment.paint(0xb35900, 128)]
}

test "a face outside the picture is left out, and one that's out of reach is refused" {
  expect project(cube_with("triangle clay 8 0 0  9 0 0  8 0 1"), from_south, picture).is_empty()

  far = cube_with("triangle clay 0 0 0  1 0 0  {each("1e5 0 1", "0 1e5 1", "1e308 -1e308 1e308")}")
  expect project(far, from_south, picture) fails :too_far(3)
}

test "a frame that overflows a float is refused" {
  frame = each("-1e308 -1e308 -1e308 1e308 1e308 1e308", "0 0 0 1e-320 1e-320 1e-320")
  expect project(scene.parse("frame {frame}"), from_south, picture) fails :frame_out_of_range
}

test "no face is lost between batches" {
  count = each(0, faces_per_batch, faces_per_batch + 1)
  cube = cube_with("triangle clay 0 0 0  1 0 0  0 0 1\n".repeat(count))
  expect project(cube, from_south, picture).size == count
}

test "however fine a mesh is, it gives a pixel the same one layer" {
  canvas = render.Canvas { width: 1, height: 1, background: 0, tile_side: 1, pool: 1 }

  // The pixel is about 2 wide, so the finest cells are smaller than a step of the snapping grid.
  side = 0.5.powi(each(0..10))
  var mesh = ""
  for row in -8..8 {
    for column in -8..8 {
      (west, bottom) = (F64(column) * side, F64(row) * side)
      diagonal = "triangle clay {west} 0 {bottom}  {west + side} 0 {bottom + side}"
      mesh.add("{diagonal}  {west} 0 {bottom + side}\n{diagonal}  {west + side} 0 {bottom}\n")
    }
  }

  drawn = render.draw(project(cube_with(mesh), from_south, canvas.bounds()), canvas)
  expect drawn.pixels == [render.Pixel { color: [131, 63, 0], layers: 1 }]
}

fn count_layers(lines: Str, from: Viewpoint, frame: Str = "-10 -10 -10 10 10 10") -> Int {
  header = "frame {frame}\nmaterial rock #808080 100%\nmaterial water #0000ff 50%"
  canvas = render.Canvas { width: 40, height: 40, background: 0, tile_side: 64, pool: 4096 }
  drawn = render.draw(project(scene.parse("{header}\n{lines}"), from, canvas.bounds()), canvas)
  drawn.pixels.sum(pixel => Int(pixel.layers))
}

// Its height is x.
const sloping_rock = "triangle rock -90 -90 -90  90 -90 90  0 90 0"

test "an upright wall that's buried under sloping rock can't be seen from above" {
  wall = "triangle water -2 3 -3  1 3 0  -1 3 -6"
  expect count_layers("{sloping_rock}\n{wall}", Viewpoint { bearing: 155.0, elevation: 90.0 }) == 0
}

test "a buried wall can't be seen when it's exactly in line with pixels' centers" {
  wall = "triangle water -3 -2 -4  9 1 8  1 -1 -4"
  expect count_layers("{sloping_rock}\n{wall}", Viewpoint { bearing: 180.0, elevation: 90.0 }) == 0
}

test "bedrock hides none of the water that lies on it, even beside an edge" {
  // The rock's north edge passes 1/1000 of a pixel below a row of centers.
  rock = "triangle rock -9 1.2428 0  9 1.2428 0  0 -9 0"
  water = "triangle water -90 -90 0  90 -90 0  0 90 0"
  from = Viewpoint { bearing: 180.0, elevation: 15.0 }
  expect count_layers("{rock}\n{water}", from) == count_layers(water, from)
}

test "water shows on bedrock at map coordinates, whose decimals a float only comes close to" {
  // Each pixel's true depth is halfway between two steps.
  frame = "0 4999997.952 -1  4.096 5000002.048 1"
  rock = "triangle rock -90 4999990.1 -9.899  90 4999990.1 -9.899  0 5000090.1 90.101"
  water = "triangle water -90 4999990 -9.999  90 4999990 -9.999  0 5000090 90.001"
  from = Viewpoint { bearing: 180.0, elevation: each(90.0, -90.0) }
  expect count_layers("{rock}\n{water}", from, frame) == 1600
}
