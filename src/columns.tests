import random
import vectors { Vec3, vec3 }
import ./camera { Bearing, Elevation, Viewpoint }
import ./render { Canvas, Picture }
import ./widening { WellWidth }

pub const cube = "frame -10 -10 -10 10 10 10\nbackground #000000"

const quarry = """
  {cube}
  material rock #00ff00 100%
  material clay #ff0000 30%
  material glass #000000 50%
  """

pub type Slant = Int where -75 <= it <= 75

pub type Corners = [Vec3<F64>; 3]

pub fn drawn(
  text: Str,
  bearing: Int,
  elevation: Int,
  side: render.Side = 40,
  well_width: WellWidth = 0,
) -> Picture {
  canvas = Canvas { width: side, height: side, background: 0, tile_side: 64, pool: 4096 }
  from = Viewpoint { bearing: F64(bearing), elevation: F64(elevation) }
  render.draw(camera.project(scene.parse(text), from, canvas.bounds(), well_width), canvas)
}

// Each row's count of pixels that a lone translucent column covers.
pub fn row_widths(picture: Picture) -> List<Size> {
  expect picture.pixels.all(pixel => pixel.layers == 0 or pixel.layers == 2)
  picture.pixels.chunks(picture.width).map(row => row.count(pixel => pixel.layers == 2))
}

fn flat(material: Str, height: F64) -> Text {
  "triangle {material} -99 -99 {height}  99 -99 {height}  0 99 {height}"
}

pub fn triangle_line(material: Str, corners: Corners) -> Text {
  "triangle {material} {corners.map(at => "{at.x} {at.y} {at.z}").join("  ")}"
}

test "a well that's out of reach is refused by its line, unless it isn't drawn" {
  well = "well w steel {each("1e9 0 1 0 1", "0 0 1 -1e9 1", "0 0 1 0 1e9")}"
  expect drawn(
    "{cube}\n{well}\nmaterial steel #ffffff 1%",
    155,
    15,
  ) fails camera.Unviewable.too_far(3)
  expect drawn("{cube}\n{well}\nmaterial steel #ffffff 0%", 155, 15) == drawn(cube, 155, 15)
}

test "a well that's sealed in rock changes no pixel, at any width and from anywhere" (
  any_bearing: Bearing,
  any_elevation: Elevation,
  seed: u32,
) {
  // The shell comes to a point on the center line at each end, so its seams run along that line.
  var rng = random.new(seed)
  (x, y) = (F64(rng.between(-5, 5)), F64(rng.between(-5, 5)))
  (girth, waist) = (10.0.powi(rng.between(-3, 0)), F64(rng.between(-3, 3)))
  rim = [(1.0, 0.0), (0.0, 1.0), (-1.0, 0.0), (0.0, -1.0)].map(
    ((east, north)) => vec3(x + girth * east, y + girth * north, waist)
  )

  var ground = "{cube}\nmaterial rock #808080 100%\nmaterial clay #ff0000 30%\n"
  ground.add("exaggerate {2.0.powi(rng.between(0, 3))}\n{flat("clay", 8.0 * rng.float() - 4.0)}\n")
  for at in 0..8 {
    tip = vec3(x, y, if at < 4 { 9.0 } else { -9.0 })
    ground.add("{triangle_line("rock", [tip, rim[at % 4], rim[(at + 1) % 4]])}\n")
  }

  well = "well w {["rock", "clay"][rng.below(2)]} {x} {y} 4 -4 {girth / 100.0}"
  (bearing, elevation) =
    each((any_bearing, any_elevation), (45 * rng.below(8), 45 * rng.between(-2, 2)))
  width = [1, 2, 5, 12, 40, 1000][rng.below(6)]
  widened = drawn("{ground}{well}", bearing, elevation, well_width: width)
  expect widened == drawn("{ground}{well}", bearing, elevation)

  // In a tighter shell, the real well is less than a step of depth behind the rock, and may show.
  if girth > 0.05 { expect widened == drawn(ground, bearing, elevation) }
}
