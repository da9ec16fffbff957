// Generated scenes, and what a viewer should see of them. It casts a ray through each pixel in the
// scene's own space, so it projects and rasterizes nothing, and it calls nothing of the program's.
import random { Rng }
import vectors { Vec3, vec3 }
import ./model { Seen, three }

type Vector = Vec3<F64>
type Surface { corners: [Vector; 3], color: u32, percent: Int }

pub type Survey {
  pub readonly width: Int,
  height: Int,
  bearing: Int,
  elevation: Int,
  low: Vector,
  high: Vector,
  exaggeration: F64,
  background: u32,
  surfaces: List<Surface> = [],
}

fn within_cube(edit rng: Rng) -> Vector {
  vec3(rng.float(), rng.float(), rng.float()).map(part => 2.0 * part - 1.0)
}

pub fn Survey.generate(seed: u32) -> Survey {
  var rng = random.new(seed)
  unit = 10.0.powi(rng.between(-4, 4))
  low = within_cube(edit rng).scale(1000.0 * unit)
  var survey = Survey {
    width: rng.between(1, 14),
    height: rng.between(1, 14),
    bearing: rng.between(0, 360),
    elevation: rng.between(-100, 100).clamp(-90, 90),
    low,
    high: low + within_cube(edit rng).map(part => (1.2 + part) * unit),
    exaggeration: 2.0.pow(6.0 * rng.float() - 3.0),
    background: u32(rng.below(1 << 24)),
  }

  viewer = survey.viewer()
  var hits = List.filled(viewer.rays.size, List<Hit>())
  for _ in 0..rng.between(4, 50) {
    surface = Surface {
      corners: viewer.any_corners(edit rng),
      color: u32(rng.below(1 << 24)),
      percent: rng.between(-5, 120).clamp(0, 100),
    }

    added = viewer.rays.map(ray => viewer.cast(ray, surface.corners))
    if any at, hit in added { hit.is_close_call(hits[at]) } { continue }
    for at, hit in added {
      if hit.inset > 0.0 { hits[at].push(hit) }
    }

    survey.surfaces.push(surface)
  }

  survey
}

// It has no surfaces, and its frame runs from -10 to 10.
pub fn Survey.of_cube(side: Int, bearing: Int, elevation: Int, exaggeration: F64) -> Survey {
  (low, high) = (vec3(-10.0, -10.0, -10.0), vec3(10.0, 10.0, 10.0))
  Survey { width: side, height: side, bearing, elevation, low, high, exaggeration, background: 0 }
}

pub fn Survey.options(self) -> Text {
  "--width {@width} --height {@height} --bearing {@bearing} --elevation {@elevation}"
}

pub fn Survey.scene_text(self) -> Text {
  var text = "frame {numbers([@low, @high])}\n"
  text.add("exaggerate {@exaggeration}\nbackground #{@background.hex(6)}\n")
  for at, surface in @surfaces {
    text.add("triangle m{at} {numbers(surface.corners)}\n")
    text.add("material m{at} #{surface.color.hex(6)} {surface.percent}%\n")
  }

  text
}

fn numbers(places: [Vector]) -> Text {
  places.map(place => "{place.x} {place.y} {place.z}").join("  ")
}

// What's seen at each pixel, a row at a time.
pub fn Survey.look(self) -> List<Seen> {
  viewer = @viewer()
  viewer.rays.map(ray => {
    var hits = List<(Int, u8, u32)>()
    for surface in @surfaces {
      hit = viewer.cast(ray, surface.corners)
      if hit.inset <= 0.0 { continue }
      opacity = (F64(surface.percent * 255) / 100.0).round().to_int() else panic("it's a byte")
      depth = (hit.depth * 1e6).to_int() else panic("it's near the frame")
      hits.push((depth, u8(opacity), viewer.shade(surface)))
    }

    model.blend(hits, @background)
  })
}

// Its vectors are in the scene's space, once heights have been stretched.
pub data Viewer {
  stretch: Vector,
  right: Vector,
  up: Vector,
  back: Vector,
  pixel_side: F64,
  rays: List<Vector>,  // Each is a place on one pixel's line of sight.
}

fn compass(bearing: Int, elevation: Int) -> Vector {
  (turn, tilt) = (F64(bearing).to_radians(), F64(elevation).to_radians())
  vec3(turn.sin() * tilt.cos(), turn.cos() * tilt.cos(), tilt.sin())
}

pub fn Survey.viewer(self) -> Viewer {
  stretch = vec3(1.0, 1.0, @exaggeration)
  (back, right) = (compass(@bearing, @elevation), compass(@bearing - 90, 0))
  up = back.cross(right)
  middle = @low.mix(@high, 0.5).times(stretch)

  // No corner of the frame is more than 95% of the way to the picture's edge.
  (half_width, half_height) = (F64(@width) / 2.0, F64(@height) / 2.0)
  var pixel_side = 0.0
  for x in [@low.x, @high.x] {
    for y in [@low.y, @high.y] {
      for z in [@low.z, @high.z] {
        offset = vec3(x, y, z).times(stretch) - middle
        needed = max(offset.dot(right) / half_width, offset.dot(up) / half_height) / 0.95
        pixel_side = max(pixel_side, needed)
      }
    }
  }

  rays = List.filled_by(@width * @height, at => {
    (x, y) = (F64(at % @width) + 0.5 - half_width, F64(at / @width) + 0.5 - half_height)
    middle + (right.scale(x) - up.scale(y)).scale(pixel_side)
  })

  Viewer { stretch, right, up, back, pixel_side, rays }
}

// A triangle near some pixel's line of sight, from a speck to one that's larger than the picture.
fn Viewer.any_corners(self, edit rng: Rng) -> [Vector; 3] {
  center = @rays[rng.below(@rays.size)] + @back.scale(4.0 * rng.normal() * @pixel_side)
  radius = [0.05, 0.3, 3.0, 15.0, 40.0][rng.below(5)] * @pixel_side
  (a, b) = (within_cube(edit rng).scale(radius), within_cube(edit rng).scale(radius))
  hair = within_cube(edit rng).scale(0.003 * @pixel_side)
  offsets = match rng.below(4) {
    0 => [hair + a, hair - a, b]                           // An edge grazes the line of sight.
    1 => [hair + a, hair - a, @back.scale(radius) - hair]  // It's seen almost edge on.
    else => [a, b, (a + b).scale(-1.0)]
  }

  three(at => (center + offsets[at]).over(@stretch))
}

// In pixels: how far inside a surface's outline a ray passes, and where it meets its plane.
pub data Hit { inset: F64, depth: F64 }

// Whether snapping the corners or rounding the depths could settle what's seen. A survey has no
// such surface, since floats can't say what's right there. model.tests can, and covers edges and
// ties.
fn Hit.is_close_call(self, others: [Hit]) -> Bool {
  @inset.abs() < 1e-4
    or (@inset > 0.0 and others.any(other => (@depth - other.depth).abs() < 2.0 / 1024.0))
}

pub fn Viewer.cast(self, ray: Vector, corners: [Vector; 3]) -> Hit {
  [a, b, c] = three(at => corners[at].times(@stretch) - ray)
  normal = (b - a).cross(c - a)
  var inset = F64.infinity()
  for (from, to) in [(a, b), (b, c), (c, a)] {
    outward = (to - from).cross(@back).scale(normal.dot(@back))
    inset = min(inset, from.dot(outward) / outward.length())
  }

  Hit { inset: inset / @pixel_side, depth: -a.dot(normal) / @back.dot(normal) / @pixel_side }
}

fn Viewer.shade(self, surface: Surface) -> u32 {
  [a, b, c] = three(at => surface.corners[at].times(@stretch))
  normal = (b - a).cross(c - a)
  seen_side = normal.scale(normal.dot(@back))
  lamp = @back.scale(0.8) + @up.scale(0.48) - @right.scale(0.36)
  light = max(seen_side.dot(lamp) / seen_side.length(), 0.0)
  brightness = (128.0 + 128.0 * light).round().to_int() else panic("it's at most 256")
  var shaded = 0
  for channel in surface.color.be_bytes() { shaded = shaded * 256 + channel * brightness / 256 }
  u32(shaded)
}
