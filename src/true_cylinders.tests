// Compares drawn wells with a slow model, which casts a ray through each pixel at true cylinders.
// The model calls nothing of the program's.
import random { Rng }
import vectors { Vec3, vec3 }
import ./columns { Corners, cube, drawn, triangle_line }
import ./survey { Survey, Viewer }

// A true cylinder, in the viewer's space. Shading and black glass leave a hue's channels lit.
data Solid { center: Vec3<F64>, radius: F64, half_height: F64, hue: Int, is_opaque: Bool }

// The depths at which a ray enters and leaves it, once it's grown by a margin.
fn Solid.passage(self, viewer: Viewer, ray: Vec3<F64>, margin: F64) -> (F64, F64)? {
  (start, step) = (ray - @center, viewer.back.scale(-1.0))
  nearest = -start.xy().dot(step.xy()) / step.xy().length_squared()
  miss = (start.xy() + step.xy().scale(nearest)).length()
  if miss >= @radius + margin { return none }

  half_chord = ((@radius + margin).powi(2) - miss.powi(2)).sqrt() / step.xy().length()
  (middle, half_slab) = (-start.z / step.z, (@half_height + margin / 100.0) / step.z.abs())
  (enter, leave) =
    (max(nearest - half_chord, middle - half_slab), min(nearest + half_chord, middle + half_slab))
  if enter < leave { (enter, leave) } else { none }
}

// A pixel's hue and its count of layers, or none if flat sides or a tie could settle them.
fn look(solids: [Solid], walls: [Corners], viewer: Viewer, ray: Vec3<F64>) -> (Int, Int)? {
  // Each has the least and the most that its depth could be, its hue and whether it's opaque.
  var surfaces = List<(F64, F64, Int, Bool)>()
  for wall in walls {
    hit = viewer.cast(ray, wall)
    if hit.inset.abs() < 1e-4 { return none }
    depth = hit.depth * viewer.pixel_side
    if hit.inset > 0.0 { surfaces.push((depth, depth, Stuff.moss.hue, true)) }
  }

  for solid in solids {
    outer = solid.passage(viewer, ray, 0.002 * viewer.pixel_side) else continue
    inner = try solid.passage(viewer, ray, -0.07 * viewer.pixel_side)
    surfaces.push((outer.0, inner.0, solid.hue, solid.is_opaque))
    surfaces.push((inner.1, outer.1, solid.hue, solid.is_opaque))
  }

  surfaces.sort()
  for layers, (_, most, hue, is_opaque) in surfaces {
    if surfaces.get(layers + 1) is some(next) and next.0 < most + 0.002 * viewer.pixel_side {
      return none
    }

    if is_opaque { return (hue, layers) }
  }

  (0, surfaces.size)
}

fn hue_of(tint: [u8; 3]) -> Int {
  4 * Int(tint[0] > 0) + 2 * Int(tint[1] > 0) + Int(tint[2] > 0)
}

table Stuff | look: Str      | hue: Int {
  glass     | "#000000 10%"  | 0
  steel     | "#ffffff 100%" | 7
  air       | "#ff00ff 0%"   | 5
  clay      | "#ff0000 30%"  | 4
  moss      | "#00ff00 100%" | 2
  water     | "#0000ff 1%"   | 1
}

// A crossing that's too small to see, unless it falls right on a pixel's center.
fn speck(stuff: Stuff, x: F64, y: F64, z: F64) -> Text {
  triangle_line(stuff.name, [vec3(x, y, z), vec3(x + 0.001, y, z), vec3(x, y + 0.001, z)])
}

fn is_on_ray(place: Vec3<F64>, viewer: Viewer, ray: Vec3<F64>) -> Bool {
  (place.times(viewer.stretch) - ray).cross(viewer.back).length() <= 0.001
}

// It's upright, so it's in no log. Its corners keep off the wells' lines, and it's never edge on.
fn any_wall(edit rng: Rng) -> Corners {
  (x, y) = (F64(rng.between(-9, 9)) + 0.137, F64(rng.between(-9, 9)) + 0.419)
  (far_x, far_y) = (F64(rng.between(-9, 9)) + 0.751, F64(rng.between(-9, 9)) + 0.283)
  [
    vec3(x, y, 12.0 * rng.float()),
    vec3(x, y, -12.0 * rng.float()),
    vec3(far_x, far_y, 5.0 * rng.normal()),
  ]
}

fn is_behind(walls: [Corners], viewer: Viewer, place: Vec3<F64>) -> Bool {
  walls.any(wall => {
    hit = viewer.cast(place.times(viewer.stretch), wall)
    hit.inset > 0.0 and hit.depth < 0.0
  })
}

// The top, each height at which the answer changes, and the bottom.
fn changes(top: F64, bottom: F64, answer: fn(F64) -> F64) -> List<F64> {
  var found: List<F64> = [top]
  step = (top - bottom) / 4096.0
  for count in 0..4096 {
    var above = top - step * F64(count), below = top - step * F64(count + 1)
    if answer(above) == answer(below) { continue }
    for _ in 0..30 {
      middle = (above + below) / 2.0
      if answer(middle) == answer(above) { above = middle } else { below = middle }
    }

    found.push(above)
  }

  found + [bottom]
}

test "wells look as they do when rays are cast at true cylinders" (seed: u32) {
  var rng = random.new(seed)
  (bearing, elevation) = (rng.between(0, 360), rng.between(1, 89) * (2 * rng.below(2) - 1))
  exaggeration = 2.0.pow(3.0 * rng.float() - 1.5)
  viewer = Survey.of_cube(40, bearing, elevation, exaggeration).viewer()
  (well_width, wall_count) = each((0, 0), (1 + Int(seed) % 8, 0), (1 + Int(seed) % 8, 3))
  walls = List.filled_by(wall_count, _ => any_wall(edit rng))

  var lines = Stuff.all.map(stuff => "material {stuff.name} {stuff.look}"), solids = List<Solid>()
  var specks = List<Vec3<F64>>()
  for wall in walls { lines.push(triangle_line("moss", wall)) }
  for well in 0..3 {
    (x, y) = (F64(6 * well - 6), F64(rng.between(-8, 8)))
    (top, bottom) = (F64(rng.between(1, 9)), F64(rng.between(-9, 0)))
    (stout, casing) = (1.0 + 2.0 * rng.float(), Stuff.all[rng.below(3)])
    surveyed = if well_width > 0 and rng.below(2) == 0 { stout / 1000.0 } else { stout }
    lines.push("well w{well} {casing.name} {x} {y} {top} {bottom} {surveyed}")
    wide = max(surveyed, F64(well_width) * viewer.pixel_side / 2.0)
    ends = changes(top, bottom, z => {
      if is_behind(walls, viewer, vec3(x, y, z)) { surveyed } else { wide }
    })

    for at in 1..ends.size {
      if casing == :air { break }
      middle = vec3(x, y, (ends[at - 1] + ends[at]) / 2.0)
      solids.push(Solid {
        center: middle.times(viewer.stretch),
        radius: if is_behind(walls, viewer, middle) { surveyed } else { wide },
        half_height: (ends[at - 1] - ends[at]) / 2.0 * exaggeration,
        hue: casing.hue,
        is_opaque: casing == :steel,
      })
    }

    var rows = List<(F64, Str, Bool, Int)>()
    for _ in 0..3 {
      (z, crossed) = (F64(rng.between(-9, 9)), Stuff.all[rng.between(2, 5)])
      lines.push(speck(crossed, x, y, z))
      specks.push(vec3(x, y, z))
      if casing != :air and crossed != :air and bottom <= z <= top {
        rows.push((top - z, crossed.name, is_behind(walls, viewer, vec3(x, y, z)), crossed.hue))
      }
    }

    // A collar is just the part that reaches below the earlier ones of its size.
    var lowest = [F64.infinity(); 2]
    for (depth, _, is_hidden, hue) in rows.sorted() {
      (z, radius) = ((top - depth) * exaggeration, if is_hidden { surveyed } else { wide })
      size = Int(wide - radius > viewer.pixel_side / 32.0)
      (high, low) = (min(z + radius / 2.0, lowest[size]), z - radius / 2.0)
      if low >= high { continue }

      lowest[size] = low
      (center, half_height) = (vec3(x, y, (high + low) / 2.0), (high - low) / 2.0)
      solids.push(Solid { center, radius: 2.0 * radius, half_height, hue, is_opaque: true })
    }
  }

  text = "{cube}\nexaggerate {exaggeration}\n{lines.join("\n")}"
  picture = drawn(text, bearing, elevation, well_width: well_width)
  var settled = 0
  for at, pixel in picture.pixels {
    if specks.any(place => is_on_ray(place, viewer, viewer.rays[at])) { continue }
    expected = look(solids, walls, viewer, viewer.rays[at]) else continue
    expect (hue_of(pixel.color), Int(pixel.layers)) == expected
    settled += 1
  }

  expect settled > 1000
}

// The first collar that holds the place where a ray meets any of them.
fn first_met(stack: [Solid], viewer: Viewer, ray: Vec3<F64>, margin: F64) -> Int? {
  var met = List<(F64, Int)>()
  for at, solid in stack {
    (enter, _) = solid.passage(viewer, ray, margin * viewer.pixel_side) else continue
    met.push((enter, at))
  }

  met.min().map(first => first.1)
}

test "wherever collars overlap, the earliest in the log shows, from any side" (seed: u32) {
  var rng = random.new(seed)
  (bearing, elevation) = (rng.between(0, 360), rng.between(1, 89) * (2 * rng.below(2) - 1))

  // When heights are squashed, rows that are a hundredth apart are less than a step of depth apart.
  (exaggeration, spread) = each((1.0, 400), (1.0, 2), (0.02, 2))
  viewer = Survey.of_cube(40, bearing, elevation, exaggeration).viewer()
  radius = 8.0 * viewer.pixel_side
  rows = List.filled_by(5, _ => {
    (F64(rng.between(-spread, spread)) / 100.0, Stuff.all[rng.between(1, 5)])
  })

  var lines = Stuff.all.map(stuff => "material {stuff.name} {stuff.look}"), stack = List<Solid>()
  lines.push("well w glass 0 0 4 -4 {[radius, 0.001][rng.below(2)]}")
  for (z, stuff) in rows.sorted_by(row => (-row.0, row.1.name)) {
    lines.push(speck(stuff, 0.0, 0.0, z))
    if stuff == :air { continue }

    (center, half_height) = (vec3(0.0, 0.0, z * exaggeration), radius / 2.0)
    stack.push(Solid { center, radius: 2.0 * radius, half_height, hue: stuff.hue, is_opaque: true })
  }

  // An opaque speck could hide the next crossing.
  text = "{cube}\nexaggerate {exaggeration}\n{lines.join("\n").replace("100%", "99%")}"
  var settled = 0
  for at, pixel in drawn(text, bearing, elevation, well_width: 16).pixels {
    met = first_met(stack, viewer, viewer.rays[at], 0.002)
    if met != first_met(stack, viewer, viewer.rays[at], -0.07) { continue }
    expect hue_of(pixel.color) == if met is some(first) { stack[first].hue } else { 0 }
    settled += 1
  }

  expect settled > 1400
}
