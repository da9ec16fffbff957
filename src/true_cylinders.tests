// Compares drawn wells with a slow model, which casts a ray through each pixel at true cylinders.
// The model calls nothing of the program's.
import random { Rng }
import vectors { Vec3, vec3 }
import ./columns { Corners, cube, drawn, triangle_line }
import ./survey { Survey, Viewer }

// A true cylinder, in the viewer's space. Shading and black glass leave a hue's channels lit.
data Solid { center: Vec3<F64>, radius: F64, half_height: F64, hue: Int, is_opaque: Bool }

// The depths at which a ray enters and leaves it, once it's grown by a margin.
fn Solid.passage(self, viewer: Viewer, ray: Vec3<F64>, margin: F64) -> (F64, F64)? {
  (start, step) = (ray - @center, viewer.back.scale(-1.0))
  nearest = -start.xy().dot(step.xy()) / step.xy().length_squared()
  miss = (start.xy() + step.xy().scale(nearest)).length()
  if miss >= @radius + margin { return none }

  half_chord = ((@radius + margin).powi(2) - miss.powi(2)).sqrt() / step.xy().length()
  (middle, half_slab) = (-start.z / step.z, (@half_height + margin / 100.0) / step.z.abs())
  (enter, leave) =
    (max(nearest - half_chord, middle - half_slab), min(nearest + half_chord, middle + half_slab))
  if enter < leave { (enter, leave) } else { none }
}

// A pixel's hue and its count of layers, or none if flat sides or a tie could settle them.
fn look(solids: [Solid], walls: [Corners], viewer: Viewer, ray: Vec3<F64>) -> (Int, Int)? {
  // Each has the least and the most that its depth could be, its hue and whether it's opaque.
  var surfaces = List<(F64, F64, Int, Bool)>()
  for wall in walls {
    hit = viewer.cast(ray, wall)
    if hit.inset.abs() < 1e-4 { return none }
    depth = hit.depth * viewer.pixel_side
    if hit.inset > 0.0 { surfaces.push((depth, depth, Stuff.moss.hue, true)) }
  }

  for solid in solids {
    outer = solid.passage(viewer, ray, 0.002 * viewer.pixel_side) else continue
    inner = try solid.passage(viewer, ray, -0.07 * viewer.pixel_side)
    surfaces.push((outer.0, inner.0, solid.hue, solid.is_opaque))
    surfaces.push((inner.1, outer.1, solid.hue, solid.is_opaque))
  }

  surfaces.sort()
  for layers, (_, most, hue, is_opaque) in surfaces {
    if surfaces.get(layers + 1) is some(next) and next.0 < most + 0.002 * viewer.pixel_side {
      return none
    }

    if is_opaque { return (hue, layers) }
  }

  (0, surfaces.size)
}

fn hue_of(tint: [u8; 3]) -> Int {
  4 * Int(tint[0] > 0) + 2 * Int(tint[1] > 0) + Int(tint[2] > 0)
}

table Stuff | look: Str      | hue: Int {
  glass     | "#000000 10%"  | 0
  steel     | "#ffffff 100%" | 7
  air       | "#ff00ff 0%"   | 5
  clay      | "#ff0000 30%"  | 4
  moss      | "#00ff00 100%" | 2
  water     | "#0000ff 1%"   | 1
}

// A crossing that's too small to see, unless it falls right on a pixel's center.
fn speck(stuff: Stuff, x: F64, y: F64, z: F64) -> Text {
  triangle_line(stuff.name, [vec3(x, y, z), vec3(x + 0.001, y, z), vec3(x, y + 0.001, z)])
}

fn is_on_ray(place: Vec3<F64>, viewer: Viewer, ray: Vec3<F64>) -> Bool {
  (place.times(viewer.stretch) - ray).cross(viewer.back).length() <= 0.001
}

// It's upright, so it's in no log. Its corners keep off the wells' lines, and it's never edge on.
fn any_wall(edit rng: Rng) -> Corners {
  (x, y) = (F64(rng.between(-9, 9)) + 0.137, F64(rng.between(-9, 9)) + 0.419)
  (far_x, far_y) = (F64(rng.between(-9, 9)) + 0.751, F64(rng.between(-9, 9)) + 0.283)
  [
    vec3(x, y, 12.0 * rng.float()),
    vec3(x, y, -12.0 * rng.float()),
    vec3(far_x, far_y, 5.0 * rng.normal()),
  ]
}

// A generated well, with the height and the material of each speck on its center line.
data Borehole {
  x: F64,
  y: F64,
  top: F64,
  bottom: F64,
  radius: F64,
  casing: Stuff,
  specks: List<(F64, Stuff)>,
}

fn any_borehole(edit rng: Rng, x: F64, may_be_thin: Bool) -> Borehole {
  y = F64(rng.between(-8, 8))
  (top, bottom) = (F64(rng.between(1, 9)), F64(rng.between(-9, 0)))
  (stout, casing) = (1.0 + 2.0 * rng.float(), Stuff.all[rng.below(3)])
  radius = if may_be_thin and rng.below(2) == 0 { stout / 1000.0 } else { stout }
  specks = List.filled_by(3, _ => (F64(rng.between(-9, 9)), Stuff.all[rng.between(2, 5)]))
  Borehole { x, y, top, bottom, radius, casing, specks }
}

fn Borehole.at(self, height: F64) -> Vec3<F64> { vec3(@x, @y, height) }

// Three wells among opaque walls, and how they're viewed.
data Yard {
  bearing: Int,
  elevation: Int,
  exaggeration: F64,
  well_width: Int,
  viewer: Viewer,
  walls: List<Corners>,
  wells: List<Borehole>,
}

fn Yard.generate(seed: u32, well_width: Int, wall_count: Int) -> Yard {
  var rng = random.new(seed)
  (bearing, elevation) = (rng.between(0, 360), rng.between(1, 89) * (2 * rng.below(2) - 1))
  exaggeration = 2.0.pow(3.0 * rng.float() - 1.5)
  viewer = Survey.of_cube(40, bearing, elevation, exaggeration).viewer()
  walls = List.filled_by(wall_count, _ => any_wall(edit rng))
  wells = List.filled_by(3, at => any_borehole(edit rng, F64(6 * at - 6), well_width > 0))
  Yard { bearing, elevation, exaggeration, well_width, viewer, walls, wells }
}

fn Yard.scene_text(self) -> Text {
  var lines = Stuff.all.map(stuff => "material {stuff.name} {stuff.look}")
  for wall in @walls { lines.push(triangle_line("moss", wall)) }
  for at, Borehole { x, y, top, bottom, radius, casing, specks } in @wells {
    lines.push("well w{at} {casing.name} {x} {y} {top} {bottom} {radius}")
    for (z, crossed) in specks { lines.push(speck(crossed, x, y, z)) }
  }

  "{cube}\nexaggerate {@exaggeration}\n{lines.join("\n")}"
}

fn Yard.hides(self, place: Vec3<F64>) -> Bool {
  @walls.any(wall => {
    hit = @viewer.cast(place.times(@viewer.stretch), wall)
    hit.inset > 0.0 and hit.depth < 0.0
  })
}

fn Yard.wide_radius(self, well: Borehole) -> F64 {
  max(well.radius, F64(@well_width) * @viewer.pixel_side / 2.0)
}

fn Yard.radius_at(self, well: Borehole, height: F64) -> F64 {
  if @hides(well.at(height)) { well.radius } else { @wide_radius(well) }
}

// The top, each height at which the answer changes, and the bottom.
fn changes(top: F64, bottom: F64, answer: fn(F64) -> F64) -> List<F64> {
  var found: List<F64> = [top]
  step = (top - bottom) / 4096.0
  for count in 0..4096 {
    var above = top - step * F64(count), below = top - step * F64(count + 1)
    if answer(above) == answer(below) { continue }
    for _ in 0..30 {
      middle = (above + below) / 2.0
      if answer(middle) == answer(above) { above = middle } else { below = middle }
    }

    found.push(above)
  }

  found + [bottom]
}

fn Yard.column(self, well: Borehole) -> List<Solid> {
  ends = changes(well.top, well.bottom, height => @radius_at(well, height))
  List.filled_by(ends.size - 1, at => {
    middle = (ends[at] + ends[at + 1]) / 2.0
    Solid {
      center: well.at(middle).times(@viewer.stretch),
      radius: @radius_at(well, middle),
      half_height: (ends[at] - ends[at + 1]) / 2.0 * @exaggeration,
      hue: well.casing.hue,
      is_opaque: well.casing == :steel,
    }
  })
}

// A collar is just the part that reaches below the earlier ones of its size.
fn Yard.collars(self, well: Borehole) -> List<Solid> {
  rows = well.specks.filter(((z, crossed)) => crossed != :air and well.bottom <= z <= well.top)
  var found = List<Solid>(), lowest = [F64.infinity(); 2]
  for (height, crossed) in rows.sorted_by(row => (-row.0, row.1.name)) {
    (z, radius) = (height * @exaggeration, @radius_at(well, height))
    size = Int(@wide_radius(well) - radius > @viewer.pixel_side / 32.0)
    (high, low) = (min(z + radius / 2.0, lowest[size]), z - radius / 2.0)
    if low >= high { continue }

    lowest[size] = low
    (center, half_height) = (well.at((high + low) / 2.0), (high - low) / 2.0)
    hue = crossed.hue
    found.push(Solid { center, radius: 2.0 * radius, half_height, hue, is_opaque: true })
  }

  found
}

// Each pixel's hue and count of layers, or none where the model can't be sure of them.
fn Yard.expected(self) -> List<(Int, Int)?> {
  shown = @wells.filter(well => well.casing != :air)
  solids = shown.flat_map(well => @column(well) + @collars(well))
  specks = @wells.flat_map(well => well.specks.map(((z, _)) => well.at(z)))
  @viewer.rays.map(ray => {
    hits_speck = specks.any(place => is_on_ray(place, @viewer, ray))
    if hits_speck { none } else { look(solids, @walls, @viewer, ray) }
  })
}

test "wells look as they do when rays are cast at true cylinders" (seed: u32) {
  (well_width, wall_count) = each((0, 0), (1 + Int(seed) % 8, 0), (1 + Int(seed) % 8, 3))
  yard = Yard.generate(seed, well_width, wall_count)
  picture = drawn(yard.scene_text(), yard.bearing, yard.elevation, well_width: well_width)

  expected = yard.expected()
  expect expected.count(seen => seen is not none) > 1000
  for at, pixel in picture.pixels {
    if expected[at] is some(seen) { expect (hue_of(pixel.color), Int(pixel.layers)) == seen }
  }
}

// The first collar that holds the place where a ray meets any of them.
fn first_met(stack: [Solid], viewer: Viewer, ray: Vec3<F64>, margin: F64) -> Int? {
  var met = List<(F64, Int)>()
  for at, solid in stack {
    (enter, _) = solid.passage(viewer, ray, margin * viewer.pixel_side) else continue
    met.push((enter, at))
  }

  met.min().map(first => first.1)
}

test "wherever collars overlap, the earliest in the log shows, from any side" (seed: u32) {
  var rng = random.new(seed)
  (bearing, elevation) = (rng.between(0, 360), rng.between(1, 89) * (2 * rng.below(2) - 1))

  // When heights are squashed, rows that are a hundredth apart are less than a step of depth apart.
  (exaggeration, spread) = each((1.0, 400), (1.0, 2), (0.02, 2))
  viewer = Survey.of_cube(40, bearing, elevation, exaggeration).viewer()
  radius = 8.0 * viewer.pixel_side
  rows = List.filled_by(5, _ => {
    (F64(rng.between(-spread, spread)) / 100.0, Stuff.all[rng.between(1, 5)])
  })

  var lines = Stuff.all.map(stuff => "material {stuff.name} {stuff.look}"), stack = List<Solid>()
  lines.push("well w glass 0 0 4 -4 {[radius, 0.001][rng.below(2)]}")
  for (z, stuff) in rows.sorted_by(row => (-row.0, row.1.name)) {
    lines.push(speck(stuff, 0.0, 0.0, z))
    if stuff == :air { continue }

    (center, half_height) = (vec3(0.0, 0.0, z * exaggeration), radius / 2.0)
    stack.push(Solid { center, radius: 2.0 * radius, half_height, hue: stuff.hue, is_opaque: true })
  }

  // An opaque speck could hide the next crossing.
  text = "{cube}\nexaggerate {exaggeration}\n{lines.join("\n").replace("100%", "99%")}"
  var settled = 0
  for at, pixel in drawn(text, bearing, elevation, well_width: 16).pixels {
    met = first_met(stack, viewer, viewer.rays[at], 0.002)
    if met != first_met(stack, viewer, viewer.rays[at], -0.07) { continue }
    expect hue_of(pixel.color) == if met is some(first) { stack[first].hue } else { 0 }
    settled += 1
  }

  expect settled > 1400
}
