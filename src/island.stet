// A made-up island, as a scene file to try and to copy from. Lengths are in meters, and heights are
// above sea level.
import math { tau }
import vectors { Vec2, vec2 }

type MapPoint = Vec2<F64>

table Material        | look: Str {
  land                | "#90c838 24%"
  limestone           | "#d8c090 12%"
  clay                | "#f07820 30%"
  basalt              | "#48423e 100%"
  seawater            | "#1058c8 20%"
  water_table         | "#40e0ff 12%"
  base_of_fresh_water | "#00d0f0 34%"
  well                | "#202020 100%"
  fresh_intake        | "#40ff40 100%"
  salty_intake        | "#ff2828 100%"
}

table Well | x: F64 | y: F64 | bottom: F64 {
  village  | -430.0 | -330.0 | -24.0
  school   | -60.0  | -330.0 | -30.0
  hotel    | 330.0  | -250.0 | -31.0
  harbor   | 700.0  | -120.0 | -56.0
}

const model_radius = 1300.0
const bedrock_at_rim = -92.0
const model_bottom = -100.0
const well_radius = 11.0
const intake_radius = 22.0
const intake_length = 7.0
const wellhead_height = 8.0

fn bump(at: MapPoint, center: MapPoint, radius: F64) -> F64 {
  (-(at - center).length_squared() / (radius * radius)).exp()
}

fn shore_radius(angle: F64) -> F64 {
  880.0 + 90.0 * (2.0 * angle - 0.6).cos() + 45.0 * (3.0 * angle).sin() + 22.0 * (7.0 * angle).cos()
}

// This is 1 at the island's center, 0 on its shore, and negative at sea.
fn inland(at: MapPoint) -> F64 { 1.0 - (at.length() / shore_radius(at.y.atan2(at.x))).powi(2) }

fn ground(at: MapPoint) -> F64 {
  hills = 34.0 * bump(at, vec2(-300.0, 150.0), 300.0) + 22.0 * bump(at, vec2(330.0, 300.0), 240.0)
  inland(at) * (12.0 + hills)
}

fn seabed(at: MapPoint) -> F64 { 70.0 * ((1.6 * inland(at)).exp() - 1.0) }

fn clay_bed(at: MapPoint) -> F64 {
  -30.0 - 0.016 * at.x + 0.008 * at.y + 2.0 * (at.x / 170.0).sin()
}

fn bedrock(at: MapPoint) -> F64 {
  from_rim = 1.0 - (at.length() / model_radius).powi(2)
  bedrock_at_rim + 48.0 * from_rim * bump(at, vec2(-300.0, 150.0), 520.0)
}

// Heavy pumping at the hotel draws the water table down around its well.
fn water_table(at: MapPoint) -> F64 {
  drawdown = 0.62 * bump(at, vec2(Well.hotel.x, Well.hotel.y), 170.0)
  1.5 * max(inland(at), 0.0).sqrt() * (1.0 - drawdown)
}

// Fresh water floats on seawater, with 40 times as much below sea level as above (Ghyben-Herzberg).
fn lens_bottom(at: MapPoint) -> F64 { -40.0 * water_table(at) }

fn polar(radius: F64, angle: F64) -> MapPoint { vec2(angle.cos(), angle.sin()).scale(radius) }
fn between(from: F64, to: F64, share: F64) -> F64 { from * (1.0 - share) + to * share }

// Rings are closer together near the shore, where the lens is steep.
fn on_island(out: F64, angle: F64) -> MapPoint {
  polar(shore_radius(angle) * out * (2.0 - out), angle)
}

fn at_sea(out: F64, angle: F64) -> MapPoint {
  polar(between(shore_radius(angle), model_radius, out), angle)
}

fn corner(at: MapPoint, height: F64) -> Text {
  "{at.x.to_fixed(2)} {at.y.to_fixed(2)} {height.to_fixed(3)}"
}

fn corner_on(height: fn(MapPoint) -> F64, at: MapPoint) -> Text { corner(at, height(at)) }

// How many rings each surface is cut into.
pub type Detail = Int where 1 <= it <= 500

type Writer { text: Text, sectors: Int }

// Writes a round surface. `corner_at` takes a share of the way across it, from 0 to 1, and an
// angle.
fn Writer.surface(edit self, material: Material, rings: Int, corner_at: fn(F64, F64) -> Text) {
  var inner = List<Text>()
  for ring in 0..=rings {
    outer = List.filled_by(@sectors, sector => {
      corner_at(F64(ring) / F64(rings), tau * F64(sector) / F64(@sectors))
    })

    for sector in 0..inner.size {
      next = (sector + 1) % @sectors
      @text.add("triangle {material.name}  {inner[sector]}  {outer[sector]}  {outer[next]}\n")
      @text.add("triangle {material.name}  {inner[sector]}  {outer[next]}  {inner[next]}\n")
    }

    inner = outer
  }
}

fn Writer.tube(
  edit self,
  material: Material,
  center: MapPoint,
  radius: F64,
  top: F64,
  bottom: F64,
) {
  @surface(
    material,
    1,
    (down, angle) => corner(center + polar(radius, angle), between(top, bottom, down)),
  )
}

fn Writer.well(edit self, well: Well) {
  site = vec2(well.x, well.y)
  intake: Material = if well.bottom > lens_bottom(site) { :fresh_intake } else { :salty_intake }
  top = corner(site, ground(site) + wellhead_height)
  @text.add("well {well.name} {Material.well.name}  {top} {well.bottom} {well_radius}\n")

  // An open tube has no area from above, so it's in no log.
  @tube(intake, site, intake_radius, well.bottom + intake_length, well.bottom)
}

pub fn scene_text(detail: Detail) -> Text {
  var text = "# An island's lens of fresh water. Two of its four wells end in seawater.\n"
  text.add("frame -1000 -1000 -85 1000 1000 -5\nexaggerate 9\nbackground #0a1018\n")
  for material in Material.all { text.add("material {material.name} {material.look}\n") }

  var writer = Writer { text, sectors: 4 * detail }
  writer.surface(:land, detail, (out, angle) => corner_on(ground, on_island(out, angle)))
  writer.surface(
    :water_table,
    detail,
    (out, angle) => corner_on(water_table, on_island(out, angle)),
  )
  writer.surface(
    :base_of_fresh_water,
    detail,
    (out, angle) => corner_on(lens_bottom, on_island(out, angle)),
  )
  writer.surface(:clay, detail, (out, angle) => corner_on(clay_bed, on_island(out, angle)))
  writer.surface(:limestone, detail, (out, angle) => corner_on(seabed, at_sea(out, angle)))
  writer.surface(
    :basalt,
    detail,
    (out, angle) => corner_on(bedrock, polar(model_radius * out, angle)),
  )
  writer.surface(:seawater, 1, (out, angle) => corner(at_sea(out, angle), 0.0))

  writer.tube(:seawater, vec2(0.0, 0.0), model_radius, 0.0, bedrock_at_rim)
  writer.tube(:basalt, vec2(0.0, 0.0), model_radius, bedrock_at_rim, model_bottom)
  for well in Well.all { writer.well(well) }
  writer.text
}
