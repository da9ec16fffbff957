// Reads a scene file. README.md describes the format.
import parallel
import vectors { Vec3, is_finite, vec3 }
import ./color { Rgb }
import ./fragment { Paint }

// x is east, y is north and z is up.
pub type Place = Vec3<F64>

// The box that the picture is fitted to. It's given, and not measured from the triangles, so that
// one that's hidden can't move the rest.
pub data Frame { low: Place, high: Place }

// A name is any word, and needn't be UTF-8.
pub type Name = List<u8>

pub data Material { name: Name, paint: Paint }

pub fn Material.is_shown(self) -> Bool { @paint.opacity() > 0 }

// A position in a scene's materials, so ids are in byte order of name.
pub type MaterialId = u32

pub data Face { corners: [Place; 3], material: MaterialId, paint: Paint, line: Size }

// It's upright, and `top` and `bottom` are heights.
pub data Well {
  name: Name,
  material: MaterialId,
  x: F64,
  y: F64,
  top: F64,
  bottom: F64,
  radius: F64,
  line: Size,
}

// Its materials and its wells are in byte order of name.
pub data Scene {
  frame: Frame,
  exaggeration: F64,
  background: Rgb,
  materials: List<Material>,
  faces: List<Face>,
  wells: List<Well>,
}

// In a scene with wells, no well's or triangle's number is further from 0 than this.
pub const max_number = 1_000_000_000

pub table Problem  | message: LogLine {
  unknown_line     | "expected frame, exaggerate, background, material, triangle or well"
  bad_frame        | "expected frame WEST SOUTH BOTTOM EAST NORTH TOP"
  empty_frame      | "the frame's west, south and bottom must be below its east, north and top"
  bad_exaggeration | "expected exaggerate and a number above 0"
  bad_background   | "expected background #RRGGBB"
  bad_material     | "expected material NAME #RRGGBB and a whole opacity from 0% to 100%"
  bad_triangle     | "expected triangle MATERIAL and nine finite numbers"
  bad_well         | "expected well NAME MATERIAL and five finite numbers, X Y TOP BOTTOM RADIUS"
  bottom_too_high  | "the well's bottom must be below its top"
  bad_radius       | "the well's radius must be above 0"
  repeated_well    | "an earlier well already has that name"
  too_large        | "a scene with wells can't have a number beyond a billion either way"
  unknown_material | "no material has that name"
  repeated         | "an earlier line already sets that"
}

pub type Invalid = at_line(Size, Problem) | no_frame

pub Invalid is Shown {
  fn text(self) -> LogLine {
    match self {
      :at_line(line, problem) => "line {line}: {problem.message}"
      :no_frame => "the scene has no frame line"
    }
  }
}

// Lines may come in any order, so the triangles and wells wait until the others have been read.
pub fn parse(text: [u8]) -> Scene fails Invalid {
  var header = Header {}, number: Size = 0
  var triangle_lines = List<(Size, [u8])>(), well_lines = List<(Size, [u8])>()
  for untrimmed in (text.strip_prefix(byte_order_mark) else text).split('\n') {
    number += 1
    (keyword, rest) = first_word(untrimmed)
    if keyword == "triangle" {
      triangle_lines.push((number, rest))
    } else if keyword == "well" {
      well_lines.push((number, rest))
    } else if not keyword.is_empty() and not keyword.starts_with("#") {
      header.read(keyword, rest) catch problem { fail :at_line(number, problem) }
    }
  }

  palette = Palette(header.materials)
  wells = parse_wells(well_lines, palette)
  faces = parallel.map(triangle_lines, ((line, rest)) => {
    parse_face(rest, line, palette, has_wells: not wells.is_empty()) catch problem {
      fail Invalid.at_line(line, problem)
    }
  })

  Scene {
    frame: header.frame else fail :no_frame,
    exaggeration: header.exaggeration else 1.0,
    background: header.background else 0xffffff,
    materials: palette.materials,
    faces,
    wells,
  }
}

const byte_order_mark = "\u{feff}"
const blank = ascii_set(" \t")

// All of a scene but its triangles and wells.
type Header {
  frame: Frame? = none,
  exaggeration: F64? = none,
  background: Rgb? = none,
  materials: Map<Name, Paint> = Map(),
}

fn Header.read(edit self, keyword: [u8], rest: [u8]) fails Problem {
  match keyword {
    "frame" => set_once(edit @frame, parse_frame(rest))
    "exaggerate" => {
      [factor] = parse_numbers<1>(rest) else fail :bad_exaggeration
      if factor <= 0.0 { fail :bad_exaggeration }
      set_once(edit @exaggeration, factor)
    }
    "background" => set_once(edit @background, parse_color(rest.trim()) else fail :bad_background)
    "material" => {
      (name, look) = first_word(rest)
      if @materials.has(name) { fail :repeated }
      @materials[name] = parse_paint(look) else fail :bad_material
    }
    else => fail :unknown_line
  }
}

type Palette { materials: List<Material>, ids: Map<Name, MaterialId> }

fn Palette.new(paints: Map<Name, Paint>) -> Palette {
  var materials = paints.map((name, paint) => Material { name, paint })
  var ids = Map<Name, MaterialId>()
  materials.sort_by(material => material.name[..])
  for id, material in materials { ids[material.name] = u32(id) }
  Palette { materials, ids }
}

fn Palette.id(self, name: [u8]) -> MaterialId fails Problem {
  @ids.get(name) else fail :unknown_material
}

fn parse_face(text: [u8], line: Size, palette: Palette, has_wells: Bool) -> Face fails Problem {
  (material_name, rest) = first_word(text)
  numbers = parse_numbers<9>(rest) else fail :bad_triangle
  material = palette.id(material_name)
  if has_wells { refuse_large(numbers) }

  [ax, ay, az, bx, by, bz, cx, cy, cz] = numbers
  corners = [vec3(ax, ay, az), vec3(bx, by, bz), vec3(cx, cy, cz)]
  Face { corners, material, paint: palette.materials[material].paint, line }
}

fn parse_wells(lines: [(Size, [u8])], palette: Palette) -> List<Well> fails Invalid {
  var wells = List<Well>(), names = Set<Name>()
  for (line, text) in lines {
    well = parse_well(text, line, palette) catch problem { fail :at_line(line, problem) }
    if names.has(well.name) { fail :at_line(line, :repeated_well) }
    names.add(well.name)
    wells.push(well)
  }

  wells.sort_by(well => well.name[..])
  wells
}

fn parse_well(text: [u8], line: Size, palette: Palette) -> Well fails Problem {
  (name, after_name) = first_word(text)
  (material_name, rest) = first_word(after_name)
  numbers = parse_numbers<5>(rest) else fail :bad_well
  material = palette.id(material_name)
  refuse_large(numbers)

  [x, y, top, bottom, radius] = numbers
  if bottom >= top { fail :bottom_too_high }
  if radius <= 0.0 { fail :bad_radius }
  Well { name, material, x, y, top, bottom, radius, line }
}

fn refuse_large(numbers: [F64]) fails Problem {
  if numbers.any(number => number.abs() > F64(max_number)) { fail :too_large }
}

fn set_once<T>(edit setting: T?, take value: T) fails Problem {
  if setting is not none { fail :repeated }
  setting = value
}

fn first_word(text: [u8]) -> ([u8], [u8]) {
  trimmed = text.trim()
  end = trimmed.find_in(blank) else trimmed.size
  (trimmed[..end], trimmed[end..])
}

fn parse_frame(text: [u8]) -> Frame fails Problem {
  [west, south, bottom, east, north, top] = parse_numbers<6>(text) else fail :bad_frame
  if west >= east or south >= north or bottom >= top { fail :empty_frame }
  Frame { low: vec3(west, south, bottom), high: vec3(east, north, top) }
}

// Reads exactly n finite numbers.
fn parse_numbers<n>(text: [u8]) -> [F64; n]? {
  var numbers = [0.0; n], count = 0
  for word in text.words() {
    number = try word.to_float()
    if count == n or not is_finite(number) { return none }
    numbers[count] = number
    count += 1
  }

  if count == n { numbers } else { none }
}

fn parse_color(word: [u8]) -> Rgb? {
  digits = try word.strip_prefix("#")
  if digits.size == 6 { u32(try digits.parse_digits(16)) } else { none }
}

fn parse_paint(text: [u8]) -> Paint? {
  [tint, opacity] = text.words().list() else return none
  percent = try (try opacity.strip_suffix("%")).parse_digits(10)
  fragment.paint(try parse_color(tint), to_opacity(try Percent.of(percent)))
}

type Percent = Int where 0 <= it <= 100

fn to_opacity(percent: Percent) -> u8 {
  // Rounding never makes a layer vanish, or hide what's behind it.
  claim (result == 0) == (percent == 0) and (result == color.opaque) == (percent == 100)

  u8((percent * color.opaque + 50) / 100)
}
