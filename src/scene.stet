// Reads a scene file. README.md describes the format.
import parallel
import vectors { Vec3, is_finite, vec3 }
import ./color { Rgb }
import ./fragment { Paint }

// x is east, y is north and z is up.
pub type Place = Vec3<F64>

// The box that the picture is fitted to. It's given, and not measured from the triangles, so that
// one that's hidden can't move the rest.
pub data Frame { low: Place, high: Place }

pub data Face { corners: [Place; 3], paint: Paint, line: Size }
pub data Scene { frame: Frame, exaggeration: F64, background: Rgb, faces: List<Face> }

pub table Problem  | message: LogLine {
  unknown_line     | "expected frame, exaggerate, background, material or triangle"
  bad_frame        | "expected frame WEST SOUTH BOTTOM EAST NORTH TOP"
  empty_frame      | "the frame's west, south and bottom must be below its east, north and top"
  bad_exaggeration | "expected exaggerate and a number above 0"
  bad_background   | "expected background #RRGGBB"
  bad_material     | "expected material NAME #RRGGBB and a whole opacity from 0% to 100%"
  bad_triangle     | "expected triangle MATERIAL and nine finite numbers"
  unknown_material | "no material has that name"
  repeated         | "an earlier line already sets that"
}

pub type Invalid = at_line(Size, Problem) | no_frame

pub Invalid is Shown {
  fn text(self) -> LogLine {
    match self {
      :at_line(line, problem) => "line {line}: {problem.message}"
      :no_frame => "the scene has no frame line"
    }
  }
}

// Lines may come in any order, so the triangles wait until the others have been read.
pub fn parse(text: [u8]) -> Scene fails Invalid {
  var header = Header {}, triangle_lines = List<(Size, [u8])>(), number: Size = 0
  for untrimmed in (text.strip_prefix(byte_order_mark) else text).split('\n') {
    number += 1
    (keyword, rest) = first_word(untrimmed)
    if keyword == "triangle" {
      triangle_lines.push((number, rest))
    } else if not keyword.is_empty() and not keyword.starts_with("#") {
      header.read(keyword, rest) catch problem { fail :at_line(number, problem) }
    }
  }

  faces = parallel.map(triangle_lines, ((line, rest)) => {
    header.face(rest, line) catch problem { fail Invalid.at_line(line, problem) }
  })

  Scene {
    frame: header.frame else fail :no_frame,
    exaggeration: header.exaggeration else 1.0,
    background: header.background else 0xffffff,
    faces,
  }
}

const byte_order_mark = "\u{feff}"
const blank = ascii_set(" \t")

// All of a scene but its triangles.
type Header {
  frame: Frame? = none,
  exaggeration: F64? = none,
  background: Rgb? = none,
  materials: Map<List<u8>, Paint> = Map(),
}

fn Header.read(edit self, keyword: [u8], rest: [u8]) fails Problem {
  match keyword {
    "frame" => set_once(edit @frame, parse_frame(rest))
    "exaggerate" => {
      [factor] = parse_numbers<1>(rest) else fail :bad_exaggeration
      if factor <= 0.0 { fail :bad_exaggeration }
      set_once(edit @exaggeration, factor)
    }
    "background" => set_once(edit @background, parse_color(rest.trim()) else fail :bad_background)
    "material" => {
      (name, look) = first_word(rest)
      if @materials.has(name) { fail :repeated }
      @materials[name] = parse_paint(look) else fail :bad_material
    }
    else => fail :unknown_line
  }
}

fn Header.face(self, text: [u8], line: Size) -> Face fails Problem {
  (material, rest) = first_word(text)
  [ax, ay, az, bx, by, bz, cx, cy, cz] = parse_numbers<9>(rest) else fail :bad_triangle
  paint = @materials.get(material) else fail :unknown_material
  Face { corners: [vec3(ax, ay, az), vec3(bx, by, bz), vec3(cx, cy, cz)], paint, line }
}

fn set_once<T>(edit setting: T?, take value: T) fails Problem {
  if setting is not none { fail :repeated }
  setting = value
}

fn first_word(text: [u8]) -> ([u8], [u8]) {
  trimmed = text.trim()
  end = trimmed.find_in(blank) else trimmed.size
  (trimmed[..end], trimmed[end..])
}

fn parse_frame(text: [u8]) -> Frame fails Problem {
  [west, south, bottom, east, north, top] = parse_numbers<6>(text) else fail :bad_frame
  if west >= east or south >= north or bottom >= top { fail :empty_frame }
  Frame { low: vec3(west, south, bottom), high: vec3(east, north, top) }
}

// Reads exactly n finite numbers.
fn parse_numbers<n>(text: [u8]) -> [F64; n]? {
  var numbers = [0.0; n], count = 0
  for word in text.words() {
    number = try word.to_float()
    if count == n or not is_finite(number) { return none }
    numbers[count] = number
    count += 1
  }

  if count == n { numbers } else { none }
}

fn parse_color(word: [u8]) -> Rgb? {
  digits = try word.strip_prefix("#")
  if digits.size == 6 { u32(try digits.parse_digits(16)) } else { none }
}

fn parse_paint(text: [u8]) -> Paint? {
  [tint, opacity] = text.words().list() else return none
  percent = try (try opacity.strip_suffix("%")).parse_digits(10)
  fragment.paint(try parse_color(tint), to_opacity(try Percent.of(percent)))
}

type Percent = Int where 0 <= it <= 100

fn to_opacity(percent: Percent) -> u8 {
  // Rounding never makes a layer vanish, or hide what's behind it.
  claim (result == 0) == (percent == 0) and (result == color.opaque) == (percent == 100)

  u8((percent * color.opaque + 50) / 100)
}
