import random

fn printed(lines: [Text]) -> Text {
  parsed = scene.parse(lines.join("\n"))
  of_scene(parsed).map(log => log.text(parsed.materials).utf8_lossy()).join("")
}

const header: List<Text> = ["frame 0 0 0 1 1 1", "material sand #d8c090 20%"]

test "a scene without wells has no log, however large its numbers are" {
  expect printed(header + ["triangle sand 0 0 0  1e300 0 0  0 1e300 0"]) == ""
}

test "a well that's shorter than a hundredth has its top first and its bottom last" {
  expect printed(
    header + ["well w sand 0 0 -0.0001 -0.0002 1", "triangle sand 0 0 0  1 0 0  0 1 0"]
  ) == "well w\n  0.00 0.00 (top)\n  0.00 0.00 sand\n  0.00 0.00 (bottom)\n"
}

test "the longest well is logged exactly" {
  sheet = "triangle sand -1e9 -1e9 -1e9  1e9 -1e9 -1e9  1e9 1e9 1e9"
  expect printed(header + ["well w sand 999999999.995 999999999.995 1e9 -1e9 1", sheet]) == """
    well w
      0.00 1000000000.00 (top)
      0.00 1000000000.00 sand
      2000000000.00 -1000000000.00 (bottom)

    """
}

// In thousandths. There are few places, so wells often meet edges and corners, and heights tie.
type Across = Int where 0 <= it <= 4
type Up = Int where -26 <= it <= 26
type Rock = sand | clay | basalt
data Point { x: Across, y: Across, z: Up }
data Sheet { rock: Rock, corners: [Point; 3] }
data Bore { top: Point, length: Across }

// Solves for the well's place along two of the sheet's edges, and then counts up to its height.
fn model_height(sheet: Sheet, x: Int, y: Int) -> Int? {
  [a, b, c] = sheet.corners
  determinant = (b.x - a.x) * (c.y - a.y) - (c.x - a.x) * (b.y - a.y)
  whole = determinant * determinant
  toward_b = determinant * ((x - a.x) * (c.y - a.y) - (c.x - a.x) * (y - a.y))
  toward_c = determinant * ((b.x - a.x) * (y - a.y) - (x - a.x) * (b.y - a.y))
  if whole == 0 or toward_b < 0 or toward_c < 0 or toward_b + toward_c > whole { return none }
  nearest_hundredth(a.z * whole + toward_b * (b.z - a.z) + toward_c * (c.z - a.z), whole)
}

fn nearest_hundredth(numerator: Int, denominator: Int) -> Int {
  var hundredths = -9
  while (10 * hundredths + 5) * denominator <= numerator { hundredths += 1 }
  hundredths
}

fn Bore.bottom(self) -> Int { @top.z - 1 - 7 * @length }

fn model_log(name: Str, bore: Bore, sheets: [Sheet]) -> Text {
  (top, bottom) = (nearest_hundredth(bore.top.z, 1), nearest_hundredth(bore.bottom(), 1))
  var text = "well {name}\n  0.00 {(F64(top) / 100.0).to_fixed(2)} (top)\n"
  for height in reverse -9..top + 1 {
    numbers = "{(F64(top - height) / 100.0).to_fixed(2)} {(F64(height) / 100.0).to_fixed(2)}"
    for rock in ["basalt", "clay", "sand"] {
      if sheets.any(
        sheet => sheet.rock.name == rock and model_height(sheet, bore.top.x, bore.top.y) == height
      ) {
        text.add("  {numbers} {rock}\n")
      }
    }

    if height == bottom { text.add("  {numbers} (bottom)\n") }
  }

  text
}

fn Point.numbers(self, origin: Int) -> Text { "{origin + @x}e-3 {@y - origin}e-3 {@z}e-3" }

test "logs match a slow model, anywhere on the map and with the lines in any order" (
  sheets: [Sheet],
  bores: [Bore],
  seed: u32,
) {
  origin = each(0, 5_351_050_099, 999_999_999_996)
  var lines = header + ["material clay #f07820 0%", "material basalt #48423e 100%", "exaggerate 9"]
  for sheet in sheets {
    lines.push(
      "triangle {sheet.rock.name} {sheet.corners.map(corner => corner.numbers(origin)).join(" ")}"
    )
  }

  var expected = List<Text>()
  for at, bore in bores {
    lines.push("well w{at} clay {bore.top.numbers(origin)} {bore.bottom()}e-3 1")
    expected.push(model_log("w{at}", bore, sheets))
  }

  var rng = random.new(seed)
  rng.shuffle(edit lines)
  expect printed(lines) == expected.sorted().join("")
}

type Bump = Int where -9999 <= it <= 9999

test "a mesh gives one row to every well that's over it, and none to the rest" (bumps: [Bump; 16]) {
  var lines = copy header
  for cell in [0, 1, 2, 4, 5, 6, 8, 9, 10] {
    for half in [[0, 1, 5], [0, 4, 5]] {
      corners = half.map(step => {
        "{(cell + step) % 4 * 3}e-1 {(cell + step) / 4 * 3}e-1 {bumps[cell + step]}e-3"
      })

      lines.push("triangle sand {corners.join(" ")}")
    }
  }

  for x in -1..=10 {
    for y in -1..=10 { lines.push("well {x},{y} sand {x}e-1 {y}e-1 10 0 1") }
  }

  for log in of_scene(scene.parse(lines.join("\n"))) {
    expect log.rows.size == Int(0.0 <= log.well.x <= 0.9 and 0.0 <= log.well.y <= 0.9)
  }
}
