import random
import vectors { vec3 }
import ./camera { Viewpoint }
import ./fragment
import ./label_reader
import ./render { Pixel, Side }
import ./well_fields

const backdrop = Pixel { color: [9, 99, 199], layers: 3, is_on_cut: true }

fn blank(width: Side, height: Side) -> Picture {
  Picture { width, height, pixels: List.filled(width * height, backdrop), splits: 7 }
}

fn places_of(picture: Picture, text: Str, dot: Int = 1) -> List<(Int, Int)> {
  label_reader.find(picture.pixels.map(pixel => pixel.color), picture.width, text, dot)
}

fn orange(name: Str) -> Material {
  Material { name: name.bytes, paint: fragment.paint(0xf07820, 9) }
}

test "the key grows with the picture's shorter side, and changes nothing outside its plate" {
  (width, height, dot) = each((68, 15, 1), (900, 600, 1), (601, 700, 2), (1600, 1201, 3))
  var picture = blank(width, height)
  expect add(edit picture, [orange("red_clay")], []).is_empty()
  expect places_of(picture, "red clay", dot) == [(18 * dot, 3 * dot)]
  expect picture.pixels[7 * dot * width + 8 * dot].color == [0xf0, 0x78, 0x20]
  expect every at, pixel in picture.pixels {
    (pixel != backdrop) == (at % width < 68 * dot and at / width < 15 * dot)
  }
}

fn well_at(name: Str, x: Int, y: Int, radius: F64 = 4.0) -> NamedTop {
  NamedTop { name: name.bytes, top: Top { center: tops.pixel_center(x, y), radius, rise: radius } }
}

test "a name at home has no line, and changes nothing outside its plate" {
  var picture = blank(700, 700)
  expect add(edit picture, [], [well_at("mill", 300, 300)]).is_empty()
  expect places_of(picture, "mill", dot: 2) == [(278, 270)]
  expect every at, pixel in picture.pixels {
    (pixel != backdrop) == (274 <= at % 700 < 328 and 266 <= at / 700 < 292)
  }
}

// The pixels that can be reached from one by way of those that pass, and the ones next to them.
fn flood(picture: Picture, start: (Int, Int), passes: fn(Pixel) -> Bool) -> Map<(Int, Int), Pixel> {
  var reached = Map<(Int, Int), Pixel>(), waiting: List<(Int, Int)> = [start]
  while waiting.pop() is some((x, y)) {
    if not (0 <= x < picture.width and 0 <= y < picture.height) or reached.has((x, y)) { continue }
    pixel = picture.pixels[y * picture.width + x]
    reached[(x, y)] = pixel
    if not passes(pixel) { continue }
    for step in 0..9 { waiting.push((x + step % 3 - 1, y + step / 3 - 1)) }
  }

  reached
}

fn is_ink(pixel: Pixel) -> Bool { pixel.color == label_reader.black }
fn is_labeled(pixel: Pixel) -> Bool { pixel != backdrop }

// The black pixels that can be reached from one, without leaving black.
fn ink_from(picture: Picture, start: (Int, Int)) -> List<(Int, Int)> {
  flood(picture, start, is_ink).filter_map((at, pixel) => if is_ink(pixel) { at } else { none })
}

test "an unbroken line leads from a top at the picture's very edge to its name" {
  (side, dot) = each((60, 1), (601, 2))
  (x, y) = each((0, 0), (side / 2, 0), (side - 1, side / 2), (0, side - 1), (side - 1, side - 1))
  radius = each(0.4, 4.0, 12.0)
  var picture = blank(side, side)
  expect add(edit picture, [], [well_at("mill", x, y, radius)]).is_empty()
  [(left, top)] = places_of(picture, "mill", dot) else panic("it's written once")

  // It ends on a pixel that's next to the top.
  inked = ink_from(picture, (left - 2 * dot, top - 2 * dot))
  nearest = inked.map(at => F64((at.0 - x).pow(2) + (at.1 - y).pow(2)).sqrt()).min()
  expect nearest is some(gap) and radius < gap < radius + 1.5
}

test "a name that has to move onto its own top still gets a line" {
  var picture = blank(60, 60)
  expect add(edit picture, [], [well_at("mill", 30, 30, radius: 99.0)]).is_empty()
  [(left, top)] = places_of(picture, "mill") else panic("it's written once")
  expect ink_from(picture, (30, 30)).has((left - 2, top - 2))
}

type SmallSide = Int where 1 <= it <= 120

test "every label can be read whole or is reported, and nothing that the map shows changes" (
  width: SmallSide,
  height: SmallSide,
  tops: [(u8, u8)],
) {
  var picture = blank(width, height), wells = List<NamedTop>()
  for at, (x, y) in tops {
    wells.push(well_at("w{at}.", Int(x) % width, Int(y) % height))
  }

  left_out = add(edit picture, [orange("clay"), orange("limestone")], wells)
  for name in ["clay", "limestone"] {
    expect places_of(picture, name).size + Int(left_out.has(:material(copy name.bytes))) == 1
  }

  for well in wells {
    expect places_of(picture, well.name.utf8_lossy()).size + Int(left_out.has(:well(well.name)))
      == 1
  }

  expect picture.splits == 7 and picture.pixels.all(pixel => pixel.layers == 3 and pixel.is_on_cut)
}

// The names of a scene's wells on a blank picture, the wells that got one, and the rest.
data Field { picture: Picture, dot: Int, named: List<NamedTop>, unnamed: List<NamedTop> }

fn Field.of_scene(text: Str, from: Viewpoint, size: (Side, Side), well_width: Int) -> Field {
  bounds = Rect { left: 0, top: 0, right: size.0, bottom: size.1 }
  wells = camera.tops_in_sight(scene.parse(text), from, bounds, well_width)

  var picture = blank(size.0, size.1)
  left_out = add(edit picture, [], wells)
  named = wells.filter(well => not left_out.has(:well(well.name)))
  unnamed = wells.filter(well => left_out.has(:well(well.name)))
  Field { picture, dot: min(size.0, size.1).ceil_div(600), named, unnamed }
}

// Its wells stand within `spread` of one place, in a frame that's 100 across.
fn Field.random_cluster(seed: u32, side: Side, count: Int, width: Int, spread: F64) -> Field {
  var rng = random.new(seed), text = "frame 0 0 0 100 100 100\nmaterial steel #808080 100%"
  middle = vec3(rng.float(), rng.float(), rng.float()).scale(100.0 - spread)
  for at in 0..count {
    top = middle + vec3(rng.float(), rng.float(), rng.float() * F64(seed % 2)).scale(spread)
    text.add("\nwell w{at}. steel {top.x} {top.y} {top.z} -1 0.001")
  }

  elevation = F64(rng.between(-30, 120).clamp(0, 90))
  Field.of_scene(text, Viewpoint { bearing: F64(rng.below(360)), elevation }, (side, side), width)
}

fn Field.plate_of(self, well: NamedTop) -> Rect {
  found = places_of(@picture, well.name.utf8_lossy(), @dot).map(((x, y)) => {
    (left, top) = (x - 2 * @dot, y - 2 * @dot)
    Rect { left, top, right: left + (6 * well.name.size + 3) * @dot, bottom: top + 13 * @dot }
  })

  // It may also be the start of a longer name, whose plate has no edge there.
  [plate] = found.filter(area => {
    @picture.pixels[(area.top + 1) * @picture.width + area.right - 1].color == label_reader.black
  }) else panic("it's written once")

  plate
}

// Whether a place is on a top that has been made `factor` times as large.
fn is_on_top(top: Top, x: F64, y: F64, factor: F64 = 1.0) -> Bool {
  across = (x - top.center.x) / max(factor * top.radius, 0.5)
  down = (y - top.center.y) / max(factor * top.rise, 0.5)
  across * across + down * down <= 1.0
}

fn Field.expect_no_top_covered(self) {
  for plate in @named.map(well => @plate_of(well)) {
    expect every well in @named, x in plate.left..plate.right, y in plate.top..plate.bottom {
      not is_on_top(well.top, F64(x) + 0.5, F64(y) + 0.5)
    }
  }
}

test "in a picture with room to spare, no name covers any of a top" (seed: u32) {
  side = if seed % 5 == 0 { 601 } else { 200 }
  field =
    Field.random_cluster(seed, side, count: 3, width: 1 + Int(seed / 5) % (side / 4), spread: 25.0)

  // A name is only left out if the end of any line to it would touch another top.
  expect every well in field.unnamed {
    field.named.any(other => {
      offset = (well.top.center - other.top.center).abs()
      offset.x < other.top.radius + 3.0 and offset.y < other.top.rise + 3.0
    })
  }

  field.expect_no_top_covered()
}

fn is_within(area: Rect, x: Int, y: Int, margin: Int = 0) -> Bool {
  area.left - margin <= x < area.right + margin and area.top - margin <= y < area.bottom + margin
}

// Follows each name's line, as a reader would. Those of tops that overlap may join, and are
// skipped.
fn Field.expect_no_tangle(self) {
  plates = @named.map(well => @plate_of(well))
  for at, well in @named {
    overlaps = @named.count(other => {
      Top { center, radius, .. } = other.top
      is_on_top(well.top, center.x, center.y, factor: 1.0 + radius / well.top.radius)
    })

    if overlaps > 1 { continue }
    for (x, y), _ in flood(@picture, (plates[at].left, plates[at].top), is_labeled) {
      if is_within(plates[at], x, y, margin: 1) { continue }
      for other_at, other in @named {
        if other_at == at { continue }
        expect not is_within(plates[other_at], x, y)
        expect not is_on_top(other.top, F64(x) + 0.5, F64(y) + 0.5)
      }
    }
  }
}

test "five wells in a row are all named, and each line leads to just one" {
  from = Viewpoint { bearing: 180.0, elevation: 0.0 }
  field = Field.of_scene(well_fields.five_in_a_row, from, each((1600, 1200), (800, 600)), 8)
  expect field.named.size == 5
  field.expect_no_tangle()
}

test "no line in a field of wells passes under another's name" {
  from = Viewpoint { bearing: 155.0, elevation: 15.0 }
  field = Field.of_scene(well_fields.scattered, from, (1600, 1200), 0)
  expect field.named.size >= 24
  field.expect_no_top_covered()
  field.expect_no_tangle()
}

test "however wells crowd, no line touches another's name, line or top" (seed: u32) {
  (side, count) = (if seed % 5 == 0 { 601 } else { 160 }, 2 + Int(seed / 5) % 13)
  field =
    Field.random_cluster(seed, side, count, width: Int(seed / 7) % 11, spread: F64(5 + seed % 37))
  expect field.named.size > 0
  field.expect_no_tangle()
}
