// Letters a finished view. The letters are black on white plates, so any background will do.
import ./color { Rgb }
import ./font { Letter }
import ./key { Key }
import ./leaders { Leader }
import ./rect { Rect }
import ./render { Picture }
import ./scene { Material, Name }
import ./tags { Request, Tag }
import ./tops { NamedTop, Top, pixel_center }
import ./sites

pub type LeftOut = material(Name) | well(Name)

pub LeftOut is Shown {
  fn text(self) -> Text {
    match self {
      :material(name) => "No room in the key for material {name.utf8_lossy()}"
      :well(name) => "No room for the name of well {name.utf8_lossy()}"
    }
  }
}

const ink: Rgb = 0x000000
const paper: Rgb = 0xffffff

// At most this many of the font's dots span the picture's shorter side.
const dots_per_side = 600

// The map and the summary are made from these parts alone.
spec fn differ_only_in_color(a: Picture, b: Picture) -> Bool {
  (a.width, a.height, a.splits, a.pixels.size) == (b.width, b.height, b.splits, b.pixels.size)
    and every at, pixel in a.pixels {
      pixel.layers == b.pixels[at].layers and pixel.is_on_cut == b.pixels[at].is_on_cut
    }
}

// Returns what there was no room for.
pub fn add(edit picture: Picture, materials: [Material], wells: [NamedTop]) -> List<LeftOut> {
  claim differ_only_in_color(picture, old picture)

  dot = min(picture.width, picture.height).ceil_div(dots_per_side)
  page = Rect { left: 0, top: 0, right: picture.width / dot, bottom: picture.height / dot }
  legend = key.lay_out(materials, page)
  requests = wells.map(well => Request { name: well.name, site: sites.Site(well.top, dot) })
  names = tags.lay_out(requests, page, legend.plate)

  pen = Pen { dot }
  pen.draw_lines(edit picture, names.tags)
  pen.draw_key(edit picture, legend)
  for tag in names.tags { pen.draw_tag(edit picture, tag) }

  unnamed = names.left_out.map(request => copy request.name).sorted()
  legend.left_out.map(name => LeftOut.material(name)) + unnamed.map(name => LeftOut.well(name))
}

// It draws what was laid out in dots, each of which is `dot` pixels square.
type Pen { dot: Int }

// Each line is black with white edges. It stops at its well's rim, unless that would leave no line,
// or leave it unclear which of two tops is meant.
fn Pen.draw_lines(self, edit picture: Picture, placed: [Tag]) {
  for tint in [paper, ink] {
    for tag in placed {
      edged = tag.line() else continue
      line = if tint == ink { Leader { ..edged, thickness: sites.stroke(@dot) } } else { edged }

      top = tag.site.top
      is_shared = placed.any(other => other.site.top.overlaps(top) and other.name != tag.name)
      draw_line(edit picture, line, tint, if is_shared or tag.covers(top) { none } else { top })
    }
  }
}

fn Pen.draw_tag(self, edit picture: Picture, tag: Tag) {
  @draw_box(edit picture, tag.plate, paper)
  (left, top) = (tag.plate.left + tags.padding, tag.plate.top + tags.padding)
  @write(edit picture, font.spell(tag.name), left, top)
}

fn Pen.draw_key(self, edit picture: Picture, legend: Key) {
  if legend.plate is some(plate) { @draw_box(edit picture, plate, paper) }
  for entry in legend.entries {
    @draw_box(edit picture, entry.swatch, entry.color)
    @write(edit picture, entry.letters, entry.text.left, entry.text.top)
  }
}

fn Pen.draw_box(self, edit picture: Picture, area: Rect, inside: Rgb) {
  for (inset, tint) in [(0, ink), (sites.stroke(@dot), inside)] {
    (left, top) = (area.left * @dot + inset, area.top * @dot + inset)
    fill(edit picture, left, top, area.right * @dot - inset, area.bottom * @dot - inset, tint)
  }
}

fn Pen.write(self, edit picture: Picture, letters: [Letter], left: Int, top: Int) {
  for (across, down) in font.dots(letters) {
    (x, y) = ((left + across) * @dot, (top + down) * @dot)
    fill(edit picture, x, y, x + @dot, y + @dot, ink)
  }
}

// A line may run along the picture's edge, which cuts it off.
fn draw_line(edit picture: Picture, line: Leader, tint: Rgb, stop_at: Top?) {
  thickness = line.thickness
  for (column, row) in line.stamps() {
    (left, top) = (column - thickness / 2, row - thickness / 2)
    for y in max(top, 0)..min(top + thickness, picture.height) {
      for x in max(left, 0)..min(left + thickness, picture.width) {
        if not is_on(stop_at, x, y) { fill(edit picture, x, y, x + 1, y + 1, tint) }
      }
    }

    if is_on(stop_at, column, row) { break }
  }
}

fn is_on(top: Top?, x: Int, y: Int) -> Bool { top is some(shown) and shown.has(pixel_center(x, y)) }

fn fill(edit picture: Picture, left: Int, top: Int, right: Int, bottom: Int, tint: Rgb) {
  for y in top..bottom {
    for x in left..right {
      picture.pixels[y * picture.width + x].color = color.channels(tint)
    }
  }
}
