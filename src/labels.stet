// Letters a finished view. The letters are black on white plates, so any background will do.
import ./font
import ./key { Key }
import ./pen { Pen }
import ./rect { Rect }
import ./render { Picture }
import ./scene { Material, Name }
import ./names/layout
import ./names/tags { Request, Tag }
import ./tops { NamedTop, Top }
import ./sites

pub type LeftOut = material(Name) | well(Name)

pub LeftOut is Shown {
  fn text(self) -> Text {
    match self {
      :material(name) => "No room in the key for material {name.utf8_lossy()}"
      :well(name) => "No room for the name of well {name.utf8_lossy()}"
    }
  }
}

// At most this many of the font's dots span the picture's shorter side.
const dots_per_side = 600

// The map and the summary are made from these parts alone.
spec fn differ_only_in_color(a: Picture, b: Picture) -> Bool {
  (a.width, a.height, a.splits, a.pixels.size) == (b.width, b.height, b.splits, b.pixels.size)
    and every at, pixel in a.pixels {
      pixel.layers == b.pixels[at].layers and pixel.is_on_cut == b.pixels[at].is_on_cut
    }
}

// Returns what there was no room for.
pub fn add(edit picture: Picture, materials: [Material], wells: [NamedTop]) -> List<LeftOut> {
  claim differ_only_in_color(picture, old picture)

  dot = min(picture.width, picture.height).ceil_div(dots_per_side)
  page = Rect { left: 0, top: 0, right: picture.width / dot, bottom: picture.height / dot }
  legend = key.lay_out(materials, page)
  requests = wells.map(well => Request { name: well.name, site: sites.Site(well.top, dot) })
  names = layout.lay_out(requests, page, legend.plate)

  pen = Pen { dot }
  draw_lines(edit picture, names.tags, pen)
  draw_key(edit picture, legend, pen)
  for tag in names.tags { draw_name(edit picture, tag.name, tag.plate, pen) }

  unnamed = names.left_out.map(request => copy request.name).sorted()
  legend.left_out.map(name => LeftOut.material(name)) + unnamed.map(name => LeftOut.well(name))
}

// A line stops at its well's rim, unless that would leave no line, or leave it unclear which of two
// tops is meant.
fn stop_for(tag: Tag, placed: [Tag]) -> Top? {
  top = tag.site.top
  is_shared = placed.any(other => other.site.top.overlaps(top) and other.name != tag.name)
  if is_shared or tag.covers(top) { none } else { top }
}

fn draw_lines(edit picture: Picture, placed: [Tag], pen: Pen) {
  pen.draw_lines(edit picture, placed.filter_map(tag => (try tag.line(), stop_for(tag, placed))))
}

fn draw_key(edit picture: Picture, legend: Key, pen: Pen) {
  if legend.plate is some(plate) { pen.draw_box(edit picture, plate) }
  for entry in legend.entries {
    pen.draw_box(edit picture, entry.swatch, entry.color)
    pen.write(edit picture, entry.letters, entry.text.left, entry.text.top)
  }
}

fn draw_name(edit picture: Picture, name: Name, plate: Rect, pen: Pen) {
  pen.draw_box(edit picture, plate)
  pen.write(edit picture, font.spell(name), plate.left + tags.padding, plate.top + tags.padding)
}
