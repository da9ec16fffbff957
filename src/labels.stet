// Letters a finished view. The letters are black on white plates, so any background will do.
import ./font
import ./grid { Grid }
import ./key { Key }
import ./names/layout
import ./names/tags { NamedTag }
import ./pen { Pen }
import ./rect { Rect }
import ./render { Picture }
import ./scene { Material, Name }
import ./tops { NamedTop, Top }

pub type LeftOut = material(Name) | well(Name)

pub LeftOut is Shown {
  fn text(self) -> Text {
    match self {
      :material(name) => "No room in the key for material {name.utf8_lossy()}"
      :well(name) => "No room for the name of well {name.utf8_lossy()}"
    }
  }
}

// The map and the summary are made from these parts alone.
spec fn differ_only_in_color(a: Picture, b: Picture) -> Bool {
  (a.width, a.height, a.splits, a.pixels.size) == (b.width, b.height, b.splits, b.pixels.size)
    and every at, pixel in a.pixels {
      pixel.layers == b.pixels[at].layers and pixel.is_on_cut == b.pixels[at].is_on_cut
    }
}

// Returns what was left out, for lack of room or of a clear line to its well.
pub fn add(edit picture: Picture, materials: [Material], wells: [NamedTop]) -> List<LeftOut> {
  claim differ_only_in_color(picture, old picture)

  grid = Grid.of_picture(picture.width, picture.height)
  legend = key.lay_out(materials, grid.page)
  names = layout.lay_out(wells, grid, legend.plate)

  pen = Pen { dot: grid.dot }
  draw_lines(edit picture, names.sheet.placed, pen)
  draw_key(edit picture, legend, pen)
  for named in names.sheet.placed { draw_name(edit picture, named.name, named.tag.plate, pen) }

  unnamed = names.left_out.map(well => copy well.name).sorted()
  legend.left_out.map(name => LeftOut.material(name)) + unnamed.map(name => LeftOut.well(name))
}

// A line stops at its well's rim, unless that would leave no line, or leave it unclear which of two
// tops is meant.
fn stop_for(named: NamedTag, placed: [NamedTag]) -> Top? {
  top = named.tag.top
  is_shared = placed.any(other => other.tag.top.overlaps(top) and other.name != named.name)
  if is_shared or named.tag.covers(top) { none } else { top }
}

fn draw_lines(edit picture: Picture, placed: [NamedTag], pen: Pen) {
  lines = placed.filter_map(named => (try named.tag.line, stop_for(named, placed)))
  pen.draw_lines(edit picture, lines)
}

fn draw_key(edit picture: Picture, legend: Key, pen: Pen) {
  if legend.plate is some(plate) { pen.draw_box(edit picture, plate) }
  for entry in legend.entries {
    pen.draw_box(edit picture, entry.swatch, entry.color)
    pen.write(edit picture, entry.letters, entry.text.left, entry.text.top)
  }
}

fn draw_name(edit picture: Picture, name: Name, plate: Rect, pen: Pen) {
  pen.draw_box(edit picture, plate)
  pen.write(edit picture, font.spell(name), plate.left + tags.padding, plate.top + tags.padding)
}
