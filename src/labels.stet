// Letters a finished view. The letters are black on white plates, so any background will do.
import ./color { Rgb }
import ./font { Letter }
import ./key { Key }
import ./rect { Rect }
import ./render { Picture }
import ./scene { Material, Name }

pub type LeftOut = material(Name)

pub LeftOut is Shown {
  fn text(self) -> Text {
    match self {
      :material(name) => "No room in the key for material {name.utf8_lossy()}"
    }
  }
}

const ink: Rgb = 0x000000
const paper: Rgb = 0xffffff

// About this many of the font's dots span the picture's shorter side.
const dots_per_side = 400

// Returns what there was no room for.
pub fn add(edit picture: Picture, materials: [Material]) -> List<LeftOut> {
  pen = Pen {
    dot: max((min(picture.width, picture.height) + dots_per_side / 2) / dots_per_side, 1),
  }

  page = Rect { left: 0, top: 0, right: picture.width / pen.dot, bottom: picture.height / pen.dot }
  legend = key.lay_out(materials, page)
  pen.draw_key(edit picture, legend)
  legend.left_out.map(name => LeftOut.material(name))
}

// It draws what was laid out in dots, each of which is `dot` pixels square.
type Pen { dot: Int }

// How many pixels thick a line is.
fn Pen.stroke(self) -> Int { @dot.ceil_div(3) }

fn Pen.draw_key(self, edit picture: Picture, legend: Key) {
  if legend.plate is some(plate) { @draw_box(edit picture, plate, paper) }
  for entry in legend.entries {
    @draw_box(edit picture, entry.swatch, entry.color)
    @write(edit picture, entry.letters, entry.text.left, entry.text.top)
  }
}

fn Pen.draw_box(self, edit picture: Picture, area: Rect, inside: Rgb) {
  for (inset, tint) in [(0, ink), (@stroke(), inside)] {
    (left, top) = (area.left * @dot + inset, area.top * @dot + inset)
    fill(edit picture, left, top, area.right * @dot - inset, area.bottom * @dot - inset, tint)
  }
}

fn Pen.write(self, edit picture: Picture, letters: [Letter], left: Int, top: Int) {
  for (across, down) in font.dots(letters) {
    (x, y) = ((left + across) * @dot, (top + down) * @dot)
    fill(edit picture, x, y, x + @dot, y + @dot, ink)
  }
}

fn fill(edit picture: Picture, left: Int, top: Int, right: Int, bottom: Int, tint: Rgb) {
  for y in top..bottom {
    for x in left..right {
      picture.pixels[y * picture.width + x].color = color.channels(tint)
    }
  }
}
