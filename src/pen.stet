// Draws boxes, letters and lines on a picture. Boxes and letters are placed in the font's dots, and
// lines in pixels.
import ./color { Rgb }
import ./font { Letter }
import ./leaders { Leader }
import ./rect { Rect }
import ./render { Picture }
import ./tops { Top, pixel_center }

const ink: Rgb = 0x000000
const paper: Rgb = 0xffffff

// A dot is `dot` pixels square.
pub data Pen { dot: Int }

// How many pixels thick a black line is.
fn Pen.stroke(self) -> Int { @dot.ceil_div(3) }

// A line to a well has a white edge on each side, as thick as its black middle.
pub fn Pen.edged_stroke(self) -> Int { 3 * @stroke() }

pub fn Pen.draw_box(self, edit picture: Picture, area: Rect, inside: Rgb = paper) {
  for (inset, tint) in [(0, ink), (@stroke(), inside)] {
    (left, top) = (area.left * @dot + inset, area.top * @dot + inset)
    fill(edit picture, left, top, area.right * @dot - inset, area.bottom * @dot - inset, tint)
  }
}

pub fn Pen.write(self, edit picture: Picture, letters: [Letter], left: Int, top: Int) {
  for (across, down) in font.dots(letters) {
    (x, y) = ((left + across) * @dot, (top + down) * @dot)
    fill(edit picture, x, y, x + @dot, y + @dot, ink)
  }
}

// Each line comes with any top at whose rim it stops. All the edges go first, so that none breaks
// another line's middle.
pub fn Pen.draw_lines(self, edit picture: Picture, lines: [(Leader, Top?)]) {
  for (line, stop_at) in lines { draw_line(edit picture, line, paper, stop_at) }
  for (line, stop_at) in lines {
    draw_line(edit picture, Leader { ..line, thickness: @stroke() }, ink, stop_at)
  }
}

// A line may run along the picture's edge, which cuts it off.
fn draw_line(edit picture: Picture, line: Leader, tint: Rgb, stop_at: Top?) {
  thickness = line.thickness
  for (column, row) in line.stamps() {
    (left, top) = (column - thickness / 2, row - thickness / 2)
    for y in max(top, 0)..min(top + thickness, picture.height) {
      for x in max(left, 0)..min(left + thickness, picture.width) {
        if not is_on(stop_at, x, y) { fill(edit picture, x, y, x + 1, y + 1, tint) }
      }
    }

    if is_on(stop_at, column, row) { break }
  }
}

fn is_on(top: Top?, x: Int, y: Int) -> Bool { top is some(shown) and shown.has(pixel_center(x, y)) }

fn fill(edit picture: Picture, left: Int, top: Int, right: Int, bottom: Int, tint: Rgb) {
  for y in top..bottom {
    for x in left..right {
      picture.pixels[y * picture.width + x].color = color.channels(tint)
    }
  }
}
