import ./fragment
import ./label_reader
import ./render { Pixel, Side }

const backdrop = Pixel { color: [9, 99, 199], layers: 3, is_on_cut: true }

fn blank(width: Side, height: Side) -> Picture {
  Picture { width, height, pixels: List.filled(width * height, backdrop), splits: 7 }
}

fn places_of(picture: Picture, text: Str, dot: Int = 1) -> List<(Int, Int)> {
  label_reader.find(picture.pixels.map(pixel => pixel.color), picture.width, text, dot)
}

fn orange(name: Str) -> Material {
  Material { name: name.bytes, paint: fragment.paint(0xf07820, 9) }
}

test "the key grows with the picture's shorter side, and changes nothing outside its plate" {
  (width, height, dot) = each((68, 15, 1), (900, 599, 1), (600, 700, 2), (1600, 1200, 3))
  var picture = blank(width, height)
  expect add(edit picture, [orange("red_clay")]).is_empty()
  expect places_of(picture, "red clay", dot) == [(18 * dot, 3 * dot)]
  expect picture.pixels[7 * dot * width + 8 * dot].color == [0xf0, 0x78, 0x20]
  expect every at, pixel in picture.pixels {
    (pixel != backdrop) == (at % width < 68 * dot and at / width < 15 * dot)
  }
}
