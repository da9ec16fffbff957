// The map of crowded spots. Its scale is fixed, so that two maps can be compared.
import ./color { Rgb }
import ./render { Pixel }

table heat(layers: u32) -> Rgb {
  0       => 0x000000
  1       => 0x1b1050
  2       => 0x46107a
  3..=4   => 0x842680
  5..=6   => 0xc43c60
  7..=8   => 0xee6a28
  9..=15  => 0xfbaa14
  16..=31 => 0xf8ec50
  else    => 0xffffff
}

const cut_color: Rgb = 0x00ffff

// A line where a tile was split is only a tint, so the count still shows through it.
pub fn map_color(pixel: Pixel) -> [u8; 3] {
  var channels = color.channels(heat(pixel.layers))
  if pixel.is_on_cut {
    for at, tint in color.channels(cut_color) { channels[at] = channels[at] / 2 + tint / 2 }
  }

  channels
}
