// Finds lettering in a picture's pixels, for other tests to look at.
import ./font

pub const black: [u8; 3] = [0; 3]
pub const white: [u8; 3] = [255; 3]

// The top left pixel of each place where the text stands whole, with a white margin around it.
pub fn find(colors: [[u8; 3]], width: Int, text: Str, dot: Int = 1) -> List<(Int, Int)> {
  letters = font.spell(text)
  (across, down) = ((font.width(letters) + 2) * dot, (font.height + 2) * dot)
  inked = Set.of(font.dots(letters))
  wanted = List.filled_by(across * down, at => {
    if inked.has((at % across / dot - 1, at / across / dot - 1)) { black } else { white }
  })

  var found = List<(Int, Int)>()
  for top in 0..=colors.size / width - down {
    for left in 0..=width - across {
      if every at, tint in wanted {
        colors[(top + at / across) * width + left + at % across] == tint
      } {
        found.push((left + dot, top + dot))
      }
    }
  }

  found
}
