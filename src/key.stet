// Lays out the key at the picture's top left. Lengths are in the font's dots.
import ./color { Rgb }
import ./font { Letter }
import ./rect { Rect }
import ./scene { Material, Name }

pub data Entry { color: Rgb, swatch: Rect, letters: List<Letter>, text: Rect }

pub data Key { entries: List<Entry> = [], plate: Rect? = none, left_out: List<Name> = [] }

const margin = 3
const swatch_width = 11
const swatch_height = 8
const text_left = margin + swatch_width + 4
const row_pitch = font.height + 2

// Its plate is on the page, and its names are on its plate.
spec fn Key.is_whole_on(self, page: Rect) -> Bool {
  plate = @plate else return @entries.is_empty()
  plate.right <= page.right
    and plate.bottom <= page.bottom
    and every entry in @entries { plate.contains(entry.text) }
}

pub fn lay_out(materials: [Material], page: Rect) -> Key {
  claim result.is_whole_on(page)
  claim result.entries.size + result.left_out.size
    == materials.count(material => material.is_shown())

  var key = Key {}, widest = 0
  for material in materials {
    invariant key.is_whole_on(page) and widest <= max(page.right - margin, 0)
    invariant every entry in key.entries {
      entry.text.right <= widest and entry.text.bottom <= margin + key.entries.size * row_pitch
    }

    if not material.is_shown() { continue }

    letters = font.spell(material.name)
    top = margin + key.entries.size * row_pitch
    (right, bottom) = (text_left + font.width(letters), top + font.height)
    if right + margin > page.right or bottom + margin > page.bottom {
      key.left_out.push(material.name)
      continue
    }

    swatch = Rect { left: margin, top, right: margin + swatch_width, bottom: top + swatch_height }
    text = Rect { left: text_left, top, right, bottom }
    key.entries.push(Entry { color: material.paint.color(), swatch, letters, text })
    widest = max(widest, right)
    key.plate = Rect { left: 0, top: 0, right: widest + margin, bottom: bottom + margin }
  }

  key
}
