// The shapes of letters, on a grid of dots.

// Capitals take the first seven rows, and the last two are for tails.
pub const height = 9
const letter_width = 5
const pitch = letter_width + 1

pub type Letter = u8 where ' ' <= it <= '~'

pub fn spell(name: [u8]) -> List<Letter> { name.utf8_lossy().char_list().map(to_letter) }

fn to_letter(character: Char) -> Letter {
  match character {
    '_' => ' '
    ' '..='~' => u8(Int(character))
    else => '?'
  }
}

pub fn width(letters: [Letter]) -> Int { letters.size * pitch - 1 }

// The letters are drawn there in ASCII's order, in bands that have a blank line between them.
const sheet: [u8] = embed "font.txt"
const sheet_lines: List<List<u8>> = sheet.split('\n').map(line => copy line)
const letters_per_band = 16

// The dots that are inked, counted across and down from the text's top left.
pub fn dots(letters: [Letter]) -> List<(Int, Int)> {
  var inked = List<(Int, Int)>()
  for at, letter in letters {
    index = Int(letter - ' ')
    (left, top) = (index % letters_per_band * pitch, index / letters_per_band * (height + 1))
    for y in 0..height {
      for x in 0..letter_width {
        if sheet_lines[top + y][left + x] == '#' { inked.push((at * pitch + x, y)) }
      }
    }
  }

  inked
}
