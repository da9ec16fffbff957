import random
import ./png_reader { rows_of }

fn expect_round_trip(width: Size, pixels: [[u8; 3]]) {
  var expected = List<u8>()
  for at, pixel in pixels {
    if at % width == 0 { expected.push(0) }
    expected.extend(pixel)
  }

  file = encode(width, pixels.size / width, at => pixels[at])
  expect file.load_be32(16) == width and file.load_be32(20) == pixels.size / width
  expect rows_of(file) == expected
}

test "a run of every length reads back" {
  for width in 1..=2 * max_repeats + 3 {
    expect_round_trip(width, List.filled(width, [255, 143, 144]))
  }
}

type SmallSide = Int where 1 <= it <= 70

test "a picture reads back" (width: SmallSide, height: SmallSide, seed: u32) {
  var rng = random.new(seed), color = [u8(0); 3], pixels = List<[u8; 3]>()
  for _ in 0..width * height {
    if rng.chance(0.2) { color[rng.below(3)] = u8(rng.below(256)) }
    pixels.push(color)
  }

  expect_round_trip(width, pixels)
}
