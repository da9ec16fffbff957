// Writes 8-bit RGB PNG files. Flat shading leaves long runs of one color, so all the compression
// that's needed is DEFLATE's fixed codes, with matches that repeat the pixel before (RFC 1951).
import crc
import parallel
import cursor/low_bits

const signature: [u8; 8] = [0x89, 'P', 'N', 'G', '\r', '\n', 0x1a, '\n']
const zlib_header: [u8; 2] = [0x78, 0x01]
const last_empty_block: [u8; 2] = [0x03, 0x00]

// Strips are compressed in parallel.
const strip_height = 32

// A match copies at most 258 bytes.
const max_repeats = 86

// `color_at` is given each pixel's index, counting along the rows from the top left.
pub fn encode(width: Size, height: Size, color_at: pure fn(Size) -> [u8; 3]) -> List<u8> {
  require width > 0, height > 0

  strips = parallel.filled_by(height.ceil_div(strip_height), index => {
    var strip = Strip()
    for y in index * strip_height..min((index + 1) * strip_height, height) {
      strip.add_row(width, x => color_at(y * width + x))
    }

    strip.finish()
  })

  var file = List<u8>(), checksum = Adler { low: 1 }
  file.extend(signature)
  add_chunk(edit file, "IHDR", concat([
    u32(width).be_bytes(),
    u32(height).be_bytes(),
    [8, 2, 0, 0, 0],
  ]))
  add_chunk(edit file, "IDAT", zlib_header)
  for (compressed, strip_checksum) in strips {
    add_chunk(edit file, "IDAT", compressed)
    checksum = checksum.then(strip_checksum).reduced()
  }

  add_chunk(edit file, "IDAT", concat([last_empty_block, checksum.value().be_bytes()]))
  add_chunk(edit file, "IEND", [])
  file
}

fn add_chunk(edit file: List<u8>, kind: Str, body: [u8]) {
  file.put_be32(u32(body.size))
  file.extend(kind)
  file.extend(body)
  file.put_be32(crc.crc32(crc.crc32(0, kind), body))
}

// Some rows as one DEFLATE block.
type Strip { bits: low_bits.Writer, checksum: Adler }

fn Strip.new() -> Strip {
  var bits = low_bits.Writer()
  bits.put(0b010, 3)  // The block isn't the last, and has fixed codes.
  Strip { bits, checksum: Adler {} }
}

fn Strip.add_row(edit self, width: Size, color_at: fn(Size) -> [u8; 3]) {
  @put(symbol_codes[0])  // The row has no filter.
  @checksum = @checksum.then(Adler { size: 1 })

  var x = 0
  while x < width {
    color = color_at(x)
    limit = min(max_repeats, width - x - 1)
    var repeats = 0
    while repeats < limit and color_at(x + repeats + 1) == color { repeats += 1 }

    for channel in color { @put(symbol_codes[channel]) }
    if repeats > 0 { @put(repeat_codes[repeats - 1]) }
    @checksum = @checksum.then(Adler.of_run(color, repeats + 1))
    x += repeats + 1
  }
}

// An empty stored block ends the strip on a whole byte, so that strips can be joined.
fn Strip.finish(take self) -> (List<u8>, Adler) {
  @put(symbol_codes[end_of_block])
  @bits.put(0, 3)
  @bits.align()
  @bits.put(0xffff_0000, 32)
  (@bits.finish(), @checksum)
}

fn Strip.put(edit self, code: Code) { @bits.put(code.bits, code.size) }

// Bits in the order that they're written, lowest first.
type Code { bits: Int, size: Int }

fn Code.then(self, next: Code) -> Code {
  Code { bits: @bits | (next.bits << @size), size: @size + next.size }
}

// A Huffman code is written from its highest bit.
fn huffman(number: Int, size: Int) -> Code {
  var bits = 0
  for at in 0..size { bits = (bits << 1) | ((number >> at) & 1) }
  Code { bits, size }
}

const end_of_block = 256

const symbol_codes: List<Code> = List.filled_by(286, symbol => match symbol {
  0..=143 => huffman(0x30 + symbol, 8)
  144..=255 => huffman(0x190 + symbol - 144, 9)
  256..=279 => huffman(symbol - 256, 7)
  else => huffman(0xc0 + symbol - 280, 8)
})

const one_pixel_back = huffman(2, 5)

const repeat_codes: List<Code> =
  List.filled_by(max_repeats, index => { length_code(3 * (index + 1)).then(one_pixel_back) })

fn length_code(length: Int) -> Code {
  if length == 258 { return symbol_codes[285] }

  excess = length - 3
  extra_size = max(u64(excess).bit_width() - 3, 0)
  extra = Code { bits: excess % (1 << extra_size), size: extra_size }
  symbol_codes[257 + 4 * extra_size + (excess >> extra_size)].then(extra)
}

// Adler-32 for `size` bytes: `low` is their sum, and `high` is the sum of its running totals.
type Adler { size: Int = 0, low: Int = 0, high: Int = 0 }

fn Adler.of_run(color: [u8; 3], count: Int) -> Adler {
  (red, green, blue) = (Int(color[0]), Int(color[1]), Int(color[2]))
  low = count * (red + green + blue)
  Adler {
    size: 3 * count,
    low,
    high: count * (3 * red + 2 * green + blue) + 3 * low * (count - 1) / 2,
  }
}

fn Adler.then(self, next: Adler) -> Adler {
  Adler {
    size: @size + next.size,
    low: @low + next.low,
    high: @high + @low * next.size + next.high,
  }
}

fn Adler.reduced(self) -> Adler { Adler { ..self, low: @low % 65_521, high: @high % 65_521 } }

fn Adler.value(self) -> u32 { u32(@high * 0x1_0000 + @low) }
