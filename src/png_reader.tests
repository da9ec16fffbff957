// Reads back the PNG files that png.stet writes, for other tests to look at.
import crc
import cursor/low_bits

// Reads a Huffman code's next bits, highest first.
fn read_more(edit reader: low_bits.Reader, start: Int, count: Int) -> Int {
  var code = start
  for _ in 0..count { code = 2 * code + reader.unsigned(1) }
  code
}

fn read_symbol(edit reader: low_bits.Reader) -> Int {
  seven = read_more(edit reader, 0, 7)
  if seven < 24 { return 256 + seven }
  eight = read_more(edit reader, seven, 1)
  if eight < 192 { return eight - 48 }
  if eight < 200 { 88 + eight } else { read_more(edit reader, eight, 1) - 256 }
}

// These are from RFC 1951, section 3.2.5.
const base_lengths = [
  3, 4, 5, 6, 7, 8, 9, 10, 11, 13, 15, 17, 19, 23, 27, 31, 35, 43, 51, 59, 67, 83, 99, 115, 131,
  163, 195, 227, 258,
]

const extra_bits = [
  0, 0, 0, 0, 0, 0, 0, 0, 1, 1, 1, 1, 2, 2, 2, 2, 3, 3, 3, 3, 4, 4, 4, 4, 5, 5, 5, 5, 0,
]

fn inflate(compressed: [u8]) -> List<u8> {
  var reader = low_bits.reader(compressed), bytes = List<u8>(), is_last = false
  while not is_last {
    is_last = reader.unsigned(1) == 1
    if reader.unsigned(2) == 0 {
      _ = reader.align()
      expect reader.unsigned(32) == 0xffff_0000
      continue
    }

    loop {
      match read_symbol(edit reader) {
        256 => break
        symbol if symbol < 256 => bytes.push(u8(symbol))
        symbol => {
          length = base_lengths[symbol - 257] + reader.unsigned(extra_bits[symbol - 257])
          distance = read_more(edit reader, 0, 5) + 1
          for _ in 0..length { bytes.push(bytes[bytes.size - distance]) }
        }
      }
    }
  }

  bytes
}

// Returns a file's rows, each with its filter byte, and checks both kinds of checksum.
pub fn rows_of(file: [u8]) -> List<u8> {
  var stream = List<u8>(), at = 8
  while at < file.size {
    end = at + 8 + file.load_be32(at)
    expect file.load_be32(end) == crc.crc32(0, file[at + 4..end])
    if file[at + 4..].starts_with("IDAT") { stream.extend(file[at + 8..end]) }
    at = end + 4
  }

  rows = inflate(stream[2..stream.size - 4])
  var low = 1, high = 0
  for byte in rows {
    low = (low + byte) % 65_521
    high = (high + low) % 65_521
  }

  expect stream.load_be32(stream.size - 4) == high * 65_536 + low
  rows
}
