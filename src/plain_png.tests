// Writes a PNG a run at a time, with the whole picture in memory, for tests to compare with.
import codec
import colors
import crc
import cursor/low_bits
import ./picture { Picture }

const signature: [u8; 8] = [0x89, 'P', 'N', 'G', '\r', '\n', 0x1a, '\n']
const filter_up: u8 = 2
const end_of_block = 256
const shortest_copy = 3
const longest_copy = 258
const adler_modulus = 65_521

pub fn encode(painted: Picture) -> List<u8> {
  require painted.width > 0, painted.height > 0, 1 <= painted.palette.size <= 256

  var header = List<u8>()
  header.put_be32(u32(painted.width))
  header.put_be32(u32(painted.height))
  header.extend([8, 3, 0, 0, 0])  // A pixel is an 8-bit index, and rows aren't interlaced.

  var palette = List<u8>()
  for color in painted.palette { palette.extend([color.red(), color.green(), color.blue()]) }

  var file = List<u8>()
  file.extend(signature)
  add_chunk(edit file, "IHDR", header)
  add_chunk(edit file, "PLTE", palette)
  add_chunk(edit file, "IDAT", compress(painted))
  add_chunk(edit file, "IEND", [])
  file
}

fn add_chunk(edit file: List<u8>, name: Str, contents: [u8]) {
  file.put_be32(u32(contents.size))
  file.extend(name)
  file.extend(contents)
  file.put_be32(crc.crc32(crc.crc32(0, name), contents))
}

// Returns the rows as a zlib stream.
pub fn compress(painted: Picture) -> List<u8> {
  var writer = low_bits.Writer.append_to([0x78, 0x01])
  writer.put(0b011, 3)  // This is the last block, and it uses the fixed codes.

  var line = List.filled(1 + painted.width, filter_up), checksum = Adler {}
  for y in 0..painted.height {
    line[1..].copy_from(painted.row(y))
    if y > 0 { subtract(edit line[1..], painted.row(y - 1)) }
    for_each_run(line, (byte, length) => {
      put_run(edit writer, byte, length)
      checksum.add_run(byte, length)
    })
  }

  put_symbol(edit writer, end_of_block)
  var stream = writer.finish()
  stream.put_be32(u32((checksum.sum_of_sums << 16) | checksum.sum))
  stream
}

// PNG's filters work modulo 256.
fn subtract(edit row: [u8], above: [u8]) {
  require row.size == above.size

  for x in 0..row.size { row[x] = row[x] -% above[x] }
}

fn for_each_run(line: [u8], visit: fn(u8, Int)) {
  var start = 0
  while start < line.size {
    byte = line[start]
    var end = start + 1
    while line.le64(end) == u64(byte) * 0x0101_0101_0101_0101 { end += 8 }
    while line.get(end) == byte { end += 1 }
    visit(byte, end - start)
    start = end
  }
}

// Writes the byte once, and the rest as copies from one byte back.
fn put_run(edit writer: low_bits.Writer, byte: u8, length: Int) {
  put_symbol(edit writer, byte)
  var left = length - 1
  while left >= shortest_copy {
    size = min(left, longest_copy)
    (symbol, extra, extra_bits) = length_code(size)
    put_symbol(edit writer, symbol)
    writer.put(extra, extra_bits)
    writer.put(0, 5)  // The distance is one.
    left -= size
  }

  for _ in 0..left { put_symbol(edit writer, byte) }
}

// Returns a copy's symbol, the number that follows it, and how many bits that number takes.
fn length_code(size: Int) -> (Int, Int, Int) {
  if size == longest_copy { return (285, 0, 0) }
  offset = size - shortest_copy
  extra_bits = max(u64(offset).bit_width() - 3, 0)
  (257 + 4 * extra_bits + (offset >> extra_bits), offset % (1 << extra_bits), extra_bits)
}

fn put_symbol(edit writer: low_bits.Writer, symbol: Int) {
  (code, size) = match symbol {
    0..=143 => (0x30 + symbol, 8)
    144..=255 => (0x190 + symbol - 144, 9)
    256..=279 => (symbol - 256, 7)
    else => (0xc0 + symbol - 280, 8)
  }

  // Unlike everything else, a code is written from its highest bit.
  writer.put(u16(code).reverse_bits() >> (16 - size), size)
}

// zlib's checksum (RFC 1950, section 8.2).
type Adler { sum: Int = 1, sum_of_sums: Int = 0 }

fn Adler.add_run(edit self, byte: u8, length: Int) {
  @sum_of_sums = (@sum_of_sums + length * @sum + byte * (length * (length + 1) / 2)) % adler_modulus
  @sum = (@sum + length * byte) % adler_modulus
}

test "a checksum of runs is the checksum of their bytes" (runs: List<(u8, u8)>) {
  var line = List<u8>(), checksum = Adler {}, sum = 1, sum_of_sums = 0
  for (byte, length) in runs { line.grow_by(length, byte) }
  for_each_run(line, (byte, length) => checksum.add_run(byte, length))
  for byte in line {
    sum = (sum + byte) % 65_521
    sum_of_sums = (sum_of_sums + sum) % 65_521
  }

  expect checksum == Adler { sum, sum_of_sums }
}

test "a file has a PNG's header and ending" {
  file = encode(Picture { width: 1, height: 1, pixels: [0], palette: [colors.rgb(1, 2, 3)] })
  expect codec.hex(file[..33])
    == "89504e470d0a1a0a0000000d494844520000000100000001080300000028cb34bb"
  expect codec.hex(file.last_items(12)) == "0000000049454e44ae426082"
}
