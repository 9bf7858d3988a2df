// Compresses a strip's rows for a PNG. A dragon is mostly flat colour, so it's enough to subtract
// the row above and compress runs, with DEFLATE's fixed codes (RFC 1951, section 3.2.6).
import masks
import ./picture { Strip, padding }

const filter_up: u8 = 2
const end_of_block = 256
const shortest_copy = 3
const longest_copy = 258
const adler_modulus = 65_521

// Some bits, to be written lowest first.
pub data Code { bits: u32, size: u8 where it < 32 }

fn Code.then(self, next: Code) -> Code {
  Code { bits: @bits | (next.bits << @size), size: @size + next.size }
}

// This is the last block, and it uses the fixed codes.
pub const opening = Code { bits: 0b011, size: 3 }
pub const closing = symbol_code(end_of_block)

fn symbol_code(symbol: Int) -> Code {
  (code, size) = match symbol {
    0..=143 => (0x30 + symbol, 8)
    144..=255 => (0x190 + symbol - 144, 9)
    256..=279 => (symbol - 256, 7)
    else => (0xc0 + symbol - 280, 8)
  }

  // Unlike everything else, a code is written from its highest bit.
  Code { bits: u16(code).reverse_bits() >> (16 - size), size: u8(size) }
}

// Returns a copy's symbol, the number that follows it, and how many bits that number takes.
fn length_code(size: Int) -> (Int, Int, Int) {
  if size == longest_copy { return (285, 0, 0) }
  offset = size - shortest_copy
  extra_bits = max(u64(offset).bit_width() - 3, 0)
  (257 + 4 * extra_bits + (offset >> extra_bits), offset % (1 << extra_bits), extra_bits)
}

// A run of up to this many bytes has a single code.
const longest_run = 1 + longest_copy

// Writes a byte once, and the rest as a copy from one byte back, unless they're too few for that.
fn run_code(byte: u8, length: Int) -> Code {
  var code = symbol_code(byte)
  if length > shortest_copy { return code.then(copy_code(length - 1)) }
  for _ in 1..length { code = code.then(symbol_code(byte)) }
  code
}

// A copy ends with how far back it starts. Each distance's code has five bits, and 0 is one byte.
const one_byte_back = Code { bits: 0, size: 5 }

fn copy_code(size: Int) -> Code {
  (symbol, extra, extra_bits) = length_code(size)
  symbol_code(symbol).then(Code { bits: u32(extra), size: u8(extra_bits) }).then(one_byte_back)
}

// A code in one word, with its size in the lowest bits. That halves the size of `run_codes`.
data PackedCode { word: u32 }

const size_bits = 5

fn Code.packed(self) -> PackedCode { PackedCode { word: (@bits << size_bits) | @size } }

inline fn PackedCode.bits(self) -> u32 { @word >> size_bits }
inline fn PackedCode.size(self) -> u32 { @word % (1 << size_bits) }

// The codes of runs, by byte and then by length.
const run_codes: [PackedCode; 256 * (longest_run + 1)] = find_run_codes()

inline fn run_index(byte: u8, length: u32) -> Int { (longest_run + 1) * Int(byte) + length }

fn find_run_codes() -> [PackedCode; 256 * (longest_run + 1)] {
  var codes = [PackedCode { word: 0 }; 256 * (longest_run + 1)]
  for byte in 0..256 {
    for length in 1..=longest_run {
      codes[run_index(u8(byte), u32(length))] = run_code(u8(byte), length).packed()
    }
  }

  codes
}

// Bits that are written into a slice. The last few stay in `word`, and are in the slice as well.
pub data Pen { at: Int = 0, word: u64 = 0, size: PenSize = 0 }

type PenSize = u64 where it < 8

// Needs eight bytes of room.
pub inline fn Pen.put(edit self, edit out: [u8], bits: u64, size: u64) {
  require size <= 56

  word = @word | (bits <<% Int(@size))
  total = @size + size
  out.store_le64(@at, word)
  self = Pen { at: @at + Int(total / 8), word: word >> Int(total & 56), size: total % 8 }
}

// Room to leave beyond the whole bytes that some bits are expected to take. One word covers odd
// bits and a row's filter byte. Writing goes by whole words, and may touch two more past the end.
pub const spare_bytes = 3 * 8

inline fn Pen.put_run(edit self, edit out: [u8], byte: u8, length: u32) {
  if length > longest_run {
    self = put_long_run(self, edit out, byte, length)
  } else {
    code = run_codes[run_index(byte, length)]
    @put(edit out, code.bits(), code.size())
  }
}

const full_copy = copy_code(longest_copy)

inline fn put_long_run(start: Pen, edit out: [u8], byte: u8, length: u32) -> Pen {
  var pen = start
  literal = run_codes[run_index(byte, 1)]
  pen.put(edit out, literal.bits(), literal.size())

  // The copies go four at a time.
  two = u64(full_copy.bits) | (u64(full_copy.bits) << full_copy.size)
  four = two | (two << (2 * full_copy.size))
  var copies = (length - 1) / longest_copy
  while copies > 0 {
    size = min(copies, 4) * full_copy.size
    pen.put(edit out, four & ((u64(1) << Int(size)) - 1), size)
    copies -= min(copies, 4)
  }

  // What's left is a run without its first byte.
  rest = run_codes[run_index(byte, (length - 1) % longest_copy + 1)]
  pen.put(edit out, rest.bits() >> Int(literal.size()), rest.size() - literal.size())
  pen
}

// What some bytes add to zlib's checksum (RFC 1950, section 8.2). In `weighted`, the last byte
// counts once, the one before it twice, and so on.
pub data Sums { size: Int = 0, plain: Int = 0, weighted: Int = 0 }

pub fn Sums.then(self, next: Sums) -> Sums {
  Sums {
    size: @size + next.size,
    plain: (@plain + next.plain) % adler_modulus,
    weighted: (@weighted + next.size * @plain + next.weighted) % adler_modulus,
  }
}

pub fn Sums.checksum(self) -> u32 {
  all = Sums { plain: 1 }.then(self)
  u32((all.weighted << 16) | all.plain)
}

// The first `size` bits of `bytes`, and then at least eight bytes of zeros.
pub data Compressed { bytes: List<u8>, size: Int, sums: Sums }

pub fn compress(strip: Strip) -> Compressed {
  var bytes = List<u8>(), pen = Pen {}, sums = Sums {}
  var differences = List.filled(strip.width.round_up(64), u8(0))
  var changes = List.filled(differences.size / 64, Changes { x: 0, mask: 0 })
  for y in strip.top..strip.bottom() {
    count = if strip.start(y) == strip.start(y - 1) {
      // The row is all one run of zeros.
      (differences[0], changes[0].mask) = (0, 1)
      1
    } else {
      subtract(strip.padded_row(y), strip.padded_row(y - 1), edit differences, edit changes)
    }

    // No byte takes more than nine bits.
    bytes.grow_to(pen.at + 9 * strip.width / 8 + spare_bytes, 0)
    sums = sums.then(put_row(edit pen, edit bytes, differences[..strip.width], changes[..count]))
  }

  Compressed { bytes, size: 8 * pen.at + Int(pen.size), sums }
}

// Which of the 64 pixels from x start a run.
data Changes { mask: u64, x: u16 }

// Lists the changes in the first 64 pixels, and in any others that have some. Returns how many.
simd fn subtract(row: [u8], above: [u8], edit differences: [u8], edit changes: [Changes]) -> Int {
  width = row.size - 1 - padding
  var count = 0
  for x in 0..width by 64 {
    (now, before) = (row[x..x + 65], above[x..x + 65])
    edit part = differences[x..x + 64]
    var here = [u8(0); 64]
    for k in 0..64 { here[k] = now[k + 1] -% before[k + 1] }
    mask = masks.bitmask_x64(k => here[k] != now[k] -% before[k])
    for k in 0..64 { part[k] = here[k] }
    changes[count] = Changes { x: u16(x), mask }
    count += Int((mask | u64(x == 0)) != 0)
  }

  // The filter's own byte comes before the row, and may run on into it.
  changes[0].mask = (changes[0].mask & ~u64(1)) | u64(differences[0] != filter_up)

  // The padding isn't a run.
  edit last = changes[count - 1]
  if width - last.x < 64 { last.mask &= (u64(1) << (width - last.x)) - 1 }
  count
}

// Positions here count the filter's byte, so each is one more than its x.
simd fn put_row(edit kept_pen: Pen, edit out: [u8], differences: [u8], changes: [Changes]) -> Sums {
  var pen = kept_pen, start: u32 = 0, byte = filter_up, plain = 0, moment = 0
  for change in changes {
    var mask = change.mask
    while mask != 0 {
      x = Int(change.x) + mask.trailing_zeros()
      mask = masks.clear_first_set_bit(mask)
      end = u32(x + 1)
      pen.put_run(edit out, byte, end - start)
      total = Int(byte) * Int(end - start)
      plain += total
      moment += total * (Int(start) + end)
      (start, byte) = (end, differences[x])
    }
  }

  size = differences.size + 1
  pen.put_run(edit out, byte, u32(size - start))
  total = Int(byte) * (size - start)
  plain += total
  moment += total * (start + size)
  kept_pen = pen

  // The mean weight of a run's bytes is size + 1/2 - (start + end) / 2.
  Sums { size, plain, weighted: ((2 * size + 1) * plain - moment) / 2 }
}
