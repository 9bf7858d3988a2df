// Compresses a strip's rows for a PNG. A dragon is mostly flat colour, so it's enough to subtract
// the row above and compress runs, with DEFLATE's fixed codes (RFC 1951, section 3.2.6).
import masks
import ./picture { Strip }

const filter_up: u8 = 2
const end_of_block = 256
const shortest_copy = 3
const longest_copy = 258
const adler_modulus = 65_521

// Some bits, to be written lowest first.
pub data Code { bits: u32, size: u8 where it < 32 }

fn Code.then(self, next: Code) -> Code {
  Code { bits: @bits | (next.bits << @size), size: @size + next.size }
}

// This is the last block, and it uses the fixed codes.
pub const opening = Code { bits: 0b011, size: 3 }
pub const closing = symbol_code(end_of_block)

fn symbol_code(symbol: Int) -> Code {
  (code, size) = match symbol {
    0..=143 => (0x30 + symbol, 8)
    144..=255 => (0x190 + symbol - 144, 9)
    256..=279 => (symbol - 256, 7)
    else => (0xc0 + symbol - 280, 8)
  }

  // Unlike everything else, a code is written from its highest bit.
  Code { bits: u16(code).reverse_bits() >> (16 - size), size: u8(size) }
}

// Returns a copy's symbol, the number that follows it, and how many bits that number takes.
fn length_code(size: Int) -> (Int, Int, Int) {
  if size == longest_copy { return (285, 0, 0) }
  offset = size - shortest_copy
  extra_bits = max(u64(offset).bit_width() - 3, 0)
  (257 + 4 * extra_bits + (offset >> extra_bits), offset % (1 << extra_bits), extra_bits)
}

const no_code = Code { bits: 0, size: 0 }

// Copies from one byte back, by size. Those that are too short are empty.
const copies: List<Code> = List.filled_by(longest_copy + 1, size => {
  if size < shortest_copy { return no_code }
  (symbol, extra, extra_bits) = length_code(size)
  symbol_code(symbol).then(Code { bits: u32(extra), size: u8(extra_bits + 5) })
})

// Each byte, written from none to three times.
const literals: List<[Code; 4]> = List.filled_by(256, byte => {
  once = symbol_code(byte)
  [no_code, once, once.then(once), once.then(once).then(once)]
})

// Bits that are written into a slice. The last few stay in `word`, and may be in the slice as well.
pub data Pen { at: Size = 0, word: u64 = 0, size: Int where 0 <= it < 8 = 0 }

// Needs eight bytes of room.
pub inline fn Pen.put(edit self, edit out: [u8], bits: u64, size: Int) {
  require 0 <= size <= 56

  word = @word | (bits <<% @size)
  total = @size + size
  out.store_le64(@at, word)
  self = Pen { at: @at + total / 8, word: word >> (total & 56), size: total % 8 }
}

// Writes the byte once, and the rest as copies. One or two left over are written as themselves.
inline fn Pen.put_run(edit self, edit out: [u8], byte: u8, length: Int) {
  var left = length - 1, times = 1
  if left > longest_copy {
    @put(edit out, literals[byte][1].bits, literals[byte][1].size)
    times = 0
    while left > longest_copy {
      @put(edit out, longest.bits, longest.size)
      left -= longest_copy
    }
  }

  (head, tail) = (literals[byte][times + left * Int(left < shortest_copy)], copies[left])
  @put(edit out, head.bits | (u64(tail.bits) << head.size), Int(head.size) + tail.size)
}

const longest = copies[longest_copy]

// What some bytes add to zlib's checksum (RFC 1950, section 8.2). In `weighted`, the last byte
// counts once, the one before it twice, and so on.
pub data Sums { size: Int = 0, plain: Int = 0, weighted: Int = 0 }

pub fn Sums.then(self, next: Sums) -> Sums {
  Sums {
    size: @size + next.size,
    plain: (@plain + next.plain) % adler_modulus,
    weighted: (@weighted + next.size * @plain + next.weighted) % adler_modulus,
  }
}

pub fn Sums.checksum(self) -> u32 {
  all = Sums { plain: 1 }.then(self)
  u32((all.weighted << 16) | all.plain)
}

// The first `size` bits of `bytes`, which has eight spare bytes after them.
pub data Compressed { bytes: List<u8>, size: Int, sums: Sums }

pub simd fn compress(strip: Strip) -> Compressed {
  var bytes = List<u8>(), pen = Pen {}, sums = Sums {}
  var changes = List.filled(strip.width / 64 + 1, Changes { x: 0, mask: 0 })
  for y in strip.top..strip.bottom() {
    // No byte takes more than nine bits.
    bytes.grow_to(pen.at + 9 * strip.width / 8 + 24, 0)

    (row, above) = (strip.padded_row(y), strip.padded_row(y - 1))
    count = if strip.start(y) == strip.start(y - 1) {
      0
    } else {
      find_changes(row, above, strip.width, edit changes)
    }

    // The filter's own byte comes before the row, and may run on into it.
    var start = -1, byte = filter_up, plain = 0, moment = 0
    first = row[1] -% above[1]
    changes[0] = Changes {
      x: 0,
      mask: ((if count == 0 { 0 } else { changes[0].mask }) & ~u64(1)) | u64(first != filter_up),
    }

    for change in changes[..max(count, 1)] {
      var mask = change.mask
      while mask != 0 {
        end = change.x + mask.trailing_zeros()
        mask = masks.clear_first_set_bit(mask)
        pen.put_run(edit bytes, byte, end - start)
        total = Int(byte) * (end - start)
        plain += total
        moment += total * (start + end)
        (start, byte) = (end, row[end + 1] -% above[end + 1])
      }
    }

    pen.put_run(edit bytes, byte, strip.width - start)
    total = Int(byte) * (strip.width - start)
    plain += total
    moment += total * (start + strip.width)
    sums = sums.then(Sums {
      size: strip.width + 1,
      plain,
      weighted: ((2 * strip.width + 1) * plain - moment) / 2,
    })
  }

  Compressed { bytes, size: 8 * pen.at + pen.size, sums }
}

// Which of the 64 pixels from x start a run.
data Changes { x: u16, mask: u64 }

// Lists the first 64 pixels, and any others where runs start. Returns how many it listed.
inline fn find_changes(row: [u8], above: [u8], width: Int, edit changes: [Changes]) -> Int {
  var count = 0
  for x in 0..width by 64 {
    (now, before) = (row[x..x + 65], above[x..x + 65])
    mask = masks.bitmask_x64(k => now[k + 1] -% before[k + 1] != now[k] -% before[k])
    changes[count] = Changes { x: u16(x), mask }
    count += Int((mask != 0) | (x == 0))
  }

  // The padding isn't a run.
  edit last = changes[count - 1]
  if width - last.x < 64 { last.mask &= (u64(1) << (width - last.x)) - 1 }
  count
}
