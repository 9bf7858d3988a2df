// Reads and writes whole numbers several digits at a time, with no branch on their length. Both may
// touch bytes beside the number, so they need room around it.
import masks

// Any number of up to this many digits fits in an Int.
const most_digits = 18

// `read` looks at up to this many bytes on each side of where it starts.
pub const reach = 40

// Reads digits and any minus sign before them, and moves past them. Returns none if there are no
// digits, or more than 18.
pub inline fn read(text: [u8], edit at: Int) -> Int? {
  around = text[at - reach..at + reach]
  is_negative = around[reach] == '-'
  start = reach + Int(is_negative)
  size = masks.bitmask_x32(k => around[start + k] -% '0' > 9).trailing_zeros()
  if size == 0 or size > most_digits { return none }

  // The 24 bytes that end with the number are masked, which leaves just its digits' values.
  end = start + size
  top = around.load_le16(end - 18) & digit_masks.load_le16(size + 6)
  middle = around.load_le64(end - 16) & digit_masks.load_le64(size + 8)
  low = around.load_le64(end - 8) & digit_masks.load_le64(size + 16)
  high = 10 * Int(top % 16) + Int((top >> 8) % 16)
  magnitude = (high * 100_000_000 + value_of(middle)) * 100_000_000 + value_of(low)
  at += end - reach
  magnitude * (1 - 2 * Int(is_negative))
}

const digit_masks: List<u8> = List.filled(24, u8(0)) + List.filled(24, u8(0x0f))

// Joins eight digits, the first in the lowest byte, into pairs, fours and then one number.
inline fn value_of(digits: u64) -> u32 {
  pairs = ((digits *% (10 << 8 | 1)) >> 8) & 0x00ff_00ff_00ff_00ff
  fours = ((pairs *% (100 << 16 | 1)) >> 16) & 0x0000_ffff_0000_ffff
  u32((fours *% (10_000 << 32 | 1)) >> 32)
}

// `write` may change this many bytes.
pub const room = 20

// Writes a number at the start of `out`, and returns how many bytes it took.
pub inline fn write(edit out: [u8], number: Int) -> Int {
  require out.size >= room

  out[0] = '-'
  start = Int(number < 0)
  magnitude = u64(i128(number).abs())

  // Since 1233 / 4096 is just under log10(2), the estimate is right or one too few.
  estimate = (magnitude | 1).bit_width() * 1233 / 4096
  size = estimate + Int((magnitude | 1) >= powers_of_ten[estimate])

  // Zeros on the right make every number 19 digits long.
  padded = magnitude * powers_of_ten[19 - size]
  (high, middle, low) =
    (padded / 10_000_000_000_000_000, padded / 100_000_000 % 100_000_000, padded % 100_000_000)
  out.store_le32(start, four_digits[Int(high)] >> 8)
  write_eight(edit out[start + 3..start + 11], u32(middle))
  write_eight(edit out[start + 11..start + 19], u32(low))
  start + size
}

const powers_of_ten: List<u64> = List.filled_by(20, power => u64(10).pow(power))

const four_digits: List<u32> =
  List.filled_by(10_000, number => number.zero_pad(4).bytes.load_le32(0))

inline fn write_eight(edit out: [u8], number: u32) {
  out.store_le32(0, four_digits[number / 10_000])
  out.store_le32(4, four_digits[number % 10_000])
}
