// Reads and writes whole numbers several digits at a time, with no branch on their length. Both may
// touch bytes beside the number, so they need room around it.
part proofs/decimal

import masks
import ./grammar { after_digits, is_digit }

// Any number of up to this many digits fits in an Int.
const most_digits = 18

// `read` looks at up to this many bytes on each side of where it starts.
pub const reach = 40

// Reads digits and any minus sign before them, and moves past them. Returns none if there are no
// digits, or more than 18.
pub inline fn read(text: [u8], edit at: Int) -> Int? {
  require reach <= at <= text.size - reach
  spec first = old at + Int(text[old at] == '-')
  spec last = after_digits(text, first)
  claim (result is not none) == (1 <= last - first <= 18)
  claim at == if result is none { old at } else { last }
  claim if result is some(number) {
    digits = value_of_digits(text[first..last], 10)
    number == if first > old at { -digits } else { digits }
  }

  around = text[at - reach..at + reach]
  is_negative = around[reach] == '-'
  start = reach + Int(is_negative)
  size = count_digits(around[start..start + 32])

  if size == 0 or size > most_digits { return none }

  end = start + size
  magnitude = last_digits(around[end - 18..end], size)
  at += end - reach
  magnitude * (1 - 2 * Int(is_negative))
}

inline fn count_digits(text: [u8]) -> Int {
  require text.size == 32
  claim 0 <= result <= 32 and (result == 32 or not is_digit(text[result]))
  claim every k in 0..result { is_digit(text[k]) }

  masks.bitmask_x32(k => text[k] -% '0' > 9).trailing_zeros()
}

// The bytes are masked, which leaves just the values of the last `size` digits.
inline fn last_digits(text: [u8], size: Int) -> Int {
  require text.size == 18, 1 <= size <= 18
  proved require every k in 18 - size..18 { is_digit(text[k]) }
  claim result == value_of_digits(text[18 - size..], 10) and 0 <= result < 1_000_000_000_000_000_000

  top = text.load_le16(0) & digit_masks.load_le16(size + 6)
  middle = text.load_le64(2) & digit_masks.load_le64(size + 8)
  low = text.load_le64(10) & digit_masks.load_le64(size + 16)
  spec values = range_list(0, 18).map(k => masked(text, size, k))
  prove every k in 0..18 { text[k] & digit_masks[size + 6 + k] == values[k] }
  prove top % 16 == values[0] and (top >> 8) % 16 == values[1]
  proof words_are_masked_by_bytes(text, 2, digit_masks, size + 8)
  proof words_are_masked_by_bytes(text, 10, digit_masks, size + 16)
  prove every k in 0..8 {
    byte_of(middle, k) == values[2 + k] and byte_of(low, k) == values[10 + k]
  }

  proof masked_digits_are_the_number(text, size, values, 18)
  prove joined(values, 18)
      == ((10 * values[0] + values[1]) * 100_000_000 + eight_joined(middle)) * 100_000_000
        + eight_joined(low) by {
    prove byte_of(middle, 0) == values[2] and byte_of(low, 0) == values[10]
    prove byte_of(middle, 1) == values[3] and byte_of(low, 1) == values[11]
    prove byte_of(middle, 2) == values[4] and byte_of(low, 2) == values[12]
    prove byte_of(middle, 3) == values[5] and byte_of(low, 3) == values[13]
    prove byte_of(middle, 4) == values[6] and byte_of(low, 4) == values[14]
    prove byte_of(middle, 5) == values[7] and byte_of(low, 5) == values[15]
    prove byte_of(middle, 6) == values[8] and byte_of(low, 6) == values[16]
    prove byte_of(middle, 7) == values[9] and byte_of(low, 7) == values[17]
  }

  high = 10 * Int(top % 16) + Int((top >> 8) % 16)
  (high * 100_000_000 + value_of(middle)) * 100_000_000 + value_of(low)
}

const digit_masks: List<u8> = List.filled(24, u8(0)) + List.filled(24, u8(0x0f))

// Joins eight digits, the first in the lowest byte, into pairs, fours and then one number.
inline fn value_of(digits: u64) -> u32 {
  proved require every k in 0..8 { byte_of(digits, k) <= 9 }
  claim result == eight_joined(digits) and result < 100_000_000

  pairs = ((digits *% (10 << 8 | 1)) >> 8) & 0x00ff_00ff_00ff_00ff
  prove pairs
    == two_joined(digits, 0)
      + (two_joined(digits, 2) << 16)
      + (two_joined(digits, 4) << 32)
      + (two_joined(digits, 6) << 48)
  proof pairs_make_fours(
    two_joined(digits, 0),
    two_joined(digits, 2),
    two_joined(digits, 4),
    two_joined(digits, 6),
  )
  fours = ((pairs *% (100 << 16 | 1)) >> 16) & 0x0000_ffff_0000_ffff
  proof fours_make_eight(
    100 * two_joined(digits, 0) + two_joined(digits, 2),
    100 * two_joined(digits, 4) + two_joined(digits, 6),
  )
  u32((fours *% (10_000 << 32 | 1)) >> 32)
}

// `write` may change this many bytes.
pub const room = 20

// Writes a number at the start of `out`, and returns how many bytes it took.
pub inline fn write(edit out: [u8], number: Int) -> Int {
  require out.size >= room
  claim 0 < result <= room and out[..result] == signed_decimal(number)

  out[0] = '-'
  start = Int(number < 0)
  magnitude = u64(i128(number).abs())
  size = digit_count(magnitude)

  // Zeros on the right make every number 19 digits long.
  proof padding_fits(magnitude, size)
  write_nineteen(edit out[start..start + 19], magnitude * powers_of_ten[19 - size])
  proof the_first_digits_are_the_number(out[start..start + 19], magnitude, size)
  start + size
}

inline fn digit_count(number: u64) -> Int {
  require number <= 1 << 63
  claim has_size(number, result)

  // Since 1233 / 4096 is just under log10(2), the estimate is right or one too few.
  estimate = (number | 1).bit_width() * 1233 / 4096
  estimate + Int((number | 1) >= powers_of_ten[estimate])
}

inline fn write_nineteen(edit out: [u8], number: u64) {
  require out.size == 19
  proved require number < 10_000_000_000_000_000_000
  claim spells(out, number)

  (high, middle, low) =
    (number / 10_000_000_000_000_000, number / 100_000_000 % 100_000_000, number % 100_000_000)
  proof four_digits_are_right(high)
  out.store_le32(0, four_digits[Int(high)] >> 8)
  spec first = out[..3]
  write_eight(edit out[3..11], u32(middle))
  spec second = out[3..11]
  write_eight(edit out[11..], u32(low))
  proof digits_join(first, high, second, middle)
  proof digits_join(first + second, high * 100_000_000 + middle, out[11..], low)
}

const powers_of_ten: List<u64> = List.filled_by(20, power => u64(10).pow(power))

const four_digits: List<u32> =
  List.filled_by(10_000, number => number.zero_pad(4).bytes.load_le32(0))

inline fn write_eight(edit out: [u8], number: u32) {
  require out.size == 8
  proved require number < 100_000_000
  claim spells(out, number)

  proof four_digits_are_right(number / 10_000)
  proof four_digits_are_right(number % 10_000)
  out.store_le32(0, four_digits[number / 10_000])
  out.store_le32(4, four_digits[number % 10_000])
  prove spells(out[..4], number / 10_000)
}
