// Bit strings of up to 128 bits: how the quick way for short lines reads, converts, adds and writes
// them.
//
// Every string takes all sixteen bytes, since a loop of varying length would cost more in
// mispredicted branches than it saved.
part proofs/short_bits

import masks
import ./bit_text { character_of, has_one }
import ./carry_table { Carry, CarryTable, DigitsOffset, Operation, carried, combined, no_carry }
import ./digit
import ./meaning { Exact, byte_value, exact, fits, value_of, value_under }
import ./notation { are_bits, bit_in_bytes, bit_in_text, is_bit, string_for, string_value }
import ./point { Point }

// The bytes of a string, lowest first.
pub type Short = [u8; 16]

// The longest string that those bytes hold.
pub const most_bits = 8 * 16

// `read` looks at up to this many bytes on each side of where it starts.
pub const reach = most_bits

// Reads up to `most_bits` bits, and moves past them. Returns false if there are none.
pub inline fn read(text: [u8], edit at: Int, edit string: Short) -> Bool {
  require reach <= at <= text.size - reach
  claim result == (at > old at) and old at <= at <= old at + most_bits
  claim every k in old at..at { is_bit(text[k]) }
  claim at == old at + most_bits or not is_bit(text[at])
  claim if result { value_of(string) == string_value(text[old at..at]) }

  ahead = text[at..at + most_bits]
  first = count_bits(ahead[..64])
  second = count_bits(ahead[64..])
  size = first + second * (first / 64)

  if size == 0 { return false }

  at += size
  behind = text[at - most_bits..at]
  (low_mask, high_mask) = lowest_ones[size]
  proof masks_keep_the_lowest(size)
  (low, high) = (bit_text.pack_word(behind[64..]), bit_text.pack_word(behind[..64]))
  string[..].store_le64(0, low & low_mask)
  string[..].store_le64(8, high & high_mask)
  proof two_words_have_its_bits(string)
  prove string[..].load_le64(0) == low & low_mask and string[..].load_le64(8) == high & high_mask

  proof notation.same_bits_same_value(text[old at..at], string)
  true
}

inline fn count_bits(text: [u8]) -> Int {
  require text.size == 64
  claim 0 <= result <= 64 and (result == 64 or not is_bit(text[result]))
  claim every k in 0..result { is_bit(text[k]) }

  masks.bitmask_x64(k => text[k] -% '0' > 1).trailing_zeros()
}

// The low and high words of the numbers that are 0 to `most_bits` ones.
const lowest_ones: List<(u64, u64)> = List.filled_by(
  most_bits + 1,
  size => (u64((i128(1) << min(size, 64)) - 1), u64((i128(1) << max(size - 64, 0)) - 1)),
)

// Returns how many bytes it took. Each word is shifted to lose the leading zeros, and what's
// written past its end is overwritten.
pub inline fn write(edit out: [u8], string: Short) -> Int {
  require out.size == most_bits
  claim 0 < result <= most_bits and out[..result] == string_for(value_of(string))

  (low, high) = (string[..].load_le64(0), string[..].load_le64(8))
  high_size = high.bit_width()
  low_size = max((low | 1).bit_width(), 64 * Int(high != 0))
  bit_text.unpack_word(edit out[..64], high <<% ((64 - high_size) % 64))
  bit_text.unpack_word(edit out[high_size..high_size + 64], low <<% (64 - low_size))
  proof {
    size = high_size + low_size
    two_words_have_its_bits(string)
    a_word_ends_at_its_width(high)
    a_word_ends_at_its_width(low)
    bit_text.shifting_moves_the_bits(high, (64 - high_size) % 64)
    zero_takes_one_digit(low)
    prove every place in size..most_bits { not bit_in_bytes(string, place) }

    bit_text.the_bits_are_the_string(out[..size], string)
  }

  high_size + low_size
}

// Takes the coordinates a digit in base 16 at a time. Only the highest digits have signs. Returns
// false if the string is too long.
pub inline fn convert(tables: CarryTable, point: Point, edit string: Short) -> Bool {
  claim if result { value_of(string) == exact(point) }

  Point { x, y } = point
  (x_bytes, y_bytes) = (u64.wrap(x).le_bytes(), u64.wrap(y).le_bytes())
  var lower = [DigitsOffset(0); 8], upper = [DigitsOffset(0); 8]
  for k in 0..8 {
    lower[k] = carry_table.digits_offset(x_bytes[k] % 16, y_bytes[k] % 16)
  }

  for k in 0..8 {
    upper[k] = carry_table.digits_offset(x_bytes[k] / 16, y_bytes[k] / 16)
  }

  var carry: Carry = no_carry
  for k in 0..8 {
    invariant value_under(string[..2 * k], combined(:add, above(point, k), carried(carry)))
      == exact(point)

    spec before = string
    string[2 * k] = tables.convert(lower[k], edit carry)
    offset = if k < 7 { upper[k] } else { carry_table.top_digits_offset(x >> 60, y >> 60) }
    string[2 * k + 1] = tables.convert(offset, edit carry)
    proof {
      bytes_are_taken_off(x, k)
      bytes_are_taken_off(y, k)
      rest = combined(:add, above(point, k + 1), carried(carry))
      prove string[..2 * k] == before[..2 * k]
      one_byte_more(string, 2 * k + 1, rest)
      one_byte_more(string, 2 * k, meaning.after_digit(rest, string[2 * k + 1]))
    }
  }

  carry == no_carry
}

// Adds `term` to `total`, or subtracts it. Returns false if the answer is too long.
pub inline fn apply(
  tables: CarryTable,
  operation: Operation,
  edit total: Short,
  term: Short,
) -> Bool {
  claim if result {
    value_of(total) == combined(operation, value_of(old total), value_of(term))
  }

  var carry: Carry = no_carry
  for k in 0..16 {
    invariant carry_table.outcome(operation, total, term, k, carry)
      == combined(operation, value_of(old total), value_of(term))

    spec before = carry
    byte = tables.step(operation, total[k], term[k], edit carry)
    proof carry_table.a_step_keeps_the_outcome(
      operation,
      total,
      term,
      k,
      before,
      term[k],
      carry_table.Step { byte, carry },
    )
    total[k] = byte
  }

  carry == no_carry
}

// A byte's point is its low half's, less four times its high half's. The coordinates are looked up
// for all the halves at once, each with a bias that keeps it from being negative.
pub inline fn point_of(string: Short) -> Point? {
  claim (result is not none) == fits(value_of(string))
  claim if result is some(point) { exact(point) == value_of(string) }

  var xs = [u8(0); 16], ys = [u8(0); 16]
  for k in 0..16 { xs[k] = low_xs[string[k] % 16] + high_xs[string[k] / 16] }
  for k in 0..16 { ys[k] = low_ys[string[k] % 16] + high_ys[string[k] / 16] }
  prove every k in 0..16 {
    byte_value(string[k]) == Exact { x: xs[k] - bias, y: ys[k] - bias }
  } by {
    halves_add_up(string[k])
  }

  proof digits_are_coordinates(string, xs, ys)
  Point { x: try coordinate(xs), y: try coordinate(ys) }
}

const low_bias = 2
const high_bias = 12
const bias = low_bias + high_bias

const low_xs: [u8; 16] = halves(half => digit.point_of(half).x + low_bias)
const low_ys: [u8; 16] = halves(half => digit.point_of(half).y + low_bias)
const high_xs: [u8; 16] = halves(half => digit.point_of(16 * half).x + high_bias)
const high_ys: [u8; 16] = halves(half => digit.point_of(16 * half).y + high_bias)

fn halves(value: fn(u8) -> Int) -> [u8; 16] {
  var values = [u8(0); 16]
  for half in 0..16 { values[half] = u8(value(u8(half))) }
  values
}

inline fn coordinate(digits: [u8; 16]) -> Int? {
  claim (result is not none) == (-(1 << 63) <= unbiased(digits) < 1 << 63)
  claim if result is some(number) { number == unbiased(digits) }

  biases = i128(bias) * 0x1111_1111_1111_1111
  Int.of((i128(weighed(digits, 8)) << 32) + weighed(digits, 0) - biases)
}

// Adds up eight bytes, each worth 16 times the one before.
inline fn weighed(digits: [u8; 16], at: Int) -> u64 {
  require at == 0 or at == 8
  claim result == eight_digits(digits, at)

  bytes = digits[..].load_le64(at)
  pairs = (bytes & 0x00ff_00ff_00ff_00ff) + ((bytes >> 4) & 0x0ff0_0ff0_0ff0_0ff0)
  fours = (pairs & 0x0000_ffff_0000_ffff) + ((pairs >> 8) & 0x00ff_ff00_00ff_ff00)
  (fours & 0xffff_ffff) + ((fours >> 32) << 16)
}
