// Bit strings of up to 128 bits: the conversions and sums of the quick way for short lines.
//
// Every string takes all sixteen bytes, since a loop of varying length would cost more in
// mispredicted branches than it saved.
part proofs/short_bits

import ./carry_table { Carry, CarryTable, DigitsOffset, Operation, carried, combined, no_carry }
import ./digit
import ./meaning { Exact, byte_value, exact, fits, value_of, value_under }
import ./point { Point }

// The bytes of a string, lowest first.
pub type Short = [u8; 16]

// Takes the coordinates a digit in base 16 at a time. Only the highest digits have signs. Returns
// false if the string is too long.
pub inline fn convert(tables: CarryTable, point: Point, edit string: Short) -> Bool {
  claim if result { value_of(string) == exact(point) }

  Point { x, y } = point
  (x_bytes, y_bytes) = (u64.wrap(x).le_bytes(), u64.wrap(y).le_bytes())
  var lower = [DigitsOffset(0); 8], upper = [DigitsOffset(0); 8]
  for k in 0..8 {
    lower[k] = carry_table.digits_offset(x_bytes[k] % 16, y_bytes[k] % 16)
  }

  for k in 0..8 {
    upper[k] = carry_table.digits_offset(x_bytes[k] / 16, y_bytes[k] / 16)
  }

  var carry: Carry = no_carry
  for k in 0..8 {
    invariant value_under(string[..2 * k], combined(:add, above(point, k), carried(carry)))
      == exact(point)

    spec before = string
    string[2 * k] = tables.convert(lower[k], edit carry)
    offset = if k < 7 { upper[k] } else { carry_table.top_digits_offset(x >> 60, y >> 60) }
    string[2 * k + 1] = tables.convert(offset, edit carry)
    proof {
      bytes_are_taken_off(x, k)
      bytes_are_taken_off(y, k)
      rest = combined(:add, above(point, k + 1), carried(carry))
      prove string[..2 * k] == before[..2 * k]
      one_byte_more(string, 2 * k + 1, rest)
      one_byte_more(string, 2 * k, meaning.after_digit(rest, string[2 * k + 1]))
    }
  }

  proof meaning.parts_join(string, [])
  carry == no_carry
}

// Adds `term` to `total`, or subtracts it. Returns false if the answer is too long.
pub inline fn apply(
  tables: CarryTable,
  operation: Operation,
  edit total: Short,
  term: Short,
) -> Bool {
  claim if result {
    value_of(total) == combined(operation, value_of(old total), value_of(term))
  }

  var carry: Carry = no_carry
  for k in 0..16 {
    invariant carry_table.outcome(operation, total, term, k, carry)
      == combined(operation, value_of(old total), value_of(term))

    spec before = carry
    byte = tables.step(operation, total[k], term[k], edit carry)
    proof carry_table.a_step_keeps_the_outcome(
      operation,
      total,
      term,
      k,
      before,
      term[k],
      carry_table.Step { byte, carry },
    )
    total[k] = byte
  }

  proof meaning.parts_join(total, [])
  carry == no_carry
}

// A byte's point is its low half's, less four times its high half's. The coordinates are looked up
// for all the halves at once, each with a bias that keeps it from being negative.
pub inline fn point_of(string: Short) -> Point? {
  claim (result is not none) == fits(value_of(string))
  claim if result is some(point) { exact(point) == value_of(string) }

  var xs = [u8(0); 16], ys = [u8(0); 16]
  for k in 0..16 { xs[k] = low_xs[string[k] % 16] + high_xs[string[k] / 16] }
  for k in 0..16 { ys[k] = low_ys[string[k] % 16] + high_ys[string[k] / 16] }
  prove every k in 0..16 {
    byte_value(string[k]) == Exact { x: xs[k] - bias, y: ys[k] - bias }
  } by {
    halves_add_up(string[k])
  }

  proof digits_are_coordinates(string, xs, ys)
  Point { x: try coordinate(xs), y: try coordinate(ys) }
}

const low_bias = 2
const high_bias = 12
const bias = low_bias + high_bias

const low_xs: [u8; 16] = halves(half => digit.point_of(half).x + low_bias)
const low_ys: [u8; 16] = halves(half => digit.point_of(half).y + low_bias)
const high_xs: [u8; 16] = halves(half => digit.point_of(16 * half).x + high_bias)
const high_ys: [u8; 16] = halves(half => digit.point_of(16 * half).y + high_bias)

fn halves(value: fn(u8) -> Int) -> [u8; 16] {
  var values = [u8(0); 16]
  for half in 0..16 { values[half] = u8(value(u8(half))) }
  values
}

inline fn coordinate(digits: [u8; 16]) -> Int? {
  claim (result is not none) == (-(1 << 63) <= unbiased(digits) < 1 << 63)
  claim if result is some(number) { number == unbiased(digits) }

  prove unbiased(digits)
      == (eight_digits(digits, 8) << 32)
        + eight_digits(digits, 0)
        - bias * 0x1111_1111_1111_1111 by {
    unfold unbiased(digits) 17
  }

  biases = i128(bias) * 0x1111_1111_1111_1111
  Int.of((i128(weighed(digits, 8)) << 32) + weighed(digits, 0) - biases)
}

// Adds up eight bytes, each worth 16 times the one before.
inline fn weighed(digits: [u8; 16], at: Int) -> u64 {
  require at == 0 or at == 8
  claim result == eight_digits(digits, at)

  bytes = digits[..].load_le64(at)
  pairs = (bytes & 0x00ff_00ff_00ff_00ff) + ((bytes >> 4) & 0x0ff0_0ff0_0ff0_0ff0)
  fours = (pairs & 0x0000_ffff_0000_ffff) + ((pairs >> 8) & 0x00ff_ff00_00ff_ff00)
  (fours & 0xffff_ffff) + ((fours >> 32) << 16)
}
