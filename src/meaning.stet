// What a bit string means in base i - 1. Only claims use this, and it shares no code with what they
// judge.
import ./point { Point }

// A grid point whose coordinates have no limit.
pub spec data Exact { x: Int, y: Int }

pub spec fn zero() -> Exact { Exact { x: 0, y: 0 } }

pub spec fn exact(point: Point) -> Exact { Exact { x: point.x, y: point.y } }

pub spec fn plus(a: Exact, b: Exact) -> Exact { Exact { x: a.x + b.x, y: a.y + b.y } }

pub spec fn opposite(value: Exact) -> Exact { Exact { x: -value.x, y: -value.y } }

pub spec fn times(a: Exact, b: Exact) -> Exact {
  Exact { x: a.x * b.x - a.y * b.y, y: a.x * b.y + a.y * b.x }
}

pub spec fn raised(base: Exact, exponent: Int) -> Exact {
  if exponent <= 0 { Exact { x: 1, y: 0 } } else { times(raised(base, exponent - 1), base) }
}

pub spec fn norm(value: Exact) -> Int { value.x * value.x + value.y * value.y }

// The exact quotient, with each coordinate rounded. Returns none if b is zero.
pub spec fn divided(a: Exact, b: Exact) -> Exact? {
  if norm(b) == 0 { return none }
  Exact { x: nearest(a.x * b.x + a.y * b.y, norm(b)), y: nearest(a.y * b.x - a.x * b.y, norm(b)) }
}

// A fraction plus a half, rounded down, so halves go upwards.
pub spec fn nearest(numerator: Int, denominator: Int) -> Int {
  require denominator != 0

  (2 * numerator + denominator).floor_div(2 * denominator)
}

pub spec fn left_over(a: Exact, b: Exact) -> Exact? {
  plus(a, opposite(times(try divided(a, b), b)))
}

// Coordinates can be shown if they're signed 64-bit integers.
pub spec fn fits(value: Exact) -> Bool {
  -(1 << 63) <= value.x < 1 << 63 and -(1 << 63) <= value.y < 1 << 63
}

// Writing a bit after a string multiplies the string by i - 1, and adds the bit.
pub spec fn after_bit(above: Exact, bit: Int) -> Exact {
  Exact { x: bit - above.x - above.y, y: above.x - above.y }
}

// Writes a byte's eight bits after a string, highest first.
pub spec fn after_byte(above: Exact, byte: u8) -> Exact {
  var value = after_bit(above, byte / 128)
  value = after_bit(value, byte / 64 % 2)
  value = after_bit(value, byte / 32 % 2)
  value = after_bit(value, byte / 16 % 2)
  value = after_bit(value, byte / 8 % 2)
  value = after_bit(value, byte / 4 % 2)
  value = after_bit(value, byte / 2 % 2)
  after_bit(value, byte % 2)
}

pub spec fn byte_value(byte: u8) -> Exact {
  opaque

  claim -13 <= result.x <= 7 and -14 <= result.y <= 11

  after_byte(Exact { x: 0, y: 0 }, byte)
}

// The same in one step, which is easier to reason with. It works because (i - 1)^8 is 16.
pub spec fn after_digit(above: Exact, byte: u8) -> Exact {
  Exact { x: byte_value(byte).x + 16 * above.x, y: byte_value(byte).y + 16 * above.y }
}

pub proof fn a_digit_is_eight_bits(above: Exact, byte: u8) {
  claim after_digit(above, byte) == after_byte(above, byte)
}

// The point that a string stands for, given its bytes with the lowest first.
pub spec fn value_of(bytes: [u8]) -> Exact {
  if bytes.is_empty() { Exact { x: 0, y: 0 } } else { after_digit(value_of(bytes[1..]), bytes[0]) }
}

// The value of some low bytes, with the string for `above` written in front of them.
pub spec fn value_under(bytes: [u8], above: Exact) -> Exact {
  if bytes.is_empty() { above } else { after_digit(value_under(bytes[1..], above), bytes[0]) }
}

pub proof fn byte_moves_down(bytes: [u8], byte: u8, above: Exact) {
  claim value_under(bytes + [byte], above) == value_under(bytes, after_digit(above, byte))
}

pub proof fn parts_join(low: [u8], high: [u8]) {
  claim value_under(low, value_of(high)) == value_of(low + high)
}
