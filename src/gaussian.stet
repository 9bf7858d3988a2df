// Points whose coordinates have no limit, which are known as Gaussian integers.
part proofs/gaussian

import big { Integer, Nat }
import ./bits { Bits }
import ./digit
import ./karatsuba { multiply }
import ./meaning {
  Exact, after_digit, divided, left_over, norm, plus, times, value_of, value_under,
}
import ./point { Point, origin }

pub data Gaussian { x: Integer, y: Integer }

pub spec fn Gaussian.value(self) -> Exact { Exact { x: @x.value(), y: @y.value() } }

pub fn Gaussian.opposite(self) -> Gaussian {
  claim result.value() == meaning.opposite(@value())

  Gaussian { x: @x.neg(), y: @y.neg() }
}

pub fn Gaussian.times(self, other: Gaussian) -> Gaussian {
  claim result.value() == times(@value(), other.value())
  claim terminates
  claim never panics

  Gaussian {
    x: multiply(@x, other.x).sub(multiply(@y, other.y)),
    y: multiply(@x, other.y).add(multiply(@y, other.x)),
  }
}

// Rounds each coordinate to the nearest, and halves upwards. Returns none if the divisor is zero.
pub fn Gaussian.quotient(self, divisor: Gaussian) -> Gaussian? {
  claim (result is none) == (divided(@value(), divisor.value()) is none)
  claim if result is some(found) { divided(@value(), divisor.value()) == found.value() }
  claim terminates
  claim never panics

  scaled = @times(Gaussian { x: copy divisor.x, y: divisor.y.neg() })
  scale = multiply(divisor.x, divisor.x).add(multiply(divisor.y, divisor.y))
  Gaussian { x: try rounded(scaled.x, scale), y: try rounded(scaled.y, scale) }
}

fn rounded(numerator: Integer, denominator: Integer) -> Integer? {
  proved require denominator.value() >= 0
  claim (result is none) == (denominator.value() == 0)
  claim if result is some(found) {
    found.value() == meaning.nearest(numerator.value(), denominator.value())
  }

  // big's quicker division recurses. karatsuba.stet says why that matters.
  raised = numerator.mul_int(2).add(denominator)
  division = try raised.magnitude.long_div_rem(denominator.mul_int(2).magnitude)
  proof rounding_down(raised.value(), 2 * denominator.value())
  toward_zero = Integer.from_sign_and_magnitude(raised.negative, division.quotient)
  if raised.negative and not division.remainder.is_zero() {
    toward_zero.sub_int(1)
  } else {
    toward_zero
  }
}

// Returns none if the divisor is zero.
pub fn Gaussian.remainder(self, divisor: Gaussian) -> Gaussian? {
  claim (result is none) == (left_over(@value(), divisor.value()) is none)
  claim if result is some(found) { left_over(@value(), divisor.value()) == found.value() }
  claim terminates
  claim never panics

  multiple = (try @quotient(divisor)).times(divisor)
  Gaussian { x: @x.sub(multiple.x), y: @y.sub(multiple.y) }
}

// Two bytes of a string are worth one digit in base 256 of each coordinate.
pub fn Gaussian.of(bits: Bits) -> Gaussian {
  claim result.value() == bits.value()
  claim terminates
  claim never panics

  bytes = bits.bytes[..]
  var x = SignedDigits {}, y = SignedDigits {}
  for at in reverse 0..bytes.size.ceil_div(2) {
    invariant Exact { x: x.value(), y: y.value() } == value_of(bytes[min(2 * at, bytes.size)..])

    (low, high) = (digit.point_of(bytes[2 * at]), digit.point_of(bytes.get(2 * at + 1) else 0))
    x.push(low.x + 16 * high.x)
    y.push(low.y + 16 * high.y)
  }

  Gaussian { x: x.total(), y: y.total() }
}

// Digits in base 256, highest first. Keeping the negative ones apart leaves nothing to carry.
type SignedDigits { added: List<u8> = [], subtracted: List<u8> = [] }

spec fn SignedDigits.value(self) -> Int { big_endian(@added) - big_endian(@subtracted) }

fn SignedDigits.push(edit self, next: Int) {
  require -256 < next < 256
  claim @value() == 256 * (old self).value() + next

  @added.push(u8(max(next, 0)))
  @subtracted.push(u8(max(-next, 0)))
}

fn SignedDigits.total(self) -> Integer {
  claim result.value() == @value()

  Nat.from_bytes(@added).to_integer().sub(Nat.from_bytes(@subtracted).to_integer())
}

pub fn Gaussian.bits(self) -> Bits {
  claim result.value() == @value()
  claim terminates
  claim never panics

  var x = Digits.of(@x), y = Digits.of(@y), bytes = List<u8>(), carry = origin
  while not x.bytes.is_empty() or not y.bytes.is_empty() {
    decreases x.bytes.size + y.bytes.size
    invariant value_under(bytes, Exact { x: x.value() + carry.x, y: y.value() + carry.y })
      == @value()

    low = digit.split(carry.plus(Point { x: x.pop(), y: y.pop() }))
    high = digit.split(low.rest)
    carry = high.rest

    spec above = Exact { x: x.value() + carry.x, y: y.value() + carry.y }
    proof meaning.byte_moves_down(bytes, low.byte, after_digit(above, high.byte))
    bytes.push(low.byte)
    bytes.push(high.byte)
  }

  top = Bits.of(carry)
  proof meaning.parts_join(bytes, top.bytes)
  bytes.extend(top.bytes)
  Bits.of_bytes(bytes)
}

// A number's digits in base 256, highest first.
type Digits { is_negative: Bool, bytes: List<u8> }

spec fn Digits.value(self) -> Int {
  if @is_negative { -big_endian(@bytes) } else { big_endian(@bytes) }
}

fn Digits.of(number: Integer) -> Digits {
  claim result.value() == number.value()

  Digits { is_negative: number.negative, bytes: number.magnitude.bytes() }
}

// Removes the lowest digit, which has the number's sign.
fn Digits.pop(edit self) -> Int {
  claim (old self).value() == 256 * @value() + result and -256 < result < 256
  claim @bytes.size == max(old @bytes.size - 1, 0)

  lowest = Int(@bytes.pop() else return 0)
  if @is_negative { -lowest } else { lowest }
}
