// Points whose coordinates have no limit, which are known as Gaussian integers.
import big { Integer, Nat }
import ./bits { Bits }
import ./digit
import ./meaning { Exact, after_digit, exact, value_of, value_under }
import ./point { Point, origin }

pub data Gaussian { x: Integer, y: Integer }

pub spec fn Gaussian.value(self) -> Exact { Exact { x: @x.value(), y: @y.value() } }

// Two bytes of a string are worth one digit in base 256 of each coordinate.
pub fn Gaussian.of(bits: Bits) -> Gaussian {
  claim result.value() == bits.value()
  claim terminates
  claim never panics

  bytes = bits.bytes[..]
  var x = SignedDigits {}, y = SignedDigits {}
  for at in reverse 0..bytes.size.ceil_div(2) {
    invariant Exact { x: x.value(), y: y.value() } == value_of(bytes[min(2 * at, bytes.size)..])

    (low, high) = (digit.point_of(bytes[2 * at]), digit.point_of(bytes.get(2 * at + 1) else 0))
    x.push(low.x + 16 * high.x)
    y.push(low.y + 16 * high.y)
  }

  Gaussian { x: x.total(), y: y.total() }
}

// Digits in base 256, highest first. Keeping the negative ones apart leaves nothing to carry.
type SignedDigits { added: List<u8> = [], subtracted: List<u8> = [] }

spec fn SignedDigits.value(self) -> Int { big_endian(@added) - big_endian(@subtracted) }

fn SignedDigits.push(edit self, next: Int) {
  require -256 < next < 256
  claim @value() == 256 * (old self).value() + next

  @added.push(u8(max(next, 0)))
  @subtracted.push(u8(max(-next, 0)))
}

fn SignedDigits.total(self) -> Integer {
  claim result.value() == @value()

  Nat.from_bytes(@added).to_integer().sub(Nat.from_bytes(@subtracted).to_integer())
}

pub fn Gaussian.bits(self) -> Bits {
  claim result.value() == @value()
  claim terminates
  claim never panics

  var x = Digits.of(@x), y = Digits.of(@y), bytes = List<u8>(), carry = origin
  while not x.bytes.is_empty() or not y.bytes.is_empty() {
    decreases x.bytes.size + y.bytes.size
    invariant carry.x.abs() <= 2 and carry.y.abs() <= 2
    invariant value_under(bytes, Exact { x: x.value() + carry.x, y: y.value() + carry.y })
      == @value()

    low = digit.split(carry.plus(Point { x: x.pop(), y: y.pop() }))
    high = digit.split(low.rest)
    carry = high.rest

    spec above = Exact { x: x.value() + carry.x, y: y.value() + carry.y }
    proof meaning.byte_moves_down(bytes, low.byte, after_digit(above, high.byte))
    proof meaning.byte_moves_down(bytes + [low.byte], high.byte, above)
    bytes.push(low.byte)
    bytes.push(high.byte)
  }

  top = Bits.of(carry)
  proof meaning.parts_join(bytes, top.bytes)
  bytes.extend(top.bytes)
  Bits.of_bytes(bytes)
}

// A number's digits in base 256, highest first.
type Digits { is_negative: Bool, bytes: List<u8> }

spec fn Digits.value(self) -> Int {
  if @is_negative { -big_endian(@bytes) } else { big_endian(@bytes) }
}

fn Digits.of(number: Integer) -> Digits {
  claim result.value() == number.value()

  Digits { is_negative: number.negative, bytes: number.magnitude.bytes() }
}

// Removes the lowest digit, which has the number's sign.
fn Digits.pop(edit self) -> Int {
  claim (old self).value() == 256 * @value() + result and -256 < result < 256
  claim @bytes.size == max(old @bytes.size - 1, 0)

  lowest = Int(@bytes.pop() else return 0)
  if @is_negative { -lowest } else { lowest }
}
