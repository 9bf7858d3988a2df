// Bit strings in base i - 1, of any length.
import ./digit
import ./meaning { Exact, exact, fits, value_of, value_under }
import ./point { Point, origin }

// The bytes are stored lowest first, and zero has none.
pub type Bits { pub readonly bytes: List<u8> = [] }
  claim is_trimmed(@bytes)

spec fn is_trimmed(bytes: [u8]) -> Bool { bytes.is_empty() or bytes[bytes.size - 1] != 0 }

pub spec fn Bits.value(self) -> Exact { value_of(@bytes) }

pub fn Bits.zero() -> Bits { Bits {} }

// Takes the bytes lowest first, and drops any leading zeros.
pub fn Bits.of_bytes(take bytes: List<u8>) -> Bits {
  claim result.value() == value_of(old bytes)
  claim terminates
  claim never panics

  while bytes.last() == 0 {
    decreases bytes.size

    proof a_leading_zero_adds_nothing(bytes)
    bytes.truncate(bytes.size - 1)
  }

  Bits { bytes }
}

pub fn Bits.into_bytes(take self) -> List<u8> { take @bytes }

pub fn Bits.of(point: Point) -> Bits {
  claim result.value() == exact(point)
  claim terminates
  claim never panics

  var bytes = List<u8>(), rest = point
  while rest != origin {
    decreases rest.x.abs() + rest.y.abs()
    invariant value_under(bytes, exact(rest)) == exact(point)
    invariant rest != origin or is_trimmed(bytes)

    split = digit.split(rest)
    proof meaning.byte_moves_down(bytes, split.byte, exact(split.rest))
    bytes.push(split.byte)
    rest = split.rest
  }

  proof meaning.parts_join(bytes, [])
  Bits { bytes }
}

// Returns none if a coordinate is too large for an Int.
pub fn Bits.point(self) -> Point? {
  claim (result is not none) == fits(@value())
  claim if result is some(point) { exact(point) == @value() }
  claim terminates
  claim never panics

  var point = origin
  for at, byte in reverse @bytes {
    invariant exact(point) == value_of(@bytes[at..])

    low = digit.point_of(byte)
    proof too_large_stays_so(@bytes, at)
    point = Point {
      x: try Int.of(16 * i128(point.x) + low.x),
      y: try Int.of(16 * i128(point.y) + low.y),
    }
  }

  point
}

pub proof fn a_point_comes_back(point: Point) { claim Bits.of(point).point() == point }

pub proof fn a_point_has_one_string(a: Bits, b: Bits) {
  require a.value() == b.value()
  claim a.bytes == b.bytes

  same_value_same_bytes(a.bytes, b.bytes)
}

pub proof fn zero_has_no_bytes(bits: Bits) {
  require bits.value() == exact(origin)
  claim bits.bytes.is_empty()

  same_value_same_bytes(bits.bytes, [])
}

proof fn same_value_same_bytes(a: [u8], b: [u8]) {
  require is_trimmed(a), is_trimmed(b), value_of(a) == value_of(b)
  claim a == b
  decreases a.size + b.size

  if a.is_empty() and b.is_empty() { return }
  low_a = if a.is_empty() { u8(0) } else { a[0] }
  low_b = if b.is_empty() { u8(0) } else { b[0] }
  digit.remainders_decide_the_byte(low_a, low_b)
  same_value_same_bytes(a[min(1, a.size)..], b[min(1, b.size)..])
}

proof fn too_large_stays_so(bytes: [u8], at: Int) {
  require 0 <= at <= bytes.size
  claim if fits(value_of(bytes)) { fits(value_of(bytes[at..])) }
}

proof fn a_leading_zero_adds_nothing(bytes: [u8]) {
  require bytes.last() == 0
  claim value_of(bytes) == value_of(bytes[..bytes.size - 1])
}
