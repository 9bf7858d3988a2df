// Bit strings in base i - 1, of any length.
part proofs/bits

import ./digit
import ./meaning { Exact, exact, fits, value_of, value_under }
import ./point { Point, origin }

// The bytes are stored lowest first, and zero has none.
pub type Bits { pub readonly bytes: List<u8> = [] }
  claim is_trimmed(@bytes)

spec fn is_trimmed(bytes: [u8]) -> Bool { bytes.is_empty() or bytes[bytes.size - 1] != 0 }

pub spec fn Bits.value(self) -> Exact { value_of(@bytes) }

pub fn Bits.zero() -> Bits { Bits {} }

// Takes the bytes lowest first, and drops any leading zeros.
pub fn Bits.of_bytes(take bytes: List<u8>) -> Bits {
  claim result.value() == value_of(old bytes)
  claim terminates
  claim never panics

  while bytes.last() == 0 {
    decreases bytes.size

    proof a_leading_zero_adds_nothing(bytes)
    bytes.truncate(bytes.size - 1)
  }

  Bits { bytes }
}

pub fn Bits.into_bytes(take self) -> List<u8> { take @bytes }

pub fn Bits.of(point: Point) -> Bits {
  claim result.value() == exact(point)
  claim terminates
  claim never panics

  var bytes = List<u8>(), rest = point
  while rest != origin {
    decreases rest.x.abs() + rest.y.abs()
    invariant value_under(bytes, exact(rest)) == exact(point)
    invariant rest != origin or is_trimmed(bytes)

    split = digit.split(rest)
    proof meaning.byte_moves_down(bytes, split.byte, exact(split.rest))
    bytes.push(split.byte)
    rest = split.rest
  }

  proof meaning.parts_join(bytes, [])
  Bits { bytes }
}

// Returns none if a coordinate is too large for an Int.
pub fn Bits.point(self) -> Point? {
  claim (result is not none) == fits(@value())
  claim if result is some(point) { exact(point) == @value() }
  claim terminates
  claim never panics

  var point = origin
  for at, byte in reverse @bytes {
    invariant exact(point) == value_of(@bytes[at..])

    low = digit.point_of(byte)
    proof too_large_stays_so(@bytes, at)
    point = Point {
      x: try Int.of(16 * i128(point.x) + low.x),
      y: try Int.of(16 * i128(point.y) + low.y),
    }
  }

  point
}
