// Why a point comes back from its bits, and has no other string.
part of bits

pub proof fn a_point_comes_back(point: Point) { claim Bits.of(point).point() == point }

pub proof fn a_point_has_one_string(a: Bits, b: Bits) {
  require a.value() == b.value()
  claim a.bytes == b.bytes

  same_value_same_bytes(a.bytes, b.bytes)
}

pub proof fn zero_has_no_bytes(bits: Bits) {
  require bits.value() == exact(origin)
  claim bits.bytes.is_empty()

  same_value_same_bytes(bits.bytes, [])
}

proof fn same_value_same_bytes(a: [u8], b: [u8]) {
  require is_trimmed(a), is_trimmed(b), value_of(a) == value_of(b)
  claim a == b
  decreases a.size + b.size

  if a.is_empty() and b.is_empty() { return }
  low_a = if a.is_empty() { u8(0) } else { a[0] }
  low_b = if b.is_empty() { u8(0) } else { b[0] }
  digit.remainders_decide_the_byte(low_a, low_b)
  same_value_same_bytes(a[min(1, a.size)..], b[min(1, b.size)..])
}

proof fn too_large_stays_so(bytes: [u8], at: Int) {
  require 0 <= at <= bytes.size
  claim if fits(value_of(bytes)) { fits(value_of(bytes[at..])) }
}

proof fn a_leading_zero_adds_nothing(bytes: [u8]) {
  require bytes.last() == 0
  claim value_of(bytes) == value_of(bytes[..bytes.size - 1])
}
