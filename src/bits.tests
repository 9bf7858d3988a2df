test "a point comes back from its bits" (point: Point) { expect Bits.of(point).point() == point }

test "the corners of the range come back from their bits" {
  ends = [Int.min_value(), -1, 0, Int.max_value()]
  point = Point { x: each(ends), y: each(ends) }
  expect Bits.of(point).point() == point
}

test "zero has no bytes" { expect Bits.of(origin).bytes.is_empty() }

test "a point that's too large has no coordinates" {
  // 1100 is 2, 11101 is -1, and each byte below multiplies by 16.
  below = List.filled(15, u8(0))
  expect Bits { bytes: below + [0b1100] }.point() == Point { x: 1 << 61, y: 0 }
  expect Bits { bytes: below + [0, 1] }.point() is none
  expect Bits { bytes: below + [0, 0b11101] }.point() is none
}
