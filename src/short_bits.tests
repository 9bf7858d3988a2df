import ./bits { Bits }

const ready = CarryTable.new()

test "any sixteen bytes have the coordinates that they do as a Bits" (string: Short) {
  expect point_of(string) == Bits.of_bytes(copy string[..]).point()
}

test "a short string has a Bits' coordinates at the ends of the range, and a step past them" {
  ends = [Int.min_value(), 0, Int.max_value()]
  end = Bits.of(Point { x: each(ends), y: each(ends) })
  step = Bits.of(Point { x: each(-1, 0, 1), y: each(-1, 0, 1) })
  bits = ready.apply(:add, end, step)
  if bits.bytes.size > 16 { return }

  var string = [u8(0); 16]
  string[..bits.bytes.size].copy_from(bits.bytes)
  expect point_of(string) == bits.point()
}
