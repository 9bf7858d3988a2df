import ./plain
import ./point { Point }

fn coordinates(text: Str) -> Point? { (parse(text) else panic("it's a bit string")).point() }

test "text comes back without its leading zeros" (bits: List<Bool>) {
  text = "1" + plain.spell(bits)
  expect parse("0".repeat(each(0, 1, 9)) + text).map(read => format(read)) == text
}

test "zero is written as one zero" {
  expect parse(each("0", "00000000", "000000000")).map(read => format(read)) == "0"
}

test "every byte is read back" {
  for byte in 0..256 { expect pack(unpack(u8(byte))) == u8(byte) }
}

test "anything but zeros and ones is refused, wherever it is" {
  expect parse("") is none
  at = each(0..19)
  expect parse("1".repeat(at) + each("2", "/", " ", "q") + "0".repeat(18 - at)) is none
}

test "a point is written as plain division writes it" (point: Point) {
  expect format(Bits.of(point)) == plain.string(plain.point(point.x, point.y))
}

test "a string has the coordinates that its places add up to" (bits: List<Bool>, zeros: u8) {
  text = "0" + plain.spell(bits) + "0".repeat(zeros)
  wide = plain.value(text)
  if (wide.x.to_int(), wide.y.to_int()) is (some(x), some(y)) {
    expect coordinates(text) == Point { x, y }
  } else {
    expect coordinates(text) is none
  }
}

test "one step past either end of the range is too large" {
  (end, step) = each((Int.max_value(), 1), (Int.min_value(), -1))
  expect coordinates(plain.string(plain.added(plain.point(end, 0), plain.point(step, 0)))) is none
  expect coordinates(plain.string(plain.added(plain.point(0, end), plain.point(0, step)))) is none
}

test "text that's written in pieces is the same text" (bytes: List<u8>, spare: u8) {
  bits = Bits.of_bytes(bytes)
  var buffer = List.filled(64 + Int(spare), u8(0)), text = List<u8>()
  loop {
    size = write_piece(bits, text.size, edit buffer)
    if size == 0 { break }
    text.extend(buffer[..size])
  }

  expect text == format(bits).bytes
}
