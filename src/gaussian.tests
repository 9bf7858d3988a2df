import ./bit_text
import ./plain
import ./samples { as_plain, small }

fn of_text(text: Str) -> Gaussian {
  Gaussian.of(bit_text.parse(text) else panic("it's a string"))
}

test "a string has the coordinates that reading it a bit at a time gives" (bits: List<Bool>) {
  text = "0" + plain.spell(bits).repeat(each(1, 9))
  expect as_plain(of_text(text)) == plain.value(text)
}

test "coordinates have the string that dividing again and again gives" (x: Integer, y: Integer) {
  point = Gaussian { x: x.shl(each(0, 200)), y: y.shl(each(0, 100)) }
  expect bit_text.format(point.bits()) == plain.string(as_plain(point))
}

expect small(3, 2).times(small(1, -1)) == small(5, -1)
expect small(7, -7).quotient(small(2, 0)) == small(4, -3)
expect small(27, -23).remainder(small(8, 1)) == small(0, -2)
expect small(0, 0).quotient(small(0, 0)) is none

fn check_arithmetic(a: Gaussian, b: Gaussian) {
  expect as_plain(a.times(b)) == plain.product(as_plain(a), as_plain(b))
  expect a.quotient(b).map(found => as_plain(found)) == plain.quotient(as_plain(a), as_plain(b))
  expect a.remainder(b).map(found => as_plain(found)) == plain.remainder(as_plain(a), as_plain(b))
}

test "products, quotients and remainders are the plain ones" (a: Gaussian, b: Gaussian) {
  check_arithmetic(a, b)
}

test "arithmetic is the plain one near the origin, where rounding has many ties" {
  for a in 0..11 * 11 {
    for b in 0..7 * 7 {
      check_arithmetic(small(a / 11 - 5, a % 11 - 5), small(b / 7 - 3, b % 7 - 3))
    }
  }
}
