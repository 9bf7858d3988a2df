import ./plain
import ./samples { as_plain, small }

fn check_power(base: Gaussian, exponent: Int) {
  expected = plain.power(as_plain(base), exponent)
  size = plain.string(expected).size
  expect raise(base, exponent, size).map(found => as_plain(found)) == expected
  expect raise(base, exponent, size - 1) is none
}

test "a power is the plain one, and is refused just if it's too long" (
  base: Gaussian,
  exponent: u8,
) {
  set_time_limit(120s)  // The plain version is slow on large bases.
  check_power(base, exponent % 12)
}

test "a power is the plain one near the origin, where a string's length says least" {
  base = small(each(-4..=4), each(-4..=4))
  for exponent in 0..20 { check_power(base, exponent) }
}

test "the largest exponent is answered or refused at once" {
  largest = Int.max_value()
  expect raise(small(0, 0), largest, 8) == small(0, 0)
  expect raise(small(-1, 0), largest, 8) == small(-1, 0)
  expect raise(small(0, 1), largest, 8) == small(0, -1)
  expect raise(small(each(-1, 1, 3), 1), largest, 1 << 50) is none
}
