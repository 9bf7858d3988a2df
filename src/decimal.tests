fn written(number: Int) -> List<u8> {
  var out = List.filled(room, u8(0))
  size = write(edit out, number)
  copy out[..size]
}

// Returns the number and how many bytes it took. There are digits close by on both sides.
fn read_back(text: Str) -> (Int, Int)? {
  var at = reach
  number = try read("9".repeat(reach) + text + "," + "9".repeat(reach), edit at)
  (number, at - reach)
}

fn expect_plain(number: Int) {
  text = "{number}"
  expect written(number) == text.bytes
  fits = text.trim_prefix("-").size <= most_digits
  expect read_back(text) == if fits { (number, text.size) } else { none }
}

test "numbers of any length are read and written plainly" (number: Int, shift: u8) {
  expect_plain(number >> (shift % 64))
}

test "numbers beside a power of ten or two, or at the ends of the range, are read and written" {
  for step in -1..=1 {
    for sign in [1, -1] {
      for power in 0..=18 { expect_plain(sign * (10.pow(power) + step)) }
      for power in 0..=62 { expect_plain(sign * ((1 << power) + step)) }
    }
  }

  expect_plain(Int.min_value())
  expect_plain(Int.max_value())
}

test "every four digits are written, in either half of eight" {
  for four in 0..10_000 {
    expect written(100_000_000 + 10_001 * four) == ("1" + four.zero_pad(4).repeat(2)).bytes
  }
}

test read_back {
  "007" => (7, 3)
  "-0"  => (0, 2)
  ""    => none
  "-"   => none
  "+1"  => none
}
