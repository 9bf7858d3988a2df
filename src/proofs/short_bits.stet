// Where a short string's bits are in its two words, why sixteen steps convert a point, and why
// looking up halves of bytes converts it back.
part of short_bits

proof fn masks_keep_the_lowest(size: Int) {
  require 0 <= size <= 128
  claim every k in 0..64 { has_one(lowest_ones[size].0, k) == (k < size) }
  claim every k in 0..64 { has_one(lowest_ones[size].1, k) == (64 + k < size) }
}

proof fn two_words_have_its_bits(string: Short) {
  spec (low, high) = (string[..].load_le64(0), string[..].load_le64(8))
  claim every k in 0..128 {
    bit_in_bytes(string, k) == if k < 64 { has_one(low, k) } else { has_one(high, k - 64) }
  }

  bit_text.a_word_has_its_bits(string, 0)
  bit_text.a_word_has_its_bits(string, 8)
}

proof fn a_word_ends_at_its_width(word: u64) {
  claim word == 0 or has_one(word, word.bit_width() - 1)
  claim every k in word.bit_width()..64 { not has_one(word, k) }
}

proof fn zero_takes_one_digit(word: u64) {
  claim (word | 1).bit_width() == max(word.bit_width(), 1)
}

// What is left of a point once the lowest bytes of its coordinates are converted.
spec fn above(point: Point, bytes: Int) -> Exact {
  Exact { x: without_bytes(point.x, bytes), y: without_bytes(point.y, bytes) }
}

spec fn without_bytes(number: Int, bytes: Int) -> Int {
  if 0 <= bytes < 8 { number >> (8 * bytes) } else { 0 }
}

proof fn bytes_are_taken_off(number: Int, k: Int) {
  require 0 <= k < 8, -(1 << 63) <= number < 1 << 63

  spec byte = u64.wrap(number).le_bytes()[k]
  claim if k < 7 {
    without_bytes(number, k) == 256 * without_bytes(number, k + 1) + byte
  }

  claim if k == 7 { without_bytes(number, k) == 16 * (number >> 60) + byte % 16 }
}

proof fn one_byte_more(bytes: [u8], at: Int, rest: Exact) {
  require 0 <= at < bytes.size
  claim value_under(bytes[..at + 1], rest)
    == value_under(bytes[..at], meaning.after_digit(rest, bytes[at]))
}

spec fn eight_digits(d: [u8; 16], at: Int) -> Int {
  require 0 <= at <= 8

  Int(d[at]) + 16 * (
    Int(d[at + 1]) + 16 * (
      Int(d[at + 2]) + 16 * (
        Int(d[at + 3]) + 16 * (
          Int(d[at + 4]) + 16 * (Int(d[at + 5]) + 16 * (Int(d[at + 6]) + 16 * Int(d[at + 7])))
        )
      )
    )
  )
}

// A number in base 16, lowest digit first, whose digits each have the bias added.
spec fn unbiased(digits: [u8]) -> Int {
  if digits.is_empty() { 0 } else { Int(digits[0]) - bias + 16 * unbiased(digits[1..]) }
}

proof fn halves_add_up(byte: u8) {
  claim byte_value(byte).x == low_xs[byte % 16] + high_xs[byte / 16] - bias
  claim byte_value(byte).y == low_ys[byte % 16] + high_ys[byte / 16] - bias

  prove exact(digit.point_of(byte)) == byte_value(byte)
}

proof fn digits_are_coordinates(bytes: [u8], xs: [u8], ys: [u8]) {
  require xs.size == bytes.size, ys.size == bytes.size
  require every k in 0..bytes.size {
    byte_value(bytes[k]) == Exact { x: xs[k] - bias, y: ys[k] - bias }
  }

  claim value_of(bytes) == Exact { x: unbiased(xs), y: unbiased(ys) }

  if not bytes.is_empty() { digits_are_coordinates(bytes[1..], xs[1..], ys[1..]) }
}
