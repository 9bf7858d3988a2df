// Why digits that are handled in words spell the right numbers.
part of decimal

spec fn byte_of(word: u64, k: Int) -> Int {
  require 0 <= k < 8

  (word >> (8 * k)) % 256
}

spec fn eight_joined(word: u64) -> Int {
  10_000_000 * byte_of(word, 0)
    + 1_000_000 * byte_of(word, 1)
    + 100_000 * byte_of(word, 2)
    + 10_000 * byte_of(word, 3)
    + 1_000 * byte_of(word, 4)
    + 100 * byte_of(word, 5)
    + 10 * byte_of(word, 6)
    + 1 * byte_of(word, 7)
}

spec fn two_joined(word: u64, k: Int) -> Int {
  require 0 <= k < 7

  10 * byte_of(word, k) + byte_of(word, k + 1)
}

proof fn pairs_make_fours(a: Int, b: Int, c: Int, d: Int) {
  require 0 <= a < 100, 0 <= b < 100, 0 <= c < 100, 0 <= d < 100

  spec pairs = u64(a + (b << 16) + (c << 32) + (d << 48))
  claim ((pairs *% (100 << 16 | 1)) >> 16) & 0x0000_ffff_0000_ffff
    == 100 * a + b + ((100 * c + d) << 32)
}

proof fn fours_make_eight(a: Int, b: Int) {
  require 0 <= a < 10_000, 0 <= b < 10_000
  claim (u64(a + (b << 32)) *% (10_000 << 32 | 1)) >> 32 == 10_000 * a + b
}

spec fn masked(text: [u8], size: Int, k: Int) -> Int {
  if 0 <= k < text.size and k >= text.size - size { Int(text[k]) - '0' } else { 0 }
}

// The number that the first few values make.
spec fn joined(values: [Int], count: Int) -> Int {
  if 0 < count <= values.size { 10 * joined(values, count - 1) + values[count - 1] } else { 0 }
}

proof fn words_are_masked_by_bytes(a: [u8], i: Int, b: [u8], j: Int) {
  require 0 <= i <= a.size - 8, 0 <= j <= b.size - 8
  claim every k in 0..8 {
    byte_of(a.load_le64(i) & b.load_le64(j), k) == a[i + k] & b[j + k]
  }
}

proof fn masked_digits_are_the_number(text: [u8], size: Int, values: [Int], count: Int) {
  spec start = text.size - size

  require 0 <= start <= text.size, 0 <= count <= text.size, values.size == text.size
  require every k in start..text.size { is_digit(text[k]) }
  require every k in 0..text.size { values[k] == masked(text, size, k) }

  claim joined(values, count) == value_of_digits(text[start..max(start, count)], 10)

  decreases count

  if count > 0 { masked_digits_are_the_number(text, size, values, count - 1) }
}

// It may have leading zeros.
spec fn spells(text: [u8], number: Int) -> Bool {
  (every k in 0..text.size { is_digit(text[k]) }) and value_of_digits(text, 10) == number
}

spec fn has_size(number: Int, size: Int) -> Bool {
  1 <= size <= 19
    and number < powers_of_ten[size]
    and (size == 1 or number >= powers_of_ten[size - 1])
}

proof fn padding_fits(number: Int, size: Int) {
  require number >= 0, has_size(number, size)
  claim number * powers_of_ten[19 - size] < 10_000_000_000_000_000_000
}

proof fn four_digits_are_right(number: Int) {
  require 0 <= number < 10_000

  spec word = four_digits[number]
  claim word % 256 == '0' + number / 1000 and (word >> 8) % 256 == '0' + number / 100 % 10
  claim (word >> 16) % 256 == '0' + number / 10 % 10 and word >> 24 == '0' + number % 10
}

proof fn digits_join(high: [u8], a: Int, low: [u8], b: Int) {
  require spells(high, a), spells(low, b)
  claim spells(high + low, a * 10.power(low.size) + b) and b < 10.power(low.size)
  decreases low.size

  if not low.is_empty() {
    shorter = low[..low.size - 1]
    digits_join(high, a, shorter, value_of_digits(shorter, 10))
  }
}

proof fn the_first_digits_are_the_number(text: [u8], number: Int, size: Int) {
  require text.size == 19, number >= 0, has_size(number, size)
  require spells(text, number * powers_of_ten[19 - size])
  claim text[..size] == decimal(number)

  first = text[..size]
  digits_join(first, value_of_digits(first, 10), text[size..], value_of_digits(text[size..], 10))
  prove value_of_digits(first, 10) == number
  digits_join(first[..1], digit_of(first[0]), first[1..], value_of_digits(first[1..], 10))
  one_decimal(first)
}
