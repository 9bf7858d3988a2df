// Why division ends, and why text and bytes that have the same bits are worth the same.
part of notation

// Division brings any point nearer, until its coordinates are from -2 to 2. From there, this is how
// many more it takes.
const divisions_left: [[Int; 5]; 5] = [
  [8, 8, 5, 5, 5],
  [8, 3, 5, 2, 5],
  [3, 3, 0, 2, 7],
  [3, 6, 1, 4, 7],
  [6, 6, 4, 4, 4],
]

pub spec fn distance_to_go(value: Exact) -> Int {
  (x, y) = (value.x.abs(), value.y.abs())
  if x <= 2 and y <= 2 { return divisions_left[value.x + 2][value.y + 2] }
  2 * (x + y) + 3 * max(x, y)
}

proof fn division_is_undone(value: Exact) {
  claim are_bits(by_division(value)) and string_value(by_division(value)) == value
  decreases distance_to_go(value)

  if value != meaning.zero() {
    division_is_undone(quotient(value))
    text = by_division(value)
    prove text[..text.size - 1] == by_division(quotient(value))
  }
}

proof fn division_finds_the_bits(text: [u8]) {
  require are_bits(text), text.is_empty() or text[0] == '1'
  claim by_division(string_value(text)) == text
  decreases text.size

  if not text.is_empty() {
    above = text[..text.size - 1]
    division_finds_the_bits(above)
    prove quotient(string_value(text)) == string_value(above)
    prove remainder(string_value(text)) == Int(text[text.size - 1] == '1')
  }
}

// Places count from the lowest, and those past the highest are zeros.
pub spec fn bit_in_text(text: [u8], place: Int) -> Bool {
  0 <= place < text.size and text[text.size - 1 - place] == '1'
}

pub spec fn bit_in_bytes(bytes: [u8], place: Int) -> Bool {
  0 <= place < 8 * bytes.size and (bytes[place / 8] >> (place % 8)) % 2 == 1
}

pub spec fn have_same_bits(text: [u8], bytes: [u8]) -> Bool {
  every place in 0..max(text.size, 8 * bytes.size) {
    bit_in_text(text, place) == bit_in_bytes(bytes, place)
  }
}

pub proof fn same_bits_same_value(text: [u8], bytes: [u8]) {
  require have_same_bits(text, bytes)
  claim string_value(text) == value_of(bytes)

  same_from_byte(text, bytes, 0)
}

spec fn value_from(text: [u8], place: Int) -> Exact {
  opaque

  require place >= 0

  string_value(text[..max(text.size - place, 0)])
}

proof fn one_place_more(text: [u8], place: Int) {
  require place >= 0
  claim value_from(text, place)
    == after_bit(value_from(text, place + 1), Int(bit_in_text(text, place)))
}

proof fn same_from_byte(text: [u8], bytes: [u8], at: Int) {
  require have_same_bits(text, bytes), at >= 0
  claim value_from(text, 8 * at) == value_of(bytes[min(at, bytes.size)..])
  decreases text.size + bytes.size - at

  if at >= text.size + bytes.size { return }
  same_from_byte(text, bytes, at + 1)
  byte = if at < bytes.size { bytes[at] } else { u8(0) }
  prove every k in 0..8 { bit_in_text(text, 8 * at + k) == ((byte >> k) % 2 == 1) } by {
    prove bit_in_text(text, 8 * at + k) == bit_in_bytes(bytes, 8 * at + k)
  }

  eight_places_more(text, 8 * at, byte)
}

proof fn eight_places_more(text: [u8], place: Int, byte: u8) {
  require place >= 0, every k in 0..8 { bit_in_text(text, place + k) == ((byte >> k) % 2 == 1) }
  claim value_from(text, place) == meaning.after_digit(value_from(text, place + 8), byte)

  prove every k in 0..8 {
    value_from(text, place + k) == after_bit(value_from(text, place + k + 1), (byte >> k) % 2)
  } by {
    one_place_more(text, place + k)
  }

  prove value_from(text, place + 0) == after_bit(value_from(text, place + 1), byte / 1 % 2)
  prove value_from(text, place + 1) == after_bit(value_from(text, place + 2), byte / 2 % 2)
  prove value_from(text, place + 2) == after_bit(value_from(text, place + 3), byte / 4 % 2)
  prove value_from(text, place + 3) == after_bit(value_from(text, place + 4), byte / 8 % 2)
  prove value_from(text, place + 4) == after_bit(value_from(text, place + 5), byte / 16 % 2)
  prove value_from(text, place + 5) == after_bit(value_from(text, place + 6), byte / 32 % 2)
  prove value_from(text, place + 6) == after_bit(value_from(text, place + 7), byte / 64 % 2)
  prove value_from(text, place + 7) == after_bit(value_from(text, place + 8), byte / 128 % 2)

  meaning.a_digit_is_eight_bits(value_from(text, place + 8), byte)
}
