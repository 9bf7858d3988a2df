// Why division ends, and why text and bytes that have the same bits are worth the same.
part of notation

// Division brings any point nearer, until its coordinates are from -2 to 2. From there, this is how
// many more it takes.
const divisions_left: [[Int; 5]; 5] = [
  [8, 8, 5, 5, 5],
  [8, 3, 5, 2, 5],
  [3, 3, 0, 2, 7],
  [3, 6, 1, 4, 7],
  [6, 6, 4, 4, 4],
]

pub spec fn distance_to_go(value: Exact) -> Int {
  (x, y) = (value.x.abs(), value.y.abs())
  if x <= 2 and y <= 2 { return divisions_left[value.x + 2][value.y + 2] }
  2 * (x + y) + 3 * max(x, y)
}

proof fn division_is_undone(value: Exact) {
  claim are_bits(by_division(value)) and string_value(by_division(value)) == value
  decreases distance_to_go(value)

  if value != meaning.zero() { division_is_undone(quotient(value)) }
}

// Places count from the lowest, and those past the highest are zeros.
pub spec fn bit_in_text(text: [u8], place: Int) -> Bool {
  0 <= place < text.size and text[text.size - 1 - place] == '1'
}

pub spec fn bit_in_bytes(bytes: [u8], place: Int) -> Bool {
  0 <= place < 8 * bytes.size and (bytes[place / 8] >> (place % 8)) % 2 == 1
}

pub spec fn have_same_bits(text: [u8], bytes: [u8]) -> Bool {
  every place in 0..max(text.size, 8 * bytes.size) {
    bit_in_text(text, place) == bit_in_bytes(bytes, place)
  }
}

pub proof fn same_bits_same_value(text: [u8], bytes: [u8]) {
  require have_same_bits(text, bytes)
  claim string_value(text) == value_of(bytes)

  same_from_byte(text, bytes, 0)
}

spec fn value_from(text: [u8], place: Int) -> Exact {
  opaque

  require place >= 0

  string_value(text[..max(text.size - place, 0)])
}

proof fn same_from_byte(text: [u8], bytes: [u8], at: Int) {
  require have_same_bits(text, bytes), at >= 0
  claim value_from(text, 8 * at) == value_of(bytes[min(at, bytes.size)..])
  decreases text.size + bytes.size - at

  if at >= text.size + bytes.size { return }
  same_from_byte(text, bytes, at + 1)
  byte = if at < bytes.size { bytes[at] } else { u8(0) }

  eight_places_more(text, 8 * at, byte)
}

proof fn eight_places_more(text: [u8], place: Int, byte: u8) {
  require place >= 0, every k in 0..8 { bit_in_text(text, place + k) == ((byte >> k) % 2 == 1) }
  claim value_from(text, place) == meaning.after_digit(value_from(text, place + 8), byte)

  prove every k in 0..8 {
    value_from(text, place + k) == after_bit(value_from(text, place + k + 1), (byte >> k) % 2)
  }
}
