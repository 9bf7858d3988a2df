// Reads and writes bit strings as zeros and ones, highest first, eight at a time.
import masks
import ./bits { Bits }

const lowest_bits: u64 = 0x0101_0101_0101_0101
const eight_zeros: u64 = 0x3030_3030_3030_3030

// Returns none unless the text is one or more zeros and ones.
pub fn parse(text: [u8]) -> Bits? {
  if text.is_empty() { return none }

  var bytes = List.filled(text.size.ceil_div(8), u8(0))
  whole_bytes = text.size / 8
  for at in 0..whole_bytes { bytes[at] = try pack(text.load_be64(text.size - 8 * at - 8)) }

  if whole_bytes < bytes.size {
    var top = eight_zeros
    for character in text[..text.size % 8] { top = (top <<% 8) | character }
    bytes[whole_bytes] = try pack(top)
  }

  Bits.of_bytes(bytes)
}

// Writes no leading zeros, except that zero itself is "0".
pub fn format(bits: Bits) -> Text {
  top = bits.bytes.last() else return "0"
  below = bits.bytes[..bits.bytes.size - 1]

  var text = u64(top).to_radix(2).into_bytes()
  text.reserve(8 * below.size)
  for byte in reverse below { text.put_be64(unpack(byte)) }
  text.into_text() else panic("zeros and ones are ASCII")
}

// Passes the same text to `emit` a piece at a time, using `buffer` for the pieces.
pub fn write(bits: Bits, edit buffer: [u8], emit: fn([u8])) {
  require buffer.size >= 64

  var words = max(bits.bytes.size - 1, 0) / 8
  emit(bits.bytes[8 * words..].load_le64_padded().to_radix(2))
  while words > 0 {
    count = min(words, buffer.size / 64)
    unpack_words(edit buffer, bits.bytes[8 * (words - count)..8 * words])
    emit(buffer[..64 * count])
    words -= count
  }
}

simd fn unpack_words(edit text: [u8], bytes: [u8]) {
  for at in 0..bytes.size / 8 {
    unpack_word(edit text[64 * at..64 * at + 64], bytes.load_le64(bytes.size - 8 - 8 * at))
  }
}

// Turns eight characters into a byte. The multiplication gathers their lowest bits at the top.
fn pack(characters: u64) -> u8? {
  claim if result is some(byte) { unpack(byte) == characters } by bits

  if (characters & ~lowest_bits) != eight_zeros { return none }
  u8(((characters & lowest_bits) *% 0x0102_0408_1020_4080) >> 56)
}

// Copies the byte eight times, keeps a different bit of each copy, and turns that into a character.
fn unpack(byte: u8) -> u64 {
  claim every place in 0..8 { (result >> (8 * place)) % 256 == '0' + (byte >> place) % 2 } by bits

  spread = (u64(byte) * lowest_bits) & 0x8040_2010_0804_0201
  (((spread + 0x7f * lowest_bits) >> 7) & lowest_bits) | eight_zeros
}

// Turns 64 zeros and ones into a word. Any other character counts as a zero.
pub inline fn pack_word(characters: [u8]) -> u64 {
  require characters.size == 64

  high = masks.bitmask_x32(k => characters[31 - k] == '1')
  low = masks.bitmask_x32(k => characters[63 - k] == '1')
  (u64(high) << 32) | low
}

// Writes a word as 64 zeros and ones.
pub inline fn unpack_word(edit characters: [u8], word: u64) {
  require characters.size == 64

  for half in 0..2 {
    bytes = u32.wrap(word >> (32 - 32 * half)).le_bytes()
    var row = [u8(0); 32]
    for k in 0..32 {
      row[k] = if (bytes[3 - k / 8] & (u8(0x80) >> (k % 8))) == 0 { '0' } else { '1' }
    }

    for k in 0..32 { characters[32 * half + k] = row[k] }
  }
}
