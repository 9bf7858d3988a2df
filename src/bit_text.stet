// Reads and writes bit strings as zeros and ones, highest first, eight at a time.
part proofs/bit_text

import masks
import ./bits { Bits }
import ./meaning
import ./notation { are_bits, bit_in_bytes, bit_in_text, is_bit, string_for, string_value }

const lowest_bits: u64 = 0x0101_0101_0101_0101
const eight_zeros: u64 = 0x3030_3030_3030_3030

// Returns none unless the text is one or more zeros and ones.
pub fn parse(text: [u8]) -> Bits? {
  claim (result is not none) == (text.size > 0 and are_bits(text))
  claim if result is some(bits) { bits.value() == string_value(text) }
  claim terminates
  claim never panics

  if text.is_empty() { return none }

  var bytes = List.filled(text.size.ceil_div(8), u8(0))
  whole_bytes = text.size / 8
  for at in 0..whole_bytes {
    invariant every place in 0..8 * at { text[text.size - 1 - place] == character_of(bytes, place) }

    bytes[at] = try pack(text[text.size - 8 * at - 8..][..8])
  }

  if whole_bytes < bytes.size {
    var top = [u8('0'); 8]
    top[8 - text.size % 8..].copy_from(text[..text.size % 8])
    bytes[whole_bytes] = try pack(top)
  }

  proof notation.same_bits_same_value(text, bytes)
  Bits.of_bytes(bytes)
}

// Writes no leading zeros, except that zero itself is "0".
pub fn format(bits: Bits) -> Text {
  claim result == string_for(bits.value())
  claim terminates
  claim never panics

  top = bits.bytes.last() else return "0"
  below = bits.bytes[..bits.bytes.size - 1]

  var text = List<u8>()
  text.reserve(8 * bits.bytes.size)
  text.extend(unpack(top)[8 - top.bit_width()..])
  spec size = top.bit_width() + 8 * below.size
  for byte in reverse below {
    invariant every k in 0..text.size { text[k] == character_of(bits.bytes, size - 1 - k) }

    text.extend(unpack(byte))
  }

  proof the_bits_are_the_string(text, bits.bytes)
  text.into_text() else panic("zeros and ones are ASCII")
}

// Puts a piece of the same text in `buffer`, starting `from` characters in, and returns its size.
// That's 0 at the end of the text.
pub fn write_piece(bits: Bits, from: Size, edit buffer: [u8]) -> Size {
  spec text = string_for(bits.value())
  require buffer.size >= 64
  proved require from <= text.size
  claim result <= buffer.size and from + result <= text.size
  claim buffer[..result] == text[from..from + result]
  claim (result == 0) == (from == text.size)
  claim terminates
  claim never panics

  proof the_string_is_the_bits(bits)
  left = text_size(bits) - from
  (words, odd_bits) = (left / 64, left % 64)
  if odd_bits > 0 {
    word = bits.bytes[8 * words..].load_le64_padded()
    unpack_word(edit buffer[..64], word <<% (64 - odd_bits))
    proof a_padded_word_has_its_bits(bits.bytes, words, word)

    return odd_bits
  }

  count = min(words, buffer.size / 64)
  unpack_words(edit buffer, bits.bytes[8 * (words - count)..8 * words])

  64 * count
}

pub fn text_size(bits: Bits) -> Int {
  top = bits.bytes.last() else return 1
  8 * (bits.bytes.size - 1) + top.bit_width()
}

simd fn unpack_words(edit text: [u8], bytes: [u8]) {
  require bytes.size % 8 == 0, 8 * bytes.size <= text.size
  claim every k in 0..8 * bytes.size { text[k] == character_of(bytes, 8 * bytes.size - 1 - k) }

  for at in 0..bytes.size / 8 {
    unpack_word(edit text[64 * at..64 * at + 64], bytes.load_le64(bytes.size - 8 - 8 * at))
    proof a_word_has_its_bits(bytes, bytes.size - 8 - 8 * at)
  }
}

// Turns eight characters into a byte. The multiplication gathers their lowest bits at the top.
inline fn pack(text: [u8]) -> u8? {
  require text.size == 8
  claim (result is not none) == are_bits(text)
  claim if result is some(byte) {
    every k in 0..8 { text[7 - k] == '0' + (byte >> k) % 2 }
  }

  characters = text.load_be64(0)
  if (characters & ~lowest_bits) != eight_zeros { return none }
  u8(((characters & lowest_bits) *% 0x0102_0408_1020_4080) >> 56)
}

// Copies the byte eight times, keeps a different bit of each copy, and turns that into a character.
inline fn unpack(byte: u8) -> [u8; 8] {
  claim every k in 0..8 { result[k] == '0' + (byte >> (7 - k)) % 2 } by bits

  spread = (u64(byte) * lowest_bits) & 0x8040_2010_0804_0201
  ((((spread + 0x7f * lowest_bits) >> 7) & lowest_bits) | eight_zeros).be_bytes()
}

// Turns 64 zeros and ones into a word. Any other character counts as a zero.
pub inline fn pack_word(characters: [u8]) -> u64 {
  require characters.size == 64
  claim every k in 0..64 { has_one(result, k) == (characters[63 - k] == '1') }

  high = masks.bitmask_x32(k => characters[31 - k] == '1')
  low = masks.bitmask_x32(k => characters[63 - k] == '1')
  (u64(high) << 32) | low
}

// Writes a word as 64 zeros and ones.
pub inline fn unpack_word(edit characters: [u8], word: u64) {
  require characters.size == 64
  claim every k in 0..64 {
    characters[k] == if has_one(word, 63 - k) { '1' } else { '0' }
  }

  for half in 0..2 {
    bytes = u32.wrap(word >> (32 - 32 * half)).le_bytes()
    var row = [u8(0); 32]
    for k in 0..32 {
      row[k] = if (bytes[3 - k / 8] & (u8(0x80) >> (k % 8))) == 0 { '0' } else { '1' }
    }

    for k in 0..32 { characters[32 * half + k] = row[k] }
  }
}

pub spec fn has_one(word: u64, place: Int) -> Bool { 0 <= place < 64 and (word >> place) & 1 == 1 }
