// How the bits of text, of bytes and of words line up.
part of bit_text

pub spec fn character_of(bytes: [u8], place: Int) -> u8 {
  if bit_in_bytes(bytes, place) { '1' } else { '0' }
}

pub proof fn the_bits_are_the_string(text: [u8], bytes: [u8]) {
  require text.size > 0, text.size == 1 or bit_in_bytes(bytes, text.size - 1)
  require every k in 0..text.size { text[k] == character_of(bytes, text.size - 1 - k) }
  require every place in text.size..8 * bytes.size { not bit_in_bytes(bytes, place) }
  claim text == string_for(meaning.value_of(bytes))

  notation.same_bits_same_value(text, bytes)
  notation.a_point_has_one_text(text)
}

pub proof fn the_string_is_the_bits(bits: Bits) {
  spec text = string_for(bits.value())
  claim text.size == text_size(bits)
  claim every k in 0..text.size { text[k] == character_of(bits.bytes, text.size - 1 - k) }

  size = text_size(bits)
  the_bits_are_the_string(
    range_list(0, size).map(k => character_of(bits.bytes, size - 1 - k)),
    bits.bytes,
  )
}

pub proof fn shifting_moves_the_bits(word: u64, shift: Int) {
  require 0 <= shift < 64
  claim every k in 0..64 { has_one(word <<% shift, k) == has_one(word, k - shift) }
}

proof fn a_padded_word_has_its_bits(bytes: [u8], at: Int, word: u64) {
  require 0 <= 8 * at <= bytes.size
  require every k in 0..8 { u8.wrap(word >> (8 * k)) == (bytes[8 * at..].get(k) else 0) }
  claim every k in 0..64 { has_one(word, k) == bit_in_bytes(bytes, 64 * at + k) } by {
    prove has_one(word, k) == ((u8.wrap(word >> (8 * (k / 8))) >> (k % 8)) % 2 == 1)
  }
}

pub proof fn a_word_has_its_bits(bytes: [u8], at: Int) {
  require 0 <= at <= bytes.size - 8
  claim every k in 0..64 {
    has_one(bytes.load_le64(at), k) == bit_in_bytes(bytes, 8 * at + k)
  } by {
    word = bytes.load_le64(at)
    prove every j in 0..8 { u8.wrap(word >> (8 * j)) == bytes[at + j] }
  }
}
