// Where each bit is while a string is being packed.
part of packer

spec fn starts_with_words(text: [u8], words: [u8]) -> Bool {
  8 * words.size <= text.size
    and every k in 0..8 * words.size { (text[k] == '1') == bit_from_top(words, k) }
}

spec fn bit_from_top(words: [u8], k: Int) -> Bool {
  0 <= k < 8 * words.size and (words[k / 8] >> (7 - k % 8)) % 2 == 1
}

proof fn a_word_from_the_top(words: [u8], at: Int) {
  require 0 <= at <= words.size - 8
  claim every k in 0..64 {
    has_one(words.load_be64(at), k) == bit_from_top(words, 8 * at + 63 - k)
  }
}

// A bit of the words, once the tail has been put below them.
spec fn moved_bit(words: [u8], tail: u64, size: Int, place: Int) -> Bool {
  if place < size { has_one(tail, place) } else { bit_in_bytes(words, place - size) }
}

proof fn a_word_is_split(word: u64, below: u64, size: Int) {
  require 0 < size < 64
  claim every k in 0..64 {
    has_one((word <<% size) | below, k) == (has_one(word, k - size) or has_one(below, k))
  }

  claim every k in 0..64 {
    has_one(word >> (64 - size), k) == has_one(word, k + 64 - size)
  }
}
