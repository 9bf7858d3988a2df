// Packs a long bit string as its text arrives, so that the text needn't be kept.
part proofs/packer

import masks
import ./bit_text { has_one }
import ./bits { Bits }
import ./notation { are_bits, bit_in_bytes, bit_in_text, is_bit, string_value }

// The whole words are stored highest first, and the bits after them wait in `tail`.
pub type Packer {
  words: List<u8> = [],
  tail: u64 = 0,
  tail_size: TailSize = 0,
  pub readonly text: ProofOnly<List<u8>> = proof_only([]),  // all that it has taken
}
  claim @text.size == 8 * @words.size + @tail_size and @words.size % 8 == 0
  claim are_bits(@text) and starts_with_words(@text, @words)
  claim every k in 0..64 {
    has_one(@tail, k) == (k < @tail_size and bit_in_text(@text, k))
  }

type TailSize = Int where 0 <= it < 64

pub fn Packer.new() -> Packer {
  claim result.text.is_empty()

  Packer {}
}

// Takes the zeros and ones that the text starts with, and returns how many there were.
pub fn Packer.add(edit self, text: [u8]) -> Size {
  claim result <= text.size and @text == old @text + text[..result]
  claim result == text.size or not is_bit(text[result])
  claim are_bits(text[..result])
  claim terminates
  claim never panics

  var at = 0
  loop {
    decreases text.size - at

    if @tail_size == 0 { at += @add_words(text[at..]) }
    if text.get(at) is not (some('0') | some('1')) { return at }

    @add_bit(text[at])
    at += 1
  }
}

inline fn Packer.add_bit(edit self, character: u8) {
  require character == '0' or character == '1'
  claim @text == old @text + [character]

  @tail = (@tail << 1) | (character - '0')
  @text = proof_only(@text + [character])

  if @tail_size < 63 {
    @tail_size += 1
  } else {
    put_word(edit @words, @tail)
    (@tail, @tail_size) = (0, 0)
  }
}

simd fn Packer.add_words(edit self, text: [u8]) -> Size {
  proved require @tail_size == 0
  claim result <= text.size and @text == old @text + text[..result]
  claim are_bits(text[..result])

  var at: Size = 0
  while at + 64 <= text.size and is_word(text[at..at + 64]) {
    invariant at <= text.size and are_bits(text[..at])
    invariant 8 * @words.size == @text.size + at and @words.size % 8 == 0

    put_word(edit @words, bit_text.pack_word(text[at..at + 64]))
    at += 64
  }

  @text = proof_only(@text + text[..at])
  at
}

inline fn put_word(edit words: List<u8>, word: u64) {
  spec before = 8 * old words.size
  claim words.size == old words.size + 8
  claim every k in 0..before { bit_from_top(words, k) == bit_from_top(old words, k) }
  claim every k in before..before + 64 { bit_from_top(words, k) == has_one(word, before + 63 - k) }

  words.put_be64(word)
  proof a_word_from_the_top(words, words.size - 8)
}

// Returns whether 64 characters are all zeros and ones.
pub inline fn is_word(characters: [u8]) -> Bool {
  require characters.size == 64
  claim if result { are_bits(characters) }

  masks.bitmask_x32(k => ((characters[k] ^ '0') | (characters[32 + k] ^ '0')) & 0xfe == 0)
    == 0xffff_ffff
}

// Works in the packer's own memory.
pub fn Packer.into_bits(take self) -> Bits {
  claim result.value() == string_value(@text)
  claim terminates
  claim never panics

  spec (text, size) = (@text, @tail_size)
  var bytes = take @words
  turn_over(edit bytes)

  top = shift_in(edit bytes, @tail, @tail_size)
  bytes.put_le64(top)
  proof bit_text.a_word_has_its_bits(bytes, bytes.size - 8)
  proof notation.same_bits_same_value(text, bytes)
  Bits.of_bytes(bytes)
}

simd fn turn_over(edit words: [u8]) {
  require words.size % 8 == 0
  spec last = old words.size - 1
  claim every k in 0..words.size { words[k] == (old words)[last - k] }

  for word in 0..(words.size / 8).ceil_div(2) {
    invariant every k in 0..words.size {
      words[k] == (old words)[if 8 * word <= k <= last - 8 * word { k } else { last - k }]
    }

    at = 8 * word
    (front, back) = (words.load_be64(at), words.load_be64(words.size - 8 - at))
    words.store_le64(at, back)
    words.store_le64(words.size - 8 - at, front)
  }
}

// Moves the words up to make room for the tail below them, and returns what falls off the top.
simd fn shift_in(edit words: [u8], tail: u64, size: TailSize) -> u64 {
  require words.size % 8 == 0
  proved require every k in size..64 { not has_one(tail, k) }
  claim every k in 0..8 * words.size {
    bit_in_bytes(words, k) == moved_bit(old words, tail, size, k)
  }

  claim every k in 0..64 {
    has_one(result, k) == moved_bit(old words, tail, size, 8 * words.size + k)
  }

  if size == 0 { return 0 }

  var below = tail
  for at in 0..words.size / 8 {
    invariant words[8 * at..] == (old words)[8 * at..]
    invariant every k in 0..64 * at {
      bit_in_bytes(words, k) == moved_bit(old words, tail, size, k)
    }

    invariant every k in 0..64 {
      has_one(below, k) == (k < size and moved_bit(old words, tail, size, 64 * at + k))
    }

    spec before = words
    word = words.load_le64(8 * at)
    prove word == (old words).load_le64(8 * at)
    proof bit_text.a_word_has_its_bits(old words, 8 * at)
    proof a_word_is_split(word, below, size)
    words.store_le64(8 * at, (word <<% size) | below)
    proof bit_text.a_word_has_its_bits(words, 8 * at)
    prove every k in 0..64 * at { bit_in_bytes(words, k) == bit_in_bytes(before, k) }
    prove every k in 64 * at..64 * at + 64 {
      bit_in_bytes(words, k) == has_one((word <<% size) | below, k - 64 * at)
    }

    below = word >> (64 - size)
  }

  below
}
