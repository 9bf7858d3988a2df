// Packs a long bit string as its text arrives, so that the text needn't be kept.
import masks
import ./bit_text
import ./bits { Bits }

// The whole words are stored highest first, and the bits after them wait in `tail`.
pub type Packer { words: List<u8> = [], tail: u64 = 0, tail_size: TailSize = 0 }

type TailSize = Int where 0 <= it < 64

pub fn Packer.new() -> Packer { Packer {} }

// Takes the zeros and ones that the text starts with, and returns how many there were.
pub fn Packer.add(edit self, text: [u8]) -> Size {
  var at = 0
  loop {
    if @tail_size == 0 { at += pack_words(text[at..], edit @words) }
    if text.get(at) is not (some('0') | some('1')) { return at }

    @tail = (@tail << 1) | (text[at] - '0')
    at += 1
    if @tail_size < 63 {
      @tail_size += 1
    } else {
      @words.put_be64(@tail)
      (@tail, @tail_size) = (0, 0)
    }
  }
}

simd fn pack_words(text: [u8], edit words: List<u8>) -> Size {
  var at: Size = 0
  while at + 64 <= text.size and is_word(text[at..at + 64]) {
    words.put_be64(bit_text.pack_word(text[at..at + 64]))
    at += 64
  }

  at
}

// Returns whether 64 characters are all zeros and ones.
pub inline fn is_word(characters: [u8]) -> Bool {
  require characters.size == 64

  masks.bitmask_x32(k => ((characters[k] ^ '0') | (characters[32 + k] ^ '0')) & 0xfe == 0)
    == 0xffff_ffff
}

// Works in the packer's own memory.
pub fn Packer.into_bits(take self) -> Bits {
  var bytes = take @words
  turn_over(edit bytes)
  top = shift_in(edit bytes, @tail, @tail_size)
  bytes.put_le64(top)
  Bits.of_bytes(bytes)
}

simd fn turn_over(edit words: [u8]) {
  for at in 0..words.size / 2 by 8 {
    (front, back) = (words.load_be64(at), words.load_be64(words.size - 8 - at))
    words.store_le64(at, back)
    words.store_le64(words.size - 8 - at, front)
  }
}

// Moves the words up to make room for the tail below them, and returns what falls off the top.
simd fn shift_in(edit words: [u8], tail: u64, size: TailSize) -> u64 {
  if size == 0 { return 0 }

  var below = tail
  for at in 0..words.size / 8 {
    word = words.load_le64(8 * at)
    words.store_le64(8 * at, (word <<% size) | below)
    below = word >> (64 - size)
  }

  below
}
