// A line's long bit strings are packed, and each leaves a short stand-in in its text.
//
// A long string may turn out to be part of a coordinate. So its stand-in is its last 20 digits,
// after a 1 if any earlier digit is a 1, or else a 0. That's the same number, or both are too
// large.
part proofs/stand_in

import ./bit_text
import ./bits { Bits }
import ./grammar { after_blanks, after_digits, is_blank, is_digit }
import ./notation { are_bits, is_bit }
import ./packer { Packer }

pub const size = 21

// `at` is where its stand-in starts.
pub data LongString { at: Size, size: Int, packer: Packer }

// What was typed, and the place in it of each byte of the shortened text, and of that text's end.
pub spec data Typed { text: List<u8>, places: List<Int> }

// A text that has no stand-ins.
pub spec fn as_typed(text: [u8]) -> Typed { Typed { text, places: range_list(0, text.size + 1) } }

// Each byte stands for itself, except that a stand-in's first may stand for many bits.
pub spec fn stands_for(text: [u8], typed: Typed) -> Bool {
  typed.places.size == text.size + 1
    and typed.places[0] == 0
    and typed.places[text.size] == typed.text.size
    and (every at in 0..=text.size { 0 <= typed.places[at] <= typed.text.size })
    and every at in 0..text.size {
      byte_stands_for(text, at, typed.text, typed.places[at], typed.places[at + 1])
    }
}

pub spec fn byte_stands_for(text: [u8], at: Int, typed: [u8], from: Int, to: Int) -> Bool {
  if not (0 <= at < text.size and 0 <= from < to <= typed.size) { return false }
  if to == from + 1 { return typed[from] == text[at] }
  is_stand_in(text, at)
    and (every k in from..to { is_bit(typed[k]) })
    and (text[at] == '1') == any k in from..to { typed[k] == '1' }
}

pub spec fn is_stand_in(text: [u8], at: Int) -> Bool {
  0 <= at <= text.size - size
    and (every k in at..at + size { is_bit(text[k]) })
    and (at == 0 or not is_bit(text[at - 1]))
    and (at + size == text.size or not is_bit(text[at + size]))
}

// The strings are in order, none is missing, and those from `from` onwards hold what was typed.
pub spec fn are_packed(strings: [LongString], text: [u8], typed: Typed, from: Int) -> Bool {
  stands_for(text, typed)
    and (every j in 0..strings.size {
      every i in 0..j { strings[i].at < strings[j].at }
    })
    and (every i in 0..strings.size { is_stand_in(text, strings[i].at) })
    and (every i in 0..strings.size { strings[i].at < from or is_packed(strings[i], typed) })
    and every at in 0..text.size {
      typed.places[at + 1] == typed.places[at] + 1
        or any i in 0..strings.size { strings[i].at == at }
    }
}

pub spec fn is_packed(string: LongString, typed: Typed) -> Bool {
  string.at + size < typed.places.size
    and string.size == string.packer.text.size
    and string.size == typed.places[string.at + size] - typed.places[string.at]
    and appears_at(typed.text, string.packer.text, typed.places[string.at])
}

// Brings a stand-in up to date with more of its string's bits.
pub fn advance(edit stand_in: [u8], bits: [u8]) {
  require stand_in.size == size
  proved require is_bit(stand_in[0])
  claim is_advanced(stand_in, old stand_in + bits)

  new = bits.last_items(size - 1)
  if stand_in[..new.size + 1].has('1') or bits[..bits.size - new.size].has('1') {
    stand_in[0] = '1'
  }

  for k in 1..size - new.size { stand_in[k] = stand_in[k + new.size] }
  stand_in[size - new.size..].copy_from(new)
}

pub spec fn is_advanced(stand_in: [u8], bits: [u8]) -> Bool {
  stand_in.size == size <= bits.size
    and (every k in 1..size { stand_in[k] == bits[bits.size - size + k] })
    and is_bit(stand_in[0])
    and (stand_in[0] == '1') == any k in 0..=bits.size - size { bits[k] == '1' }
}

// Returns none unless a run of digits is a bit string. If it's a stand-in, its string is used up.
pub fn take_bits(
  edit strings: [LongString],
  text: [u8],
  start: Size,
  end: Size,
  typed: ProofOnly<Typed>,
) -> Bits? {
  require start < end <= text.size
  proved require are_packed(strings, text, typed, start), end == after_digits(text, start)
  proved require start == 0 or not is_digit(text[start - 1])
  claim are_packed(strings, text, typed, end)
  claim (result is not none) == (grammar.bit_string(typed.text, typed.places[start]) is not none)
  claim if result is some(bits) {
    grammar.bit_string(typed.text, typed.places[start])
      == grammar.Reading { value: bits.value(), end: typed.places[end] }
  }

  proof digits_end_alike(text, typed, start)
  proof bits_are_alike(text, typed, start, end)
  spec run = typed.text[typed.places[start]..typed.places[end]]
  if end - start == size {
    next = strings.partition_point(string => string.at < start)
    if edit strings.get(next) is some(string) and string.at == start {
      return replace(edit string.packer, Packer.new()).into_bits()
    }
  }

  prove if are_bits(text[start..end]) { run == text[start..end] }

  bit_text.parse(text[start..end])
}
