// How points are written as text. Only claims use this, and it shares no code with what they judge.
part proofs/notation

import ./meaning { Exact, after_bit, value_of }

pub spec fn is_bit(character: u8) -> Bool { character == '0' or character == '1' }

pub spec fn are_bits(text: [u8]) -> Bool {
  every at in 0..text.size { is_bit(text[at]) }
}

// The point that some zeros and ones stand for.
pub spec fn string_value(text: [u8]) -> Exact {
  if text.is_empty() { return meaning.zero() }
  after_bit(string_value(text[..text.size - 1]), Int(text[text.size - 1] == '1'))
}

// The string that's shown for a point. It has no leading zeros, except that zero itself is "0".
pub spec fn string_for(value: Exact) -> [u8] {
  if value == meaning.zero() { ['0'] } else { by_division(value) }
}

// Divides by i - 1 until nothing is left.
spec fn by_division(value: Exact) -> [u8] {
  decreases distance_to_go(value)

  if value == meaning.zero() { return [] }
  by_division(quotient(value)) + [if remainder(value) == 1 { '1' } else { '0' }]
}

pub spec fn remainder(value: Exact) -> Int { (value.x + value.y).floor_mod(2) }

pub spec fn quotient(value: Exact) -> Exact {
  x = value.x - remainder(value)
  Exact { x: (value.y - x) / 2, y: -(x + value.y) / 2 }
}

// Any point, however large, comes back from its string.
pub proof fn a_string_is_worth_its_point(value: Exact) {
  claim are_bits(string_for(value)) and string_value(string_for(value)) == value

  division_is_undone(value)
}

// Leading zeros aside, no other string is worth the same.
pub proof fn a_point_has_one_text(text: [u8]) {
  require are_bits(text), text.size > 0, text[0] == '1' or text.size == 1
  claim text == string_for(string_value(text))
}

pub spec fn zeros(count: Int) -> [u8] {
  claim result.size == max(count, 0) and every at in 0..result.size { result[at] == '0' }

  if count <= 0 { [] } else { zeros(count - 1) + ['0'] }
}

pub proof fn leading_zeros_are_worth_nothing(count: Int, text: [u8]) {
  claim string_value(zeros(count) + text) == string_value(text)
  decreases max(count, 0) + text.size

  if not text.is_empty() {
    leading_zeros_are_worth_nothing(count, text[..text.size - 1])
  } else if count > 0 {
    leading_zeros_are_worth_nothing(count - 1, text)
  }
}
