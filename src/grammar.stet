// What a typed line means. Only claims use this, and it shares no code with what they judge.
//
//     expression = term, and then any number of terms that start with a sign
//     term       = + term, or - term, or (x, y), or (expression), or bits
import ./meaning { Exact, fits, opposite, plus }
import ./notation { are_bits, string_value }

// A part of the text, and where it ends.
pub spec data Reading { value: Exact, end: Int }
pub spec data Number { value: Int, end: Int }

// Returns none if the line has a mistake.
pub spec fn value_of_line(text: [u8]) -> Exact? {
  whole = try expression(text, 0)
  if next(text, whole.end) is none { whole.value } else { none }
}

pub spec fn expression(text: [u8], at: Int) -> Reading? {
  require 0 <= at <= text.size
  claim if result is some(reading) { at < reading.end <= text.size }
  decreases (text.size - at, 1)

  first = try term(text, at)
  if not is_sign(next(text, first.end)) { return first }
  rest = try expression(text, first.end)
  Reading { value: plus(first.value, rest.value), end: rest.end }
}

pub spec fn term(text: [u8], from: Int) -> Reading? {
  require 0 <= from <= text.size
  claim if result is some(reading) { from < reading.end <= text.size }
  decreases (text.size - from, 0)

  at = after_blanks(text, from)
  match try text.get(at) {
    '+' => term(text, at + 1)
    '-' => {
      inner = try term(text, at + 1)
      Reading { value: opposite(inner.value), end: inner.end }
    }
    '(' => {
      if point(text, at + 1) is some(reading) { return reading }
      inner = try expression(text, at + 1)
      Reading { value: inner.value, end: try after(text, inner.end, ')') }
    }
    else => bit_string(text, at)
  }
}

pub spec fn bit_string(text: [u8], at: Int) -> Reading? {
  require 0 <= at <= text.size

  end = after_digits(text, at)
  if end == at or not are_bits(text[at..end]) { return none }
  Reading { value: string_value(text[at..end]), end }
}

// This starts after the opening bracket. Typed coordinates have to fit in 64 bits.
pub spec fn point(text: [u8], at: Int) -> Reading? {
  require 0 <= at <= text.size
  claim if result is some(reading) { at < reading.end <= text.size }

  x = try number(text, at)
  y = try number(text, try after(text, x.end, ','))
  value = Exact { x: x.value, y: y.value }
  if fits(value) { Reading { value, end: try after(text, y.end, ')') } } else { none }
}

// Decimal digits, which may come straight after one sign.
pub spec fn number(text: [u8], from: Int) -> Number? {
  require 0 <= from <= text.size
  claim if result is some(found) { from < found.end <= text.size }

  sign = next(text, from)
  start = after_blanks(text, from) + Int(is_sign(sign))
  end = after_digits(text, start)
  if end == start { return none }
  magnitude = value_of_digits(text[start..end], 10)
  Number { value: if sign == '-' { -magnitude } else { magnitude }, end }
}

// The next character, blanks aside.
pub spec fn next(text: [u8], at: Int) -> u8? {
  require 0 <= at <= text.size

  text.get(after_blanks(text, at))
}

// Where the next character ends, if it's the one that's wanted.
pub spec fn after(text: [u8], at: Int, wanted: u8) -> Int? {
  require 0 <= at <= text.size

  if next(text, at) == wanted { after_blanks(text, at) + 1 } else { none }
}

pub spec fn is_sign(character: u8?) -> Bool { character == '+' or character == '-' }

pub spec fn is_blank(character: u8) -> Bool { character is ' ' | '\t' | '\r' | '\n' }

pub spec fn is_digit(character: u8) -> Bool { '0' <= character <= '9' }

pub spec fn after_blanks(text: [u8], at: Int) -> Int {
  require 0 <= at <= text.size
  claim at <= result <= text.size and (result == text.size or not is_blank(text[result]))
  claim every k in at..result { is_blank(text[k]) }
  decreases text.size - at

  if at < text.size and is_blank(text[at]) { after_blanks(text, at + 1) } else { at }
}

pub spec fn after_digits(text: [u8], at: Int) -> Int {
  require 0 <= at <= text.size
  claim at <= result <= text.size and (result == text.size or not is_digit(text[result]))
  claim every k in at..result { is_digit(text[k]) }
  decreases text.size - at

  if at < text.size and is_digit(text[at]) { after_digits(text, at + 1) } else { at }
}
