// What a typed line means. Only claims use this, and it shares no code with what they judge.
//
//     expression = term, and then any number of: + or -, and a term
//     term       = factor, and then any number of: * or / or %, and a factor
//     factor     = + factor, or - factor, or operand, or operand ^ digits
//     operand    = (x, y), or (expression), or bits
import ./meaning { Exact, divided, fits, left_over, opposite, plus, raised, times }
import ./notation { are_bits, string_for, string_value }

// A part of the text, and where it ends.
pub spec data Reading { value: Exact, end: Int }
pub spec data Number { value: Int, end: Int }

// Returns none if the line has a mistake, divides by zero or has a power that's too long.
pub spec fn value_of_line(text: [u8]) -> Exact? {
  whole = try expression(text, 0)
  if next(text, whole.end) is none { whole.value } else { none }
}

pub spec fn expression(text: [u8], at: Int) -> Reading? {
  require 0 <= at <= text.size
  claim if result is some(reading) { at < reading.end <= text.size }
  decreases (text.size - at, 3)

  first = try term(text, at)
  rest = try later_terms(text, first.end)
  Reading { value: plus(first.value, rest.value), end: rest.end }
}

// What the terms after the first add up to.
pub spec fn later_terms(text: [u8], at: Int) -> Reading? {
  require 0 <= at <= text.size
  claim if result is some(reading) { at <= reading.end <= text.size }
  decreases (text.size - at, 0)

  sign = next(text, at)
  if not is_sign(sign) { return Reading { value: meaning.zero(), end: at } }
  first = try term(text, after_blanks(text, at) + 1)
  rest = try later_terms(text, first.end)
  Reading { value: plus(signed(sign == '-', first.value), rest.value), end: rest.end }
}

pub spec fn term(text: [u8], at: Int) -> Reading? {
  require 0 <= at <= text.size
  claim if result is some(reading) { at < reading.end <= text.size }
  decreases (text.size - at, 2)

  first = try factor(text, at)
  later_factors(text, first.end, first.value)
}

// Goes on from left to right.
pub spec fn later_factors(text: [u8], at: Int, left: Exact) -> Reading? {
  require 0 <= at <= text.size
  claim if result is some(reading) { at <= reading.end <= text.size }
  decreases (text.size - at, 0)

  operator = next(text, at)
  if not joins_factors(operator) { return Reading { value: left, end: at } }
  right = try factor(text, after_blanks(text, at) + 1)
  later_factors(text, right.end, try applied(operator, left, right.value))
}

pub spec fn applied(operator: u8?, left: Exact, right: Exact) -> Exact? {
  opaque

  match operator {
    some('*') => times(left, right)
    some('/') => divided(left, right)
    some('%') => left_over(left, right)
    else => none
  }
}

pub spec fn factor(text: [u8], at: Int) -> Reading? {
  require 0 <= at <= text.size
  claim if result is some(reading) { at < reading.end <= text.size }
  decreases (text.size - at, 1)

  sign = next(text, at)
  if is_sign(sign) {
    inner = try factor(text, after_blanks(text, at) + 1)
    return Reading { value: signed(sign == '-', inner.value), end: inner.end }
  }

  base = try operand(text, at)
  any_exponent(text, base.end, base.value)
}

pub spec fn any_exponent(text: [u8], at: Int, base: Exact) -> Reading? {
  require 0 <= at <= text.size
  claim if result is some(reading) { at <= reading.end <= text.size }

  from = after(text, at, '^') else return Reading { value: base, end: at }
  exponent = try number(text, from)
  if is_sign(next(text, from)) or exponent.value >= 1 << 63 { return none }
  Reading { value: try power(base, exponent.value), end: exponent.end }
}

pub spec fn power(base: Exact, exponent: Int) -> Exact? {
  opaque

  value = raised(base, exponent)
  if string_for(value).size > 4_000_000 { none } else { value }
}

pub spec fn operand(text: [u8], at: Int) -> Reading? {
  require 0 <= at <= text.size
  claim if result is some(reading) { at < reading.end <= text.size }
  decreases (text.size - at, 0)

  inside = after(text, at, '(') else return bit_string(text, after_blanks(text, at))
  if point(text, inside) is some(reading) { return reading }
  inner = try expression(text, inside)
  Reading { value: inner.value, end: try after(text, inner.end, ')') }
}

pub spec fn bit_string(text: [u8], at: Int) -> Reading? {
  require 0 <= at <= text.size

  end = after_digits(text, at)
  if end == at or not are_bits(text[at..end]) { return none }
  Reading { value: string_value(text[at..end]), end }
}

// This starts after the opening bracket. Typed coordinates have to fit in 64 bits.
pub spec fn point(text: [u8], at: Int) -> Reading? {
  require 0 <= at <= text.size
  claim if result is some(reading) { at < reading.end <= text.size }

  x = try number(text, at)
  y = try number(text, try after(text, x.end, ','))
  value = Exact { x: x.value, y: y.value }
  if fits(value) { Reading { value, end: try after(text, y.end, ')') } } else { none }
}

// Decimal digits, which may come straight after one sign.
pub spec fn number(text: [u8], from: Int) -> Number? {
  require 0 <= from <= text.size
  claim if result is some(found) { from < found.end <= text.size }

  sign = next(text, from)
  start = after_blanks(text, from) + Int(is_sign(sign))
  end = after_digits(text, start)
  if end == start { return none }
  magnitude = value_of_digits(text[start..end], 10)
  Number { value: if sign == '-' { -magnitude } else { magnitude }, end }
}

// The next character, blanks aside.
pub spec fn next(text: [u8], at: Int) -> u8? {
  require 0 <= at <= text.size

  text.get(after_blanks(text, at))
}

// Where the next character ends, if it's the one that's wanted.
pub spec fn after(text: [u8], at: Int, wanted: u8) -> Int? {
  require 0 <= at <= text.size

  if next(text, at) == wanted { after_blanks(text, at) + 1 } else { none }
}

pub spec fn is_sign(character: u8?) -> Bool { character == '+' or character == '-' }

pub spec fn joins_factors(character: u8?) -> Bool { character is some('*') | some('/') | some('%') }

pub spec fn signed(is_negative: Bool, value: Exact) -> Exact {
  if is_negative { opposite(value) } else { value }
}

// This leaves out the form feed, which reply.is_skipped allows.
pub spec fn is_blank(character: u8) -> Bool { character is ' ' | '\t' | '\r' | '\n' }

pub spec fn is_digit(character: u8) -> Bool { '0' <= character <= '9' }

pub spec fn after_blanks(text: [u8], at: Int) -> Int {
  require 0 <= at <= text.size
  claim at <= result <= text.size and (result == text.size or not is_blank(text[result]))
  claim every k in at..result { is_blank(text[k]) }
  decreases text.size - at

  if at < text.size and is_blank(text[at]) { after_blanks(text, at + 1) } else { at }
}

pub spec fn after_digits(text: [u8], at: Int) -> Int {
  require 0 <= at <= text.size
  claim at <= result <= text.size and (result == text.size or not is_digit(text[result]))
  claim every k in at..result { is_digit(text[k]) }
  decreases text.size - at

  if at < text.size and is_digit(text[at]) { after_digits(text, at + 1) } else { at }
}
