// Reads an expression's signs, brackets, operands and exponents, for the calculator.
part proofs/scanner

import ./bits { Bits }
import ./grammar { Number, Reading, after_blanks, after_digits, is_digit, is_sign, signed }
import ./meaning { exact }
import ./mistake { Mistake, Problem }
import ./notation { is_bit }
import ./point { Point }
import ./stand_in { LongString, Typed, are_packed, stands_for }

// These may come between the parts of an expression. A form feed may not, though a line that has
// nothing else is skipped.
pub const blanks = ascii_set(" \t\r\n")
const digits = ascii_set("0123456789")

// These join a term's factors.
const product_operators = ascii_set("*/%")

// These bind more tightly than + and -.
pub const tight_operators = ascii_set_where(byte => product_operators.has(byte) or byte == '^')

// The text may have stand-ins for long strings, and `typed` is what it stands for.
pub type Scanner {
  pub readonly text: [u8],
  pub readonly at: Size = 0,
  pub readonly typed: ProofOnly<Typed>,
} where at <= text.size
  claim stands_for(@text, @typed)

pub fn Scanner.new(text: [u8], typed: ProofOnly<Typed>) -> Scanner {
  proved require stands_for(text, typed)

  Scanner { text, typed }
}

pub fn Scanner.mistake(self, problem: Problem) -> Mistake { Mistake { column: @at + 1, problem } }

// Skips blanks, and returns the character after them.
pub fn Scanner.peek(edit self) -> u8? {
  claim @follows(old self) and @at == after_blanks(@text, old @at) and result == @text.get(@at)
  claim @place() == after_blanks(@typed.text, (old self).place())
  claim result == @next() or (result is some(a) and @next() is some(b) and is_bit(a) and is_bit(b))
  claim @next() == (old self).next()

  proof stand_in.blanks_end_alike(@text, @typed, @at)
  @at = @text.skip(@at, blanks)
  @text.get(@at)
}

pub fn Scanner.eat(edit self, character: u8) -> Bool {
  proved require not is_bit(character)
  claim @follows(old self) and result == ((old self).next() == character)
  claim @at == after_blanks(@text, old @at) + Int(result)
  claim @place() == after_blanks(@typed.text, (old self).place()) + Int(result)
  claim result == (@text.get(after_blanks(@text, old @at)) == character)

  if @peek() != character { return false }
  @at += 1
  true
}

pub inline fn Scanner.is_at_tight_operator(edit self) -> Bool {
  @peek() is some(character) and tight_operators.has(character)
}

pub inline fn Scanner.eat_product_operator(edit self) -> u8? {
  operator = try @peek()
  if not product_operators.has(operator) { return none }
  @at += 1
  operator
}

// Returns whether the signs come to a minus.
pub fn Scanner.eat_signs(edit self) -> Bool {
  proved require @is_at_term()
  claim @follows(old self) and @is_at_term() and not is_sign(@next())
  claim (old self).factor() == signed_reading(result, @factor())

  var is_negative = false
  loop {
    decreases @text.size - @at
    invariant (old self).factor() == signed_reading(is_negative, @factor())

    if @eat('-') { is_negative = not is_negative } else if not @eat('+') { return is_negative }
  }
}

// Skips blanks, and returns where the next number ends, after any sign and digits.
fn Scanner.end_of_number(edit self) -> Size {
  spec sign = Int(is_sign((old self).next()))
  claim @follows(old self) and @at + sign <= result <= @text.size
  claim @place() == after_blanks(@typed.text, (old self).place())
  claim @typed.places[@at + sign] == @place() + sign
  claim result == after_digits(@text, @at + sign)
  claim @typed.places[result] == after_digits(@typed.text, @place() + sign)
  claim is_sign(@text.get(@at)) == (sign == 1) and (sign == 0 or @text[@at] == (old self).next())

  has_sign = @peek() is some('+') | some('-')
  proof stand_in.digits_end_alike(@text, @typed, @at + Int(has_sign))
  @text.skip(@at + Int(has_sign), digits)
}

// A point and a group both start with a bracket, but only a point has a comma after its number.
pub fn Scanner.is_at_point(self) -> Bool {
  claim result
    == (grammar.after(@typed.text, @place(), '(') is some(at) and has_comma(@typed.text, at))

  var ahead = copy self
  if not ahead.eat('(') { return false }
  ahead.at = ahead.end_of_number()
  ahead.eat(',')
}

pub fn Scanner.operand(edit self, edit strings: [LongString]) -> Bits {
  proved require are_packed(strings, @text, @typed, @at), @is_at_term(), not is_sign(@next())
  proved require if grammar.after(@typed.text, @place(), '(') is some(at) {
    has_comma(@typed.text, at)
  }

  claim succeeds == (grammar.operand((old self).typed.text, (old self).place()) is not none)
  claim if succeeds {
    @follows(old self)
      and @at > old @at
      and are_packed(strings, @text, @typed, @at)
      and grammar.operand((old self).typed.text, (old self).place())
        == Reading { value: result.value(), end: @place() }
  }

  if @eat('(') {
    proof a_group_has_no_comma(@typed.text, @place())
    return Bits.of(@rest_of_point())
  }

  end = @text.skip(@at, digits)
  if end == @at { fail @mistake(:expected_term) }
  operand = stand_in.take_bits(edit strings, @text, @at, end, @typed) else fail @mistake(:not_bits)
  @at = end
  operand
}

fn Scanner.rest_of_point(edit self) -> Point {
  spec point = grammar.point((old self).typed.text, (old self).place())
  proved require has_comma(@typed.text, @place())
  claim succeeds == (point is not none)
  claim if succeeds {
    @follows(old self) and point == Reading { value: exact(result), end: @place() }
  }

  x = @coordinate()
  if not @eat(',') { panic("a bracket with no comma opens a group") }
  y = @coordinate()
  if not @eat(')') { fail @mistake(:expected_close) }
  Point { x, y }
}

fn Scanner.coordinate(edit self) -> Int {
  spec typed = grammar.number((old self).typed.text, (old self).place())
  claim succeeds == (typed is some(found) and -(1 << 63) <= found.value < 1 << 63)
  claim if succeeds {
    @follows(old self) and typed == Number { value: result, end: @place() }
  }

  end = @end_of_number()
  number = @text[@at..end]
  spec start = @at + Int(is_sign(@text.get(@at)))
  proof stand_in.numbers_are_alike(@text, @typed, start, end)
  if not number.any(character => character.is_digit()) { fail @mistake(:expected_number) }
  coordinate = number.to_int() else fail @mistake(:too_large)
  @at = end
  coordinate
}

pub fn Scanner.exponent(edit self) -> Int {
  spec typed = grammar.number((old self).typed.text, (old self).place())
  claim succeeds
    == (not is_sign((old self).next()) and typed is some(found) and found.value < 1 << 63)
  claim if succeeds {
    @follows(old self) and result >= 0 and typed == Number { value: result, end: @place() }
  }

  end = @end_of_number()
  proof stand_in.numbers_are_alike(@text, @typed, @at, end)
  exponent = @text[@at..end].parse_digits(10) else fail @mistake(:expected_exponent)
  @at = end
  exponent
}
