// Works out expressions such as `1101 - ((3, -2) + 11)`. grammar.stet says what they mean.
part proofs/calculator

import ./bits { Bits }
import ./carry_table { CarryTable }
import ./grammar { Number, Reading, after_blanks, after_digits, is_digit, is_sign, value_of_line }
import ./meaning { Exact, exact, opposite, plus }
import ./notation { is_bit }
import ./point { Point }
import ./stand_in { LongString, Typed, are_packed, stands_for }
import ./total { Total }

pub table Problem   | message: Str {
  expected_term     | "expected a bit string such as 1101, or a point such as (3, -2)"
  not_bits          | "a bit string has only zeros and ones, so write a number such as 12 as (12, 0)"
  expected_number   | "expected a whole number"
  too_large         | "this coordinate is too large, since it doesn't fit in 64 bits"
  expected_close    | "expected )"
  expected_operator | "expected + or -"
}

// Columns count from 1.
pub data Mistake { column: Int, problem: Problem }

Mistake is Shown {
  fn text(self) -> Text { "column {@column}: {@problem.message}" }
}

pub type Calculator { pub readonly tables: CarryTable }

pub fn Calculator.new() -> Calculator { Calculator { tables: CarryTable.new() } }

pub fn Calculator.evaluate(self, expression: [u8]) -> Bits {
  claim succeeds == (value_of_line(expression) is not none)
  claim if succeeds { value_of_line(expression) == result.value() }
  claim terminates
  claim never panics

  var strings = List<LongString>()
  @evaluate_with(expression, edit strings, proof_only(stand_in.as_typed(expression)))
}

// The expression may have stand-ins for long strings, which are used up.
//
// Brackets only decide whether each operand is added or subtracted, so one running total will do,
// and they can be nested to any depth.
pub fn Calculator.evaluate_with(
  self,
  expression: [u8],
  edit strings: [LongString],
  typed: ProofOnly<Typed>,
) -> Bits {
  proved require are_packed(strings, expression, typed, 0)
  claim succeeds == (value_of_line(typed.text) is not none)
  claim if succeeds { value_of_line(typed.text) == result.value() }

  var input = Input { text: expression, typed }, total = Total.zero()
  var open_groups = List<Bool>()  // This says whether each is subtracted from the total.
  var is_subtracted = false
  proof a_line_is_its_terms(typed.text)
  loop {
    decreases expression.size - input.at
    invariant are_packed(strings, expression, typed, input.at) and input.is_at_term()
    invariant value_of_line(typed.text)
      == from_term(typed.text, input.place(), total.value(), is_subtracted, open_groups)

    is_subtracted = is_subtracted != input.eat_signs()
    spec start = input.place()
    if not input.is_at_point() and input.eat('(') {
      proof a_group_opens(typed.text, start, total.value(), is_subtracted, open_groups)
      open_groups.push(is_subtracted)
      continue
    }

    operand = input.operand(edit strings)
    total.apply(@tables, if is_subtracted { :subtract } else { :add }, operand)
    spec end = input.at
    while not open_groups.is_empty() and input.eat(')') {
      decreases open_groups.size
      invariant input.text == expression and input.typed == typed and input.at >= end
      invariant value_of_line(typed.text)
        == after_term(typed.text, input.place(), total.value(), open_groups)

      _ = open_groups.pop()
    }

    is_subtracted = open_groups.last() == true
    match input.peek() {
      some('+') | some('-') => {}
      some(_) => fail input.mistake(:expected_operator)
      none if open_groups.is_empty() => return total.into_bits(@tables)
      none => fail input.mistake(:expected_close)
    }
  }
}

const blanks = ascii_set(" \t\r\n")
const digits = ascii_set("0123456789")

type Input { text: [u8], at: Size = 0, typed: ProofOnly<Typed> } where at <= text.size
  claim stands_for(@text, @typed)

fn Input.mistake(self, problem: Problem) -> Mistake { Mistake { column: @at + 1, problem } }

// Skips blanks, and returns the character after them.
fn Input.peek(edit self) -> u8? {
  claim @follows(old self) and @at == after_blanks(@text, old @at) and result == @text.get(@at)
  claim @place() == after_blanks(@typed.text, (old self).place())
  claim result == @next() or (result is some(a) and @next() is some(b) and is_bit(a) and is_bit(b))
  claim @next() == (old self).next()

  proof stand_in.blanks_end_alike(@text, @typed, @at)
  @at = @text.skip(@at, blanks)
  @text.get(@at)
}

fn Input.eat(edit self, character: u8) -> Bool {
  proved require not is_bit(character)
  claim @follows(old self) and result == ((old self).next() == character)
  claim @at == after_blanks(@text, old @at) + Int(result)
  claim @place() == after_blanks(@typed.text, (old self).place()) + Int(result)
  claim result == (@text.get(after_blanks(@text, old @at)) == character)

  if @peek() != character { return false }
  @at += 1
  true
}

// Returns whether the signs come to a minus.
fn Input.eat_signs(edit self) -> Bool {
  proved require @is_at_term()
  claim @follows(old self) and @is_at_term() and not is_sign(@next())
  claim (old self).term() == signed_reading(result, @term())

  var is_negative = false
  loop {
    decreases @text.size - @at
    invariant (old self).term() == signed_reading(is_negative, @term())

    if @eat('-') { is_negative = not is_negative } else if not @eat('+') { return is_negative }
  }
}

// Skips blanks, and returns where the next number ends, after any sign and digits.
fn Input.end_of_number(edit self) -> Size {
  spec sign = Int(is_sign((old self).next()))
  claim @follows(old self) and @at + sign <= result <= @text.size
  claim @place() == after_blanks(@typed.text, (old self).place())
  claim @typed.places[@at + sign] == @place() + sign
  claim result == after_digits(@text, @at + sign)
  claim @typed.places[result] == after_digits(@typed.text, @place() + sign)
  claim is_sign(@text.get(@at)) == (sign == 1) and (sign == 0 or @text[@at] == (old self).next())

  has_sign = @peek() is some('+') | some('-')
  proof stand_in.digits_end_alike(@text, @typed, @at + Int(has_sign))
  @text.skip(@at + Int(has_sign), digits)
}

// A point and a group both start with a bracket, but only a point has a comma after its number.
fn Input.is_at_point(self) -> Bool {
  claim result
    == (grammar.after(@typed.text, @place(), '(') is some(at) and has_comma(@typed.text, at))

  var ahead = copy self
  if not ahead.eat('(') { return false }
  ahead.at = ahead.end_of_number()
  ahead.eat(',')
}

fn Input.operand(edit self, edit strings: [LongString]) -> Bits {
  proved require are_packed(strings, @text, @typed, @at), @is_at_term(), not is_sign(@next())
  proved require if grammar.after(@typed.text, @place(), '(') is some(at) {
    has_comma(@typed.text, at)
  }

  claim succeeds == ((old self).term() is not none)
  claim if succeeds {
    @follows(old self)
      and @at > old @at
      and are_packed(strings, @text, @typed, @at)
      and (old self).term() == Reading { value: result.value(), end: @place() }
  }

  if @eat('(') {
    proof a_group_has_no_comma(@typed.text, @place())
    return Bits.of(@rest_of_point())
  }

  end = @text.skip(@at, digits)
  if end == @at { fail @mistake(:expected_term) }
  operand = stand_in.take_bits(edit strings, @text, @at, end, @typed) else fail @mistake(:not_bits)
  @at = end
  operand
}

fn Input.rest_of_point(edit self) -> Point {
  spec point = grammar.point((old self).typed.text, (old self).place())
  proved require has_comma(@typed.text, @place())
  claim succeeds == (point is not none)
  claim if succeeds {
    @follows(old self) and point == Reading { value: exact(result), end: @place() }
  }

  x = @coordinate()
  if not @eat(',') { panic("a bracket with no comma opens a group") }
  y = @coordinate()
  if not @eat(')') { fail @mistake(:expected_close) }
  Point { x, y }
}

fn Input.coordinate(edit self) -> Int {
  spec typed = grammar.number((old self).typed.text, (old self).place())
  claim succeeds == (typed is some(found) and -(1 << 63) <= found.value < 1 << 63)
  claim if succeeds {
    @follows(old self) and typed == Number { value: result, end: @place() }
  }

  end = @end_of_number()
  number = @text[@at..end]
  spec start = @at + Int(is_sign(@text.get(@at)))
  proof stand_in.numbers_are_alike(@text, @typed, start, end)
  if not number.any(character => character.is_digit()) { fail @mistake(:expected_number) }
  coordinate = number.to_int() else fail @mistake(:too_large)
  @at = end
  coordinate
}
