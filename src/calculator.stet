// Works out expressions such as `1101 - ((3, -2) + 11)`.
//
//     expression = term, and then any number of: + term, or - term
//     term       = bits, or (x, y), or (expression), or a sign and a term
import ./bit_text
import ./bits { Bits }
import ./carry_table { CarryTable }
import ./point { Point }

pub table Problem   | message: Str {
  expected_term     | "expected a bit string such as 1101, or a point such as (3, -2)"
  not_bits          | "a bit string has only zeros and ones, so write a number such as 12 as (12, 0)"
  expected_number   | "expected a whole number"
  too_large         | "this coordinate is too large, since it doesn't fit in 64 bits"
  expected_close    | "expected )"
  expected_operator | "expected + or -"
}

// Columns count from 1.
pub data Mistake { column: Int, problem: Problem }

Mistake is Shown {
  fn text(self) -> Text { "column {@column}: {@problem.message}" }
}

pub type Calculator { pub readonly tables: CarryTable }

pub fn Calculator.new() -> Calculator { Calculator { tables: CarryTable.new() } }

pub fn Calculator.evaluate(self, expression: [u8]) -> Bits {
  @evaluate_with(expression, (start, end) => bit_text.parse(expression[start..end]))
}

// `read_bits` gets the start and end of a run of digits, and returns none if they aren't bits.
//
// Brackets only decide whether each operand is added or subtracted, so one running total will do,
// and they can be nested to any depth.
pub fn Calculator.evaluate_with(
  self,
  expression: [u8],
  read_bits: fn(Size, Size) -> Bits?,
) -> Bits {
  var input = Input { text: expression }, total = Bits.zero()
  var open_groups = List<Bool>()  // This says whether each is subtracted from the total.
  var is_subtracted = false
  loop {
    is_subtracted = is_subtracted != input.eat_signs()
    if not input.is_at_point() and input.eat('(') {
      open_groups.push(is_subtracted)
      continue
    }

    operand = input.operand(read_bits)
    total = if is_subtracted {
      @tables.apply(:subtract, total, operand)
    } else if total.bytes.size < operand.bytes.size {
      if total.bytes.is_empty() { operand } else { @tables.apply(:add, operand, total) }
    } else {
      @tables.apply(:add, total, operand)
    }

    while not open_groups.is_empty() and input.eat(')') { _ = open_groups.pop() }
    is_subtracted = open_groups.last() == true
    match input.peek() {
      some('+') | some('-') => {}
      some(_) => fail input.mistake(:expected_operator)
      none if open_groups.is_empty() => return total
      none => fail input.mistake(:expected_close)
    }
  }
}

const blanks = ascii_set(" \t\r\n")
const digits = ascii_set("0123456789")

type Input { text: [u8], at: Size = 0 } where at <= text.size

fn Input.mistake(self, problem: Problem) -> Mistake { Mistake { column: @at + 1, problem } }

// Skips blanks, and returns the character after them.
fn Input.peek(edit self) -> u8? {
  @at = @text.skip(@at, blanks)
  @text.get(@at)
}

fn Input.eat(edit self, character: u8) -> Bool {
  if @peek() != character { return false }
  @at += 1
  true
}

// Returns whether the signs come to a minus.
fn Input.eat_signs(edit self) -> Bool {
  var is_negative = false
  loop {
    if @eat('-') { is_negative = not is_negative } else if not @eat('+') { return is_negative }
  }
}

// Returns where the next number ends, after any sign and digits.
fn Input.end_of_number(edit self) -> Size {
  has_sign = @peek() is some('+') | some('-')
  @text.skip(@at + Int(has_sign), digits)
}

// A point and a group both start with a bracket, but only a point has a comma after its number.
fn Input.is_at_point(self) -> Bool {
  var ahead = copy self
  if not ahead.eat('(') { return false }
  ahead.at = ahead.end_of_number()
  ahead.eat(',')
}

fn Input.operand(edit self, read_bits: fn(Size, Size) -> Bits?) -> Bits {
  if @eat('(') { return Bits.of(@rest_of_point()) }

  end = @text.skip(@at, digits)
  if end == @at { fail @mistake(:expected_term) }
  operand = read_bits(@at, end) else fail @mistake(:not_bits)
  @at = end
  operand
}

fn Input.rest_of_point(edit self) -> Point {
  x = @coordinate()
  if not @eat(',') { panic("a bracket with no comma opens a group") }
  y = @coordinate()
  if not @eat(')') { fail @mistake(:expected_close) }
  Point { x, y }
}

fn Input.coordinate(edit self) -> Int {
  end = @end_of_number()
  number = @text[@at..end]
  if not number.any(character => character.is_digit()) { fail @mistake(:expected_number) }
  coordinate = number.to_int() else fail @mistake(:too_large)
  @at = end
  coordinate
}
