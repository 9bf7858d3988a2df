// Works out expressions such as `1101 - ((3, -2) + 11) * 10^2`. grammar.stet says what they mean.
part proofs/calculator

import ./bits { Bits }
import ./carry_table { CarryTable }
import ./factors { Factors }
import ./gaussian { Gaussian }
import ./grammar {
  Number, Reading, after_blanks, after_digits, is_digit, is_sign, signed, value_of_line,
}
import ./meaning { Exact, exact, plus }
import ./notation { is_bit }
import ./point { Point }
import ./powers
import ./stand_in { LongString, Typed, are_packed, stands_for }
import ./total { Total }

pub table Problem   | message: Str {
  expected_term     | "expected a bit string such as 1101, or a point such as (3, -2)"
  not_bits          | "a bit string has only zeros and ones, so write a number such as 12 as (12, 0)"
  expected_number   | "expected a whole number"
  too_large         | "this coordinate is too large, since it doesn't fit in 64 bits"
  expected_close    | "expected )"
  expected_operator | "expected +, -, *, /, % or ^"
  expected_exponent | "expected an exponent in plain digits, from 0 to 9223372036854775807"
  second_exponent   | "a power of a power needs brackets, as in (11^2)^3"
  divided_by_zero   | "can't divide by zero"
  too_long          | "this power is too long, since it would have more than 4,000,000 bits"
}

const most_bits_in_a_power = 4_000_000

// Columns count from 1.
pub data Mistake { column: Int, problem: Problem }

Mistake is Shown {
  fn text(self) -> Text { "column {@column}: {@problem.message}" }
}

pub type Calculator { pub readonly tables: CarryTable }

pub fn Calculator.new() -> Calculator { Calculator { tables: CarryTable.new() } }

pub fn Calculator.evaluate(self, expression: [u8]) -> Bits {
  claim succeeds == (value_of_line(expression) is not none)
  claim if succeeds { value_of_line(expression) == result.value() }
  claim terminates
  claim never panics

  var strings = List<LongString>()
  @evaluate_with(expression, edit strings, proof_only(stand_in.as_typed(expression)))
}

// The expression may have stand-ins for long strings, which are used up.
//
// Most brackets only decide whether each term is added or subtracted, so one running total will do.
// Those around a factor get a total of their own. Both kinds can be nested to any depth.
pub fn Calculator.evaluate_with(
  self,
  expression: [u8],
  edit strings: [LongString],
  typed: ProofOnly<Typed>,
) -> Bits {
  proved require are_packed(strings, expression, typed, 0)
  claim succeeds == (value_of_line(typed.text) is not none)
  claim if succeeds { value_of_line(typed.text) == result.value() }

  var input = Input { text: expression, typed }, sum = Sum {}, outer = List<Outer>()
  var found: Factors? = none  // Most lines have no group, and needn't be searched.
  loop {
    decreases expression.size - input.at
    invariant are_packed(strings, expression, typed, input.at) and input.is_at_term()
    invariant value_of_line(typed.text)
      == line_value(typed.text, sum.with_factor(typed.text, input.factor()), outer)

    is_negative = input.eat_signs()
    spec start = input.place()
    if not input.is_at_point() and input.eat('(') {
      if found is none { found = Factors.find(expression) }
      if sum.product is none and found?.has(input.at - 1) == false {
        spec before = sum
        sum.open_group(is_negative)
        proof {
          if found is some(all) {
            factors.no_factor_is_missed(all, expression, typed, input.at - 1)
          }

          a_group_opens(before, sum, is_negative, typed.text, start)
        }
      } else {
        outer.push(Outer { sum: replace(edit sum, Sum {}), is_negative })
        proof a_factor_opens(sum, outer, typed.text, start)
      }

      continue
    }

    operand = input.operand(edit strings)
    sum.add_operand(@tables, is_negative, operand, edit input)
    sum.close_brackets(@tables, edit outer, edit input)
    if sum.product is none and not sum.start_term(edit input) {
      return sum.finish(@tables, outer, edit input)
    }
  }
}

// What's been read of the whole line, or of a factor in brackets.
type Sum {
  total: Total = Total.zero(),
  open_groups: List<Bool> = [],  // This says whether each is subtracted from the total.
  is_subtracted: Bool = false,   // This says it of the term that's being read.
  product: Product? = none,
}

// The start of a term, up to an operator that's waiting for its right side.
type Product { left: Gaussian, operator: u8, column: Int }
  claim grammar.joins_factors(@operator)

// A sum that's waiting for a factor in brackets, and whether the signs in front come to a minus.
type Outer { sum: Sum, is_negative: Bool }

fn Sum.open_group(edit self, is_negative: Bool) {
  @is_subtracted = @is_subtracted != is_negative
  @open_groups.push(@is_subtracted)
}

// Returns false unless a sign comes next. It belongs to the whole term, where any after it belong
// to the first factor. That matters to a quotient, since halves go upwards.
fn Sum.start_term(edit self, edit input: Input) -> Bool {
  proved require @product is none
  claim input.follows(old input) and result == is_sign((old input).next())
  claim @open_groups == old @open_groups
    and @total.value() == (old @total).value()
    and @product is none
  claim if result {
    input.is_at_term()
      and @with_factor(input.typed.text, input.factor()) == (old self).outcome(old input)
  } else {
    input.next() == (old input).next() and @outcome(input) == (old self).outcome(old input)
  }

  is_minus = input.eat('-')
  @is_subtracted = (@open_groups.last() == true) != is_minus
  proof if is_sign((old input).next()) {
    a_sign_starts_a_term(self, input.typed.text, (old input).place())
  }

  is_minus or input.eat('+')
}

// Reads any exponent after the operand, and any operator that carries its term on.
inline fn Sum.add_operand(
  edit self,
  tables: CarryTable,
  is_negative: Bool,
  take operand: Bits,
  edit input: Input,
) {
  spec goal = (old self).after_operand(
    (old input).typed.text,
    (old input).place(),
    is_negative,
    (old operand).value(),
  )
  claim if succeeds {
    input.follows(old input) and @is_ready(input) and @outcome(input) == goal
  }

  claim if fails { goal is none }

  if @product is none and input.peek() is not some('*') | some('/') | some('%') | some('^') {
    proof a_term_ends(
      self,
      input.typed.text,
      (old input).place(),
      signed(is_negative, operand.value()),
    )
    @total.apply(tables, if @is_subtracted != is_negative { :subtract } else { :add }, operand)
  } else {
    @add_factor(tables, is_negative, operand, edit input)
  }
}

// A term stays as coordinates until its last factor.
fn Sum.add_factor(
  edit self,
  tables: CarryTable,
  is_negative: Bool,
  operand: Bits,
  edit input: Input,
) {
  spec goal = (old self).after_operand(
    (old input).typed.text,
    (old input).place(),
    is_negative,
    operand.value(),
  )
  claim if succeeds {
    input.follows(old input) and @is_ready(input) and @outcome(input) == goal
  }

  claim if fails { goal is none }

  var value = input.raise(Gaussian.of(operand))
  if is_negative { value = value.opposite() }
  if @product.take() is some(product) { value = product.with_right(value) }
  spec end = input.place()
  proof {
    blanks_leave_a_product(self, input.typed.text, end, value.value())
    if grammar.any_exponent(input.typed.text, (old input).place(), operand.value()) is some(power) {
      blanks_leave_a_product(self, input.typed.text, power.end, value.value())
    }
  }

  prove goal == @after_product(input.typed.text, end, value.value())
  if input.peek() is some(operator) and operator is '*' | '/' | '%' {
    input.at += 1
    @product = Product { left: value, operator, column: input.at }
  } else {
    proof a_term_ends(self, input.typed.text, end, value.value())
    @total.apply(tables, if @is_subtracted { :subtract } else { :add }, value.bits())
  }
}

fn Product.with_right(self, right: Gaussian) -> Gaussian {
  spec goal = grammar.applied(@operator, @left.value(), right.value())
  claim succeeds == (goal is not none)
  claim if succeeds { goal == result.value() }

  if @operator == '*' { return @left.times(right) }
  answer = if @operator == '/' { @left.quotient(right) } else { @left.remainder(right) }
  answer else fail Mistake { column: @column, problem: :divided_by_zero }
}

// When a factor's brackets close, the sum around them takes over.
fn Sum.close_brackets(edit self, tables: CarryTable, edit outer: List<Outer>, edit input: Input) {
  spec text = (old input).typed.text
  spec goal = line_value(text, (old self).outcome(old input), old outer)
  proved require @is_ready(input)
  claim if fails { goal is none }
  claim if succeeds {
    input.follows(old input)
      and @is_ready(input)
      and line_value(text, @outcome(input), outer) == goal
      and (@product is not none
        or (@open_groups.is_empty() and outer.is_empty())
        or input.next() != ')')
  }

  while @product is none and not (@open_groups.is_empty() and outer.is_empty()) and input.eat(')') {
    decreases input.text.size - input.at
    invariant input.follows(old input) and @is_ready(input)
    invariant line_value(text, @outcome(input), outer) == goal

    if @open_groups.pop() is none and outer.pop() is some(around) {
      inner = replace(edit self, around.sum)
      @add_operand(tables, around.is_negative, inner.total.into_bits(tables), edit input)
    }
  }
}

// Nothing that could carry the sum on comes next, so the line has to end here.
inline fn Sum.finish(take self, tables: CarryTable, outer: [Outer], edit input: Input) -> Bits {
  spec goal = line_value((old input).typed.text, (old self).outcome(old input), outer)
  proved require @product is none, not is_sign(input.next())
  proved require (@open_groups.is_empty() and outer.is_empty()) or input.next() != ')'
  claim succeeds == (goal is not none)
  claim if succeeds { goal == result.value() }

  match input.peek() {
    some('^') => fail input.mistake(:second_exponent)
    some(_) => fail input.mistake(:expected_operator)
    none if @open_groups.is_empty() and outer.is_empty() => (take @total).into_bits(tables)
    none => fail input.mistake(:expected_close)
  }
}

const blanks = ascii_set(" \t\r\n")
const digits = ascii_set("0123456789")

type Input { text: [u8], at: Size = 0, typed: ProofOnly<Typed> } where at <= text.size
  claim stands_for(@text, @typed)

fn Input.mistake(self, problem: Problem) -> Mistake { Mistake { column: @at + 1, problem } }

// Skips blanks, and returns the character after them.
fn Input.peek(edit self) -> u8? {
  claim @follows(old self) and @at == after_blanks(@text, old @at) and result == @text.get(@at)
  claim @place() == after_blanks(@typed.text, (old self).place())
  claim result == @next() or (result is some(a) and @next() is some(b) and is_bit(a) and is_bit(b))
  claim @next() == (old self).next()

  proof stand_in.blanks_end_alike(@text, @typed, @at)
  @at = @text.skip(@at, blanks)
  @text.get(@at)
}

fn Input.eat(edit self, character: u8) -> Bool {
  proved require not is_bit(character)
  claim @follows(old self) and result == ((old self).next() == character)
  claim @at == after_blanks(@text, old @at) + Int(result)
  claim @place() == after_blanks(@typed.text, (old self).place()) + Int(result)
  claim result == (@text.get(after_blanks(@text, old @at)) == character)

  if @peek() != character { return false }
  @at += 1
  true
}

// Returns whether the signs come to a minus.
fn Input.eat_signs(edit self) -> Bool {
  proved require @is_at_term()
  claim @follows(old self) and @is_at_term() and not is_sign(@next())
  claim (old self).factor() == signed_reading(result, @factor())

  var is_negative = false
  loop {
    decreases @text.size - @at
    invariant (old self).factor() == signed_reading(is_negative, @factor())

    if @eat('-') { is_negative = not is_negative } else if not @eat('+') { return is_negative }
  }
}

// Skips blanks, and returns where the next number ends, after any sign and digits.
fn Input.end_of_number(edit self) -> Size {
  spec sign = Int(is_sign((old self).next()))
  claim @follows(old self) and @at + sign <= result <= @text.size
  claim @place() == after_blanks(@typed.text, (old self).place())
  claim @typed.places[@at + sign] == @place() + sign
  claim result == after_digits(@text, @at + sign)
  claim @typed.places[result] == after_digits(@typed.text, @place() + sign)
  claim is_sign(@text.get(@at)) == (sign == 1) and (sign == 0 or @text[@at] == (old self).next())

  has_sign = @peek() is some('+') | some('-')
  proof stand_in.digits_end_alike(@text, @typed, @at + Int(has_sign))
  @text.skip(@at + Int(has_sign), digits)
}

// A point and a group both start with a bracket, but only a point has a comma after its number.
fn Input.is_at_point(self) -> Bool {
  claim result
    == (grammar.after(@typed.text, @place(), '(') is some(at) and has_comma(@typed.text, at))

  var ahead = copy self
  if not ahead.eat('(') { return false }
  ahead.at = ahead.end_of_number()
  ahead.eat(',')
}

fn Input.operand(edit self, edit strings: [LongString]) -> Bits {
  proved require are_packed(strings, @text, @typed, @at), @is_at_term(), not is_sign(@next())
  proved require if grammar.after(@typed.text, @place(), '(') is some(at) {
    has_comma(@typed.text, at)
  }

  claim succeeds == (grammar.operand((old self).typed.text, (old self).place()) is not none)
  claim if succeeds {
    @follows(old self)
      and @at > old @at
      and are_packed(strings, @text, @typed, @at)
      and grammar.operand((old self).typed.text, (old self).place())
        == Reading { value: result.value(), end: @place() }
  }

  if @eat('(') {
    proof a_group_has_no_comma(@typed.text, @place())
    return Bits.of(@rest_of_point())
  }

  end = @text.skip(@at, digits)
  if end == @at { fail @mistake(:expected_term) }
  operand = stand_in.take_bits(edit strings, @text, @at, end, @typed) else fail @mistake(:not_bits)
  @at = end
  operand
}

fn Input.rest_of_point(edit self) -> Point {
  spec point = grammar.point((old self).typed.text, (old self).place())
  proved require has_comma(@typed.text, @place())
  claim succeeds == (point is not none)
  claim if succeeds {
    @follows(old self) and point == Reading { value: exact(result), end: @place() }
  }

  x = @coordinate()
  if not @eat(',') { panic("a bracket with no comma opens a group") }
  y = @coordinate()
  if not @eat(')') { fail @mistake(:expected_close) }
  Point { x, y }
}

fn Input.coordinate(edit self) -> Int {
  spec typed = grammar.number((old self).typed.text, (old self).place())
  claim succeeds == (typed is some(found) and -(1 << 63) <= found.value < 1 << 63)
  claim if succeeds {
    @follows(old self) and typed == Number { value: result, end: @place() }
  }

  end = @end_of_number()
  number = @text[@at..end]
  spec start = @at + Int(is_sign(@text.get(@at)))
  proof stand_in.numbers_are_alike(@text, @typed, start, end)
  if not number.any(character => character.is_digit()) { fail @mistake(:expected_number) }
  coordinate = number.to_int() else fail @mistake(:too_large)
  @at = end
  coordinate
}

// Raises the base to a power, if `^` comes next.
fn Input.raise(edit self, take base: Gaussian) -> Gaussian {
  spec goal = grammar.any_exponent((old self).typed.text, (old self).place(), (old base).value())
  claim succeeds == (goal is not none)
  claim if succeeds {
    @follows(old self)
      and goal is some(power)
      and power.value == result.value()
      and after_blanks(@typed.text, power.end) == after_blanks(@typed.text, @place())
  }

  if not @eat('^') { return base }
  too_long = Mistake { column: @at, problem: :too_long }
  powers.raise(base, @exponent(), most_bits_in_a_power) else fail too_long
}

fn Input.exponent(edit self) -> Int {
  spec typed = grammar.number((old self).typed.text, (old self).place())
  claim succeeds
    == (not is_sign((old self).next()) and typed is some(found) and found.value < 1 << 63)
  claim if succeeds {
    @follows(old self) and result >= 0 and typed == Number { value: result, end: @place() }
  }

  end = @end_of_number()
  proof stand_in.numbers_are_alike(@text, @typed, @at, end)
  exponent = @text[@at..end].parse_digits(10) else fail @mistake(:expected_exponent)
  @at = end
  exponent
}
