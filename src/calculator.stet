// Works out expressions such as `1101 - ((3, -2) + 11) * 10^2`. grammar.stet says what they mean.
part proofs/calculator

import ./bits { Bits }
import ./carry_table { CarryTable }
import ./factors { Factors }
import ./gaussian { Gaussian }
import ./grammar { Reading, after_blanks, is_sign, signed, value_of_line }
import ./meaning { Exact, plus }
import ./mistake { Mistake }
import ./powers
import ./scanner { Scanner, has_comma, signed_reading }
import ./stand_in { LongString, Typed, are_packed }
import ./total { Total }

const most_bits_in_a_power = 4_000_000

pub type Calculator { pub readonly tables: CarryTable }

pub fn Calculator.new() -> Calculator { Calculator { tables: CarryTable.new() } }

pub fn Calculator.evaluate(self, expression: [u8]) -> Bits {
  claim succeeds == (value_of_line(expression) is not none)
  claim if succeeds { value_of_line(expression) == result.value() }
  claim terminates
  claim never panics

  var strings = List<LongString>()
  @evaluate_with(expression, edit strings, proof_only(stand_in.as_typed(expression)))
}

// The expression may have stand-ins for long strings, which are used up.
//
// Most brackets only decide whether each term is added or subtracted, so one running total will do.
// Those around a factor get a total of their own. Both kinds can be nested to any depth.
pub fn Calculator.evaluate_with(
  self,
  expression: [u8],
  edit strings: [LongString],
  typed: ProofOnly<Typed>,
) -> Bits {
  proved require are_packed(strings, expression, typed, 0)
  claim succeeds == (value_of_line(typed.text) is not none)
  claim if succeeds { value_of_line(typed.text) == result.value() }

  var scanner = Scanner.new(expression, typed), sum = Sum {}, outer = List<Outer>()
  var found: Factors? = none  // Most lines have no group, and needn't be searched.
  loop {
    decreases expression.size - scanner.at
    invariant are_packed(strings, expression, typed, scanner.at) and scanner.is_at_term()
    invariant value_of_line(typed.text)
      == line_value(typed.text, sum.with_factor(typed.text, scanner.factor()), outer)

    is_negative = scanner.eat_signs()
    spec start = scanner.place()
    if not scanner.is_at_point() and scanner.eat('(') {
      if found is none { found = Factors.find(expression) }
      if sum.product is none and found?.has(scanner.at - 1) == false {
        spec before = sum
        sum.open_group(is_negative)
        proof {
          if found is some(all) {
            factors.no_factor_is_missed(all, expression, typed, scanner.at - 1)
          }

          a_group_opens(before, sum, is_negative, typed.text, start)
        }
      } else {
        outer.push(Outer { sum: replace(edit sum, Sum {}), is_negative })
        proof a_factor_opens(sum, outer, typed.text, start)
      }

      continue
    }

    operand = scanner.operand(edit strings)
    sum.add_operand(@tables, is_negative, operand, edit scanner)
    sum.close_brackets(@tables, edit outer, edit scanner)
    if sum.product is none and not sum.start_term(edit scanner) {
      return sum.finish(@tables, outer, edit scanner)
    }
  }
}

// What's been read of the whole line, or of a factor in brackets.
type Sum {
  total: Total = Total.zero(),
  open_groups: List<Bool> = [],  // This says whether each is subtracted from the total.
  is_subtracted: Bool = false,   // This says it of the term that's being read.
  product: Product? = none,
}

// The start of a term, up to an operator that's waiting for its right side.
type Product { left: Gaussian, operator: u8, column: Int }
  claim grammar.joins_factors(@operator)

// A sum that's waiting for a factor in brackets, and whether the signs in front come to a minus.
type Outer { sum: Sum, is_negative: Bool }

fn Sum.open_group(edit self, is_negative: Bool) {
  @is_subtracted = @is_subtracted != is_negative
  @open_groups.push(@is_subtracted)
}

// Returns false unless a sign comes next. It belongs to the whole term, where any after it belong
// to the first factor. That matters to a quotient, since halves go upwards.
fn Sum.start_term(edit self, edit scanner: Scanner) -> Bool {
  proved require @product is none
  claim scanner.follows(old scanner) and result == is_sign((old scanner).next())
  claim @open_groups == old @open_groups
    and @total.value() == (old @total).value()
    and @product is none
  claim if result {
    scanner.is_at_term()
      and @with_factor(scanner.typed.text, scanner.factor()) == (old self).outcome(old scanner)
  } else {
    scanner.next() == (old scanner).next() and @outcome(scanner) == (old self).outcome(old scanner)
  }

  is_minus = scanner.eat('-')
  @is_subtracted = (@open_groups.last() == true) != is_minus
  proof if is_sign((old scanner).next()) {
    a_sign_starts_a_term(self, scanner.typed.text, (old scanner).place())
  }

  is_minus or scanner.eat('+')
}

// Reads any exponent after the operand, and any operator that carries its term on.
inline fn Sum.add_operand(
  edit self,
  tables: CarryTable,
  is_negative: Bool,
  take operand: Bits,
  edit scanner: Scanner,
) {
  spec goal = (old self).after_operand(
    (old scanner).typed.text,
    (old scanner).place(),
    is_negative,
    (old operand).value(),
  )
  claim if succeeds {
    scanner.follows(old scanner) and @is_ready(scanner) and @outcome(scanner) == goal
  }

  claim if fails { goal is none }

  if @product is none and not scanner.is_at_tight_operator() {
    @total.apply(tables, if @is_subtracted != is_negative { :subtract } else { :add }, operand)
  } else {
    @add_factor(tables, is_negative, operand, edit scanner)
  }
}

// A term stays as coordinates until its last factor. This is the rarer half of add_operand, whose
// claims cover it, and is kept apart so that plain sums stay quick.
fn Sum.add_factor(
  edit self,
  tables: CarryTable,
  is_negative: Bool,
  operand: Bits,
  edit scanner: Scanner,
) {
  var value = raise(Gaussian.of(operand), edit scanner)
  if is_negative { value = value.opposite() }
  if @product.take() is some(product) { value = product.with_right(value) }
  spec end = scanner.place()
  proof {
    blanks_leave_a_product(self, scanner.typed.text, end, value.value())
    if grammar.any_exponent(scanner.typed.text, (old scanner).place(), operand.value())
        is some(power) {
      blanks_leave_a_product(self, scanner.typed.text, power.end, value.value())
    }
  }

  if scanner.eat_product_operator() is some(operator) {
    @product = Product { left: value, operator, column: scanner.at }
  } else {
    proof a_term_ends(self, scanner.typed.text, end, value.value())
    @total.apply(tables, if @is_subtracted { :subtract } else { :add }, value.bits())
  }
}

fn Product.with_right(self, right: Gaussian) -> Gaussian {
  spec goal = grammar.applied(@operator, @left.value(), right.value())
  claim succeeds == (goal is not none)
  claim if succeeds { goal == result.value() }

  if @operator == '*' { return @left.times(right) }
  answer = if @operator == '/' { @left.quotient(right) } else { @left.remainder(right) }
  answer else fail Mistake { column: @column, problem: :divided_by_zero }
}

// When a factor's brackets close, the sum around them takes over.
fn Sum.close_brackets(
  edit self,
  tables: CarryTable,
  edit outer: List<Outer>,
  edit scanner: Scanner,
) {
  spec text = (old scanner).typed.text
  spec goal = line_value(text, (old self).outcome(old scanner), old outer)
  proved require @is_ready(scanner)
  claim if fails { goal is none }
  claim if succeeds {
    scanner.follows(old scanner)
      and @is_ready(scanner)
      and line_value(text, @outcome(scanner), outer) == goal
      and (@product is not none
        or (@open_groups.is_empty() and outer.is_empty())
        or scanner.next() != ')')
  }

  while @product is none
      and not (@open_groups.is_empty() and outer.is_empty())
      and scanner.eat(')') {
    decreases scanner.text.size - scanner.at
    invariant scanner.follows(old scanner) and @is_ready(scanner)
    invariant line_value(text, @outcome(scanner), outer) == goal

    if @open_groups.pop() is none and outer.pop() is some(around) {
      inner = replace(edit self, around.sum)
      @add_operand(tables, around.is_negative, inner.total.into_bits(tables), edit scanner)
    }
  }
}

// Nothing that could carry the sum on comes next, so the line has to end here.
inline fn Sum.finish(take self, tables: CarryTable, outer: [Outer], edit scanner: Scanner) -> Bits {
  spec goal = line_value((old scanner).typed.text, (old self).outcome(old scanner), outer)
  proved require @product is none, not is_sign(scanner.next())
  proved require (@open_groups.is_empty() and outer.is_empty()) or scanner.next() != ')'
  claim succeeds == (goal is not none)
  claim if succeeds { goal == result.value() }

  match scanner.peek() {
    some('^') => fail scanner.mistake(:second_exponent)
    some(_) => fail scanner.mistake(:expected_operator)
    none if @open_groups.is_empty() and outer.is_empty() => (take @total).into_bits(tables)
    none => fail scanner.mistake(:expected_close)
  }
}

// Raises the base to a power, if `^` comes next.
fn raise(take base: Gaussian, edit scanner: Scanner) -> Gaussian {
  spec goal =
    grammar.any_exponent((old scanner).typed.text, (old scanner).place(), (old base).value())
  claim succeeds == (goal is not none)
  claim if succeeds {
    scanner.follows(old scanner)
      and goal is some(power)
      and power.value == result.value()
      and after_blanks(scanner.typed.text, power.end)
        == after_blanks(scanner.typed.text, scanner.place())
  }

  if not scanner.eat('^') { return base }
  too_long = Mistake { column: scanner.at, problem: :too_long }
  powers.raise(base, scanner.exponent(), most_bits_in_a_power) else fail too_long
}
