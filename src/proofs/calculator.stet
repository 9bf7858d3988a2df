// Why running totals and lists of open brackets give a line its value.
part of calculator

// What a sum will be worth, and where it ends after any blanks, if a term has just ended.
spec fn after_term(text: [u8], at: Int, total: Exact, groups: [Bool]) -> Reading? {
  require 0 <= at <= text.size
  decreases groups.size

  rest = try grammar.later_terms(text, at)
  value = plus(total, signed(groups.last() == true, rest.value))
  if groups.is_empty() { return Reading { value, end: after_blanks(text, rest.end) } }
  after_term(text, try grammar.after(text, rest.end, ')'), value, groups[..groups.size - 1])
}

// The same, if a factor has just ended, and the term so far comes to `left`.
spec fn Sum.after_product(self, text: [u8], at: Int, left: Exact) -> Reading? {
  require 0 <= at <= text.size

  term = try grammar.later_factors(text, at, left)
  after_term(text, term.end, plus(@total.value(), signed(@is_subtracted, term.value)), @open_groups)
}

// The same, if this is the next factor.
spec fn Sum.with_factor(self, text: [u8], factor: Reading?) -> Reading? {
  Reading { value, end } = try factor
  if not 0 <= end <= text.size { return none }
  product = @product else return @after_product(text, end, value)
  @after_product(text, end, try grammar.applied(product.operator, product.left.value(), value))
}

// The same, if this operand has just ended.
spec fn Sum.after_operand(
  self,
  text: [u8],
  at: Int,
  is_negative: Bool,
  operand: Exact,
) -> Reading? {
  require 0 <= at <= text.size

  @with_factor(text, signed_reading(is_negative, grammar.any_exponent(text, at, operand)))
}

// The same, once an operand has been added.
spec fn Sum.outcome(self, scanner: Scanner) -> Reading? {
  if @product is none {
    after_term(scanner.typed.text, scanner.place(), @total.value(), @open_groups)
  } else {
    @with_factor(scanner.typed.text, scanner.factor())
  }
}

// What the line will be worth, if this is its innermost sum.
spec fn line_value(text: [u8], innermost: Reading?, outer: [Outer]) -> Exact? {
  decreases outer.size

  Reading { value, end } = try innermost
  if not 0 <= end <= text.size { return none }
  around = outer.last() else return if grammar.next(text, end) is none { value } else { none }
  closed = try grammar.after(text, end, ')')
  line_value(
    text,
    around.sum.after_operand(text, closed, around.is_negative, value),
    outer[..outer.size - 1],
  )
}

// An operator that waits for its right side isn't partway through a run of digits.
spec fn Sum.is_ready(self, scanner: Scanner) -> Bool { @product is none or scanner.is_at_term() }

proof fn a_term_ends(sum: Sum, text: [u8], at: Int, left: Exact) {
  require 0 <= at <= text.size, not grammar.joins_factors(grammar.next(text, at))

  spec total = plus(sum.total.value(), signed(sum.is_subtracted, left))
  claim sum.after_product(text, at, left)
    == after_term(text, after_blanks(text, at), total, sum.open_groups)
}

proof fn blanks_leave_a_product(sum: Sum, text: [u8], at: Int, left: Exact) {
  require 0 <= at <= text.size
  claim sum.after_product(text, after_blanks(text, at), left) == sum.after_product(text, at, left)
}

proof fn a_sign_starts_a_term(sum: Sum, text: [u8], at: Int) {
  require 0 <= at <= text.size, sum.product is none, is_sign(grammar.next(text, at))
  require sum.is_subtracted == ((sum.open_groups.last() == true) != (grammar.next(text, at) == '-'))
  claim sum.with_factor(text, grammar.factor(text, after_blanks(text, at) + 1))
    == after_term(text, at, sum.total.value(), sum.open_groups)
}

spec fn Sum.is_new(self) -> Bool {
  @total.value() == meaning.zero()
    and @open_groups.is_empty()
    and not @is_subtracted
    and @product is none
}

proof fn a_new_sum_is_an_expression(sum: Sum, text: [u8], at: Int) {
  require 0 <= at <= text.size, sum.is_new()
  claim sum.with_factor(text, grammar.factor(text, at))
    == if grammar.expression(text, at) is some(whole) {
      Reading { value: whole.value, end: after_blanks(text, whole.end) }
    } else {
      none
    }
}

spec fn is_at_group(text: [u8], at: Int) -> Bool {
  0 <= at <= text.size
    and grammar.after(text, at, '(') is some(inside)
    and not has_comma(text, inside)
}

proof fn a_group_is_a_factor(text: [u8], at: Int) {
  require is_at_group(text, at)
  claim grammar.factor(text, at)
    == if grammar.expression(text, after_blanks(text, at) + 1) is some(inner)
        and grammar.after(text, inner.end, ')') is some(end) {
          grammar.any_exponent(text, end, inner.value)
        } else {
          none
        }
}

proof fn a_group_opens(before: Sum, after: Sum, is_negative: Bool, text: [u8], at: Int) {
  require is_at_group(text, at)

  spec inside = after_blanks(text, at) + 1

  require factors.is_a_whole_term(text, inside)
  require before.product is none, after.product is none, after.total.value() == before.total.value()
  require after.is_subtracted == (before.is_subtracted != is_negative)
  require after.open_groups == before.open_groups + [after.is_subtracted]

  claim before.with_factor(text, signed_reading(is_negative, grammar.factor(text, at)))
    == after.with_factor(text, grammar.factor(text, inside))

  a_group_is_a_factor(text, at)
}

proof fn a_factor_opens(sum: Sum, outer: [Outer], text: [u8], at: Int) {
  require is_at_group(text, at), sum.is_new(), outer.size > 0

  spec around = outer[outer.size - 1]
  spec factor = signed_reading(around.is_negative, grammar.factor(text, at))
  claim line_value(text, around.sum.with_factor(text, factor), outer[..outer.size - 1])
    == line_value(
      text,
      sum.with_factor(text, grammar.factor(text, after_blanks(text, at) + 1)),
      outer,
    )

  a_group_is_a_factor(text, at)
  a_new_sum_is_an_expression(sum, text, after_blanks(text, at) + 1)
}
