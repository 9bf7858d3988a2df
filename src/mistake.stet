// Why an expression is refused, and where.
pub table Problem   | message: Str {
  expected_term     | "expected a bit string such as 1101, or a point such as (3, -2)"
  not_bits          | "a bit string has only zeros and ones, so write a number such as 12 as (12, 0)"
  expected_number   | "expected a whole number"
  too_large         | "this coordinate is too large, since it doesn't fit in 64 bits"
  expected_close    | "expected )"
  expected_operator | "expected +, -, *, /, % or ^"
  expected_exponent | "expected an exponent in plain digits, from 0 to 9223372036854775807"
  second_exponent   | "a power of a power needs brackets, as in (11^2)^3"
  divided_by_zero   | "can't divide by zero"
  too_long          | "this power is too long, since it would have more than 4,000,000 bits"
}

// Columns count from 1.
pub data Mistake { column: Int, problem: Problem }

Mistake is Shown {
  fn text(self) -> Text { "column {@column}: {@problem.message}" }
}
