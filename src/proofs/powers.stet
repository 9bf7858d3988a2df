// Why squaring gives the power, and why a power that's far from the origin has a long string.
part of powers

proof fn factors_regroup(a: Exact, b: Exact, c: Exact) {
  claim times(times(a, b), c) == times(a, times(b, c)) and times(a, b) == times(b, a)
}

proof fn a_power_of_a_square(base: Exact, half: Int) {
  require half >= 0
  claim raised(times(base, base), half) == raised(base, 2 * half)
  decreases half

  if half > 0 {
    a_power_of_a_square(base, half - 1)
    factors_regroup(raised(base, 2 * half - 2), base, base)
  }
}

proof fn halving_the_exponent(product: Exact, square: Exact, left: Int) {
  require left > 0, norm(product) > 0 or norm(square) == 0

  spec next = if left % 2 == 1 { times(product, square) } else { product }
  claim times(next, raised(times(square, square), left / 2)) == times(product, raised(square, left))
  claim norm(next) > 0 or (norm(square) == 0 and norm(times(square, square)) == 0)

  a_power_of_a_square(square, left / 2)
}

proof fn a_coordinate_is_far(value: Exact, doublings: Int) {
  require doublings >= 0, max(value.x.abs(), value.y.abs()) >= power(2, doublings)
  claim norm(value) >= power(2, 2 * doublings)

  big.exponents_add(2, doublings, doublings)
}

proof fn squares_keep_order(low: Int, high: Int) {
  require 0 <= low <= high
  claim low * low <= high * high
}

proof fn norms_grow(base: Exact, doublings: Int, exponent: Int) {
  require doublings >= 0, exponent >= 0, norm(base) >= power(2, doublings)
  claim norm(raised(base, exponent)) >= power(2, doublings * exponent)
  decreases exponent

  if exponent > 0 {
    lower = raised(base, exponent - 1)
    norms_grow(base, doublings, exponent - 1)
    gaussian.norms_multiply(lower, base)
    big.exponents_add(2, doublings * (exponent - 1), doublings)
  }
}

proof fn a_power_is_far(factor: Exact, base: Exact, doublings: Int, exponent: Int) {
  require doublings >= 0, exponent >= 0, norm(factor) > 0 or norm(base) == 0
  require max(base.x.abs(), base.y.abs()) >= power(2, doublings)
  claim norm(times(factor, raised(base, exponent))) >= power(2, 2 * (doublings * exponent))

  a_coordinate_is_far(base, doublings)
  norms_grow(base, 2 * doublings, exponent)
  gaussian.norms_multiply(factor, raised(base, exponent))
}

// Two more bits turn a point by a right angle, double it, and move each coordinate by one at most.
proof fn a_short_string_is_near(text: [u8], doublings: Int) {
  require text.size <= 2 * doublings
  claim max(string_value(text).x.abs(), string_value(text).y.abs()) < power(2, doublings)
  decreases doublings

  if not text.is_empty() {
    above = text[..text.size - 1]
    a_short_string_is_near(above[..max(above.size - 1, 0)], doublings - 1)
  }
}

proof fn a_far_point_is_long(value: Exact, doublings: Int) {
  require doublings > 0, norm(value) >= power(2, 2 * doublings)
  claim string_for(value).size > 2 * (doublings - 1)

  if string_for(value).size <= 2 * (doublings - 1) {
    notation.a_string_is_worth_its_point(value)
    a_short_string_is_near(string_for(value), doublings - 1)
    squares_keep_order(value.x.abs(), power(2, doublings - 1))
    squares_keep_order(value.y.abs(), power(2, doublings - 1))
    big.exponents_add(2, doublings - 1, doublings - 1)
  }
}
