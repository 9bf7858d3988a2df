// What dividing promises, and why a rounded quotient leaves a small remainder.
part of gaussian

// Only zero can't be divided by. So Euclid's algorithm always has a next step, and comes to an end.
pub proof fn a_remainder_is_small(a: Exact, b: Exact) {
  claim (divided(a, b) is none) == (b == meaning.zero())
  claim (left_over(a, b) is none) == (b == meaning.zero())
  claim if divided(a, b) is some(quotient) and left_over(a, b) is some(remainder) {
    plus(times(quotient, b), remainder) == a and 2 * norm(remainder) <= norm(b)
  }

  if left_over(a, b) is some(remainder) {
    rounding_leaves_half(a, b)
    a_short_remainder(remainder, b)
  }
}

// So a remainder is zero just if one point divides the other.
pub proof fn dividing_undoes_multiplying(a: Exact, b: Exact) {
  require b != meaning.zero()
  claim divided(times(a, b), b) == a and left_over(times(a, b), b) == meaning.zero()

  product = times(a, b)
  prove product.x * b.x + product.y * b.y == a.x * norm(b)
  prove product.y * b.x - product.x * b.y == a.y * norm(b)
  a_whole_number_stays(a.x, norm(b))
  a_whole_number_stays(a.y, norm(b))
}

pub proof fn dividing_by_the_base_drops_a_bit(above: Exact, bit: Int) {
  require 0 <= bit <= 1
  claim divided(meaning.after_bit(above, bit), Exact { x: -1, y: 1 }) == above
}

pub proof fn norms_multiply(a: Exact, b: Exact) { claim norm(times(a, b)) == norm(a) * norm(b) }

proof fn rounding_down(number: Int, divisor: Int) {
  require divisor > 0

  spec whole = number.abs() / divisor
  claim number.floor_div(divisor)
    == if number >= 0 { whole } else { -whole - Int(number.abs() % divisor != 0) }
}

proof fn a_whole_number_stays(number: Int, scale: Int) {
  require scale > 0
  claim meaning.nearest(number * scale, scale) == number
}

// Each coordinate of the exact quotient is from -1/2 to 1/2.
spec fn is_within_half(a: Exact, b: Exact) -> Bool {
  scaled = times(a, Exact { x: b.x, y: -b.y })
  -norm(b) <= 2 * scaled.x <= norm(b) and -norm(b) <= 2 * scaled.y <= norm(b)
}

proof fn rounding_leaves_half(a: Exact, b: Exact) {
  require norm(b) > 0
  claim left_over(a, b) is some(remainder) and is_within_half(remainder, b)
}

proof fn a_short_remainder(remainder: Exact, b: Exact) {
  require norm(b) > 0, is_within_half(remainder, b)
  claim 2 * norm(remainder) <= norm(b)

  mirrored = Exact { x: b.x, y: -b.y }
  scaled = times(remainder, mirrored)
  halves_are_short(scaled.x, scaled.y, norm(remainder), norm(b))
}

proof fn halves_are_short(x: Int, y: Int, size: Int, scale: Int) {
  require scale > 0,
    -scale <= 2 * x <= scale,
    -scale <= 2 * y <= scale,
    x * x + y * y == size * scale
  claim 2 * size <= scale
}
