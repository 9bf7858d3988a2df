// Raises a point to a power, unless that would be too long.
part proofs/powers

import big { Integer, power }
import ./bit_text
import ./gaussian { Gaussian }
import ./meaning { Exact, norm, raised, times }
import ./notation { are_bits, string_for, string_value }

// Returns none if the power's string would have more than `most_bits`.
pub fn raise(base: Gaussian, exponent: Int, most_bits: Size) -> Gaussian? {
  spec goal = raised(base.value(), exponent)
  require exponent >= 0
  claim (result is none) == (string_for(goal).size > most_bits)
  claim if result is some(found) { found.value() == goal }
  claim terminates
  claim never panics

  var product = Gaussian { x: Integer.from_int(1), y: Integer.from_int(0) }
  var square = copy base, left = exponent
  while left > 0 {
    decreases left
    invariant times(product.value(), raised(square.value(), left)) == goal

    // So the product never brings a far power of the square back towards the origin.
    invariant norm(product.value()) > 0 or norm(square.value()) == 0

    if is_far_too_long(square, left, most_bits, proof_only(product.value())) { return none }

    proof halving_the_exponent(product.value(), square.value(), left)
    if left % 2 == 1 { product = product.times(square) }
    left /= 2
    if left > 0 { square = square.times(square) }
  }

  bits = product.bits()
  proof bit_text.the_string_is_the_bits(bits)
  if bit_text.text_size(bits) > most_bits { none } else { product }
}

// Each factor doubles the power's distance from the origin at least so many times, and a string
// takes two bits for each doubling. This gets closer to the truth as the base grows, so a power is
// only worked out in full if it's within the limit, or very near it.
fn is_far_too_long(
  base: Gaussian,
  exponent: Int,
  most_bits: Size,
  factor: ProofOnly<Exact>,
) -> Bool {
  proved require exponent > 0, norm(factor) > 0 or norm(base.value()) == 0
  claim if result {
    string_for(times(factor, raised(base.value(), exponent))).size > most_bits
  }

  doublings = max(base.x.magnitude.bit_length(), base.y.magnitude.bit_length()) - 1
  if i128(doublings) * exponent <= most_bits.ceil_div(2) { return false }
  proof a_power_is_far(factor, base.value(), doublings, exponent)
  proof a_far_point_is_long(times(factor, raised(base.value(), exponent)), doublings * exponent)
  true
}
