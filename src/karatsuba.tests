import sim

// Runs of zeros and of ones make empty halves and long carries.
fn any_number(most_limbs: Int) -> Integer {
  var limbs = List<u64>()
  size = Sim.below(most_limbs + 1)
  while limbs.size < size {
    limb = sim.one_of([0, u64.max_value(), u64(Sim.below(1 << 62)) *% 0x9e37_79b9_7f4a_7c15])
    limbs.grow_by(1 + Sim.below(1 + size / 4), limb)
  }

  Integer.from_sign_and_magnitude(Sim.below(2) == 0, Nat.from_limbs(limbs))
}

test "a product is the library's, whether its numbers are short, long or one of each" {
  (a, b) = (any_number(each(2, 70, 700)), any_number(each(2, 70, 700)))
  expect multiply(a, b) == a.mul(b)
}

test "a product is the library's around the sizes where splitting starts" {
  size = each(1, 2, 4) * short_size + each(-1, 0, 1)
  a = Integer.from_int(1).shl(size).add_int(each(-1, 0, 1))
  expect multiply(a, a.neg()) == a.mul(a.neg())
}
