// Multiplies whole numbers of any size, by Karatsuba's method.
//
// big's own `mul` is quicker on the longest, but it recurses, and then no line could be proved
// not to run out of stack. So this keeps a list of jobs instead.
part proofs/karatsuba

import big { Integer, Nat, power }

// Long multiplication is quicker if either number has no more bits than this.
const short_size = 4096

// big.mul_mod refuses a number that has more bits than this.
const mul_mod_limit = 1 << 46

// Multiplying leaves a product, and joining replaces three with one.
type Job = multiply(Nat, Nat) | join(shift: Size)

pub fn multiply(a: Integer, b: Integer) -> Integer {
  claim result.value() == a.value() * b.value()
  claim terminates
  claim never panics

  magnitude = if is_short(a.magnitude, b.magnitude) {
    long_multiply(a.magnitude, b.magnitude)
  } else {
    multiply_by_halves(a.magnitude, b.magnitude)
  }

  Integer.from_sign_and_magnitude(a.negative != b.negative, magnitude)
}

fn is_short(a: Nat, b: Nat) -> Bool {
  min(a.bit_length(), b.bit_length()) <= short_size
    and max(a.bit_length(), b.bit_length()) <= mul_mod_limit
}

// mul_mod doesn't recurse, and this modulus is too large to change the product.
fn long_multiply(a: Nat, b: Nat) -> Nat {
  proved require is_short(a, b)
  claim result.value() == a.value() * b.value()

  proof a_product_fits(a.value(), a.bit_length(), b.value(), b.bit_length())
  modulus = Nat.from_u64(1).shl(a.bit_length() + b.bit_length())
  big.mul_mod(a, b, modulus) else panic("they're within its limit")
}

fn multiply_by_halves(a: Nat, b: Nat) -> Nat {
  claim result.value() == a.value() * b.value()

  var jobs: List<Job> = [:multiply(copy a, copy b)], products = List<Nat>()
  while jobs.pop() is some(job) {
    decreases work_left(jobs)
    invariant outcome(jobs, values(products)) == a.value() * b.value()

    spec before = values(products)
    match job {
      :multiply(left, right) if is_short(left, right) => {
        products.push(long_multiply(left, right))
        prove values(products) == before + [left.value() * right.value()]
      }
      :multiply(left, right) => split(left, right, edit jobs, proof_only(products))
      :join(shift) => join(edit products, shift)
    }
  }

  products.pop() else panic("the jobs leave one product")
}

// The last job is done first.
fn split(a: Nat, b: Nat, edit jobs: List<Job>, products: ProofOnly<List<Nat>>) {
  proved require not is_short(a, b)
  claim outcome(jobs, values(products))
    == outcome(old jobs, values(products) + [a.value() * b.value()])
  claim work_left(jobs) <= work_left(old jobs) + a.value() + b.value()

  size = max(a.bit_length(), b.bit_length())
  shift = 64 * (size / 128)
  (a_high, a_low) = (a.shr(shift), a.low_bits(shift))
  (b_high, b_low) = (b.shr(shift), b.low_bits(shift))
  proof halves_are_smaller(a.value(), b.value(), size, shift)

  // The sums' product holds both cross products, so three products do the work of four.
  proof three_products_will_do(a_high.value(), a_low.value(), b_high.value(), b_low.value(), shift)
  jobs.push(:join(shift))
  jobs.push(:multiply(a_high.add(a_low), b_high.add(b_low)))
  jobs.push(:multiply(a_low, b_low))
  jobs.push(:multiply(a_high, b_high))
  proof three_jobs_and_a_join(jobs, values(products), shift, a.value() * b.value())
}

fn join(edit products: List<Nat>, shift: Size) {
  proved require joined(values(products), shift) is not none
  claim joined(values(old products), shift) == values(products)

  sums = products.pop() else panic("a join follows three products")
  lows = products.pop() else panic("a join follows three products")
  highs = products.pop() else panic("a join follows three products")
  middle = sums.checked_sub(highs.add(lows)) else panic("the sums' product includes the others")
  products.push(highs.shl(shift).add(middle).shl(shift).add(lows))
}
