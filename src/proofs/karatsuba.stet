// Why the jobs come to an end, and leave the product.
part of karatsuba

spec fn values(products: [Nat]) -> [Int] { products.map(product => product.value()) }

// The one product that will be left when the jobs are done.
spec fn outcome(jobs: [Job], products: [Int]) -> Int? {
  decreases jobs.size

  job = jobs.last() else return if products.size == 1 { products[0] } else { none }
  match job {
    :multiply(a, b) => outcome(jobs[..jobs.size - 1], products + [a.value() * b.value()])
    :join(shift) => outcome(jobs[..jobs.size - 1], try joined(products, shift))
  }
}

spec fn joined(products: [Int], shift: Int) -> [Int]? {
  at = products.size - 3
  if at < 0 or products[at + 2] < products[at] + products[at + 1] { return none }
  products[..at] + [whole(products[at], products[at + 1], products[at + 2], power(2, shift))]
}

spec fn whole(highs: Int, lows: Int, sums: Int, place: Int) -> Int {
  (highs * place + sums - highs - lows) * place + lows
}

spec fn work_left(jobs: [Job]) -> Int {
  claim result >= 0

  job = jobs.last() else return 0
  work_left(jobs[..jobs.size - 1])
    + 1
    + if job is :multiply(a, b) { a.value() + b.value() } else { 0 }
}

spec fn product_of(job: Job) -> Int? {
  if job is :multiply(a, b) { a.value() * b.value() } else { none }
}

proof fn three_jobs_and_a_join(jobs: [Job], products: [Int], shift: Int, product: Int) {
  spec at = jobs.size - 4

  require at >= 0, jobs[at] is :join(bits) and bits == shift
  require product_of(jobs[at + 1]) is some(sums)
    and product_of(jobs[at + 2]) is some(lows)
    and product_of(jobs[at + 3]) is some(highs)
    and sums >= highs + lows
    and whole(highs, lows, sums, power(2, shift)) == product

  claim outcome(jobs, products) == outcome(jobs[..at], products + [product])
}

proof fn three_products_will_do(a_high: Int, a_low: Int, b_high: Int, b_low: Int, shift: Int) {
  require a_high >= 0, a_low >= 0, b_high >= 0, b_low >= 0

  spec place = power(2, shift)
  spec sums = (a_high + a_low) * (b_high + b_low)
  claim sums >= a_high * b_high + a_low * b_low
  claim whole(a_high * b_high, a_low * b_low, sums, place)
    == (a_high * place + a_low) * (b_high * place + b_low)
}

proof fn halves_are_smaller(a: Int, b: Int, size: Int, shift: Int) {
  require a >= 0, b >= 0, 3 <= shift <= size - 3, max(a, b) >= power(2, size - 1)

  spec place = power(2, shift)
  claim 2 * (a / place + a % place + b / place + b % place) + 4 <= a + b

  big.power_of_two_is_monotonic(3, shift)
  big.power_of_two_is_monotonic(shift + 2, size - 1)
}

proof fn a_product_fits(a: Int, a_size: Int, b: Int, b_size: Int) {
  require 0 <= a < power(2, a_size), 0 <= b < power(2, b_size), a_size >= 0, b_size >= 0
  claim 0 <= a * b < power(2, a_size + b_size)

  big.exponents_add(2, a_size, b_size)
}
