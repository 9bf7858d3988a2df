// Why a run of right steps gives the right sum.
part of carry_table

// What the answer will be worth, if the bytes below `at` are finished.
pub spec fn outcome(
  operation: Operation,
  left: [u8],
  right: [u8],
  at: Size,
  carry: Carry,
) -> Exact {
  value_under(left[..min(at, left.size)], still_to_do(operation, left, right, at, carry))
}

// What the result's bytes from `at` upwards have to be worth.
spec fn still_to_do(
  operation: Operation,
  left: [u8],
  right: [u8],
  at: Size,
  carry: Carry,
) -> Exact {
  rest = combined(
    operation,
    value_of(left[min(at, left.size)..]),
    value_of(right[min(at, right.size)..]),
  )
  combined(:add, rest, exact(point_of(carry)))
}

proof fn padding_adds_nothing(bytes: [u8], padded: [u8]) {
  require bytes.is_prefix_of(padded), every at in bytes.size..padded.size { padded[at] == 0 }
  claim value_of(padded) == value_of(bytes)
  decreases padded.size

  if not padded.is_empty() {
    padding_adds_nothing(bytes[min(1, bytes.size)..], padded[1..])
  }
}

pub proof fn a_step_keeps_the_outcome(
  operation: Operation,
  left: [u8],
  right: [u8],
  at: Size,
  carry: Carry,
  other: u8,
  step: Step,
) {
  require at < left.size, other == if at < right.size { right[at] } else { 0 }
  require is_right_step(step, operation, left[at], other, carry)
  claim outcome(operation, left.with_item_at(at, step.byte), right, at + 1, step.carry)
    == outcome(operation, left, right, at, carry)

  next = left.with_item_at(at, step.byte)
  above = still_to_do(operation, next, right, at + 1, step.carry)
  prove still_to_do(operation, left, right, at, carry) == after_digit(above, step.byte)
  meaning.byte_moves_down(left[..at], step.byte, above)
}

proof fn the_last_carry_goes_on_top(
  operation: Operation,
  left: [u8],
  right: [u8],
  at: Size,
  carry: Carry,
  top: Bits,
) {
  require right.size <= at <= left.size, at == left.size or carry == no_carry
  require top.value() == exact(point_of(carry))
  claim outcome(operation, left, right, at, carry) == value_of(left + top.bytes)

  if at == left.size {
    // The carry is all that's left to do.
    meaning.parts_join(left, top.bytes)
  } else {
    // The sum stopped early, so there's no carry, and the higher bytes stay as they are.
    bits.zero_has_no_bytes(top)
    meaning.parts_join(left[..at], left[at..])
  }
}
