// Why a run of right steps gives the right sum.
part of carry_table

// What the answer will be worth, if the bytes below `at` are finished.
spec fn CarryTable.outcome(self, left: [u8], right: [u8], at: Size, carry: Carry) -> Exact {
  value_under(left[..min(at, left.size)], @still_to_do(left, right, at, carry))
}

// What the result's bytes from `at` upwards have to be worth.
spec fn CarryTable.still_to_do(self, left: [u8], right: [u8], at: Size, carry: Carry) -> Exact {
  rest = combined(
    @operation,
    value_of(left[min(at, left.size)..]),
    value_of(right[min(at, right.size)..]),
  )
  combined(:add, rest, exact(@carries[carry]))
}

proof fn padding_adds_nothing(bytes: [u8], padded: [u8]) {
  require bytes.is_prefix_of(padded), every at in bytes.size..padded.size { padded[at] == 0 }
  claim value_of(padded) == value_of(bytes)
  decreases padded.size

  if not padded.is_empty() {
    padding_adds_nothing(bytes[min(1, bytes.size)..], padded[1..])
  }
}

proof fn a_step_keeps_the_outcome(
  table: CarryTable,
  left: [u8],
  right: [u8],
  at: Size,
  carry: Carry,
  other: u8,
  step: Step,
) {
  require at < left.size, other == if at < right.size { right[at] } else { 0 }
  require is_right_step(
    step,
    combined(table.operation, byte_value(left[at]), byte_value(other)),
    table.carries,
    carry,
  )
  claim table.outcome(left.with_item_at(at, step.byte), right, at + 1, step.carry)
    == table.outcome(left, right, at, carry)

  next = left.with_item_at(at, step.byte)
  above = table.still_to_do(next, right, at + 1, step.carry)
  prove table.still_to_do(left, right, at, carry) == after_digit(above, step.byte)
  meaning.byte_moves_down(left[..at], step.byte, above)
}

proof fn the_last_carry_goes_on_top(
  table: CarryTable,
  left: [u8],
  right: [u8],
  at: Size,
  carry: Carry,
  top: Bits,
) {
  require right.size <= at <= left.size, at == left.size or carry == 0
  require top.value() == exact(table.carries[carry])
  claim table.outcome(left, right, at, carry) == value_of(left + top.bytes)

  if at == left.size {
    // The carry is all that's left to do.
    meaning.parts_join(left, top.bytes)
  } else {
    // The sum stopped early, so there's no carry, and the higher bytes stay as they are.
    bits.zero_has_no_bytes(top)
    meaning.parts_join(left[..at], left[at..])
  }
}
