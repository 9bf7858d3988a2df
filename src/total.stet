// A running total that's quick to add to, however long it has grown.
//
// A carry can run the whole length of a string such as 1010...10, and run back for the next term.
// So the total is kept in parts, and a term is only joined to parts that aren't much longer than it
// is.
import ./bits { Bits }
import ./carry_table { CarryTable, Operation, combined }
import ./meaning { Exact, plus }

// Each part is more than twice as long as the next.
pub type Total { parts: List<Bits> = [] }

pub spec fn Total.value(self) -> Exact { sum_of(@parts) }

spec fn sum_of(parts: [Bits]) -> Exact {
  if parts.is_empty() { return meaning.zero() }
  plus(sum_of(parts[..parts.size - 1]), parts[parts.size - 1].value())
}

pub fn Total.zero() -> Total {
  claim result.value() == meaning.zero()

  Total {}
}

pub fn Total.apply(edit self, tables: CarryTable, operation: Operation, take term: Bits) {
  claim @value() == combined(operation, (old self).value(), (old term).value())
  claim terminates
  claim never panics

  spec goal = combined(operation, @value(), term.value())
  last = @pop_near(term.bytes.size) else Bits.zero()
  var part = joined(tables, operation, last, term)
  while @pop_near(part.bytes.size) is some(longer) {
    decreases @parts.size
    invariant plus(@value(), part.value()) == goal

    part = joined(tables, :add, longer, part)
  }

  @parts.push(part)
}

// Removes the shortest part, unless it's more than twice this size.
fn Total.pop_near(edit self, size: Size) -> Bits? {
  if (try @parts.last()).bytes.size > 2 * size { none } else { @parts.pop() }
}

pub fn Total.into_bits(take self, tables: CarryTable) -> Bits {
  claim result.value() == (old self).value()
  claim terminates
  claim never panics

  spec goal = @value()
  var parts = take @parts, sum = Bits.zero()
  while parts.pop() is some(part) {
    decreases parts.size
    invariant plus(sum_of(parts), sum.value()) == goal

    sum = joined(tables, :add, sum, part)
  }

  sum
}

// Adds the shorter string to the longer one, which is quicker.
fn joined(tables: CarryTable, operation: Operation, take left: Bits, take right: Bits) -> Bits {
  claim result.value() == combined(operation, left.value(), right.value())

  if operation is :subtract or left.bytes.size >= right.bytes.size {
    tables.apply(operation, left, right)
  } else if left.bytes.is_empty() {
    right
  } else {
    tables.apply(:add, right, left)
  }
}
