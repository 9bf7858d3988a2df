// Adds or subtracts bit strings a byte at a time, by table.
part proofs/carry_table

import ./bits { Bits }
import ./digit
import ./meaning { Exact, after_digit, byte_value, exact, value_of, value_under }
import ./point { Point, origin }

pub table Operation | sign: Int {
  add               | 1
  subtract          | -1
}

// Each operation has this many carries, though not the same ones.
const carry_count = 15

// A table is two megabytes, so its rows are fetched this many bytes before they're needed.
const prefetch_distance = 16

// A position in a table's list of carries. The first is zero, which means no carry.
type Carry = u8 where it < carry_count

data Step { byte: u8, carry: Carry }

// What two bytes give with each carry.
type Row = [Step; carry_count]

// There's a row for each pair of bytes. With the carry as the last index, the place to look in
// memory is known long before the carry is.
pub type CarryTable { pub readonly operation: Operation, carries: List<Point>, rows: List<Row> }
  claim @carries.size == carry_count and @carries[0] == origin and @rows.size == 256 * 256
  claim every pair, row in @rows { is_right(row, column(@operation, pair), @carries) }

pub fn CarryTable.new(operation: Operation) -> CarryTable {
  claim result.operation == operation

  carries = find_carries(operation)

  // Only 1,433 of the pairs have different totals, so most rows are copies.
  var rows = List<Row>(), rows_by_total = Map<Point, Row>()
  for pair in 0..256 * 256 {
    invariant rows.size == pair
    invariant every done, row in rows { is_right(row, column(operation, done), carries) }
    invariant every total, row in rows_by_total { is_right(row, exact(total), carries) }

    left = digit.point_of(u8(pair / 256))
    right = digit.point_of(u8(pair % 256))
    total = Point { x: left.x + operation.sign * right.x, y: left.y + operation.sign * right.y }
    rows.push(rows_by_total.get_or_insert_by(total, () => make_row(total, carries)))
  }

  CarryTable { operation, carries, rows }
}

// Follows every column of two bits from every carry that's known, until no new one turns up.
fn find_carries(operation: Operation) -> List<Point> {
  claim result.size == carry_count and result[0] == origin

  var carries: List<Point> = [origin], done = 0
  while done < carries.size {
    Point { x, y } = carries[done]
    for bits in [0, 1, operation.sign, 1 + operation.sign] {
      // Leave the result's bit behind, and divide the rest by i - 1.
      rest = x + bits - (x + bits + y).floor_mod(2)
      _ = carries.push_unique(Point { x: (y - rest) / 2, y: -(y + rest) / 2 })
    }

    done += 1
  }

  if carries.size != carry_count { panic("each operation has fifteen carries") }
  carries
}

fn make_row(total: Point, carries: [Point]) -> Row {
  require carries.size == carry_count
  claim is_right(result, exact(total), carries)

  var row = [Step { byte: 0, carry: 0 }; carry_count]
  for at in 0..carry_count {
    split = digit.split(total.plus(carries[at]))
    next = carries.find(split.rest) else panic("a carry only leads to carries")
    row[at] = Step { byte: split.byte, carry: Carry(next) }
  }

  row
}

// Returns left + right or left - right. It works in left's own memory, and stops once the right
// side and the carry have run out, so a short string is quick to add to a long one.
pub fn CarryTable.apply(self, take left: Bits, right: Bits) -> Bits {
  claim result.value() == combined(@operation, (old left).value(), right.value())
  claim terminates
  claim never panics

  spec goal = combined(@operation, left.value(), right.value())
  var bytes = left.into_bytes(), carry: Carry = 0, at = 0
  spec unpadded = bytes
  bytes.grow_to(right.bytes.size, 0)
  proof padding_adds_nothing(unpadded, bytes)

  while at < bytes.size and (at < right.bytes.size or carry != 0) {
    decreases bytes.size - at
    invariant @outcome(bytes, right.bytes, at, carry) == goal

    ahead = at + prefetch_distance
    if ahead < right.bytes.size { @rows.prefetch(256 * Int(bytes[ahead]) + right.bytes[ahead]) }

    other = if at < right.bytes.size { right.bytes[at] } else { 0 }
    step = @step(bytes[at], other, carry)
    proof a_step_keeps_the_outcome(self, bytes, right.bytes, at, carry, other, step)
    bytes[at] = step.byte
    carry = step.carry
    at += 1
  }

  // A carry is a point, so the last one's own string goes on top. That's why a sum always ends,
  // where carrying 110 from column to column would go on for ever in 11 + 111.
  top = Bits.of(@carries[carry])
  proof the_last_carry_goes_on_top(self, bytes, right.bytes, at, carry, top)
  bytes.extend(top.bytes)
  Bits.of_bytes(bytes)
}

inline fn CarryTable.step(self, left: u8, right: u8, carry: Carry) -> Step {
  claim is_right_step(
    result,
    combined(@operation, byte_value(left), byte_value(right)),
    @carries,
    carry,
  )

  @rows[256 * Int(left) + right][carry]
}

// Ordinary arithmetic on coordinates.
pub spec fn combined(operation: Operation, left: Exact, right: Exact) -> Exact {
  match operation {
    :add => Exact { x: left.x + right.x, y: left.y + right.y }
    :subtract => Exact { x: left.x - right.x, y: left.y - right.y }
  }
}

spec fn column(operation: Operation, pair: Int) -> Exact {
  combined(
    operation,
    byte_value(u8(pair.floor_div(256).floor_mod(256))),
    byte_value(u8(pair.floor_mod(256))),
  )
}

spec fn is_right(row: Row, total: Exact, carries: [Point]) -> Bool {
  every carry in 0..carry_count { is_right_step(row[carry], total, carries, carry) }
}

spec fn is_right_step(step: Step, total: Exact, carries: [Point], carry: Int) -> Bool {
  carries.size == carry_count
    and 0 <= carry < carry_count
    and after_digit(exact(carries[step.carry]), step.byte)
      == combined(:add, total, exact(carries[carry]))
}
