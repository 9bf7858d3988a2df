// Adds or subtracts bit strings a byte at a time, by table.
//
// What a carry and two bytes give depends only on the total of their three points. So each has an
// offset into a grid of totals, and the three offsets add up to the place of their step. That keeps
// the tables small enough for the processor's nearest cache.
import ./bits { Bits }
import ./digit
import ./meaning { Exact }
import ./point { Point }

pub table Operation | sign: Int {
  add               | 1
  subtract          | -1
}

// The grid has this many cells for each x.
const stride = 64

// Offsets are measured from these corners, so that none is negative.
const byte_corner = Point { x: -13, y: -14 }
const carry_corner = Point { x: -2, y: -2 }

// The offset of a byte's point, or of its opposite.
type Offset = u16 where it <= 26 * stride + 28

// A carry is a point whose coordinates are from -2 to 2, and is kept as its offset.
pub type Carry = u16 where it <= 4 * stride + 4

pub const no_carry: Carry = 2 * stride + 2

const step_count = 2 * (26 * stride + 28) + 4 * stride + 4 + 1

pub data Step { byte: u8, carry: Carry }

// The offsets are listed by operation and then by byte.
pub type CarryTable { offsets: [[Offset; 256]; 2], steps: [Step; step_count] }
  claim every byte in 0..256 { @offsets[0][byte] == offset_of(digit.point_of(u8(byte)), 1) }
  claim every byte in 0..256 { @offsets[1][byte] == offset_of(digit.point_of(u8(byte)), -1) }
  claim every place in 0..step_count { @steps[place] == step_at(place) }

pub fn CarryTable.new() -> CarryTable {
  var offsets = [[Offset(0); 256]; 2]
  for byte in 0..256 {
    offsets[0][byte] = offset_of(digit.point_of(u8(byte)), 1)
    offsets[1][byte] = offset_of(digit.point_of(u8(byte)), -1)
  }

  var steps = [Step { byte: 0, carry: no_carry }; step_count]
  for place in 0..step_count { steps[place] = step_at(place) }
  CarryTable { offsets, steps }
}

inline fn offset_of(point: Point, sign: Int) -> Offset {
  Offset(stride * (sign * point.x - byte_corner.x) + sign * point.y - byte_corner.y)
}

fn step_at(place: Int) -> Step {
  require 0 <= place < step_count

  total = Point {
    x: place / stride + 2 * byte_corner.x + carry_corner.x,
    y: place % stride + 2 * byte_corner.y + carry_corner.y,
  }

  split = digit.split(total)
  carry = stride * (split.rest.x - carry_corner.x) + split.rest.y - carry_corner.y
  Step { byte: split.byte, carry: Carry(carry) }
}

fn point_of(carry: Carry) -> Point {
  Point { x: Int(carry) / stride + carry_corner.x, y: Int(carry) % stride + carry_corner.y }
}

// Returns the result's byte and the next carry, for one column of a sum or a difference.
pub inline fn CarryTable.step(
  self,
  operation: Operation,
  left: u8,
  right: u8,
  carry: Carry,
) -> Step {
  @steps[Int(@offsets[0][left]) + @offsets[Int(operation)][right] + carry]
}

// Returns left + right or left - right. It works in left's own memory, and stops once the right
// side and the carry have run out, so a short string is quick to add to a long one.
pub fn CarryTable.apply(self, operation: Operation, take left: Bits, right: Bits) -> Bits {
  tested claim result.value() == combined(operation, (old left).value(), right.value())
  tested claim never panics

  var bytes = left.into_bytes(), carry = no_carry
  bytes.grow_to(right.bytes.size, 0)
  for at, other in right.bytes {
    step = @step(operation, bytes[at], other, carry)
    bytes[at] = step.byte
    carry = step.carry
  }

  var at = right.bytes.size
  while at < bytes.size and carry != no_carry {
    step = @step(operation, bytes[at], 0, carry)
    bytes[at] = step.byte
    carry = step.carry
    at += 1
  }

  // A carry is a point, so the last one's own string goes on top. That's why a sum always ends,
  // where carrying 110 from column to column would go on for ever in 11 + 111.
  top = Bits.of(point_of(carry))
  bytes.extend(top.bytes)
  Bits.of_bytes(bytes)
}

// Ordinary arithmetic on coordinates.
pub spec fn combined(operation: Operation, left: Exact, right: Exact) -> Exact {
  match operation {
    :add => Exact { x: left.x + right.x, y: left.y + right.y }
    :subtract => Exact { x: left.x - right.x, y: left.y - right.y }
  }
}
