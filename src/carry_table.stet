// Adds or subtracts bit strings a byte at a time, by table.
//
// What a carry and two bytes give depends only on the total of their three points. So each has an
// offset into a grid of totals, and the three offsets add up to the place of their step. That keeps
// the tables small enough for the processor's nearest cache.
part proofs/carry_table

import ./bits { Bits }
import ./digit
import ./meaning { Exact, after_digit, byte_value, exact, value_of, value_under }
import ./point { Point }

pub table Operation | sign: Int {
  add               | 1
  subtract          | -1
}

// The grid has this many cells for each x.
const stride = 64

// A byte's point and its opposite are at most this far from the origin, in x and in y. See the
// claim on digit.point_of.
const reach_x = 13
const reach_y = 14

// Offsets are measured from these corners, so that none is negative.
const byte_corner = Point { x: -reach_x, y: -reach_y }
const carry_corner = Point { x: -2, y: -2 }

// These are the offsets of the opposite corners.
const last_offset = 2 * reach_x * stride + 2 * reach_y
const last_carry = 4 * stride + 4

// The offset of a byte's point, or of its opposite.
type Offset = u16 where it <= last_offset

// A carry is a point whose coordinates are from -2 to 2, and is kept as its offset.
pub type Carry = u16 where it <= last_carry and it % stride <= 4

pub const no_carry: Carry = 2 * stride + 2

// A step's place is two bytes' offsets and a carry's.
const step_count = 2 * last_offset + last_carry + 1

pub data Step { byte: u8, carry: Carry }

// The offsets are listed by operation and then by byte.
pub type CarryTable {
  offsets: [[Offset; 256]; 2],
  bytes: [u8; step_count],
  carries: [Carry; step_count],
}
  claim every byte in 0..256 { @offsets[0][byte] == offset_of(digit.point_of(u8(byte)), 1) }
  claim every byte in 0..256 { @offsets[1][byte] == offset_of(digit.point_of(u8(byte)), -1) }
  claim every place in 0..step_count {
    Step { byte: @bytes[place], carry: @carries[place] } == step_at(place)
  }

pub fn CarryTable.new() -> CarryTable {
  var offsets = [[Offset(0); 256]; 2]
  for byte in 0..256 {
    offsets[0][byte] = offset_of(digit.point_of(u8(byte)), 1)
    offsets[1][byte] = offset_of(digit.point_of(u8(byte)), -1)
  }

  var bytes = [u8(0); step_count], carries = [no_carry; step_count]
  for place in 0..step_count {
    step = step_at(place)
    bytes[place] = step.byte
    carries[place] = step.carry
  }

  CarryTable { offsets, bytes, carries }
}

inline fn offset_of(point: Point, sign: Int) -> Offset {
  Offset(stride * (sign * point.x - byte_corner.x) + sign * point.y - byte_corner.y)
}

fn step_at(place: Int) -> Step {
  require 0 <= place < step_count

  total = Point {
    x: place / stride + 2 * byte_corner.x + carry_corner.x,
    y: place % stride + 2 * byte_corner.y + carry_corner.y,
  }

  split = digit.split(total)
  carry = stride * (split.rest.x - carry_corner.x) + split.rest.y - carry_corner.y
  Step { byte: split.byte, carry: Carry(carry) }
}

fn point_of(carry: Carry) -> Point {
  Point { x: Int(carry) / stride + carry_corner.x, y: Int(carry) % stride + carry_corner.y }
}

pub spec fn carried(carry: Carry) -> Exact { exact(point_of(carry)) }

// Returns the result's byte for one column of a sum or a difference, and updates the carry.
pub inline fn CarryTable.step(
  self,
  operation: Operation,
  left: u8,
  right: u8,
  edit carry: Carry,
) -> u8 {
  claim is_right_step(Step { byte: result, carry }, operation, left, right, old carry)

  place = Int(@offsets[0][left]) + @offsets[Int(operation)][right] + carry
  carry = @carries[place]
  @bytes[place]
}

// The same steps convert a point, whose columns are a digit in base 16 from each coordinate. The
// two digits take the place of both bytes, so they're measured from twice the corner, and go up
// to 15.
pub type DigitsOffset = u16 where it <= (15 + 2 * reach_x) * stride + 15 + 2 * reach_y

// The two digits that an offset stands for.
pub spec fn digits_at(offset: DigitsOffset) -> Exact {
  Exact { x: offset / stride + 2 * byte_corner.x, y: offset % stride + 2 * byte_corner.y }
}

pub inline fn digits_offset(x: u8, y: u8) -> DigitsOffset {
  require x < 16, y < 16
  claim digits_at(result) == Exact { x, y }

  stride * u16(x) + u16(y) + top_digits_offset(0, 0)
}

pub inline fn top_digits_offset(x: Int, y: Int) -> DigitsOffset {
  require -8 <= x < 8, -8 <= y < 8
  claim digits_at(result) == Exact { x, y }

  DigitsOffset(stride * (x - 2 * byte_corner.x) + y - 2 * byte_corner.y)
}

pub inline fn CarryTable.convert(self, digits: DigitsOffset, edit carry: Carry) -> u8 {
  proved require digits_at(digits).y < 16
  claim after_digit(carried(carry), result) == combined(:add, digits_at(digits), carried(old carry))

  place = Int(digits) + carry
  carry = @carries[place]
  @bytes[place]
}

// Returns left + right or left - right. It works in left's own memory, and stops once the right
// side and the carry have run out, so a short string is quick to add to a long one.
pub fn CarryTable.apply(self, operation: Operation, take left: Bits, right: Bits) -> Bits {
  claim result.value() == combined(operation, (old left).value(), right.value())
  claim terminates
  claim never panics

  spec goal = combined(operation, left.value(), right.value())
  var bytes = left.into_bytes(), carry: Carry = no_carry
  spec unpadded = bytes
  bytes.grow_to(right.bytes.size, 0)
  proof padding_adds_nothing(unpadded, bytes)

  for at, other in right.bytes {
    invariant outcome(operation, bytes, right.bytes, at, carry) == goal

    spec before = carry
    byte = @step(operation, bytes[at], other, edit carry)
    proof a_step_keeps_the_outcome(operation, bytes, right.bytes, at, before, other, Step {
      byte,
      carry,
    })

    bytes[at] = byte
  }

  var at = right.bytes.size
  while at < bytes.size and carry != no_carry {
    decreases bytes.size - at

    // The same holds once the right side has run out.
    invariant outcome(operation, bytes, right.bytes, at, carry) == goal

    spec before = carry
    byte = @step(operation, bytes[at], 0, edit carry)
    proof a_step_keeps_the_outcome(operation, bytes, right.bytes, at, before, 0, Step {
      byte,
      carry,
    })

    bytes[at] = byte
    at += 1
  }

  // A carry is a point, so the last one's own string goes on top. That's why a sum always ends,
  // where carrying 110 from column to column would go on for ever in 11 + 111.
  top = Bits.of(point_of(carry))
  proof the_last_carry_goes_on_top(operation, bytes, right.bytes, at, carry, top)
  bytes.extend(top.bytes)
  Bits.of_bytes(bytes)
}

// Ordinary arithmetic on coordinates.
pub spec fn combined(operation: Operation, left: Exact, right: Exact) -> Exact {
  match operation {
    :add => Exact { x: left.x + right.x, y: left.y + right.y }
    :subtract => Exact { x: left.x - right.x, y: left.y - right.y }
  }
}

spec fn is_right_step(step: Step, operation: Operation, left: u8, right: u8, carry: Carry) -> Bool {
  after_digit(exact(point_of(step.carry)), step.byte) == combined(
    :add,
    combined(operation, byte_value(left), byte_value(right)),
    exact(point_of(carry)),
  )
}
