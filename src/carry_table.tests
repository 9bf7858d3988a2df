import ./bit_text
import ./plain

const tables = CarryTable.new()

fn by_table(operation: Operation, left: Str, right: Str) -> Text {
  (some(a), some(b)) = (bit_text.parse(left), bit_text.parse(right)) else panic("they're bits")
  bit_text.format(tables.apply(operation, a, b))
}

fn sum(left: Str, right: Str) -> Text { by_table(:add, left, right) }
fn difference(left: Str, right: Str) -> Text { by_table(:subtract, left, right) }

test sum {
  "0", "0"               => "0"
  "1", "1"               => "1100"
  "11", "111"            => "0"
  "11101", "1"           => "0"
  "10000000", "10000000" => "11000000000"
}

test difference {
  "0", "1"    => "11101"
  "1100", "1" => "1"
  "0", "11"   => "111"
}

test "the tables agree with arithmetic on coordinates" (left: List<Bool>, right: List<Bool>) {
  (first, second) = ("0" + plain.spell(left), "0" + plain.spell(right))
  (a, b) = (plain.value(first), plain.value(second))
  expect sum(first, second) == plain.string(plain.added(a, b))
  expect difference(first, second) == plain.string(plain.subtracted(a, b))
}

test "operands that cancel leave no bytes" (bytes: List<u8>) {
  bits = Bits.of_bytes(bytes)
  opposite = tables.apply(:subtract, Bits.zero(), bits)
  expect tables.apply(:add, bits, opposite).bytes.is_empty()
  expect tables.apply(:subtract, bits, bits).bytes.is_empty()
}

test "a carry runs on past the shorter string" {
  power = "1" + "0".repeat(800)
  expect sum(difference(power, "1"), "1") == power
  expect sum("1", difference(power, "1")) == power
}

test "each operation has fifteen carries, and every step from one adds up" {
  operation = each(Operation.all)
  var carries: List<Carry> = [no_carry], done = 0
  while done < carries.size {
    carried = point_of(carries[done])
    for pair in 0..256 * 256 {
      (left, right) = (u8(pair / 256), u8(pair % 256))
      var carry: Carry = carries[done]
      byte = tables.step(operation, left, right, edit carry)
      (a, b) = (digit.point_of(left), digit.point_of(right))
      (low, next) = (digit.point_of(byte), point_of(carry))
      expect low.x + 16 * next.x == a.x + operation.sign * b.x + carried.x
      expect low.y + 16 * next.y == a.y + operation.sign * b.y + carried.y
      carries.push_unique(carry)
    }

    done += 1
  }

  expect carries.size == 15
}
