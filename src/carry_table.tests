import ./bit_text
import ./plain { BigPoint }

const addition = CarryTable.new(:add)
const subtraction = CarryTable.new(:subtract)

fn by_table(table: CarryTable, left: Str, right: Str) -> Text {
  (some(a), some(b)) = (bit_text.parse(left), bit_text.parse(right)) else panic("they're bits")
  bit_text.format(table.apply(a, b))
}

fn sum(left: Str, right: Str) -> Text { by_table(addition, left, right) }
fn difference(left: Str, right: Str) -> Text { by_table(subtraction, left, right) }

test sum {
  "0", "0"               => "0"
  "1", "1"               => "1100"
  "11", "111"            => "0"
  "11101", "1"           => "0"
  "10000000", "10000000" => "11000000000"
}

test difference {
  "0", "1"    => "11101"
  "1100", "1" => "1"
  "0", "11"   => "111"
}

test "the tables agree with arithmetic on coordinates" (left: List<Bool>, right: List<Bool>) {
  (first, second) = ("0" + plain.spell(left), "0" + plain.spell(right))
  (a, b) = (plain.value(first), plain.value(second))
  expect sum(first, second) == plain.string(BigPoint { x: a.x.add(b.x), y: a.y.add(b.y) })
  expect difference(first, second) == plain.string(BigPoint { x: a.x.sub(b.x), y: a.y.sub(b.y) })
}

test "operands that cancel leave no bytes" (bytes: List<u8>) {
  bits = Bits.of_bytes(bytes)
  opposite = subtraction.apply(Bits.zero(), bits)
  expect addition.apply(bits, opposite).bytes.is_empty()
  expect subtraction.apply(bits, bits).bytes.is_empty()
}

test "a carry runs on past the shorter string" {
  power = "1" + "0".repeat(800)
  expect sum(difference(power, "1"), "1") == power
  expect sum("1", difference(power, "1")) == power
}
