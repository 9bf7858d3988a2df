// Base i - 1 done slowly, a bit at a time, for tests to compare with. It uses none of the program.
import big { Integer }

pub data BigPoint { x: Integer, y: Integer }

pub fn point(x: Int, y: Int) -> BigPoint {
  BigPoint { x: Integer.from_int(x), y: Integer.from_int(y) }
}

pub fn spell(bits: [Bool]) -> Text {
  bits.map(bit => if bit { "1" } else { "0" }).join("")
}

pub fn value(text: Str) -> BigPoint {
  var x = Integer.from_int(0), y = Integer.from_int(0)
  for character in text.bytes {
    (x, y) = (x.add(y).neg().add_int(Int(character == '1')), x.sub(y))
  }

  BigPoint { x, y }
}

// Divides by i - 1 until nothing is left.
pub fn string(a: BigPoint) -> Text {
  var x = copy a.x, y = copy a.y, bits = List<Bool>()
  while not x.is_zero() or not y.is_zero() {
    bit = x.add(y).magnitude.is_odd()
    bits.push(bit)
    x = x.sub_int(Int(bit))
    (x, y) = (y.sub(x).shr(1), x.add(y).neg().shr(1))
  }

  if bits.is_empty() { "0" } else { spell(bits.reversed()) }
}

expect string(value("0011101")) == "11101"
expect value("11101") == point(-1, 0)

pub fn negated(a: BigPoint) -> BigPoint { BigPoint { x: a.x.neg(), y: a.y.neg() } }
pub fn added(a: BigPoint, b: BigPoint) -> BigPoint { BigPoint { x: a.x.add(b.x), y: a.y.add(b.y) } }
pub fn subtracted(a: BigPoint, b: BigPoint) -> BigPoint { added(a, negated(b)) }

pub fn product(a: BigPoint, b: BigPoint) -> BigPoint {
  BigPoint { x: a.x.mul(b.x).sub(a.y.mul(b.y)), y: a.x.mul(b.y).add(a.y.mul(b.x)) }
}

pub fn power(base: BigPoint, exponent: Int) -> BigPoint {
  var total = value("1")
  for _ in 0..exponent { total = product(total, base) }
  total
}

// Rounds down, and then goes up if a half or more is left.
pub fn quotient(a: BigPoint, b: BigPoint) -> BigPoint? {
  mirrored = BigPoint { x: b.x, y: b.y.neg() }
  (scaled, scale) = (product(a, mirrored), product(b, mirrored).x)
  (x, y) = (try scaled.x.div_rem_floor(scale), try scaled.y.div_rem_floor(scale))
  BigPoint {
    x: x.quotient.add_int(Int(x.remainder.mul_int(2).compare(scale) >= 0)),
    y: y.quotient.add_int(Int(y.remainder.mul_int(2).compare(scale) >= 0)),
  }
}

pub fn remainder(a: BigPoint, b: BigPoint) -> BigPoint? {
  subtracted(a, product(try quotient(a, b), b))
}

// The point that counting reaches at this counter.
pub fn counted(counter: Int) -> (Int, Int) {
  var x = 0, y = 0
  for place in reverse 0..u64(counter).bit_width() {
    (x, y) = ((counter >> place) % 2 - x - y, x - y)
  }

  (x, y)
}

pub fn dragon(count: Int) -> List<(Int, Int)> { List.filled_by(count, counter => counted(counter)) }

pub fn coast(points: [(Int, Int)]) -> List<(Int, Int)> {
  land = Set.of(points)
  points.filter(
    ((x, y)) => [(x + 1, y), (x - 1, y), (x, y + 1), (x, y - 1)].any(p => not land.has(p))
  )
}
