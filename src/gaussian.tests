import ./bit_text
import ./plain { BigPoint }

fn of_text(text: Str) -> Gaussian {
  Gaussian.of(bit_text.parse(text) else panic("it's a string"))
}

fn Gaussian.plain(self) -> BigPoint { BigPoint { x: @x, y: @y } }

test "a string has the coordinates that reading it a bit at a time gives" (bits: List<Bool>) {
  text = "0" + plain.spell(bits).repeat(each(1, 9))
  expect of_text(text).plain() == plain.value(text)
}

test "coordinates have the string that dividing again and again gives" (x: Integer, y: Integer) {
  point = Gaussian { x: x.shl(each(0, 200)), y: y.shl(each(0, 100)) }
  expect bit_text.format(point.bits()) == plain.string(point.plain())
}
