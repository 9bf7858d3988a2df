// batch.tests tries generated lines.
import ./bit_text

const ready = Calculator.new()

fn outcome(text: Str, piece_size: Int) -> Text {
  var line = Line.new()
  for piece in text.bytes.chunks(piece_size) { expect line.add(piece) == piece.size }
  expect line.text.size < 200
  bit_text.format(line.evaluate(ready)) catch e { "{e}" }
}

test "long strings take little text, and mean what they did wherever they stand" {
  long = each("0", "1", "10").repeat(300)
    + each("", "1".repeat(19), "1" + "0".repeat(19), "1" + "0".repeat(20))
  text = each([
    "X", "(X)", "1-X - X", "(X, -X)", "(1, X", "2X", "X2", "X X", "(2X,1)", "X+(1,X2)", "X+X+",
    "X*(X)", "(X)%X", "X^2", "11^X - X", "X/(X-X)",
  ]).replace("X", long)
  expected = bit_text.format(ready.evaluate(text)) catch e { "{e}" }
  for piece_size in [150, 307, 2000] { expect outcome(text, piece_size) == expected }
}
