import big { Integer }
import ./bit_text
import ./plain { BigPoint, added, negated }

const calculator = Calculator.new()

fn answer(expression: Str) -> Text { bit_text.format(calculator.evaluate(expression)) }

test answer {
  "0011"                     => "11"
  "(2, 0)"                   => "1100"
  " ( -1 , +0 ) "            => "11101"
  "1+1"                      => "1100"
  "11 + 111"                 => "0"
  "-1"                       => "11101"
  "1 - -1"                   => "1100"
  "(1)"                      => "1"
  "(-1)"                     => "11101"
  "1 - 1 - 1"                => "11101"
  "1 - (1 - 1) + 1"          => "1100"
  "-((1, 0) - (1 + (0, 1)))" => "11"
}

fn mistake(expression: Str) -> (Int, Problem) {
  _ = calculator.evaluate(expression) catch e { return (e.column, e.problem) }
  panic("it was accepted")
}

test mistake {
  ""                          => (1, :expected_term)
  "1 +"                       => (4, :expected_term)
  "()"                        => (2, :expected_term)
  "1 + é"                     => (5, :expected_term)
  "1 + 102"                   => (5, :not_bits)
  "1 1"                       => (3, :expected_operator)
  "1)"                        => (2, :expected_operator)
  "(1"                        => (3, :expected_close)
  "(1, 2, 3)"                 => (6, :expected_close)
  "(1.5, 2)"                  => (3, :expected_operator)
  "(, 2)"                     => (2, :expected_number)
  "(1, -)"                    => (5, :expected_number)
  "(9223372036854775808, 0)"  => (2, :too_large)
  "(0, -9223372036854775809)" => (5, :too_large)
}

test "brackets nest to any depth" {
  expect answer("-(".repeat(100_001) + "1" + ")".repeat(100_001)) == "11101"
}

test "a total may leave the range of coordinates and come back" {
  largest = "({Int.max_value()}, {Int.min_value()})"
  expect calculator.evaluate("{largest} + {largest}").point() is none
  expect answer("{largest} + {largest} - {largest}") == answer(largest)
}

type Tree =
  | bits(List<Bool>)
  | point(Point)
  | negated(Tree)
  | sum(Tree, Tree)
  | difference(Tree, Tree)

fn Tree.written(self) -> Text {
  match self {
    :bits(bits) => "0" + plain.spell(bits)
    :point(point) => "{point}"
    :negated(inner) => "-({inner.written()})"
    :sum(left, right) => "{left.written()} + {right.written()}"
    :difference(left, right) => "{left.written()}-({right.written()})"
  }
}

fn Tree.value(self) -> BigPoint {
  match self {
    :bits(bits) => plain.value(plain.spell(bits))
    :point(point) => BigPoint { x: Integer.from_int(point.x), y: Integer.from_int(point.y) }
    :negated(inner) => negated(inner.value())
    :sum(left, right) => added(left.value(), right.value())
    :difference(left, right) => added(left.value(), negated(right.value()))
  }
}

test "an expression has the value of its tree" (tree: Tree) {
  expect answer(tree.written()) == plain.string(tree.value())
}

test "any text gets an answer, or a mistake that points into it" (picks: List<u8>) {
  alphabet = "01(),+- 9"
  text = picks.map(pick => alphabet[Int(pick) % alphabet.size])
  _ = calculator.evaluate(text) catch e {
    expect 1 <= e.column <= text.size + 1
    return
  }
}
