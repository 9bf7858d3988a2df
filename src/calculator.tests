import ./bit_text
import ./mistake { Problem }
import ./plain { BigPoint }
import ./point { Point }

const calculator = Calculator.new()

fn answer(expression: Str) -> Text { bit_text.format(calculator.evaluate(expression)) }

test answer {
  "0011"                     => "11"
  "(2, 0)"                   => "1100"
  " ( -1 , +0 ) "            => "11101"
  "1+1"                      => "1100"
  "11 + 111"                 => "0"
  "-1"                       => "11101"
  "1 - -1"                   => "1100"
  "(1)"                      => "1"
  "(-1)"                     => "11101"
  "1 - 1 - 1"                => "11101"
  "1 - (1 - 1) + 1"          => "1100"
  "-((1, 0) - (1 + (0, 1)))" => "11"
}

fn point(expression: Str) -> Text {
  "{calculator.evaluate(expression).point() else panic("it fits")}"
}

test point {
  "(3, 2) * (1, -1)"                 => "(5, -1)"
  "1 + 1100 * 1101"                  => "(7, 0)"
  "(1 + 1100) * 1101"                => "(9, 0)"
  "-11^2"                            => "(1, 0)"
  "(-11)^2"                          => "(-1, 0)"
  "1100 * 1101 ^ 2"                  => "(18, 0)"
  "1101*-11"                         => "(0, -3)"
  "10^10"                            => "(0, -32)"
  "0^0"                              => "(1, 0)"
  "(11^2)^003"                       => "(-1, 0)"
  "11^9223372036854775807"           => "(0, -1)"
  "(24, 0) / (4, 0) * (3, 0)"        => "(18, 0)"
  "(3, 0) * (5, 0) % (4, 0)"         => "(-1, 0)"
  "(7, 0) / (2, 0)"                  => "(4, 0)"
  "(7, 0) % (2, 0)"                  => "(-1, 0)"
  "-(7, 0) / (2, 0)"                 => "(-3, 0)"
  "0 - (7, 0) / (2, 0)"              => "(-4, 0)"
  "0 + -(7, 0) / (2, 0)"             => "(-3, 0)"
  "0 - -(7, 0) / (2, 0)"             => "(3, 0)"
  "-((7, 0) / (2, 0))"               => "(-4, 0)"
  "0 - (-((7, 0)) / (2, 0))"         => "(3, 0)"
  "(7, -7) / (-2, 0)"                => "(-3, 4)"
  "(27, -23) / (8, 1)"               => "(3, -3)"
  "(27, -23) % (8, 1)"               => "(0, -2)"
  "(5, 0) % (2, 1)"                  => "(0, 0)"
  "1101 / 10"                        => "(-1, -1)"
  "1101 % 10"                        => "(1, 0)"
  "0 / 11"                           => "(0, 0)"
  "((2, 0)^200 + 1101) / (2, 0)^198" => "(4, 0)"
  "((2, 0)^200 + 1101) % (2, 0)^198" => "(3, 0)"
}

fn mistake(expression: Str) -> (Int, Problem) {
  _ = calculator.evaluate(expression) catch e { return (e.column, e.problem) }
  panic("it was accepted")
}

test mistake {
  ""                           => (1, :expected_term)
  "1 +"                        => (4, :expected_term)
  "()"                         => (2, :expected_term)
  "1 + é"                      => (5, :expected_term)
  "1 + 102"                    => (5, :not_bits)
  "1 1"                        => (3, :expected_operator)
  "1)"                         => (2, :expected_operator)
  "(1"                         => (3, :expected_close)
  "(1, 2, 3)"                  => (6, :expected_close)
  "(1.5, 2)"                   => (3, :expected_operator)
  "(, 2)"                      => (2, :expected_number)
  "(1, -)"                     => (5, :expected_number)
  "(9223372036854775808, 0)"   => (2, :too_large)
  "(0, -9223372036854775809)"  => (5, :too_large)
  "11 ** 11"                   => (5, :expected_term)
  "11 *"                       => (5, :expected_term)
  "11 (3, 2)"                  => (4, :expected_operator)
  "(1 * 1, 0)"                 => (7, :expected_operator)
  "1 * (1"                     => (7, :expected_close)
  "11^2^3"                     => (5, :second_exponent)
  "11^"                        => (4, :expected_exponent)
  "11^-1"                      => (4, :expected_exponent)
  "11^+1"                      => (4, :expected_exponent)
  "11^ (2)"                    => (5, :expected_exponent)
  "11^9223372036854775808"     => (4, :expected_exponent)
  "1 / (11 + 111)"             => (3, :divided_by_zero)
  "0 * (1 % 0)"                => (8, :divided_by_zero)
  "0 * 10 ^ 4000000"           => (8, :too_long)
  "(3, 2)^9223372036854775807" => (7, :too_long)
}

test "brackets nest to any depth" {
  expect answer("-(".repeat(100_001) + "1" + ")".repeat(100_001)) == "11101"
  expect answer("11*(".repeat(100_001) + "1" + ")".repeat(100_001)) == "11"
  expect answer("-((".repeat(100_001) + "1" + "))^1".repeat(100_001)) == "11101"
}

test "a total may leave the range of coordinates and come back" {
  largest = "({Int.max_value()}, {Int.min_value()})"
  expect calculator.evaluate("{largest} + {largest}").point() is none
  expect answer("{largest} + {largest} - {largest}") == answer(largest)
}

type Tree =
  | bits(List<Bool>)
  | point(Point)
  | negated(Tree)
  | sum(Tree, Tree)
  | difference(Tree, Tree)
  | product(Tree, Tree)
  | quotient(Tree, Tree)
  | remainder(Tree, Tree)
  | power(Tree, Exponent)
  | bracketed(Tree)

type Exponent = Int where 0 <= it <= 3

// How tightly it holds together without brackets.
fn Tree.rank(self) -> Int {
  match self {
    :sum(_, _) | :difference(_, _) => 0
    :product(_, _) | :quotient(_, _) | :remainder(_, _) => 1
    :negated(_) => 2
    :power(_, _) => 3
    :bits(_) | :point(_) | :bracketed(_) => 4
  }
}

fn Tree.written(self, least_rank: Int = 0) -> Text {
  text = match self {
    :bits(bits) => "0" + plain.spell(bits)
    :point(point) => "{point}"
    :negated(inner) => "-{inner.written(2)}"
    :sum(left, right) => "{left.written()} + {right.written(1)}"
    :difference(left, right) => "{left.written()}-{right.written(1)}"
    :product(left, right) => "{left.written(1)}*{right.written(2)}"
    :quotient(left, right) => "{left.written(1)} / {right.written(2)}"
    :remainder(left, right) => "{left.written(1)}\t%{right.written(2)}"
    :power(base, exponent) => "{base.written(4)} ^ {exponent}"
    :bracketed(inner) => "({inner.written()})"
  }

  if @rank() < least_rank { "({text})" } else { text }
}

// Returns none if it divides by zero.
fn Tree.value(self) -> BigPoint? {
  match self {
    :bits(bits) => plain.value(plain.spell(bits))
    :point(point) => plain.point(point.x, point.y)
    :negated(inner) => plain.negated(try inner.value())
    :sum(left, right) => plain.added(try left.value(), try right.value())
    :difference(left, right) => plain.subtracted(try left.value(), try right.value())
    :product(left, right) => plain.product(try left.value(), try right.value())
    :quotient(left, right) => plain.quotient(try left.value(), try right.value())
    :remainder(left, right) => plain.remainder(try left.value(), try right.value())
    :power(base, exponent) => plain.power(try base.value(), exponent)
    :bracketed(inner) => inner.value()
  }
}

test "an expression has the value of its tree" (tree: Tree) {
  match tree.value() {
    some(value) => expect answer(tree.written()) == plain.string(value)
    none => expect mistake(tree.written()).1 == :divided_by_zero
  }
}

test "any text gets an answer, or a mistake that points into it" (picks: List<u8>) {
  alphabet = each("01(),+- 9", "01(),+- 9*/%^")
  text = picks.map(pick => alphabet[Int(pick) % alphabet.size])
  _ = calculator.evaluate(text) catch e {
    expect 1 <= e.column <= text.size + 1
    return
  }
}
