import cli
import io
import system
import ./bit_text
import ./bits { Bits }
import ./calculator { Calculator }

// A calculator for base i - 1, in which every grid point is a string of zeros and ones.
type Command =
  // work out an expression such as '1101 + (3, -2)', or else each line of standard input
  | calc(expression: List<cli.AnyText>, Calc)

data Calc {
  only: Form?,  // print just the bits, or just the point
}

type Form = bits | point

Command is cli.Cli
Calc is cli.Cli { only as "--only" }

const too_large = "too large to show as coordinates"

// An answer that can't be given. A bad command line exits with 2.
const refused: u8 = 1

fn main() -> u8 {
  command = cli.read<Command>("twindragon") catch e { return cli.report(e) }
  match command {
    :calc(words, options) => calc(words, options.only)
  }
}

fn complain(message: Str) -> u8 {
  io.report(refused, "twindragon: {system.unquoted_line(message)}")
}

fn calc(words: [cli.AnyText], only: Form?) -> u8 {
  calculator = Calculator.new()
  if words.is_empty() {
    return calc_lines(calculator, only) catch e { complain("{e}") }
  }

  expression = words.map(word => word.text()).join(" ")
  Console.print(answer(calculator, expression, only) catch e { return complain("{e}") })
  0
}

// Carries on after a line with a mistake, and reports it in the exit code.
fn calc_lines(calculator: Calculator, only: Form?) -> u8 {
  if Terminal.is_terminal(:input) {
    io.print_error("Type a sum such as 1101 + (3, -2) on each line, and Ctrl-D to stop.")
  }

  var code: u8 = 0, line_number = 0
  io.each_stdin_line(f: line => {
    line_number += 1
    if line.trim().is_empty() { return }
    text = answer(calculator, line, only) catch e {
      code = complain("line {line_number}: {e}")
      return
    }

    Console.print(text)
  })

  code
}

type TooLarge {}

TooLarge is Shown {
  fn text(self) -> Text { "the answer is {too_large}" }
}

fn answer(calculator: Calculator, expression: [u8], only: Form?) -> Text {
  total = calculator.evaluate(expression)
  match only {
    some(:bits) => bit_text.format(total)
    some(:point) => "{total.point() else fail TooLarge {}}"
    none => bit_text.format(total) + " = " + (total.point().map(point => "{point}") else too_large)
  }
}
