// What calc answers and refuses. width.tests has --width, and ../arguments.tests the command line.
import server/scenarios { CommandResult, run_command }
import ./tool { complained, printed, with_tool }

test "calc converts both ways, adds and subtracts" with scenarios {
  with_tool(() => {
    expect run_command("calc '(3, 2)'") == printed("1001 = (3, 2)\n")
    expect run_command("calc 1001 --only point") == printed("(3, 2)\n")
    expect run_command("calc 11 + 111") == printed("0 = (0, 0)\n")
    expect run_command("calc --only bits '-(2, 0)' - -1") == printed("11101\n")
  })
}

test "calc says when an answer is too large for coordinates" with scenarios {
  power = "1" + "0".repeat(128)
  with_tool(() => {
    expect run_command("calc {power}") == printed("{power} = too large to show as coordinates\n")
    expect run_command("calc --only point {power}")
      == complained("the answer is too large to show as coordinates")
  })
}

test "calc points to a mistake" with scenarios {
  with_tool(() => {
    expect run_command("calc 1 1") == complained("column 3: expected +, -, *, /, % or ^")
    expect run_command("calc --only both").exit_code == 2
  })
}

test "calc answers each line of its input, and carries on after a mistake" with scenarios {
  with_tool(() => {
    expect run_command("calc", input: "1 + 1\r\n\n(1\n-((0, 1) + 0)") == CommandResult {
      exit_code: 1,
      stdout: "1100 = (2, 0)\n111 = (0, -1)\n",
      stderr: "twindragon: line 3: column 3: expected )\n",
    }
  })
}

test "calc skips a line of blanks and form feeds, but a form feed isn't a blank" with scenarios {
  no_term = "expected a bit string such as 1101, or a point such as (3, -2)"
  input = "\u{feff}1 + 1\r\n\u{c}\n \t\n(3,\t-2)\n1\u{c}\n\u{feff}1\n-11"
  with_tool(() => {
    expect run_command("calc", input: input) == CommandResult {
      exit_code: 1,
      stdout: "1100 = (2, 0)\n111001 = (3, -2)\n111 = (0, -1)\n",
      stderr: "twindragon: line 5: column 2: expected +, -, *, /, % or ^\n"
        + "twindragon: line 6: column 1: {no_term}\n",
    }
  })
}

test "calc counts every digit of a long string, and allows long coordinates" with scenarios {
  not_bits = "a bit string has only zeros and ones, so write a number such as 12 as (12, 0)"
  (long, zeros) = ("110".repeat(70), "0".repeat(100))
  with_tool(() => {
    expect run_command("calc", input: "{long} + 2\n{long} - {long}\n({zeros}12, -{zeros}1)\n")
      == CommandResult {
        ..complained("line 1: column 214: {not_bits}"),
        stdout: "0 = (0, 0)\n100010111 = (12, -1)\n",
      }
  })
}

test "with --only point, calc refuses just the lines whose answers are too large" with scenarios {
  largest = "({Int.max_value()}, 0)"
  input = "10^128\n10^124\n{largest} + 1\n{largest} + 1 - 1\n"
  with_tool(() => {
    expect run_command("calc --only point", input: input) == CommandResult {
      exit_code: 1,
      stdout: "(-4611686018427387904, 0)\n{largest}\n",
      stderr: "twindragon: line 1: the answer is too large to show as coordinates\n"
        + "twindragon: line 3: the answer is too large to show as coordinates\n",
    }
  })
}

test "calc multiplies, divides and raises to powers, within 64 bits and beyond" with scenarios {
  zeros = "0".repeat(126)
  with_tool(() => {
    expect run_command("calc '(3, 2)' '*' '(1, -1)'") == printed("101010 = (5, -1)\n")
    expect run_command("calc -11^2") == printed("1 = (1, 0)\n")
    expect run_command("calc", input: "11 * 11\n10^10\n1101 / 10\n1101 % 10\n")
      == printed("11101 = (-1, 0)\n10000000000 = (0, -32)\n110 = (-1, -1)\n1 = (1, 0)\n")
    expect run_command("calc '(-2, 0)^63'") == printed("11{zeros} = (-9223372036854775808, 0)\n")
    for line in ["(2, 0)^63", "(-9223372036854775808, 0) / (-1, 0)"] {
      expect run_command("calc '{line}'")
        == printed("111{zeros} = too large to show as coordinates\n")
    }
  })
}

test "calc refuses to divide by zero, and carries on" with scenarios {
  with_tool(() => {
    expect run_command("calc", input: "1 / (11 + 111)\n11 * 10\n0 * (1 % 0)\n0 / 11\n")
      == CommandResult {
        exit_code: 1,
        stdout: "110 = (-1, -1)\n0 = (0, 0)\n",
        stderr: "twindragon: line 1: column 3: can't divide by zero\n"
          + "twindragon: line 3: column 8: can't divide by zero\n",
      }
  })
}

test "calc refuses a power of more than 4,000,000 bits, and carries on" with scenarios {
  largest = Int.max_value()
  input = "0 * 10^3999999\n0 * 10^4000000\n(3, 2)^{largest}\n11^{largest}\n0^{largest}\n"
  too_long = "column 7: this power is too long, since it would have more than 4,000,000 bits"
  with_tool(() => {
    expect run_command("calc", input: input) == CommandResult {
      exit_code: 1,
      stdout: "0 = (0, 0)\n111 = (0, -1)\n0 = (0, 0)\n",
      stderr: "twindragon: line 2: {too_long}\ntwindragon: line 3: {too_long}\n",
    }
  })
}

test "calc answers many lines of powers in order" with scenarios {
  input = List.filled_by(50, n => "10^{n} * 1^{n} * 1^0\n").join("") + "1^"
  with_tool(() => {
    done = run_command("calc --only bits", input: input)
    expect done.stdout == List.filled_by(50, n => "1{"0".repeat(n)}\n").join("")
    expect done.exit_code == 1 and done.stderr.starts_with("twindragon: line 51: column 3: ")
  })
}
