// These tests run the real main on a simulated machine.
import shlex
import sim { one_of }
import server/scenarios { CommandResult, read_file_bytes, run_command }
import ./answer { too_large }
import ./painter { Scene }
import ./plain_png

fn with_tool(scene: fn()) { scenarios.run(main, autostart: false, scene) }

fn printed(stdout: Str) -> CommandResult { CommandResult { stdout } }

fn complained(message: Str) -> CommandResult {
  CommandResult { exit_code: 1, stderr: "twindragon: {message}\n" }
}

test "calc converts both ways, adds and subtracts" with scenarios {
  with_tool(() => {
    expect run_command("calc '(3, 2)'") == printed("1001 = (3, 2)\n")
    expect run_command("calc 1001 --only point") == printed("(3, 2)\n")
    expect run_command("calc 11 + 111") == printed("0 = (0, 0)\n")
    expect run_command("calc --only bits '-(2, 0)' - -1") == printed("11101\n")
  })
}

test "calc says when an answer is too large for coordinates" with scenarios {
  power = "1" + "0".repeat(128)
  with_tool(() => {
    expect run_command("calc {power}") == printed("{power} = too large to show as coordinates\n")
    expect run_command("calc --only point {power}")
      == complained("the answer is too large to show as coordinates")
  })
}

test "calc points to a mistake" with scenarios {
  with_tool(() => {
    expect run_command("calc 1 1") == complained("column 3: expected +, -, *, /, % or ^")
    expect run_command("calc --only both").exit_code == 2
  })
}

test "calc answers each line of its input, and carries on after a mistake" with scenarios {
  with_tool(() => {
    expect run_command("calc", input: "1 + 1\r\n\n(1\n-((0, 1) + 0)") == CommandResult {
      exit_code: 1,
      stdout: "1100 = (2, 0)\n111 = (0, -1)\n",
      stderr: "twindragon: line 3: column 3: expected )\n",
    }
  })
}

test "calc skips a line of blanks and form feeds, but a form feed isn't a blank" with scenarios {
  no_term = "expected a bit string such as 1101, or a point such as (3, -2)"
  input = "\u{feff}1 + 1\r\n\u{c}\n \t\n(3,\t-2)\n1\u{c}\n\u{feff}1\n-11"
  with_tool(() => {
    expect run_command("calc", input: input) == CommandResult {
      exit_code: 1,
      stdout: "1100 = (2, 0)\n111001 = (3, -2)\n111 = (0, -1)\n",
      stderr: "twindragon: line 5: column 2: expected +, -, *, /, % or ^\n"
        + "twindragon: line 6: column 1: {no_term}\n",
    }
  })
}

test "calc counts every digit of a long string, and allows long coordinates" with scenarios {
  not_bits = "a bit string has only zeros and ones, so write a number such as 12 as (12, 0)"
  (long, zeros) = ("110".repeat(70), "0".repeat(100))
  with_tool(() => {
    expect run_command("calc", input: "{long} + 2\n{long} - {long}\n({zeros}12, -{zeros}1)\n")
      == CommandResult {
        ..complained("line 1: column 214: {not_bits}"),
        stdout: "0 = (0, 0)\n100010111 = (12, -1)\n",
      }
  })
}

test "with --only point, calc refuses just the lines whose answers are too large" with scenarios {
  largest = "({Int.max_value()}, 0)"
  input = "10^128\n10^124\n{largest} + 1\n{largest} + 1 - 1\n"
  with_tool(() => {
    expect run_command("calc --only point", input: input) == CommandResult {
      exit_code: 1,
      stdout: "(-4611686018427387904, 0)\n{largest}\n",
      stderr: "twindragon: line 1: the answer is too large to show as coordinates\n"
        + "twindragon: line 3: the answer is too large to show as coordinates\n",
    }
  })
}

test "calc multiplies, divides and raises to powers, within 64 bits and beyond" with scenarios {
  zeros = "0".repeat(126)
  with_tool(() => {
    expect run_command("calc '(3, 2)' '*' '(1, -1)'") == printed("101010 = (5, -1)\n")
    expect run_command("calc -11^2") == printed("1 = (1, 0)\n")
    expect run_command("calc", input: "11 * 11\n10^10\n1101 / 10\n1101 % 10\n")
      == printed("11101 = (-1, 0)\n10000000000 = (0, -32)\n110 = (-1, -1)\n1 = (1, 0)\n")
    expect run_command("calc '(-2, 0)^63'") == printed("11{zeros} = (-9223372036854775808, 0)\n")
    for line in ["(2, 0)^63", "(-9223372036854775808, 0) / (-1, 0)"] {
      expect run_command("calc '{line}'")
        == printed("111{zeros} = too large to show as coordinates\n")
    }
  })
}

test "calc refuses to divide by zero, and carries on" with scenarios {
  with_tool(() => {
    expect run_command("calc", input: "1 / (11 + 111)\n11 * 10\n0 * (1 % 0)\n0 / 11\n")
      == CommandResult {
        exit_code: 1,
        stdout: "110 = (-1, -1)\n0 = (0, 0)\n",
        stderr: "twindragon: line 1: column 3: can't divide by zero\n"
          + "twindragon: line 3: column 8: can't divide by zero\n",
      }
  })
}

test "calc refuses a power of more than 4,000,000 bits, and carries on" with scenarios {
  largest = Int.max_value()
  input = "0 * 10^3999999\n0 * 10^4000000\n(3, 2)^{largest}\n11^{largest}\n0^{largest}\n"
  too_long = "column 7: this power is too long, since it would have more than 4,000,000 bits"
  with_tool(() => {
    expect run_command("calc", input: input) == CommandResult {
      exit_code: 1,
      stdout: "0 = (0, 0)\n111 = (0, -1)\n0 = (0, 0)\n",
      stderr: "twindragon: line 2: {too_long}\ntwindragon: line 3: {too_long}\n",
    }
  })
}

test "calc answers many lines of powers in order" with scenarios {
  input = List.filled_by(50, n => "10^{n} * 1^{n} * 1^0\n").join("") + "1^"
  with_tool(() => {
    done = run_command("calc --only bits", input: input)
    expect done.stdout == List.filled_by(50, n => "1{"0".repeat(n)}\n").join("")
    expect done.exit_code == 1 and done.stderr.starts_with("twindragon: line 51: column 3: ")
  })
}

test "calc lines its answers up at a width" with scenarios {
  input = "(0, 0)\n(1, 0)\n(2, 0)\n(3, 0)\n(4, 0)\n(-1, 0)\n11 + 111\n0011\n"
  with_tool(() => {
    expect run_command("calc --width 8 '(3, 2)'") == printed("00001001 = (3, 2)\n")
    expect run_command("calc --width 9", input: input) == printed("""
      000000000 = (0, 0)
      000000001 = (1, 0)
      000001100 = (2, 0)
      000001101 = (3, 0)
      111010000 = (4, 0)
      000011101 = (-1, 0)
      000000000 = (0, 0)
      000000011 = (0, 1)

      """)
    expect run_command("calc --width 1", input: "1\n11 + 111\n1101 % 10\n")
      == printed("1 = (1, 0)\n0 = (0, 0)\n1 = (1, 0)\n")
  })
}

test "a width changes nothing but the bits" with scenarios {
  with_tool(() => {
    expect run_command(
      "calc --width 6 --only bits",
      input: "1 + 1\n\n11 * 11\n1 / 0\n10^5\n1101 - 1\n",
    )
      == CommandResult {
        ..complained("line 4: column 3: can't divide by zero"),
        stdout: "001100\n011101\n100000\n001100\n",
      }

    expect run_command("calc --width 12 --only point", input: "1101\n(3, -2) + 11\n")
      == printed("(3, 0)\n(3, -1)\n")
    expect run_command("calc --width 132", input: "1\n(9223372036854775807, 0) + 1\n1 + 1\n")
      == printed("""
        {"0".repeat(131)}1 = (1, 0)
        000111{"0".repeat(126)} = too large to show as coordinates
        {"0".repeat(128)}1100 = (2, 0)

        """)
  })
}

test "a line gets the same zeros wherever it stands, and is never cut" with scenarios {
  (bits, point) = each([
    ("0", "(0, 0)"),
    ("111010000", "(4, 0)"),
    ("11{"0".repeat(126)}", "(-9223372036854775808, 0)"),
    ("10".repeat(65), too_large),
    ("1".repeat(1001), too_large),
  ])

  // These go first, by the quick way if they can, by the calculator, and last with no LF.
  input = "{bits}\n{bits}\n{bits} * 1\n{bits}"
  with_tool(() => {
    for width in [1, 8, 9, 10, 127, 128, 129, 130, 131, 1000] {
      for (only, rest) in [("", " = {point}\n"), ("--only bits", "\n")] {
        expected = "0".repeat(width - bits.size) + bits + rest
        expect run_command("calc --width {width} {only} {bits}") == printed(expected)
        expect run_command("calc --width {width} {only}", input: input)
          == printed(expected.repeat(4))
      }
    }
  })
}

test "a string that's longer than the width is printed whole" with scenarios {
  input = "111010000\n1\n111010000\n111010000 * 1\n"
  with_tool(() => {
    expect run_command("calc --only=bits --width=3", input: input)
      == printed("111010000\n001\n111010000\n111010000\n")
  })
}

test "a width is from 1 to 1000, and only calc takes one" with scenarios {
  with_tool(() => {
    expect run_command("calc --help").stdout.contains("--width N")
    for command in [
      "calc --width 0 1",
      "calc --width 1001 1",
      "calc --width -8 1",
      "calc --width 0x8 1",
      "calc --width 8.0 1",
      "calc --width '' 1",
      "calc --width '(3, 2)'",
      "calc 1 --width",
      "calc --only point --width 0 1",
      "paint --width 8",
    ] {
      done = run_command(command)
      expect done.exit_code == 2 and done.stdout == "" and done.stderr.contains("--width")
    }
  })
}

test "once the expression has begun, -- is two minus signs" with scenarios {
  no_term = "expected a bit string such as 1101, or a point such as (3, -2)"
  with_tool(() => {
    expect run_command("calc 0 -- +1/1100") == printed("0 = (0, 0)\n")
    expect run_command("calc 1101 -- 1") == printed("111010000 = (4, 0)\n")
    expect run_command("calc 1101 -- '*' 11") == complained("column 9: {no_term}")
    expect run_command("calc 1 --") == complained("column 5: {no_term}")
    expect run_command("calc 1101 -- 1 --width 12") == printed("000111010000 = (4, 0)\n")
    expect run_command("calc 1 -- -h") == run_command("help calc")
  })
}

test "a first -- before the expression just ends the options" with scenarios {
  with_tool(() => {
    expect run_command("calc -- -1") == printed("11101 = (-1, 0)\n")
    expect run_command("calc --", input: "1\n") == printed("1 = (1, 0)\n")
    expect run_command("calc --only point -- --11 -- '-(3,2)'") == printed("(-3, -1)\n")
    expect run_command("calc -- 1 --width 3") == run_command("calc '1 --width 3'")
    expect run_command("calc -- --", input: "1\n").exit_code == 1
    expect run_command("calc --width 3 --", input: "1101\r+1\r\n1 -- 11\n")
      == printed("111010000 = (4, 0)\n1110 = (1, 1)\n")
  })
}

// Returns an expression's words, as split at its blanks. Now and then it has a mistake.
fn draw_words(terms: Int) -> List<Text> {
  var parts = List<Text>()
  for term in 0..terms {
    if term > 0 { parts.push(one_of(["-", "-", "+", "*", "/", "%"])) }
    for _ in 0..Sim.below(4) { parts.push(one_of(["-", "-", "+"])) }
    parts.push(one_of(["0", "1", "11", "1100", "1101", "11 ^ 3", "(3, -2)", "( -- 1 - 10 )"]))
  }

  if Sim.below(4) == 0 {
    // Without its blank, -i could join a minus sign and become a mistyped option.
    parts.insert(Sim.below(parts.size + 1), one_of(["--", "*", " -i"]))
  }

  parts.map(part => part + one_of(["", " "])).join("").words().map(word => "{word}")
}

// Returns the words as a command line, with each option somewhere among them.
fn scatter(options: [Str], words: [Text]) -> Text {
  var arguments = words.map(word => shlex.join([word]))
  if arguments.first() == "--" {
    // This one ends the options, so they have to come before it.
    return "{options.join(" ")} {arguments.join(" ")}"
  }

  for option in options { arguments.insert(Sim.below(arguments.size + 1), option) }
  arguments.join(" ")
}

type Terms = Int where 1 <= it <= 4

test "a line gets the same answer whether it's quoted, split or piped in" (terms: Terms)
    with scenarios {
  words = draw_words(terms)
  line = words.join(" ")
  options = [one_of(["", "--width 12", "--width=9"]), one_of(["", "--only bits", "--only=point"])]
  with_tool(() => {
    piped = run_command("calc {options.join(" ")}", input: line)
    expected = CommandResult { ..piped, stderr: piped.stderr.replace("line 1: ", "") }
    expect run_command("calc {scatter(options, [line])}") == expected
    expect run_command("calc {options.join(" ")} -- {shlex.join(words)}") == expected

    // A -- that ends the options isn't counted in a mistake's column.
    split = run_command("calc {scatter(options, words)}")
    expect split.exit_code == expected.exit_code and split.stdout == expected.stdout
    if words[0] != "--" { expect split.stderr == expected.stderr }
  })
}

test "a mistyped option is a bad command line" with scenarios {
  unknown = CommandResult {
    exit_code: 2,
    stderr: "twindragon: unknown option --widht. Did you mean --width? (see --help)\n",
  }

  with_tool(() => {
    expect run_command("calc --widht 8", input: "1 + 1\n") == unknown
    expect run_command("calc 1 + --widht=8 1") == unknown
    done = run_command("calc 1 -- 1 --Only bits")
    expect done.exit_code == 2 and done.stdout == ""
    expect done.stderr.contains("unknown option --Only")
  })
}

test "other arguments with a dash aren't mistyped options" with scenarios {
  with_tool(() => {
    expect run_command("calc --11") == printed("11 = (0, 1)\n")
    expect run_command("calc --only point '-(3, 2)'") == printed("(-3, -2)\n")
    for (rest, column) in [("-i", 2), ("---x", 4), ("--é", 3), ("--_", 3), ("-- --widht 8", 3)] {
      done = run_command("calc {rest}")
      expect done.exit_code == 1 and done.stderr.starts_with("twindragon: column {column}: ")
    }

    for rest in ["-h", "--help"] {
      expect run_command("calc {rest}") == run_command("help calc")
    }

    for rest in ["-help", "-only bits", "-width=8"] {
      done = run_command("calc 1 {rest}")
      expect done.exit_code == 2 and done.stderr.contains("needs two dashes")
    }
  })
}

test "a word that only resembles an option with one dash is part of the expression" with scenarios {
  with_tool(() => {
    for word in ["-hx", "-h=1", "-help=1", "-o", "-onl", "-widths", "-Only=bits", "-size"] {
      done = run_command("calc {word}")
      expect done.exit_code == 1 and done.stderr.starts_with("twindragon: column 2: ")
    }
  })
}

test "any unknown long option is reported, wherever it stands" (terms: Terms) with scenarios {
  // The 1 keeps a -- from ending the options.
  words = if Sim.below(4) == 0 { [] } else { ["1", "+"] + draw_words(terms) }
  options = [one_of(["", "--width 12"]), one_of(["", "--only=bits"])]
  with_tool(() => {
    for letter in "abcdefghijklmnopqrstuvwxyzABCDEFGHIJKLMNOPQRSTUVWXYZ".chars {
      name = "--{letter}{one_of(["", "1", "nlyy", "idht", "-help", "only"])}"
      mistyped = name + one_of(["", " 8", "=8"])
      done = run_command("calc {scatter(options + [mistyped], words)}", input: "1\n")
      expect done.exit_code == 2 and done.stdout == ""
      expect done.stderr.starts_with("twindragon: unknown option {name}")
    }
  })
}

test "paint draws in plain blocks when its output isn't a terminal" with scenarios {
  with_tool(() => {
    expect run_command("paint --bits 3 --size 4") == CommandResult {
      stdout: "▀█▄\n▀█▄\n",
      stderr: "8 points, x from -1 to 1, y from -2 to 1\n",
    }

    expect run_command("paint --count 1 --size 2")
      == CommandResult { stdout: "██\n", stderr: "1 point, x from 0 to 0, y from 0 to 0\n" }
    expect run_command("paint --bits 8 --size 13").stderr
      == "256 points, x from -13 to 7, y from -14 to 11, 2 to a pixel each way\n"
    expect run_command("paint --bits 8 --outline").stdout != run_command("paint --bits 8").stdout
  })
}

test "paint outlines a dragon that's partly counted" with scenarios {
  with_tool(() => {
    expect run_command("paint --count 200 --outline --size 30") == CommandResult {
      stdout: """
                  ▀█▄ ▀█▄
                ▀██▄ ▀▀▀▄
                ▀█▄ ▀▄ ▀▄ ▀█▄
                    ▀▄   ▀██▄
                  ▀█▀   ▄█▄
            ▀█▄ ▀██▄   ▀▄
            ▀█▄ ▀█▄ ▀▄ ▀▄ ▀█▄
                    ▀▄▄▄ ▀██▄
          ▀█▄ ▀█▄   ▀█▄ ▀█▄
        ▀██▄ ▀▀▀▄
        ▀█▄ ▀▄ ▀▄ ▀█▄
            ▀▄▄▄ ▀██▄
            ▀█▄ ▀█▄

        """,
      stderr: "200 points, x from -13 to 7, y from -14 to 11\n",
    }
  })
}

test "paint draws a shifted dragon over its shadow" with scenarios {
  with_tool(() => {
    expect run_command("paint --bits 8 --size 20 --shift '(12, 3)'") == CommandResult {
      stdout: """
             ░ ░  ▄████
            ░░░░░░▀▀█████
         ░ ░░░▄████████▀
        ░░░░░░▀▀█████████
        ░░░░░░▄████▀▀▀▀▀
        ░░░░░░▀▀█████
        ░░░░░░░ ▀▀▀▀
          ░░░░

        """,
      stderr: "256 points, x from -13 to 19, y from -14 to 14, 2 to a pixel each way\n",
    }
  })
}

test "paint refuses options that are out of range" with scenarios {
  options =
    each("--bits 63", "--bits -1", "--count 0", "--size 1", "--size 32769", "--bits 2 --count 4")
  with_tool(() => expect run_command("paint {options}").exit_code == 2)
}

test "paint saves a PNG, or says why it can't" with scenarios {
  with_tool(() => {
    expect run_command("paint --bits 3 --size 4 -o dragon.png")
      == CommandResult { stderr: "8 points, x from -1 to 1, y from -2 to 1\n" }
    expect read_file_bytes("dragon.png")
      == plain_png.encode(painter.paint(Scene { count: 8 }, 4, 4).picture())
    expect run_command("paint --bits 3 --size 4 -o missing/dragon.png")
      == complained("\"missing/dragon.png\": no such file or folder")
  })
}

test "paint shifts by any expression, and reports a shift that it can't show" with scenarios {
  with_tool(() => {
    expect run_command("paint --bits 2 --size 6 --shift '1100 + (1, 0)'")
      == CommandResult { stdout: "░░░▀█▄\n", stderr: "4 points, x from -1 to 4, y from 0 to 1\n" }
    expect run_command("paint --shift '1 1'")
      == complained("--shift: column 3: expected +, -, *, /, % or ^")
    expect run_command("paint --shift 1{"0".repeat(128)}")
      == complained("--shift: it's too large to show as coordinates")
    largest = "({Int.max_value()}, 0)"
    for count in ["", "--bits 2"] {
      expect run_command("paint {count} --shift '{largest}'")
        == complained("shifted by {largest}, the dragon is too large to show as coordinates")
    }
  })
}

test "a shift may have products and powers" with scenarios {
  with_tool(() => {
    expect run_command(
      "paint --bits 4 --size 16 --shift 0 --shift 10^4 --shift '(2, 1) * (0, 2)'"
    ).stdout == "    ▀█▄\n  ▀███▄\n  ▀█▄ ▀█▄\n▀███████▄\n▀█▄ ▀█▄\n"
    expect run_command("paint --shift 1/0") == complained("--shift: column 2: can't divide by zero")
    expect run_command("paint --shift 10^128")
      == complained("--shift: it's too large to show as coordinates")
  })
}

test "paint counts to 2^20, in 80 by 80 pixels of text or 2048 by 2048 of a PNG" with scenarios {
  with_tool(() => {
    expect run_command("paint") == run_command("paint --bits 20 --size 80")
    expect run_command("paint --count 1").stdout.lines().size == 40
    expect run_command("paint --count 1 -o dot.png").exit_code == 0
    file = read_file_bytes("dot.png") else panic("it was saved")
    expect file.be32(16) == 2048 and file.be32(20) == 2048
  })
}
