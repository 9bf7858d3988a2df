// How calc --width lines its answers up.
import server/scenarios { CommandResult, run_command }
import ../answer { too_large }
import ./tool { complained, printed, with_tool }

test "calc lines its answers up at a width" with scenarios {
  input = "(0, 0)\n(1, 0)\n(2, 0)\n(3, 0)\n(4, 0)\n(-1, 0)\n11 + 111\n0011\n"
  with_tool(() => {
    expect run_command("calc --width 8 '(3, 2)'") == printed("00001001 = (3, 2)\n")
    expect run_command("calc --width 9", input: input) == printed("""
      000000000 = (0, 0)
      000000001 = (1, 0)
      000001100 = (2, 0)
      000001101 = (3, 0)
      111010000 = (4, 0)
      000011101 = (-1, 0)
      000000000 = (0, 0)
      000000011 = (0, 1)

      """)
    expect run_command("calc --width 1", input: "1\n11 + 111\n1101 % 10\n")
      == printed("1 = (1, 0)\n0 = (0, 0)\n1 = (1, 0)\n")
  })
}

test "a width changes nothing but the bits" with scenarios {
  with_tool(() => {
    expect run_command(
      "calc --width 6 --only bits",
      input: "1 + 1\n\n11 * 11\n1 / 0\n10^5\n1101 - 1\n",
    )
      == CommandResult {
        ..complained("line 4: column 3: can't divide by zero"),
        stdout: "001100\n011101\n100000\n001100\n",
      }

    expect run_command("calc --width 12 --only point", input: "1101\n(3, -2) + 11\n")
      == printed("(3, 0)\n(3, -1)\n")
    expect run_command("calc --width 132", input: "1\n(9223372036854775807, 0) + 1\n1 + 1\n")
      == printed("""
        {"0".repeat(131)}1 = (1, 0)
        000111{"0".repeat(126)} = too large to show as coordinates
        {"0".repeat(128)}1100 = (2, 0)

        """)
  })
}

test "a line gets the same zeros wherever it stands, and is never cut" with scenarios {
  (bits, point) = each([
    ("0", "(0, 0)"),
    ("111010000", "(4, 0)"),
    ("11{"0".repeat(126)}", "(-9223372036854775808, 0)"),
    ("10".repeat(65), too_large),
    ("1".repeat(1001), too_large),
  ])

  // These go first, by the quick way if they can, by the calculator, and last with no LF.
  input = "{bits}\n{bits}\n{bits} * 1\n{bits}"
  with_tool(() => {
    for width in [1, 8, 9, 10, 127, 128, 129, 130, 131, 1000] {
      for (only, rest) in [("", " = {point}\n"), ("--only bits", "\n")] {
        expected = "0".repeat(width - bits.size) + bits + rest
        expect run_command("calc --width {width} {only} {bits}") == printed(expected)
        expect run_command("calc --width {width} {only}", input: input)
          == printed(expected.repeat(4))
      }
    }
  })
}

test "a string that's longer than the width is printed whole" with scenarios {
  input = "111010000\n1\n111010000\n111010000 * 1\n"
  with_tool(() => {
    expect run_command("calc --only=bits --width=3", input: input)
      == printed("111010000\n001\n111010000\n111010000\n")
  })
}

test "a width is from 1 to 1000, and only calc takes one" with scenarios {
  with_tool(() => {
    expect run_command("calc --help").stdout.contains("--width N")
    for command in [
      "calc --width 0 1",
      "calc --width 1001 1",
      "calc --width -8 1",
      "calc --width 0x8 1",
      "calc --width 8.0 1",
      "calc --width '' 1",
      "calc --width '(3, 2)'",
      "calc 1 --width",
      "calc --only point --width 0 1",
      "paint --width 8",
    ] {
      done = run_command(command)
      expect done.exit_code == 2 and done.stdout == "" and done.stderr.contains("--width")
    }
  })
}
