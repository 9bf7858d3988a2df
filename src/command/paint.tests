import server/scenarios { CommandResult, read_file_bytes, run_command }
import ../plain_png
import ./tool { complained, with_tool }

test "paint draws in plain blocks when its output isn't a terminal" with scenarios {
  with_tool(() => {
    expect run_command("paint --bits 3 --size 4") == CommandResult {
      stdout: "▀█▄\n▀█▄\n",
      stderr: "8 points, x from -1 to 1, y from -2 to 1\n",
    }

    expect run_command("paint --count 1 --size 2")
      == CommandResult { stdout: "██\n", stderr: "1 point, x from 0 to 0, y from 0 to 0\n" }
    expect run_command("paint --bits 8 --size 13").stderr
      == "256 points, x from -13 to 7, y from -14 to 11, 2 to a pixel each way\n"
    expect run_command("paint --bits 8 --outline").stdout != run_command("paint --bits 8").stdout
  })
}

test "paint outlines a dragon that's partly counted" with scenarios {
  with_tool(() => {
    expect run_command("paint --count 200 --outline --size 30") == CommandResult {
      stdout: """
                  ▀█▄ ▀█▄
                ▀██▄ ▀▀▀▄
                ▀█▄ ▀▄ ▀▄ ▀█▄
                    ▀▄   ▀██▄
                  ▀█▀   ▄█▄
            ▀█▄ ▀██▄   ▀▄
            ▀█▄ ▀█▄ ▀▄ ▀▄ ▀█▄
                    ▀▄▄▄ ▀██▄
          ▀█▄ ▀█▄   ▀█▄ ▀█▄
        ▀██▄ ▀▀▀▄
        ▀█▄ ▀▄ ▀▄ ▀█▄
            ▀▄▄▄ ▀██▄
            ▀█▄ ▀█▄

        """,
      stderr: "200 points, x from -13 to 7, y from -14 to 11\n",
    }
  })
}

test "paint draws a shifted dragon over its shadow" with scenarios {
  with_tool(() => {
    expect run_command("paint --bits 8 --size 20 --shift '(12, 3)'") == CommandResult {
      stdout: """
             ░ ░  ▄████
            ░░░░░░▀▀█████
         ░ ░░░▄████████▀
        ░░░░░░▀▀█████████
        ░░░░░░▄████▀▀▀▀▀
        ░░░░░░▀▀█████
        ░░░░░░░ ▀▀▀▀
          ░░░░

        """,
      stderr: "256 points, x from -13 to 19, y from -14 to 14, 2 to a pixel each way\n",
    }
  })
}

test "paint refuses options that are out of range" with scenarios {
  options =
    each("--bits 63", "--bits -1", "--count 0", "--size 1", "--size 32769", "--bits 2 --count 4")
  with_tool(() => expect run_command("paint {options}").exit_code == 2)
}

test "paint saves a PNG, or says why it can't" with scenarios {
  with_tool(() => {
    expect run_command("paint --bits 3 --size 4 -o dragon.png")
      == CommandResult { stderr: "8 points, x from -1 to 1, y from -2 to 1\n" }
    expect read_file_bytes("dragon.png")
      == plain_png.encode(painter.paint(Scene { count: 8 }, 4, 4).picture())
    expect run_command("paint --bits 3 --size 4 -o missing/dragon.png")
      == complained("\"missing/dragon.png\": no such file or folder")
  })
}

test "paint shifts by any expression, and reports a shift that it can't show" with scenarios {
  with_tool(() => {
    expect run_command("paint --bits 2 --size 6 --shift '1100 + (1, 0)'")
      == CommandResult { stdout: "░░░▀█▄\n", stderr: "4 points, x from -1 to 4, y from 0 to 1\n" }
    expect run_command("paint --shift '1 1'")
      == complained("--shift: column 3: expected +, -, *, /, % or ^")
    expect run_command("paint --shift 1{"0".repeat(128)}")
      == complained("--shift: it's too large to show as coordinates")
    largest = "({Int.max_value()}, 0)"
    for count in ["", "--bits 2"] {
      expect run_command("paint {count} --shift '{largest}'")
        == complained("shifted by {largest}, the dragon is too large to show as coordinates")
    }
  })
}

test "a shift may have products and powers" with scenarios {
  with_tool(() => {
    expect run_command(
      "paint --bits 4 --size 16 --shift 0 --shift 10^4 --shift '(2, 1) * (0, 2)'"
    ).stdout == "    ▀█▄\n  ▀███▄\n  ▀█▄ ▀█▄\n▀███████▄\n▀█▄ ▀█▄\n"
    expect run_command("paint --shift 1/0") == complained("--shift: column 2: can't divide by zero")
    expect run_command("paint --shift 10^128")
      == complained("--shift: it's too large to show as coordinates")
  })
}

test "paint counts to 2^20, in 80 by 80 pixels of text or 2048 by 2048 of a PNG" with scenarios {
  with_tool(() => {
    expect run_command("paint") == run_command("paint --bits 20 --size 80")
    expect run_command("paint --count 1").stdout.lines().size == 40
    expect run_command("paint --count 1 -o dot.png").exit_code == 0
    file = read_file_bytes("dot.png") else panic("it was saved")
    expect file.be32(16) == 2048 and file.be32(20) == 2048
  })
}
