import shlex
import sim { one_of }
import server/scenarios { CommandResult, run_command }
import ./command/tool { complained, printed, with_tool }

test "the options' names are found from Style" {
  expect names_with_values == ["--only", "--width"]
  expect names_with_one_dash == ["-only", "-width"]
}

test names_in {
  "--width N"    => ["--width"]
  "-g --group N" => ["-g", "--group"]
  "dry_run"      => ["--dry-run"]
}

test "once the expression has begun, -- is two minus signs" with scenarios {
  no_term = "expected a bit string such as 1101, or a point such as (3, -2)"
  with_tool(() => {
    expect run_command("calc 0 -- +1/1100") == printed("0 = (0, 0)\n")
    expect run_command("calc 1101 -- 1") == printed("111010000 = (4, 0)\n")
    expect run_command("calc 1101 -- '*' 11") == complained("column 9: {no_term}")
    expect run_command("calc 1 --") == complained("column 5: {no_term}")
    expect run_command("calc 1101 -- 1 --width 12") == printed("000111010000 = (4, 0)\n")
    expect run_command("calc 1 -- -h") == run_command("help calc")
  })
}

test "a first -- before the expression just ends the options" with scenarios {
  with_tool(() => {
    expect run_command("calc -- -1") == printed("11101 = (-1, 0)\n")
    expect run_command("calc --", input: "1\n") == printed("1 = (1, 0)\n")
    expect run_command("calc --only point -- --11 -- '-(3,2)'") == printed("(-3, -1)\n")
    expect run_command("calc -- 1 --width 3") == run_command("calc '1 --width 3'")
    expect run_command("calc -- --", input: "1\n").exit_code == 1
    expect run_command("calc --width 3 --", input: "1101\r+1\r\n1 -- 11\n")
      == printed("111010000 = (4, 0)\n1110 = (1, 1)\n")
  })
}

// Returns an expression's words, as split at its blanks. Now and then it has a mistake.
fn draw_words(terms: Int) -> List<Text> {
  var parts = List<Text>()
  for term in 0..terms {
    if term > 0 { parts.push(one_of(["-", "-", "+", "*", "/", "%"])) }
    for _ in 0..Sim.below(4) { parts.push(one_of(["-", "-", "+"])) }
    parts.push(one_of(["0", "1", "11", "1100", "1101", "11 ^ 3", "(3, -2)", "( -- 1 - 10 )"]))
  }

  if Sim.below(4) == 0 {
    // Without its blank, -i could join a minus sign and become a mistyped option.
    parts.insert(Sim.below(parts.size + 1), one_of(["--", "*", " -i"]))
  }

  parts.map(part => part + one_of(["", " "])).join("").words().map(word => "{word}")
}

// Returns the words as a command line, with each option somewhere among them.
fn scatter(options: [Str], words: [Text]) -> Text {
  var arguments = words.map(word => shlex.join([word]))
  if arguments.first() == "--" {
    // This one ends the options, so they have to come before it.
    return "{options.join(" ")} {arguments.join(" ")}"
  }

  for option in options { arguments.insert(Sim.below(arguments.size + 1), option) }
  arguments.join(" ")
}

type Terms = Int where 1 <= it <= 4

test "a line gets the same answer whether it's quoted, split or piped in" (terms: Terms)
    with scenarios {
  words = draw_words(terms)
  line = words.join(" ")
  options = [one_of(["", "--width 12", "--width=9"]), one_of(["", "--only bits", "--only=point"])]
  with_tool(() => {
    piped = run_command("calc {options.join(" ")}", input: line)
    expected = CommandResult { ..piped, stderr: piped.stderr.replace("line 1: ", "") }
    expect run_command("calc {scatter(options, [line])}") == expected
    expect run_command("calc {options.join(" ")} -- {shlex.join(words)}") == expected

    // A -- that ends the options isn't counted in a mistake's column.
    split = run_command("calc {scatter(options, words)}")
    expect split.exit_code == expected.exit_code and split.stdout == expected.stdout
    if words[0] != "--" { expect split.stderr == expected.stderr }
  })
}

test "a mistyped option is a bad command line" with scenarios {
  unknown = CommandResult {
    exit_code: 2,
    stderr: "twindragon: unknown option --widht. Did you mean --width? (see --help)\n",
  }

  with_tool(() => {
    expect run_command("calc --widht 8", input: "1 + 1\n") == unknown
    expect run_command("calc 1 + --widht=8 1") == unknown
    done = run_command("calc 1 -- 1 --Only bits")
    expect done.exit_code == 2 and done.stdout == ""
    expect done.stderr.contains("unknown option --Only")
  })
}

test "other arguments with a dash aren't mistyped options" with scenarios {
  with_tool(() => {
    expect run_command("calc --11") == printed("11 = (0, 1)\n")
    expect run_command("calc --only point '-(3, 2)'") == printed("(-3, -2)\n")
    for (rest, column) in [("-i", 2), ("---x", 4), ("--é", 3), ("--_", 3), ("-- --widht 8", 3)] {
      done = run_command("calc {rest}")
      expect done.exit_code == 1 and done.stderr.starts_with("twindragon: column {column}: ")
    }

    for rest in ["-h", "--help"] {
      expect run_command("calc {rest}") == run_command("help calc")
    }

    for rest in ["-help", "-only bits", "-width=8"] {
      done = run_command("calc 1 {rest}")
      expect done.exit_code == 2 and done.stderr.contains("needs two dashes")
    }
  })
}

test "a word that only resembles an option with one dash is part of the expression" with scenarios {
  with_tool(() => {
    for word in ["-hx", "-h=1", "-help=1", "-o", "-onl", "-widths", "-Only=bits", "-size"] {
      done = run_command("calc {word}")
      expect done.exit_code == 1 and done.stderr.starts_with("twindragon: column 2: ")
    }
  })
}

test "any unknown long option is reported, wherever it stands" (terms: Terms) with scenarios {
  // The 1 keeps a -- from ending the options.
  words = if Sim.below(4) == 0 { [] } else { ["1", "+"] + draw_words(terms) }
  options = [one_of(["", "--width 12"]), one_of(["", "--only=bits"])]
  with_tool(() => {
    for letter in "abcdefghijklmnopqrstuvwxyzABCDEFGHIJKLMNOPQRSTUVWXYZ".chars {
      name = "--{letter}{one_of(["", "1", "nlyy", "idht", "-help", "only"])}"
      mistyped = name + one_of(["", " 8", "=8"])
      done = run_command("calc {scatter(options + [mistyped], words)}", input: "1\n")
      expect done.exit_code == 2 and done.stdout == ""
      expect done.stderr.starts_with("twindragon: unknown option {name}")
    }
  })
}
