// Reads the command line, and runs the command that it names.
import cli
import io
import ./answer { Style }
import ./arguments
import ./command/calc
import ./command/paint

// Only --help may be printed by a call that can't fail. The runtime doesn't report output that's
// lost that way, unless main returns 0.
claim never uses Stdout except [
  io.write_stdout,
  io.with_stdout,
  io.save_or_print,
  cli.read,
  cli.report,
]

// A calculator for base i - 1, in which every grid point is a string of zeros and ones.
data CommandLine { command: Command<paint.Options> }

type Command<PaintOptions> =
  // work out an expression such as '1101 + (3, -2) * 11^2', or else each line of standard input
  | calc(expression: List<Text>, Style)
  // count upwards through the bit patterns, and plot each one's point
  | paint(PaintOptions)

// calc's options go through cli.parse, which can't take a type that names a file. So there, this
// stands in for paint's.
data NoOptions {}

CommandLine is cli.Cli { command as "COMMAND" }
Command<PaintOptions: cli.Cli> is cli.Cli
NoOptions is cli.Cli

pub fn main() -> u8 {
  command = read_command() catch e { return cli.report(e) }
  match command {
    :calc(words, style) => calc.run(words, style)
    :paint(options) => paint.run(options)
  }
}

fn read_command() -> Command<paint.Options> {
  words = Env.args().map(word => "{word}")
  if words.first() != "calc" { return cli.read<CommandLine>("twindragon").command }

  parts = arguments.separate(words[1..])
  command = cli.parse<Command<NoOptions>>("twindragon", ["calc"] + parts.options)
  :calc(_, style) = command else panic("its first word is calc")
  :calc(parts.expression, style)
}
