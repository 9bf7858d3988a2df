import cli
import cores
import io
import system
import terminal
import ./answer { Style, Width, too_large }
import ./arguments
import ./batch { Batch, Replies, Splitter }
import ./bit_text
import ./bits { Bits }
import ./blocks
import ./calculator { Calculator }
import ./dragon { Count }
import ./frame { Frame, Side }
import ./grammar
import ./meaning
import ./notation
import ./painter { Scene }
import ./png
import ./point { Point, origin }
import ./reply

// Only --help may be printed by a call that can't fail. The runtime doesn't report output that's
// lost that way, unless main returns 0.
claim never uses Stdout except [
  io.write_stdout,
  io.with_stdout,
  io.save_or_print,
  cli.read,
  cli.report,
]

// A calculator for base i - 1, in which every grid point is a string of zeros and ones.
data CommandLine { command: Command<Paint> }

type Command<PaintOptions> =
  // work out an expression such as '1101 + (3, -2) * 11^2', or else each line of standard input
  | calc(expression: List<Text>, Style)
  // count upwards through the bit patterns, and plot each one's point
  | paint(PaintOptions)

// calc's options go through cli.parse, which can't take a type that names a file. So there, this
// stands in for paint's.
data NoOptions {}

data Paint {
  bits: Places?,             // paint every pattern of up to N bits (20 if there's no --count)
  count: Count?,             // paint the first N patterns
  outline: Bool,             // paint only the coastline
  shift: List<cli.AnyText>,  // paint a copy with this point or bit string added
  out: cli.File?,            // save a PNG, in place of drawing in the terminal
  size: Side?,               // fit in N by N pixels (else in the terminal, or 2048 for a PNG)
} where bits is none or count is none, "--bits and --count can't be used together"

// Counters are Ints.
type Places = Int where 0 <= it <= 62

CommandLine is cli.Cli { command as "COMMAND" }
Command<PaintOptions: cli.Cli> is cli.Cli
NoOptions is cli.Cli

Paint is cli.Cli {
  bits as "--bits N",
  count as "--count N",
  shift as "--shift POINT",
  out as "-o --out FILE",
  size as "--size N"
}

// An answer that can't be given. A bad command line exits with 2.
const refused: u8 = 1

// These are the runtime's own codes for output that's lost, and for a pipe whose reader has left.
const lost: u8 = 101
const pipe_closed: u8 = 141

fn main() -> u8 {
  command = read_command() catch e { return cli.report(e) }
  match command {
    :calc(words, style) => calc(words, style)
    :paint(options) => {
      paint(options) catch e { return complain("{e}") }
      0
    }
  }
}

fn read_command() -> Command<Paint> {
  words = Env.args().map(word => "{word}")
  if words.first() != "calc" { return cli.read<CommandLine>("twindragon").command }

  parts = arguments.separate(words[1..])
  command = cli.parse<Command<NoOptions>>("twindragon", ["calc"] + parts.options)
  :calc(_, style) = command else panic("its first word is calc")
  :calc(parts.expression, style)
}

fn complain(message: Str, code: u8 = refused) -> u8 {
  io.report(code, "twindragon: {system.unquoted_line(message)}")
}

fn calc(words: [Text], style: Style) -> u8 {
  calculator = Calculator.new()
  {
    if words.is_empty() {
      calc_lines(calculator, style)
    } else {
      calc_one(calculator, words.join(" "), style)
    }
  } catch e {
    match e {
      Unwritten { error: io.Error { reason: :closed, .. } } => pipe_closed
      Unwritten { .. } => complain("{e}", lost)
      else => complain("{e}")
    }
  }
}

type Unwritten { error: io.Error }

Unwritten is Shown {
  fn text(self) -> Text { "{@error}" }
}

fn write(text: [u8]) {
  io.write_stdout(text) catch error { fail Unwritten { error } }
}

fn calc_one(calculator: Calculator, expression: Str, style: Style) -> u8 {
  claim if reply.to_line(expression, style) is some(text) {
    fails Unwritten or (succeeds and result == 0 and io.printed() == text + "\n")
  } else {
    succeeds and result == refused and io.write_stdout never called
  }

  text = answer.text(calculator.evaluate(expression), style) catch e { return complain("{e}") }
  write(text + "\n")
  0
}

// Carries on after a line with a mistake, and reports it in the exit code.
fn calc_lines(calculator: Calculator, style: Style) -> u8 {
  is_terminal = Terminal.is_terminal(:input)
  if is_terminal {
    io.print_error("Type a sum such as 1101 + (3, -2) on each line, and Ctrl-D to stop.")
  }

  // One core reads while others calculate and print.
  (output, _) = cores.fold_stream(
    Input { is_terminal, width: style.width },
    Input.next,
    :in_order,
    Output {},
    (take lines) => lines.replies(calculator, style),
    (edit output, take replies) => output.print(replies),
  )

  output.exit_code
}

// Input is read, and long answers are written, this many bytes at a time, at most.
const piece_size = 128 * 1024

type Input {
  is_terminal: Bool,
  width: Width,
  buffer: List<u8> = List.filled(piece_size, 0),
  start: Size = 0,  // The splitter hasn't yet had the buffer from here to `end`.
  end: Size = 0,
  splitter: Splitter = Splitter.new(),
  has_ended: Bool = false,
}

// Returns as soon as a line has arrived, since someone may be waiting for its answer.
fn Input.next(edit self) -> Batch? {
  while not @has_ended {
    while @start < @end {
      waiting = @buffer[@start..@end]
      piece = waiting[..batch.next_piece_size(waiting, @width)]
      @start += piece.size
      if @splitter.add(piece) is some(lines) { return lines }
    }

    match Stdin.read_into(edit @buffer) {
      :ok(size) => {
        if @is_terminal and @buffer[..size].find_or_end('\n') >= terminal_line_size {
          fail CutOff {}
        }

        (@start, @end) = (0, size)
      }
      :closed => @has_ended = true
      :failed(reason) => fail unreadable(reason)
      :timed_out => fail unreadable(:busy)
      :canceled => fail unreadable(:canceled)
      :malformed => fail unreadable(:other)
    }
  }

  @splitter.finish()
}

fn unreadable(reason: system.FsError) -> io.Error { io.Error { path: "standard input", reason } }

// A terminal gives one line to each read. It keeps this many bytes of it, and drops any more
// without a word, so a line that fills it may not be what was typed.
const terminal_line_size = 4095

type CutOff {}

CutOff is Shown {
  fn text(self) -> Text {
    "that line is too long for a terminal, so pipe it in instead"
  }
}

type Output { piece: List<u8> = List.filled(piece_size, 0), lines: Int = 0, exit_code: u8 = 0 }

fn Output.print(edit self, replies: Replies) {
  claim fails == io.write_stdout failed _
  claim if succeeds {
    io.printed() == replies.transcript(replies.text.size).text
      and @lines == old @lines + replies.lines
      and @exit_code == if replies.mistakes.is_empty() { old @exit_code } else { refused }
  }

  if replies.first_bits is some(bits) { print_bits(bits, edit @piece) }

  var printed = 0
  for mistake in replies.mistakes {
    invariant 0 <= printed <= replies.text.size
      and io.printed() == replies.opening() + replies.text[..printed]

    write(replies.text[printed..mistake.at])
    printed = mistake.at
    @exit_code = complain("line {@lines + mistake.line}: {mistake.message}")
  }

  write(replies.text[printed..])
  @lines += replies.lines
}

fn print_bits(bits: Bits, edit piece: [u8]) {
  spec text = notation.string_for(bits.value())
  claim if succeeds { io.printed() == text }

  var done: Size = 0
  loop {
    invariant done <= text.size and io.printed() == text[..done]

    size = bit_text.write_piece(bits, done, edit piece)
    if size == 0 { return }
    write(piece[..size])
    done += size
  }
}

fn paint(options: Paint) {
  count = options.count else (1 << (options.bits else 20))
  scene = Scene { count, is_outline: options.outline, shifts: read_shifts(options.shift) }
  (width, height) = match options.size {
    some(side) => (side, side)
    none => if options.out is none { terminal_room() } else { (2048, 2048) }
  }

  painting = painter.paint(scene, width, height)
  if options.out is some(file) {
    encoded = png.encode(painting, painting.strip_height())
    io.save_or_print(file.path(), add => encoded.write(add))
  } else {
    io.with_stdout(add => add(blocks.render(painting.picture(), terminal.palette(:output))))
  }

  io.print_error(caption(count, painting.frame))
}

type BadShift { reason: Text }

BadShift is Shown {
  fn text(self) -> Text { "--shift: {@reason}" }
}

fn read_shifts(expressions: [cli.AnyText]) -> List<Point> {
  claim if succeeds {
    result.size == max(expressions.size, 1) and every at, expression in expressions {
      grammar.value_of_line(expression.text()) == meaning.exact(result[at])
    }
  }

  claim succeeds == every expression in expressions {
    grammar.value_of_line(expression.text()) is some(value) and meaning.fits(value)
  }

  if expressions.is_empty() { return [origin] }

  calculator = Calculator.new()
  expressions.map(expression => {
    total = calculator.evaluate(expression.text()) catch e { fail BadShift { reason: "{e}" } }
    total.point() else fail BadShift { reason: "it's {too_large}" }
  })
}

// Returns a width and a height in pixels, leaving lines for the caption and the next prompt.
fn terminal_room() -> (Side, Side) {
  :ok(columns, lines) = Terminal.size(:output) else return (80, 80)
  (Side.of(columns) else 80, Side.of(2 * (lines - 3)) else 80)
}

fn caption(count: Count, frame: Frame) -> Text {
  (low, high) = (frame.bounds.low, frame.bounds.high)
  var text =
    "{count.with_noun("point", "points")}, x from {low.x} to {high.x}, y from {low.y} to {high.y}"
  if frame.points_per_cell > 1 { text.add(", {frame.points_per_cell} to a pixel each way") }
  text
}
