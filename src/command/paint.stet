// The paint command, which draws a dragon in the terminal or saves it as a PNG.
import cli
import io
import terminal
import ../answer { too_large }
import ../text_picture
import ../calculator { Calculator }
import ../dragon { Count }
import ../frame { Frame, Side }
import ../grammar
import ../meaning
import ../painter { Scene }
import ../png
import ../point { Point, origin }
import ./exit { complain }

pub data Options {
  bits: Places?,             // paint every pattern of up to N bits (20 if there's no --count)
  count: Count?,             // paint the first N patterns
  outline: Bool,             // paint only the coastline
  shift: List<cli.AnyText>,  // paint a copy with this point or bit string added
  out: cli.File?,            // save a PNG, in place of drawing in the terminal
  size: Side?,               // fit in N by N pixels (else in the terminal, or 2048 for a PNG)
} where bits is none or count is none, "--bits and --count can't be used together"

// Counters are Ints.
pub type Places = Int where 0 <= it <= 62

pub Options is cli.Cli {
  bits as "--bits N",
  count as "--count N",
  shift as "--shift POINT",
  out as "-o --out FILE",
  size as "--size N"
}

// Returns the exit code.
pub fn run(options: Options) -> u8 {
  draw(options) catch e { return complain("{e}") }
  0
}

fn draw(options: Options) {
  count = options.count else (1 << (options.bits else 20))
  scene = Scene { count, is_outline: options.outline, shifts: read_shifts(options.shift) }
  (width, height) = match options.size {
    some(side) => (side, side)
    none => if options.out is none { terminal_room() } else { (2048, 2048) }
  }

  painting = painter.paint(scene, width, height)
  if options.out is some(file) {
    encoded = png.encode(painting, painting.strip_height())
    io.save_or_print(file.path(), add => encoded.write(add))
  } else {
    io.with_stdout(add => add(text_picture.render(painting.picture(), terminal.palette(:output))))
  }

  io.print_error(caption(count, painting.frame))
}

type BadShift { reason: Text }

BadShift is Shown {
  fn text(self) -> Text { "--shift: {@reason}" }
}

fn read_shifts(expressions: [cli.AnyText]) -> List<Point> {
  claim if succeeds {
    result.size == max(expressions.size, 1) and every at, expression in expressions {
      grammar.value_of_line(expression.text()) == meaning.exact(result[at])
    }
  }

  claim succeeds == every expression in expressions {
    grammar.value_of_line(expression.text()) is some(value) and meaning.fits(value)
  }

  if expressions.is_empty() { return [origin] }

  calculator = Calculator.new()
  expressions.map(expression => {
    total = calculator.evaluate(expression.text()) catch e { fail BadShift { reason: "{e}" } }
    total.point() else fail BadShift { reason: "it's {too_large}" }
  })
}

// Returns a width and a height in pixels, leaving lines for the caption and the next prompt.
fn terminal_room() -> (Side, Side) {
  :ok(columns, lines) = Terminal.size(:output) else return (80, 80)
  (Side.of(columns) else 80, Side.of(2 * (lines - 3)) else 80)
}

fn caption(count: Count, frame: Frame) -> Text {
  (low, high) = (frame.bounds.low, frame.bounds.high)
  var text =
    "{count.with_noun("point", "points")}, x from {low.x} to {high.x}, y from {low.y} to {high.y}"
  if frame.points_per_cell > 1 { text.add(", {frame.points_per_cell} to a pixel each way") }
  text
}
