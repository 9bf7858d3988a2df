// The calc command, which answers its arguments, or else each line of standard input.
import cores
import io
import ../answer { Style }
import ../calculator { Calculator }
import ../reply
import ./exit { complain, lost, pipe_closed, refused }
import ./printer { Printer, Unwritten, write }
import ./reader { Reader }

// Returns the exit code.
pub fn run(words: [Text], style: Style) -> u8 {
  calculator = Calculator.new()
  {
    if words.is_empty() {
      answer_lines(calculator, style)
    } else {
      answer_one(calculator, words.join(" "), style)
    }
  } catch e {
    match e {
      Unwritten { error: io.Error { reason: :closed, .. } } => pipe_closed
      Unwritten { .. } => complain("{e}", lost)
      else => complain("{e}")
    }
  }
}

fn answer_one(calculator: Calculator, expression: Str, style: Style) -> u8 {
  claim if reply.to_line(expression, style) is some(text) {
    fails Unwritten or (succeeds and result == 0 and io.printed() == text + "\n")
  } else {
    succeeds and result == refused and io.write_stdout never called
  }

  text = answer.text(calculator.evaluate(expression), style) catch e { return complain("{e}") }
  write(text + "\n")
  0
}

// Carries on after a line with a mistake, and reports it in the exit code.
fn answer_lines(calculator: Calculator, style: Style) -> u8 {
  is_terminal = Terminal.is_terminal(:input)
  if is_terminal {
    io.print_error("Type a sum such as 1101 + (3, -2) on each line, and Ctrl-D to stop.")
  }

  // One core reads while others calculate and print.
  (printed, _) = cores.fold_stream(
    Reader.new(is_terminal, style.width),
    Reader.next,
    :in_order,
    Printer.new(),
    (take lines) => lines.replies(calculator, style),
    (edit so_far, take replies) => so_far.print(replies),
  )

  printed.exit_code
}
