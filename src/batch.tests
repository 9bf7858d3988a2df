import sim
import ./bit_text
import ./mistake { Problem }
import ./samples { any_bits }
import ./splitter { Splitter }

const ready = Calculator.new()

// Returns the answers with the mistakes among them, for input that arrives in pieces of any size.
fn transcript(input: [u8], style: Style, largest_piece: Int) -> Text {
  var splitter = Splitter.new(), batches = List<Batch>(), at = 0
  while at < input.size {
    end = min(at + 1 + Sim.below(largest_piece), input.size)
    if splitter.add(input[at..end]) is some(batch) { batches.push(batch) }
    at = end
  }

  if splitter.finish() is some(batch) { batches.push(batch) }

  var text = "", lines = 0
  for batch in take batches {
    replies = batch.replies(ready, style)
    if replies.first_bits is some(bits) { text.add(bit_text.format(bits)) }
    var printed = 0
    for mistake in replies.mistakes {
      text.add(replies.text[printed..mistake.at].utf8_lossy())
      text.add("line {lines + mistake.line}: {mistake.message}\n")
      printed = mistake.at
    }

    text.add(replies.text[printed..].utf8_lossy())
    lines += replies.lines
  }

  text
}

fn plain_transcript(input: Str, style: Style) -> Text {
  var text = ""
  for at, line in input.lines() {
    if line.trim().is_empty() { continue }
    text.add(answer.text(ready.evaluate(line), style) catch e { "line {at + 1}: {e}" })
    text.push('\n')
  }

  text
}

fn any_line() -> Text {
  var line = ""
  for at in 0..Sim.below(4) {
    if at > 0 {
      line.add(sim.one_of([" + ", "-", " - ", "+", " ", "", "--", "*", " / ", "%-", "^2 - "]))
    }

    line.add(match Sim.below(8) {
      0 => "({Sim.below(100)}, -{Sim.below(1 << 62)})"
      1 => "(1 - {any_bits(300)})"
      2 => "({"0".repeat(Sim.below(200))}{any_bits(22)}, 7{sim.one_of(["", any_bits(200)])})"
      3 => sim.one_of(["(", "2", "\r", "\u{feff}", "\t"])
      4 => any_bits(400)
      else => any_bits(100)
    })
  }

  line + sim.one_of(["\n", "\n", "\r\n"])
}

test "input is answered a line at a time, however it's cut" (lines: u8, style: Style) {
  input =
    "1\n" + List.filled_by(lines % 12, _ => any_line()).join("") + sim.one_of(["", "1+", "1+\r"])
  expected = plain_transcript(input, style)
  expect transcript(input, style, sim.one_of([3, 100, 500, 5000])) == expected
  expect transcript("\u{feff}" + input, style, sim.one_of([2, 500])) == expected
}

test "answers may be much longer than their lines" {
  input = "1\n(9,9)\n".repeat(300)
  style = Style { width: each(1, 1000) }
  expect transcript(input, style, 100_000) == plain_transcript(input, style)
}

test "a byte-order mark may come before a long string, but only on the first line" {
  long = "10".repeat(200)
  expect transcript("\u{feff}{long} - 0\n\u{feff}1\n", Style { only: :bits }, 5000)
    == "{long}\nline 2: column 1: {Problem.expected_term.message}\n"
}
