// Cuts input into batches of whole lines, and answers them.
import ./answer { Form }
import ./bits { Bits }
import ./calculator { Calculator }
import ./line { Line }
import ./short_line { ShortLines, padding }

// The lines that one piece of input finished. The first may have begun in earlier pieces, and has
// no line ending. Each of the others ends with an LF, and there's padding around them all.
pub type Batch { first: Line, others: List<u8> }
  claim short_line.is_padded(@others)

// Holds the start of a line until its end arrives.
pub type Splitter { unfinished: Line = Line.new(), has_given_a_line: Bool = false }

pub fn Splitter.new() -> Splitter { Splitter {} }

// Returns none if no line ends in this piece.
pub fn Splitter.add(edit self, piece: [u8]) -> Batch? {
  first_end = @unfinished.add(piece)
  last_end = first_end + try piece[first_end..].find_last('\n')

  var first = @take_line()
  first.drop_carriage_return()
  _ = @unfinished.add(piece[last_end + 1..])
  Batch { first, others: padded(piece[first_end + 1..last_end + 1]) }
}

// Returns the last line, if the input has ended without an LF.
pub fn Splitter.finish(edit self) -> Batch? {
  if @unfinished.is_empty() { return none }
  Batch { first: @take_line(), others: padded([]) }
}

fn Splitter.take_line(edit self) -> Line {
  var line = replace(edit @unfinished, Line.new())
  if not @has_given_a_line { line.drop_byte_order_mark() }
  @has_given_a_line = true
  line
}

fn padded(lines: [u8]) -> List<u8> {
  claim result.size == lines.size + 2 * padding and result[padding..result.size - padding] == lines

  var text = List<u8>()
  text.reserve_exact(lines.size + 2 * padding)
  text.grow_by(padding, 0)
  text.extend(lines)
  text.grow_by(padding, 0)
  text
}

// What to print, with the mistakes in order. Their lines count from 1 in each batch.
pub data Replies {
  // These start the first line's answer, and may be too long to keep as text.
  first_bits: Bits? = none,
  text: List<u8> = [],
  mistakes: List<Complaint> = [],
  lines: Int = 0,
}

// `at` is how much of the text comes before it.
pub data Complaint { at: Size, line: Int, message: Text }

pub fn Batch.replies(take self, calculator: Calculator, only: Form?) -> Replies {
  var replies = first_reply(take @first, calculator, only), end = replies.text.size, at = padding

  // Answers are usually a little longer than their lines.
  replies.text.reserve(3 * @others.size / 2)
  var lines = ShortLines.new()
  while at < @others.size - padding {
    invariant at >= padding

    lines.work_out(calculator.tables, @others, edit at)
    var done = 0
    while done < lines.count() {
      replies.text.grow_to(end + (lines.count() - done) * short_line.room, 0)
      unanswered = lines.write(done, only, edit replies.text, edit end)
      replies.lines += unanswered - done
      if unanswered == lines.count() { break }

      line = @others[lines.start(unanswered)..].cut('\n').0
      replies.add_line(calculator, line.strip_suffix("\r") else line, only, edit end)
      done = unanswered + 1
    }
  }

  replies.text.truncate(end)
  replies
}

fn first_reply(take line: Line, calculator: Calculator, only: Form?) -> Replies {
  if line.is_blank() { return Replies { lines: 1 } }
  {
    total = line.evaluate(calculator)
    text = (answer.after_bits(total, only) + "\n").into_bytes()
    Replies { first_bits: if only == :point { none } else { total }, text, lines: 1 }
  } catch e {
    Replies { mistakes: [Complaint { at: 0, line: 1, message: "{e}" }], lines: 1 }
  }
}

// Answers any line. The text from `end` onwards is spare room.
fn Replies.add_line(edit self, calculator: Calculator, line: [u8], only: Form?, edit end: Int) {
  @lines += 1
  if line.trim().is_empty() { return }
  text = answer.text(calculator.evaluate(line), only) catch e {
    @mistakes.push(Complaint { at: end, line: @lines, message: "{e}" })
    return
  }

  @text.grow_to(end + text.size + 1, 0)
  @text[end..end + text.size].copy_from(text)
  @text[end + text.size] = '\n'
  end += text.size + 1
}
