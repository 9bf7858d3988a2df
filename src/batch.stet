// Answers a batch of whole lines.
import ./answer { Style }
import ./bit_text
import ./bits { Bits }
import ./calculator { Calculator }
import ./line { Line }
import ./notation { string_for }
import ./reply { Transcript }
import ./short_line { ShortLines, finished, padding }

// The lines that one piece of input finished. The first may have begun in earlier pieces, and has
// no line ending. Each of the others ends with an LF, and there's padding around them all.
pub type Batch { pub readonly first: Line, others: List<u8> }
  claim short_line.is_padded(@others)

// What a batch's lines should get.
pub spec fn Batch.transcript(self, style: Style) -> Transcript {
  finished(Transcript {}.after_line(@first.typed(), style), @others, padding, style)
}

pub fn Batch.new(take first: Line, others: [u8]) -> Batch {
  proved require others.is_empty() or others.last() == '\n'

  Batch { first, others: padded(others) }
}

fn padded(lines: [u8]) -> List<u8> {
  claim result.size == lines.size + 2 * padding and result[padding..result.size - padding] == lines

  var text = List<u8>()
  text.reserve_exact(lines.size + 2 * padding)
  text.grow_by(padding, 0)
  text.extend(lines)
  text.grow_by(padding, 0)
  text
}

// What to print, with the mistakes in order. Their lines count from 1 in each batch.
pub data Replies {
  // These start the first line's answer if it needs no zeros, and may be too long to keep as text.
  first_bits: Bits? = none,
  text: List<u8> = [],
  mistakes: List<Complaint> = [],
  lines: Int = 0,
}

// `at` is how much of the text comes before it.
pub data Complaint { at: Size, line: Int, message: Text }

// What the replies come to, if their text stops at `end`.
pub spec fn Replies.transcript(self, end: Int) -> Transcript {
  Transcript {
    text: @opening() + @text[..end.clamp(0, @text.size)],
    refused: @mistakes.map(mistake => mistake.line),
    lines: @lines,
  }
}

pub spec fn Replies.opening(self) -> [u8] {
  if @first_bits is some(bits) { string_for(bits.value()) } else { [] }
}

// The mistakes' places are in order, and no further than `end`.
pub spec fn Replies.are_in_order(self, end: Int) -> Bool {
  0 <= end <= @text.size
    and (every i in 0..@mistakes.size { @mistakes[i].at <= end })
    and every i in 1..@mistakes.size { @mistakes[i - 1].at <= @mistakes[i].at }
}

pub fn Batch.replies(take self, calculator: Calculator, style: Style) -> Replies {
  // Every line gets the right answer or is refused, by the quick way or by the calculator.
  claim result.transcript(result.text.size) == @transcript(style)
  claim result.are_in_order(result.text.size)
  claim terminates
  claim never panics except [line.typed_column]

  spec goal = @transcript(style)
  Batch { first, others } = take self
  var replies = first_reply(first, calculator, style), end = replies.text.size, at = padding

  // Answers are usually a little longer than their lines.
  replies.text.reserve(3 * others.size / 2)
  var lines = ShortLines.new()
  while at < others.size - padding {
    decreases others.size - at
    invariant padding <= at <= others.size - padding and 0 <= replies.lines <= at
    invariant replies.are_in_order(end)
      and finished(replies.transcript(end), others, at, style) == goal

    spec from = at
    lines.work_out(calculator.tables, others, edit at)
    var done = 0
    while done < lines.count() {
      decreases lines.count() - done
      invariant 0 <= done <= lines.count() and 0 <= replies.lines <= lines.place(done, at)
      invariant replies.are_in_order(end)
        and finished(replies.transcript(end), others, lines.place(done, at), style) == goal

      spec before = replies.transcript(end)
      unanswered = replies.add_quickly(lines, done, style, edit end)
      proof short_line.answers_are_right(lines, others, from, at, done, unanswered, before, style)
      if unanswered == lines.count() { break }

      line = others[lines.start(unanswered)..].cut('\n').0
      prove line == short_line.line_at(others, lines.place(unanswered, at))
      proof short_line.one_line_more(
        replies.transcript(end),
        others,
        lines.place(unanswered, at),
        style,
      )
      bare = line.strip_suffix("\r") else line
      prove bare == line or bare + "\r" == line
      proof reply.a_carriage_return_changes_nothing(replies.transcript(end), bare, style)
      replies.add_line(calculator, bare, style, edit end)
      done = unanswered + 1
    }
  }

  replies.text.truncate(end)
  replies
}

fn first_reply(take line: Line, calculator: Calculator, style: Style) -> Replies {
  claim result.transcript(result.text.size) == Transcript {}.after_line(line.typed(), style)
  claim result.are_in_order(result.text.size) and result.lines == 1

  if line.is_blank() { return Replies { lines: 1 } }
  {
    total = line.evaluate(calculator)
    if style.only == :point or bit_text.text_size(total) < style.width {
      return Replies { text: (answer.text(total, style) + "\n").into_bytes(), lines: 1 }
    }

    proof bit_text.the_string_is_the_bits(total)
    text = (answer.after_bits(total, style) + "\n").into_bytes()
    Replies { first_bits: total, text, lines: 1 }
  } catch e {
    Replies { mistakes: [Complaint { at: 0, line: 1, message: "{e}" }], lines: 1 }
  }
}

// Answers the lines from `first` onwards, and returns the first that's left to the calculator.
inline fn Replies.add_quickly(
  edit self,
  lines: ShortLines,
  first: Int,
  style: Style,
  edit end: Int,
) -> Int {
  spec before = (old self).transcript(old end)
  proved require @are_in_order(end),
    lines.have_totals(),
    0 <= first <= lines.count(),
    0 <= @lines < 1 << 62
  claim @are_in_order(end) and first <= result <= lines.count()
  claim every line in first..result { lines.answer(line, style) is not none }
  claim @transcript(end) == Transcript {
    ..before,
    text: before.text + lines.answers(first, result, style),
    lines: before.lines + result - first,
  }

  @text.grow_to(end + (lines.count() - first) * short_line.room(style), 0)
  unanswered = lines.write(first, style, edit @text, edit end)
  @lines += unanswered - first
  unanswered
}

// Answers any line. The text from `end` onwards is spare room.
fn Replies.add_line(edit self, calculator: Calculator, line: [u8], style: Style, edit end: Int) {
  proved require @are_in_order(end), 0 <= @lines < 1 << 62
  claim @are_in_order(end)
    and @transcript(end) == (old self).transcript(old end).after_line(line, style)

  @lines += 1
  if line.trim().is_empty() { return }
  text = answer.text(calculator.evaluate(line), style) catch e {
    @mistakes.push(Complaint { at: end, line: @lines, message: "{e}" })
    return
  }

  @text.grow_to(end + text.size + 1, 0)
  @text[end..end + text.size].copy_from(text)
  @text[end + text.size] = '\n'
  end += text.size + 1
}
