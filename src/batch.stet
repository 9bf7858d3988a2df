// Answers a batch of whole lines.
import ./answer { Style }
import ./bits { Bits }
import ./calculator { Calculator }
import ./line { Line, is_skipped_text }
import ./notation { string_for }
import ./reply { Transcript }
import ./short_line { ShortLines, finished, padding }

// The lines that one piece of input finished. The first may have begun in earlier pieces, and has
// no line ending. Each of the others ends with an LF, and there's padding around them all.
pub type Batch { pub readonly first: Line, others: List<u8> }
  claim short_line.is_padded(@others)

// What a batch's lines should get.
pub spec fn Batch.transcript(self, style: Style) -> Transcript {
  finished(Transcript {}.after_line(@first.typed(), style), @others, padding, style)
}

pub fn Batch.new(take first: Line, others: [u8]) -> Batch {
  proved require others.is_empty() or others.last() == '\n'

  Batch { first, others: padded(others) }
}

fn padded(lines: [u8]) -> List<u8> {
  claim result.size == lines.size + 2 * padding and result[padding..result.size - padding] == lines

  var text = List<u8>()
  text.reserve_exact(lines.size + 2 * padding)
  text.grow_by(padding, 0)
  text.extend(lines)
  text.grow_by(padding, 0)
  text
}

// What to print, with the mistakes in order. Their lines count from 1 in each batch.
pub data Replies {
  // Only the first line can have come in many pieces, so its string may be too long to keep as
  // text. If its answer starts with that string, it stays packed here, and goes before the text.
  first_bits: Bits? = none,
  text: List<u8> = [],
  mistakes: List<Complaint> = [],
  lines: Int = 0,
}

// `at` is how much of the text comes before it.
pub data Complaint { at: Size, line: Int, message: Text }

// What the replies come to, if their text stops at `end`.
pub spec fn Replies.transcript(self, end: Int) -> Transcript {
  Transcript {
    text: @opening() + @text[..end.clamp(0, @text.size)],
    refused: @mistakes.map(mistake => mistake.line),
    lines: @lines,
  }
}

pub spec fn Replies.opening(self) -> [u8] {
  if @first_bits is some(bits) { string_for(bits.value()) } else { [] }
}

// The mistakes' places are in order, and no further than `end`.
pub spec fn Replies.are_in_order(self, end: Int) -> Bool {
  0 <= end <= @text.size
    and (every i in 0..@mistakes.size { @mistakes[i].at <= end })
    and every i in 1..@mistakes.size { @mistakes[i - 1].at <= @mistakes[i].at }
}

pub fn Batch.replies(take self, calculator: Calculator, style: Style) -> Replies {
  // Every line gets the right answer or is refused, by the quick way or by the calculator.
  claim result.transcript(result.text.size) == @transcript(style)
  claim result.are_in_order(result.text.size)
  claim terminates
  claim never panics except [line.typed_column]

  spec goal = @transcript(style)
  Batch { first, others } = take self
  var replies = Replies {}, end = 0
  replies.add_line(:first(first), calculator, style, edit end)

  // Answers are usually a little longer than their lines.
  replies.text.reserve(3 * others.size / 2)
  var lines = ShortLines.new(), at = padding
  while at < others.size - padding {
    decreases others.size - at
    invariant replies.are_in_order(end)
      and finished(replies.transcript(end), others, at, style) == goal

    replies.add_next_lines(edit lines, others, edit at, calculator, style, edit end)
  }

  replies.text.truncate(end)
  replies
}

// Answers some of the lines from `at`, and moves past them. They all try the quick way together,
// and any that it leaves go to the calculator in their turn.
//
// Here and below, the replies' text from `end` onwards is spare room.
fn Replies.add_next_lines(
  edit self,
  edit lines: ShortLines,
  input: [u8],
  edit at: Int,
  calculator: Calculator,
  style: Style,
  edit end: Int,
) {
  spec goal = finished((old self).transcript(old end), input, old at, style)
  proved require short_line.is_padded(input), padding <= at < input.size - padding
  proved require @are_in_order(end), 0 <= @lines <= at
  claim old at < at <= input.size - padding and 0 <= @lines <= at
  claim @are_in_order(end) and finished(@transcript(end), input, at, style) == goal

  spec from = at
  lines.work_out(calculator.tables, input, edit at)
  var done = 0
  while done < lines.count() {
    decreases lines.count() - done
    invariant 0 <= done <= lines.count() and 0 <= @lines <= lines.place(done, at)
    invariant @are_in_order(end)
      and finished(@transcript(end), input, lines.place(done, at), style) == goal

    spec before = @transcript(end)
    unanswered = @add_quickly(lines, done, style, edit end)
    proof short_line.answers_are_right(lines, input, from, at, done, unanswered, before, style)
    if unanswered == lines.count() { break }

    @add_line_at(input, lines.start(unanswered), calculator, style, edit end)
    done = unanswered + 1
  }
}

// Answers the lines from `first` onwards, and returns the first that's left to the calculator.
inline fn Replies.add_quickly(
  edit self,
  lines: ShortLines,
  first: Int,
  style: Style,
  edit end: Int,
) -> Int {
  spec before = (old self).transcript(old end)
  proved require @are_in_order(end),
    lines.have_totals(),
    0 <= first <= lines.count(),
    0 <= @lines < 1 << 62
  claim @are_in_order(end) and first <= result <= lines.count()
  claim every line in first..result { lines.answer(line, style) is not none }
  claim @transcript(end) == Transcript {
    ..before,
    text: before.text + lines.answers(first, result, style),
    lines: before.lines + result - first,
  }

  @text.grow_to(end + (lines.count() - first) * short_line.room(style), 0)
  unanswered = lines.write(first, style, edit @text, edit end)
  @lines += unanswered - first
  unanswered
}

// Gives the calculator the line that begins at `start`, without its ending.
fn Replies.add_line_at(
  edit self,
  input: [u8],
  start: Size,
  calculator: Calculator,
  style: Style,
  edit end: Int,
) {
  proved require short_line.is_padded(input), padding <= start < input.size - padding
  proved require @are_in_order(end), 0 <= @lines < 1 << 62
  claim @are_in_order(end) and @lines == old @lines + 1
  claim finished(@transcript(end), input, short_line.line_end(input, start) + 1, style)
    == finished((old self).transcript(old end), input, start, style)

  typed = input[start..].cut('\n').0
  bare = typed.strip_suffix("\r") else typed
  proof {
    prove typed == short_line.line_at(input, start)
    prove bare == typed or bare + "\r" == typed
    reply.a_carriage_return_changes_nothing(@transcript(end), bare, style)
  }

  @add_line(:other(bare), calculator, style, edit end)
}

// Skips, answers or refuses any line.
inline fn Replies.add_line(
  edit self,
  take line: AnyLine,
  calculator: Calculator,
  style: Style,
  edit end: Int,
) {
  proved require @are_in_order(end), 0 <= @lines < 1 << 62
  proved require if line is :first(_) { @transcript(end) == Transcript {} }
  claim @are_in_order(end)
    and @transcript(end) == (old self).transcript(old end).after_line((old line).typed(), style)

  @lines += 1
  if line.is_skipped() { return }
  is_first = line is :first(_)
  {
    total = line.evaluate(calculator)
    stays_packed = is_first and answer.starts_with_bits(total, style)
    text = if stays_packed { answer.after_bits(total, style) } else { answer.text(total, style) }
    if stays_packed { @first_bits = total }
    @add_text(text, edit end)
  } catch e {
    @mistakes.push(Complaint { at: end, line: @lines, message: "{e}" })
  }
}

// Adds a line ending too.
inline fn Replies.add_text(edit self, text: [u8], edit end: Int) {
  proved require @are_in_order(end)
  claim @are_in_order(end) and @text[..end] == (old @text)[..old end] + text + "\n"

  @text.grow_to(end + text.size + 1, 0)
  @text[end..end + text.size].copy_from(text)
  @text[end + text.size] = '\n'
  end += text.size + 1
}

// One of a batch's lines. The others are read where they are, since copying each into a Line would
// be slower.
type AnyLine = first(Line) | other([u8])

spec fn AnyLine.typed(self) -> [u8] {
  match self {
    :first(line) => line.typed()
    :other(text) => text
  }
}

inline fn AnyLine.is_skipped(self) -> Bool {
  match self {
    :first(line) => line.is_skipped()
    :other(text) => is_skipped_text(text)
  }
}

inline fn AnyLine.evaluate(take self, calculator: Calculator) -> Bits {
  match take self {
    :first(line) => line.evaluate(calculator)
    :other(text) => calculator.evaluate(text)
  }
}
