// Cuts input into batches of whole lines.
import ./answer { Style, Width }
import ./batch { Batch }
import ./line { Line }
import ./reply { Transcript }

// Holds the start of a line until its end arrives.
pub type Splitter { unfinished: Line = Line.new(), has_given_a_line: Bool = false }
  claim not @unfinished.typed().has('\n')

pub fn Splitter.new() -> Splitter {
  claim result.waiting().is_empty() and result.is_at_start()

  Splitter {}
}

pub spec fn Splitter.waiting(self) -> [u8] { @unfinished.typed() }

pub spec fn Splitter.is_at_start(self) -> Bool { not @has_given_a_line }

// A batch's answers are kept until they're all done, and each `^` may add four million bytes.
const most_powers_in_a_piece = 8

// Likewise, a line of two bytes may get nearly a whole width of zeros.
const most_zeros_in_a_piece = 1 << 21

// Returns how much of the input to add as one piece.
pub fn next_piece_size(input: [u8], width: Width) -> Size {
  claim min(1, input.size) <= result <= input.size
  claim terminates
  claim never panics

  piece = input.first_items(2 * most_zeros_in_a_piece / width)
  var size = 0
  for _ in 0..most_powers_in_a_piece {
    size += 1 + (piece[size..].find('^') else return piece.size)
  }

  size
}

// Returns none if no line ends in this piece.
pub fn Splitter.add(edit self, piece: [u8]) -> Batch? {
  // However the input is cut, each byte is in one batch or is still waiting.
  spec input = (old self).waiting() + piece
  spec given = if piece.find_last('\n') is some(at) { input.size - piece.size + at + 1 } else { 0 }
  claim @waiting() == input[given..]
  claim (result is not none) == piece.has('\n')
  claim @is_at_start() == ((old self).is_at_start() and result is none)
  claim if result is some(batch) {
    input[given - 1] == '\n' and every style: Style {
      batch.transcript(style)
        == Transcript {}.after(reply.without_mark(input[..given], (old self).is_at_start()), style)
    }
  }

  claim terminates
  claim never panics

  first_end = @unfinished.add(piece)
  last_end = first_end + try piece[first_end..].find_last('\n')

  spec raw = @waiting()
  var first = @take_line()
  first.drop_carriage_return()

  _ = @unfinished.add(piece[last_end + 1..])
  lines = piece[first_end + 1..last_end + 1]
  batch = Batch.new(first, lines)
  proof {
    prove input[..given] == raw + "\n" + lines
    prove every style: Style {
      Transcript {}.after(reply.without_mark(raw + "\n" + lines, (old self).is_at_start()), style)
        == batch.transcript(style)
    } by {
      reply.the_first_line_is_cut_off(raw, lines, (old self).is_at_start(), style)
      reply.a_carriage_return_changes_nothing(Transcript {}, batch.first.typed(), style)
    }
  }

  batch
}

// Returns the last line, if the input has ended without an LF.
pub fn Splitter.finish(edit self) -> Batch? {
  spec last = reply.without_mark((old self).waiting(), (old self).is_at_start())
  claim (result is none) == (old self).waiting().is_empty() and @waiting().is_empty()
  claim if result is some(batch) {
    every style: Style {
      batch.transcript(style) == Transcript {}.after_line(last, style)
    }
  }

  claim terminates
  claim never panics

  if @unfinished.is_empty() { return none }
  Batch.new(@take_line(), [])
}

fn Splitter.take_line(edit self) -> Line {
  claim result.typed() == reply.without_mark((old self).waiting(), (old self).is_at_start())
  claim @waiting().is_empty() and not @is_at_start()

  var line = replace(edit @unfinished, Line.new())
  if not @has_given_a_line { line.drop_byte_order_mark() }
  @has_given_a_line = true
  line
}
