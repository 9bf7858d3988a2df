// Reads standard input as batches of whole lines.
import io
import system
import ../answer { Width }
import ../batch { Batch }
import ../splitter { Splitter }

// Input is read this many bytes at a time, at most.
const piece_size = 128 * 1024

pub type Reader {
  is_terminal: Bool,
  width: Width,
  buffer: List<u8> = List.filled(piece_size, 0),
  start: Size = 0,  // The splitter hasn't yet had the buffer from here to `end`.
  end: Size = 0,
  splitter: Splitter = Splitter.new(),
  has_ended: Bool = false,
}

pub fn Reader.new(is_terminal: Bool, width: Width) -> Reader { Reader { is_terminal, width } }

// Returns as soon as a line has arrived, since someone may be waiting for its answer.
pub fn Reader.next(edit self) -> Batch? {
  while not @has_ended {
    while @start < @end {
      waiting = @buffer[@start..@end]
      piece = waiting[..splitter.next_piece_size(waiting, @width)]
      @start += piece.size
      if @splitter.add(piece) is some(lines) { return lines }
    }

    match Stdin.read_into(edit @buffer) {
      :ok(size) => {
        if @is_terminal and @buffer[..size].find_or_end('\n') >= terminal_line_size {
          fail CutOff {}
        }

        (@start, @end) = (0, size)
      }
      :closed => @has_ended = true
      :failed(reason) => fail unreadable(reason)
      :timed_out => fail unreadable(:busy)
      :canceled => fail unreadable(:canceled)
      :malformed => fail unreadable(:other)
    }
  }

  @splitter.finish()
}

fn unreadable(reason: system.FsError) -> io.Error { io.Error { path: "standard input", reason } }

// A terminal gives one line to each read. It keeps this many bytes of it, and drops any more
// without a word, so a line that fills it may not be what was typed.
const terminal_line_size = 4095

type CutOff {}

CutOff is Shown {
  fn text(self) -> Text {
    "that line is too long for a terminal, so pipe it in instead"
  }
}
