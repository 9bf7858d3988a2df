// Prints calc's answers on standard output, and its complaints among them on standard error.
import io
import ../batch { Replies }
import ../bit_text
import ../bits { Bits }
import ../notation
import ./exit { complain, refused }

pub data Unwritten { error: io.Error }

pub Unwritten is Shown {
  fn text(self) -> Text { "{@error}" }
}

pub fn write(text: [u8]) {
  io.write_stdout(text) catch error { fail Unwritten { error } }
}

// A long answer is written this many bytes at a time, at most.
const piece_size = 128 * 1024

pub type Printer {
  piece: List<u8> = List.filled(piece_size, 0),
  lines: Int = 0,
  pub readonly exit_code: u8 = 0,
}

pub fn Printer.new() -> Printer { Printer {} }

pub fn Printer.print(edit self, replies: Replies) {
  claim fails == io.write_stdout failed _
  claim if succeeds {
    io.printed() == replies.transcript(replies.text.size).text
      and @lines == old @lines + replies.lines
      and @exit_code == if replies.mistakes.is_empty() { old @exit_code } else { refused }
  }

  if replies.first_bits is some(bits) { print_bits(bits, edit @piece) }

  var printed = 0
  for mistake in replies.mistakes {
    invariant 0 <= printed <= replies.text.size
      and io.printed() == replies.opening() + replies.text[..printed]

    write(replies.text[printed..mistake.at])
    printed = mistake.at
    @exit_code = complain("line {@lines + mistake.line}: {mistake.message}")
  }

  write(replies.text[printed..])
  @lines += replies.lines
}

fn print_bits(bits: Bits, edit piece: [u8]) {
  spec text = notation.string_for(bits.value())
  claim if succeeds { io.printed() == text }

  var done: Size = 0
  loop {
    invariant done <= text.size and io.printed() == text[..done]

    size = bit_text.write_piece(bits, done, edit piece)
    if size == 0 { return }
    write(piece[..size])
    done += size
  }
}
