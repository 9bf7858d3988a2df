// The exit codes, and the messages that go with them.
import io
import system

// An answer that can't be given. A bad command line exits with 2.
pub const refused: u8 = 1

// These are the runtime's own codes for output that's lost, and for a pipe whose reader has left.
pub const lost: u8 = 101
pub const pipe_closed: u8 = 141

// Prints the message on standard error, and returns the code.
pub fn complain(message: Str, code: u8 = refused) -> u8 {
  io.report(code, "twindragon: {system.unquoted_line(message)}")
}
