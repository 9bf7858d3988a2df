// A line that arrives in pieces. Its long bit strings are packed as they come, which takes an
// eighth of the memory, and each leaves a short stand-in in the text.
import ./bit_text
import ./bits { Bits }
import ./calculator { Calculator, Mistake }
import ./packer { Packer }

// A long string may turn out to be part of a coordinate. So its stand-in is its last 20 digits,
// after a 1 if any earlier digit is a 1, or else a 0. That's the same number, or both are too
// large.
const stand_in_size = 21

// `at` is where its stand-in starts.
type LongString { at: Size, size: Int, packer: Packer }

// While `is_packing`, the last string may have more to come.
pub type Line { text: List<u8> = [], strings: List<LongString> = [], is_packing: Bool = false }

pub fn Line.new() -> Line { Line {} }

pub fn Line.is_empty(self) -> Bool { @text.is_empty() }

pub fn Line.is_blank(self) -> Bool { @text.trim().is_empty() }

// Takes the piece up to its first LF, and returns where that is, or else the piece's size.
pub fn Line.add(edit self, piece: [u8]) -> Size {
  var at = 0
  while at < piece.size and piece[at] != '\n' {
    if @is_packing {
      at += @pack(piece[at..])
      @is_packing = at == piece.size
    } else if at + 64 <= piece.size and packer.is_word(piece[at..at + 64]) {
      @start_string()
    } else {
      block = piece[at..].first_items(64).cut('\n').0
      @text.extend(block)
      at += block.size
    }
  }

  at
}

// The string may have begun in the text.
fn Line.start_string(edit self) {
  start = @text.find_last_where(character => character is not '0' | '1').map(at => at + 1) else 0
  digits = @text.split_off(start)
  @text.grow_by(stand_in_size, '0')
  @strings.push(LongString { at: start, size: 0, packer: Packer.new() })
  _ = @pack(digits)
  @is_packing = true
}

// Adds to the last string, and keeps its stand-in up to date. Returns how much it took.
fn Line.pack(edit self, text: [u8]) -> Size {
  edit string = @strings.last() else panic("a string has been started")
  size = string.packer.add(text)
  string.size += size

  edit stand_in = @text[string.at..]
  new = text[..size].last_items(stand_in_size - 1)
  if stand_in[0] == '1' or stand_in[..new.size + 1].has('1') or text[..size - new.size].has('1') {
    stand_in[0] = '1'
  }

  stand_in[1..].rotate_left(new.size)
  stand_in[stand_in_size - new.size..].copy_from(new)
  size
}

pub fn Line.drop_prefix(edit self, prefix: Str) {
  if not @text.starts_with(prefix) { return }
  @text.remove_range(0, prefix.size)
  for edit string in @strings { string.at -= prefix.size }
}

pub fn Line.drop_carriage_return(edit self) {
  if @text.last() == '\r' { @text.pop() }
}

pub fn Line.evaluate(take self, calculator: Calculator) -> Bits {
  var strings = take @strings
  calculator.evaluate_with(@text, (start, end) => {
    if end - start == stand_in_size {
      next = strings.partition_point(string => string.at < start)
      if edit strings.get(next) is some(string) and string.at == start {
        return replace(edit string.packer, Packer.new()).into_bits()
      }
    }

    bit_text.parse(@text[start..end])
  }) catch e {
    hidden =
      strings.sum(string => if string.at < e.column - 1 { string.size - stand_in_size } else { 0 })
    fail Mistake { ..e, column: e.column + hidden }
  }
}
