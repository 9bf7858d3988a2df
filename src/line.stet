// A line that arrives in pieces. Its long bit strings are packed as they come, which takes an
// eighth of the memory, and each leaves a short stand-in in the text.
part proofs/line

import ./bits { Bits }
import ./calculator { Calculator }
import ./grammar { value_of_line }
import ./mistake { Mistake }
import ./notation { are_bits, is_bit }
import ./packer { Packer }
import ./reply
import ./stand_in {
  LongString, Typed, are_packed, byte_stands_for, is_packed, is_stand_in, stands_for,
}

pub type Line {
  text: List<u8> = [],
  strings: List<LongString> = [],
  original: ProofOnly<Typed> = proof_only(Typed { text: [], places: [0] }),
}
  claim are_packed(@strings, @text, @original, 0)

// All that the line has been given.
pub spec fn Line.typed(self) -> [u8] { @original.text }

pub fn Line.new() -> Line {
  claim result.typed().is_empty()

  Line {}
}

pub fn Line.is_empty(self) -> Bool {
  claim result == @typed().is_empty()

  @text.is_empty()
}

pub fn Line.is_skipped(self) -> Bool {
  claim result == reply.is_skipped(@typed())

  proof blanks_stand_for_themselves(@text, @original, @text.size)
  is_skipped_text(@text)
}

// `trim` takes form feeds as well as the scanner's blanks.
pub inline fn is_skipped_text(text: [u8]) -> Bool {
  claim result == reply.is_skipped(text)

  text.trim().is_empty()
}

// Takes the piece up to its first LF, and returns where that is, or else the piece's size.
pub fn Line.add(edit self, piece: [u8]) -> Size {
  claim result == piece.find_or_end('\n')
  claim @typed() == (old self).typed() + piece[..result]
  claim terminates
  claim never panics

  var at = 0
  while at < piece.size and piece[at] != '\n' {
    decreases piece.size - at

    // Each byte is taken once, whether it's packed or kept as text.
    invariant at <= piece.size and @typed() == (old self).typed() + piece[..at]

    if @is_packing() and piece[at] is '0' | '1' {
      at += @pack(piece[at..])
    } else if at + 64 <= piece.size and packer.is_word(piece[at..at + 64]) {
      @start_string(piece[at..at + 64])
      at += 64
    } else {
      block = piece[at..].first_items(64).cut('\n').0
      @add_text(block)
      at += block.size
    }
  }

  at
}

// Returns whether the last string may have more to come.
fn Line.is_packing(self) -> Bool {
  @strings.last() is some(string) and string.at + stand_in.size == @text.size
}

fn Line.add_text(edit self, block: [u8]) {
  proved require block.size > 0, not (@is_packing() and is_bit(block[0]))
  claim @typed() == (old self).typed() + block
  claim @text == old @text + block and @strings.size == old @strings.size
  claim every i in 0..@strings.size { @strings[i].at == (old @strings)[i].at }

  @text.extend(block)
  @original = proof_only(with_text(@original, block))
}

// The string may have begun in the text.
fn Line.start_string(edit self, word: [u8]) {
  proved require word.size == 64, are_bits(word), not @is_packing()
  claim @typed() == (old self).typed() + word

  start = @text.find_last_where(character => character is not '0' | '1').map(at => at + 1) else 0
  proof stand_in.plain_bytes_keep_their_places(@text, @original, start, @text.size)
  proof text_is_dropped(@strings, @text, @original, start)
  var digits = @text.split_off(start)
  @original = proof_only(up_to(@original, start))
  digits.extend(word)

  // Its first digits stand in for themselves.
  first = digits[..stand_in.size]
  @add_text(first)
  var string = LongString { at: start, size: stand_in.size, packer: Packer.new() }
  _ = string.packer.add(first)
  proof a_string_is_started(@strings, @text, @original, string)
  @strings.push(string)
  _ = @pack(digits[stand_in.size..])
}

// Adds to the last string, and keeps its stand-in up to date. Returns how much it took.
fn Line.pack(edit self, text: [u8]) -> Size {
  proved require @is_packing()
  claim result <= text.size and @typed() == (old self).typed() + text[..result]
  claim are_bits(text[..result]) and (result == text.size or not is_bit(text[result]))

  edit string = @strings.last() else panic("a string has been started")
  size = string.packer.add(text)
  string.size += size
  stand_in.advance(edit @text[string.at..], text[..size])
  proof bits_are_added(old @strings, old @text, @original, text[..size], @strings, @text)
  @original = proof_only(with_bits(@original, text[..size]))
  size
}

const byte_order_mark: [u8; 3] = [0xef, 0xbb, 0xbf]

pub fn Line.drop_byte_order_mark(edit self) {
  spec typed = (old self).typed()
  claim @typed() == if typed.starts_with([0xef, 0xbb, 0xbf]) { typed[3..] } else { typed }

  proof the_mark_stands_for_itself(@text, @original)
  if not @text.starts_with(byte_order_mark) { return }
  @text.remove_range(0, byte_order_mark.size)
  for edit string in @strings { string.at -= byte_order_mark.size }
  proof the_mark_is_dropped(old @strings, old @text, @original, @strings)
  @original = proof_only(without_mark(@original))
}

pub fn Line.drop_carriage_return(edit self) {
  spec typed = (old self).typed()
  claim @typed() == if typed.last() == '\r' { typed[..typed.size - 1] } else { typed }

  if @text.last() != '\r' { return }
  @original = proof_only(up_to(@original, @text.size - 1))
  @text.pop()
}

pub fn Line.evaluate(take self, calculator: Calculator) -> Bits {
  claim succeeds == (value_of_line(@typed()) is not none)
  claim if succeeds { value_of_line(@typed()) == result.value() }
  claim terminates
  claim never panics except [typed_column]

  Line { text, strings, original } = take self
  var left = strings
  calculator.evaluate_with(text, edit left, original) catch e {
    fail Mistake { ..e, column: typed_column(left, e.column) }
  }
}

// Counts the digits that stand-ins hide. No line is long enough for that to overflow.
fn typed_column(strings: [LongString], column: Int) -> Int {
  var typed = column
  for string in strings {
    if string.at < column - 1 { typed += string.size - stand_in.size }
  }

  typed
}
