// A quick way to answer the commonest lines: terms joined by + and -, with no groups, whose strings
// and totals fit in 128 bits. It gives up on anything else, and leaves that to the calculator.
import masks
import ./answer { Form }
import ./bit_text
import ./carry_table { CarryTable, Operation }
import ./decimal
import ./point { Point }
import ./short_bits { Short }

// There have to be this many bytes before a line, and after its LF.
pub const padding = 128

// An answer may change this many bytes.
pub const room = 128 + " = (, )\n".size + 2 * decimal.room

// This many terms stay in the nearest cache from one pass to the next.
const terms_at_once = 128

// A term, or a total that has taken its place. It's spoiled if the calculator has to be asked.
data Term { string: Short = [0; 16], is_spoiled: Bool = false }

// These refer to terms by their positions. A line's total replaces its first term.
data Line { start: Size, total: Size }
data Conversion { point: Point, term: Size }
data Sum { operation: Operation, total: Size, term: Size }

// The work for several lines. Doing one kind of it at a time lets the processor overlap the chains
// of carries, each of which has to wait for every step.
pub type ShortLines {
  lines: List<Line> = [],
  terms: List<Term> = [],
  conversions: List<Conversion> = [],
  sums: List<Sum> = [],
}

pub fn ShortLines.new() -> ShortLines { ShortLines {} }

pub fn ShortLines.count(self) -> Size { @lines.size }

// Returns where a line starts in the text.
pub fn ShortLines.start(self, line: Int) -> Size { @lines[line].start }

// Replaces the lines with some from `at`, and moves past them.
pub fn ShortLines.work_out(edit self, tables: CarryTable, text: [u8], edit at: Int) {
  @lines.clear()
  @terms.clear()
  @conversions.clear()
  @sums.clear()
  at = @read(text, at)
  convert_points(tables, @conversions, edit @terms)
  add_up(tables, @sums, edit @terms)
}

simd fn ShortLines.read(edit self, text: [u8], from: Int) -> Int {
  var at = from
  while at < text.size - padding and @terms.size < terms_at_once {
    line = Line { start: at, total: @terms.size }
    @lines.push(line)
    if not @read_line(text, edit at) {
      @terms.push(Term {})
      @terms[line.total].is_spoiled = true
      at = line.start + text[line.start..].find_or_end('\n') + 1
    }
  }

  at
}

inline fn ShortLines.read_line(edit self, text: [u8], edit at: Int) -> Bool {
  total = @terms.size
  var sign: u8 = 0
  loop {
    term = @terms.size
    skip_spaces(text, edit at)
    if text[at] == '(' {
      point = read_point(text, edit at) else return false
      @conversions.push(Conversion { point, term })
      @terms.push(Term {})
    } else {
      (low, high) = read_bits(text, edit at) else return false
      @terms.push(Term {})
      @terms[term].string[..].store_le64(0, low)
      @terms[term].string[..].store_le64(8, high)
    }

    if term > total {
      @sums.push(Sum { operation: Operation.all[Int(sign == '-')], total, term })
    }

    // This tests for + and - with one branch, since which of them comes next can't be predicted.
    sign = next_character(text, edit at)
    if ((sign -% '+') & ~u8('-' - '+')) != 0 {
      return sign == '\n' or (sign == '\r' and next_character(text, edit at) == '\n')
    }
  }
}

inline fn skip_spaces(text: [u8], edit at: Int) {
  while text[at] == ' ' { at += 1 }
}

inline fn next_character(text: [u8], edit at: Int) -> u8 {
  skip_spaces(text, edit at)
  at += 1
  text[at - 1]
}

inline fn read_point(text: [u8], edit at: Int) -> Point? {
  at += 1
  skip_spaces(text, edit at)
  x = try decimal.read(text, edit at)
  if next_character(text, edit at) != ',' { return none }
  skip_spaces(text, edit at)
  y = try decimal.read(text, edit at)
  if next_character(text, edit at) != ')' { return none }
  Point { x, y }
}

// Reads up to 128 bits. If there are more digits, the caller finds one where a sign should be.
inline fn read_bits(text: [u8], edit at: Int) -> (u64, u64)? {
  ahead = text[at..at + 128]
  first = masks.bitmask_x64(k => ahead[k] -% '0' > 1).trailing_zeros()
  second = masks.bitmask_x64(k => ahead[64 + k] -% '0' > 1).trailing_zeros()
  size = first + second * (first / 64)
  if size == 0 { return none }

  at += size
  behind = text[at - 128..at]
  (low_mask, high_mask) = lowest_ones[size]
  (bit_text.pack_word(behind[64..]) & low_mask, bit_text.pack_word(behind[..64]) & high_mask)
}

// The low and high words of the numbers that are 0 to 128 ones.
const lowest_ones: List<(u64, u64)> = List.filled_by(
  129,
  size => (u64((i128(1) << min(size, 64)) - 1), u64((i128(1) << max(size - 64, 0)) - 1)),
)

simd fn convert_points(tables: CarryTable, conversions: [Conversion], edit terms: [Term]) {
  for conversion in conversions {
    edit term = terms[conversion.term]
    term.is_spoiled |= not short_bits.convert(tables, conversion.point, edit term.string)
  }
}

fn add_up(tables: CarryTable, sums: [Sum], edit terms: [Term]) {
  for sum in sums {
    terms.edit_two(sum.total, sum.term, (edit total, edit term) => {
      is_short = short_bits.apply(tables, sum.operation, edit total.string, term.string)
      total.is_spoiled |= term.is_spoiled | (not is_short)
    })
  }
}

// Writes the answers from line `first` onwards, at `end`, and moves that along. Returns the first
// line that it couldn't answer, or else the count. There has to be room for them all.
pub simd fn ShortLines.write(self, first: Int, only: Form?, edit out: [u8], edit end: Int) -> Int {
  var line = first, to = end
  while line < @lines.size {
    total = @terms[@lines[line].total]
    if total.is_spoiled { break }
    to += write_line(edit out[to..to + room], total.string, only) else break
    line += 1
  }

  end = to
  line
}

// Returns how many bytes it wrote, or none if it needs coordinates and they're too large.
inline fn write_line(edit out: [u8], total: Short, only: Form?) -> Int? {
  var end = 0
  if only != :point { end = write_bits(edit out, total) }
  if only is none {
    out[end..end + 3].copy_from(" = ")
    end += 3
  }

  if only != :bits {
    point = try short_bits.point_of(total)
    out[end] = '('
    end += 1 + decimal.write(edit out[end + 1..], point.x)
    out[end..end + 2].copy_from(", ")
    end += 2 + decimal.write(edit out[end + 2..], point.y)
    out[end] = ')'
    end += 1
  }

  out[end] = '\n'
  end + 1
}

// Each word is shifted to lose the leading zeros, and what's written past its end is overwritten.
inline fn write_bits(edit out: [u8], string: Short) -> Int {
  (low, high) = (string[..].load_le64(0), string[..].load_le64(8))
  high_size = high.bit_width()
  low_size = max((low | 1).bit_width(), 64 * Int(high != 0))
  bit_text.unpack_word(edit out[..64], high <<% ((64 - high_size) % 64))
  bit_text.unpack_word(edit out[high_size..high_size + 64], low <<% (64 - low_size))
  high_size + low_size
}
