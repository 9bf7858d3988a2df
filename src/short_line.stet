// A quick way to answer the commonest lines: terms joined by + and -, with no groups, whose strings
// and totals fit in 128 bits. It gives up on anything else, and leaves that to the calculator.
import ./answer { Form }
import ./carry_table { CarryTable, Operation }
import ./decimal
import ./meaning { Exact, exact, value_of }
import ./notation
import ./point { Point }
import ./reply
import ./short_bits { Short }

// There have to be this many bytes before a line, and after its LF.
pub const padding = 128

// An answer may change this many bytes.
pub const room = 128 + " = (, )\n".size + 2 * decimal.room

// This many terms stay in the nearest cache from one pass to the next.
const terms_at_once = 128

// A term, or a total that has taken its place. It's spoiled if the calculator has to be asked.
data Term { string: Short = [0; 16], is_spoiled: Bool = false }

// These refer to terms by their positions. A line's total replaces its first term.
data Line { start: Size, total: Size }
data Conversion { point: Point, term: Size }
data Sum { operation: Operation, total: Size, term: Size }

// The work for several lines. Doing one kind of it at a time lets the processor overlap the chains
// of carries, each of which has to wait for every step.
pub type ShortLines {
  lines: List<Line> = [],
  terms: List<Term> = [],
  conversions: List<Conversion> = [],
  sums: List<Sum> = [],
}

pub fn ShortLines.new() -> ShortLines { ShortLines {} }

pub fn ShortLines.count(self) -> Size { @lines.size }

// Returns where a line starts in the text.
pub fn ShortLines.start(self, line: Int) -> Size { @lines[line].start }

// Replaces the lines with some from `at`, and moves past them.
pub fn ShortLines.work_out(edit self, tables: CarryTable, text: [u8], edit at: Int) {
  @lines.clear()
  @terms.clear()
  @conversions.clear()
  @sums.clear()
  at = @read(text, at)
  convert_points(tables, @conversions, edit @terms)
  add_up(tables, @sums, edit @terms)
}

simd fn ShortLines.read(edit self, text: [u8], from: Int) -> Int {
  var at = from
  while at < text.size - padding and @terms.size < terms_at_once {
    line = Line { start: at, total: @terms.size }
    @lines.push(line)
    if not @read_line(text, edit at) {
      @terms.push(Term {})
      @terms[line.total].is_spoiled = true
      at = line.start + text[line.start..].find_or_end('\n') + 1
    }
  }

  at
}

inline fn ShortLines.read_line(edit self, text: [u8], edit at: Int) -> Bool {
  total = @terms.size
  var sign: u8 = 0
  loop {
    term = @terms.size
    skip_spaces(text, edit at)
    if text[at] == '(' {
      point = read_point(text, edit at) else return false
      @conversions.push(Conversion { point, term })
      @terms.push(Term {})
    } else {
      @terms.push(Term {})
      if not short_bits.read(text, edit at, edit @terms[term].string) { return false }
    }

    if term > total {
      @sums.push(Sum { operation: Operation.all[Int(sign == '-')], total, term })
    }

    // This tests for + and - with one branch, since which of them comes next can't be predicted.
    sign = next_character(text, edit at)
    if ((sign -% '+') & ~u8('-' - '+')) != 0 {
      return sign == '\n' or (sign == '\r' and next_character(text, edit at) == '\n')
    }
  }
}

inline fn skip_spaces(text: [u8], edit at: Int) {
  while text[at] == ' ' { at += 1 }
}

inline fn next_character(text: [u8], edit at: Int) -> u8 {
  skip_spaces(text, edit at)
  at += 1
  text[at - 1]
}

inline fn read_point(text: [u8], edit at: Int) -> Point? {
  at += 1
  skip_spaces(text, edit at)
  x = try decimal.read(text, edit at)
  if next_character(text, edit at) != ',' { return none }
  skip_spaces(text, edit at)
  y = try decimal.read(text, edit at)
  if next_character(text, edit at) != ')' { return none }
  Point { x, y }
}

simd fn convert_points(tables: CarryTable, conversions: [Conversion], edit terms: [Term]) {
  for conversion in conversions {
    edit term = terms[conversion.term]
    term.is_spoiled |= not short_bits.convert(tables, conversion.point, edit term.string)
  }
}

fn add_up(tables: CarryTable, sums: [Sum], edit terms: [Term]) {
  for sum in sums {
    terms.edit_two(sum.total, sum.term, (edit total, edit term) => {
      is_short = short_bits.apply(tables, sum.operation, edit total.string, term.string)
      total.is_spoiled |= term.is_spoiled | (not is_short)
    })
  }
}

// Writes the answers from line `first` onwards, at `end`, and moves that along. Returns the first
// line that it couldn't answer, or else the count. There has to be room for them all.
pub simd fn ShortLines.write(self, first: Int, only: Form?, edit out: [u8], edit end: Int) -> Int {
  var line = first, to = end
  while line < @lines.size {
    total = @terms[@lines[line].total]
    if total.is_spoiled { break }
    to += write_line(edit out[to..to + room], total.string, only) else break
    line += 1
  }

  end = to
  line
}

// Returns how many bytes it wrote, or none if it needs coordinates and they're too large.
inline fn write_line(edit out: [u8], total: Short, only: Form?) -> Int? {
  require out.size == room
  claim (result is not none) == (only == :bits or meaning.fits(value_of(total)))
  claim if result is some(size) {
    0 < size <= room
      and reply.shown(value_of(total), only) is some(text)
      and out[..size] == text + "\n"
  }

  var end = 0
  if only != :point { end = short_bits.write(edit out[..128], total) }
  spec bits = if only == :point { [] } else { notation.string_for(value_of(total)) }
  prove out[..end] == bits
  if only is none {
    out[end..end + 3].copy_from(" = ")
    end += 3
  }

  spec start = if only is none { bits + " = " } else { bits }
  prove out[..end] == start
  if only != :bits {
    end += write_point(edit out[end..], try short_bits.point_of(total))
  }

  prove out[..end] == if only == :bits { start } else { start + reply.coordinates(value_of(total)) }
  out[end] = '\n'
  end + 1
}

inline fn write_point(edit out: [u8], point: Point) -> Int {
  require out.size >= 4 + 2 * decimal.room
  claim 0 < result <= 4 + 2 * decimal.room and out[..result] == reply.coordinates(exact(point))

  out[0] = '('
  var end = 1 + decimal.write(edit out[1..], point.x)
  prove out[..end] == "(" + signed_decimal(point.x)
  out[end..end + 2].copy_from(", ")
  prove out[..end + 2] == "(" + signed_decimal(point.x) + ", "
  end += 2 + decimal.write(edit out[end + 2..], point.y)
  prove out[..end] == "(" + signed_decimal(point.x) + ", " + signed_decimal(point.y)
  out[end] = ')'
  end + 1
}
