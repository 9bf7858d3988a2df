// A quick way to answer the commonest lines: terms joined by + and -, with no groups, whose strings
// and totals fit in 128 bits. It gives up on anything else, and leaves that to the calculator.
part proofs/short_line

import ./answer { Style, Width }
import ./carry_table { CarryTable, Operation, combined }
import ./decimal
import ./grammar { Number, Reading, after_blanks, after_digits, is_digit, value_of_line }
import ./meaning { Exact, exact, plus, value_of }
import ./notation
import ./point { Point }
import ./reply { Transcript }
import ./short_bits { Short, most_bits }

// There have to be this many bytes before a line, and after its LF, since reading a string or a
// number looks at the bytes around it.
pub const padding = max(short_bits.reach, decimal.reach)

// An answer may change this many bytes.
pub inline fn room(style: Style) -> Int {
  max(most_bits, style.width) + " = (, )\n".size + 2 * decimal.room
}

// This many terms stay in the nearest cache from one pass to the next. It's only a matter of speed.
const terms_at_once = 128

// A term, or a total that has taken its place. It's spoiled if the calculator has to be asked.
// `worth` is what its string should be worth.
data Term { string: Short = [0; 16], is_spoiled: Bool = false, worth: ProofOnly<Exact> }

// These refer to terms by their positions. A line's total replaces its first term.
data ShortLine { start: Size, total: Size }
data Conversion { point: Point, term: Size }
data PendingSum { operation: Operation, total: Size, term: Size, worth: ProofOnly<Exact> }

// The work for several lines. Doing one kind of it at a time lets the processor overlap the chains
// of carries, each of which has to wait for every step.
pub type ShortLines {
  lines: List<ShortLine> = [],
  terms: List<Term> = [],
  conversions: List<Conversion> = [],
  sums: List<PendingSum> = [],
}

pub fn ShortLines.new() -> ShortLines { ShortLines {} }

pub fn ShortLines.count(self) -> Size { @lines.size }

// Returns where a line starts in the text.
pub fn ShortLines.start(self, line: Int) -> Size { @lines[line].start }

// Replaces the lines with some from `at`, and moves past them.
pub fn ShortLines.work_out(edit self, tables: CarryTable, text: [u8], edit at: Int) {
  proved require is_padded(text), padding <= at < text.size - padding
  claim @count() > 0 and @go_from(text, old at, at) and @are_right(text)
  claim terminates
  claim never panics

  @lines.clear()
  @terms.clear()
  @conversions.clear()
  @sums.clear()
  at = @read(text, at)
  convert_points(tables, @conversions, edit @terms)
  add_up(tables, @sums, edit @terms)
}

simd fn ShortLines.read(edit self, text: [u8], from: Int) -> Int {
  proved require is_padded(text), padding <= from < text.size - padding
  proved require @lines.is_empty(), @terms.is_empty(), @conversions.is_empty(), @sums.is_empty()
  claim @lines.size > 0 and @go_from(text, from, result) and @is_laid_out()
  claim every i in 0..@lines.size { will_be_right(@lines[i], text, @terms, @sums) }

  var at = from
  while at < text.size - padding and @terms.size < terms_at_once {
    decreases text.size - at

    // The lines so far will be right once their points are converted and their sums are done.
    invariant every i in 0..@lines.size { will_be_right(@lines[i], text, @terms, @sums) }

    line = ShortLine { start: at, total: @terms.size }
    if not @read_line(text, edit at) {
      @give_up(line.total)
      at = line.start + text[line.start..].find_or_end('\n') + 1
    }

    @lines.push(line)
  }

  at
}

inline fn ShortLines.give_up(edit self, total: Size) {
  proved require @is_laid_out(), total <= @terms.size
  claim @is_laid_out()
    and @keeps(old self, total)
    and total < @terms.size
    and @terms[total].is_spoiled

  @terms.push(Term { worth: proof_only(meaning.zero()) })
  @terms[total].is_spoiled = true
}

inline fn ShortLines.read_line(edit self, text: [u8], edit at: Int) -> Bool {
  spec start = old at
  spec line = line_at(text, start)
  proved require is_padded(text), padding <= at < text.size - padding, @is_laid_out()
  claim @is_laid_out() and @keeps(old self, old @terms.size)
  claim if result {
    at == start + line.size + 1
      and old @terms.size < @terms.size
      and value_of_line(line) == total_of(@terms, @sums, old @terms.size)
  }

  total = @terms.size
  var sign: u8 = 0
  spec var so_far = meaning.zero()
  proof only_sums_change_a_total(@sums, total)
  loop {
    decreases text.size - at
    invariant if @terms.size == total {
      sign == 0 and so_far == meaning.zero() and @sums == old @sums
    } else {
      so_far == total_of(@terms, @sums, total)
    }

    invariant value_of_line(line) == from_term(line, at - start, so_far, sign == '-')

    term = @terms.size
    if not @read_term(text, edit at, proof_only(start)) { return false }
    spec worth = @terms[term].worth
    if term > total {
      @add_sum(PendingSum {
        operation: Operation.all[Int(sign == '-')],
        total,
        term,
        worth: proof_only(worth),
      })
    }

    spec so_far = combined(if sign == '-' { :subtract } else { :add }, so_far, worth)
    spec end = at

    // This tests for + and - with one branch, since which of them comes next can't be predicted.
    sign = next_character(text, edit at, proof_only(start))
    prove if grammar.next(line, end - start) is none | some('+') | some('-') {
      value_of_line(line) == after_term(line, end - start, so_far)
    }

    if ((sign -% '+') & ~u8('-' - '+')) != 0 {
      return sign == '\n'
        or (sign == '\r' and next_character(text, edit at, proof_only(start)) == '\n')
    }

    prove sign == '+' or sign == '-'
  }
}

// A string may go on past `most_bits`, and then the caller finds a digit where a sign should be.
inline fn ShortLines.read_term(edit self, text: [u8], edit at: Int, start: ProofOnly<Int>) -> Bool {
  spec line = line_at(text, start)
  spec term = old @terms.size
  proved require is_in_line(text, start, at), @is_laid_out()
  claim @is_laid_out() and @keeps(old self, term) and @sums == old @sums
  claim if result {
    is_in_line(text, start, at) and at > old at and @terms.size == term + 1
  }

  claim if result and not is_digit(text[at]) {
    grammar.operand(line, old at - start) == Reading { value: @terms[term].worth, end: at - start }
  }

  skip_spaces(text, edit at, start)
  if text[at] == '(' {
    point = read_point(text, edit at, start) else return false
    @conversions.push(Conversion { point, term: @terms.size })
    @terms.push(Term { worth: proof_only(exact(point)) })
    return true
  }

  @terms.push(Term { worth: proof_only(meaning.zero()) })
  edit added = @terms[@terms.size - 1]
  has_bits = short_bits.read(text, edit at, edit added.string)
  added.worth = proof_only(value_of(added.string))
  has_bits
}

inline fn ShortLines.add_sum(edit self, sum: PendingSum) {
  proved require @is_laid_out(), sum.total < sum.term, sum.term == @terms.size - 1
  proved require sum.worth == @terms[sum.term].worth,
    every i in 0..@sums.size { @sums[i].term < sum.term }
  claim @is_laid_out() and @keeps(old self, sum.total) and @terms == old @terms
  claim total_of(@terms, @sums, sum.total)
    == combined(sum.operation, total_of(@terms, old @sums, sum.total), sum.worth)

  @sums.push(sum)
}

inline fn skip_spaces(text: [u8], edit at: Int, start: ProofOnly<Int>) {
  spec line = line_at(text, start)
  proved require is_in_line(text, start, at)
  claim is_in_line(text, start, at) and at >= old at and text[at] != ' '
  claim every k in old at..at { text[k] == ' ' }
  claim after_blanks(line, old at - start) == after_blanks(line, at - start)

  while text[at] == ' ' {
    decreases text.size - at

    at += 1
  }
}

inline fn next_character(text: [u8], edit at: Int, start: ProofOnly<Int>) -> u8 {
  spec line = line_at(text, start)
  proved require is_in_line(text, start, at)
  claim is_in_line(text, start, at - 1) and at > old at and result == text[at - 1]
  claim text[old at] == ' ' or text[old at] == result
  claim if result == '\n' {
    at - 1 == start + line.size
  } else {
    is_in_line(text, start, at) and line[at - 1 - start] == result
  }

  claim after_blanks(line, old at - start) == after_blanks(line, at - 1 - start)

  skip_spaces(text, edit at, start)
  at += 1
  text[at - 1]
}

inline fn read_point(text: [u8], edit at: Int, start: ProofOnly<Int>) -> Point? {
  proved require is_in_line(text, start, at), text[at] == '('
  claim if result is some(point) {
    is_in_line(text, start, at)
      and at > old at
      and grammar.point(line_at(text, start), old at + 1 - start)
        == Reading { value: exact(point), end: at - start }
  }

  at += 1
  x = try read_number(text, edit at, start)
  if next_character(text, edit at, start) != ',' { return none }
  y = try read_number(text, edit at, start)
  if next_character(text, edit at, start) != ')' { return none }
  Point { x, y }
}

inline fn read_number(text: [u8], edit at: Int, start: ProofOnly<Int>) -> Int? {
  proved require is_in_line(text, start, at)
  claim if result is some(value) {
    is_in_line(text, start, at)
      and at > old at
      and grammar.number(line_at(text, start), old at - start) == Number { value, end: at - start }
  }

  skip_spaces(text, edit at, start)
  decimal.read(text, edit at)
}

simd fn convert_points(tables: CarryTable, conversions: [Conversion], edit terms: [Term]) {
  proved require await_conversion(terms, conversions, 0)
  claim every t in 0..terms.size {
    is_right(terms[t]) and terms[t].worth == (old terms)[t].worth
  }

  claim every t in 0..terms.size { terms[t].is_spoiled or not (old terms)[t].is_spoiled }

  for done, conversion in conversions {
    invariant await_conversion(terms, conversions, done)

    edit term = terms[conversion.term]
    term.is_spoiled |= not short_bits.convert(tables, conversion.point, edit term.string)
  }
}

fn add_up(tables: CarryTable, sums: [PendingSum], edit terms: [Term]) {
  proved require await_sums(terms, sums), every t in 0..terms.size { is_right(terms[t]) }
  claim every t in 0..terms.size {
    is_right(terms[t]) and terms[t].worth == total_of(old terms, sums, t)
  }

  claim every t in 0..terms.size { terms[t].is_spoiled or not (old terms)[t].is_spoiled }

  for done, sum in sums {
    invariant every t in 0..terms.size { is_right(terms[t]) }
    invariant every t in 0..terms.size { terms[t].worth == total_of(old terms, sums[..done], t) }

    proof only_sums_change_a_total(sums[..done], sum.term)
    terms.edit_two(
      sum.total,
      sum.term,
      (edit total, edit term) => total.add(tables, sum.operation, term),
    )
  }
}

inline fn Term.add(edit self, tables: CarryTable, operation: Operation, term: Term) {
  is_short = short_bits.apply(tables, operation, edit @string, term.string)
  @is_spoiled |= term.is_spoiled | (not is_short)
  @worth = proof_only(combined(operation, @worth, term.worth))
}

// Writes the answers from line `first` onwards, at `end`, and moves that along. Returns the first
// line that it couldn't answer, or else the count. There has to be room for them all.
pub simd fn ShortLines.write(self, first: Int, style: Style, edit out: [u8], edit end: Int) -> Int {
  proved require 0 <= first <= @count(), 0 <= end <= out.size - (@count() - first) * room(style)
  proved require @have_totals()
  claim first <= result <= @count() and old end <= end <= out.size
  claim out[..end] == (old out)[..old end] + @answers(first, result, style)
  claim every line in first..result { @answer(line, style) is not none }
  claim terminates
  claim never panics

  // With no width, a copy of the loop that's built for that case does none of the work for zeros.
  if style.width == 1 {
    return @write_lines(first, Style { only: style.only }, edit out, edit end)
  }

  @write_lines(first, style, edit out, edit end)
}

inline fn ShortLines.write_lines(
  self,
  first: Int,
  style: Style,
  edit out: [u8],
  edit end: Int,
) -> Int {
  proved require 0 <= first <= @count(), 0 <= end <= out.size - (@count() - first) * room(style)
  proved require @have_totals()

  var line = first, to = end
  while line < @lines.size {
    decreases @lines.size - line
    invariant first <= line <= @lines.size and end <= to <= end + (line - first) * room(style)

    total = @terms[@lines[line].total]
    if total.is_spoiled { break }
    size = write_line(edit out[to..to + room(style)], total.string, style) else break
    to += size
    line += 1
  }

  end = to
  line
}

// Returns how many bytes it wrote, or none if it needs coordinates and they're too large.
inline fn write_line(edit out: [u8], total: Short, style: Style) -> Int? {
  require out.size == room(style)
  claim (result is not none) == (style.only == :bits or meaning.fits(value_of(total)))
  claim if result is some(size) {
    0 < size <= room(style)
      and reply.shown(value_of(total), style) is some(text)
      and out[..size] == text + "\n"
  }

  var end = 0
  if style.only != :point { end = write_digits(edit out, total, style.width) }
  if style.only is none {
    out[end..end + 3].copy_from(" = ")
    end += 3
  }

  if style.only != :bits {
    end += write_point(edit out[end..], try short_bits.point_of(total))
  }

  out[end] = '\n'
  end + 1
}

inline fn write_digits(edit out: [u8], total: Short, width: Width) -> Int {
  require out.size >= max(most_bits, width)
  claim 0 < result <= max(most_bits, width)
    and out[..result] == reply.digits(value_of(total), width)

  size = short_bits.write(edit out[..most_bits], total)
  if size >= width { return size }
  out.copy_items(0, width - size, size)
  out[..width - size].fill('0')
  width
}

inline fn write_point(edit out: [u8], point: Point) -> Int {
  require out.size >= 4 + 2 * decimal.room
  claim 0 < result <= 4 + 2 * decimal.room and out[..result] == reply.coordinates(exact(point))

  out[0] = '('
  var end = 1 + decimal.write(edit out[1..], point.x)
  out[end..end + 2].copy_from(", ")
  end += 2 + decimal.write(edit out[end + 2..], point.y)
  out[end] = ')'
  end + 1
}
