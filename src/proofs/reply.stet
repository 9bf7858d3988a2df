// What doesn't change a reply, and why printed numbers read back.
part of reply

proof fn a_number_reads_back(text: [u8], from: Int, at: Int, number: Int) {
  spec end = at + signed_decimal(number).size

  require 0 <= from <= at, every k in from..at { text.get(k) == ' ' }
  require appears_at(text, signed_decimal(number), at),
    end < text.size,
    not grammar.is_digit(text[end])

  claim grammar.number(text, from) == grammar.Number { value: number, end }
}

pub proof fn a_carriage_return_changes_nothing(transcript: Transcript, line: [u8], style: Style) {
  claim transcript.after_line(line + "\r", style) == transcript.after_line(line, style)

  expressions_are_alike(line, 0)
}

proof fn points_are_alike(line: [u8], at: Int) {
  require 0 <= at <= line.size
  claim grammar.point(line + "\r", at) == grammar.point(line, at)
}

proof fn operands_are_alike(line: [u8], at: Int) {
  require 0 <= at <= line.size
  claim grammar.operand(line + "\r", at) == grammar.operand(line, at)
  decreases (line.size - at, 0)

  if grammar.after(line, at, '(') is some(inside) {
    points_are_alike(line, inside)
    expressions_are_alike(line, inside)
  }
}

proof fn factors_are_alike(line: [u8], at: Int) {
  require 0 <= at <= line.size
  claim grammar.factor(line + "\r", at) == grammar.factor(line, at)
  decreases (line.size - at, 1)

  operands_are_alike(line, at)
  if grammar.is_sign(grammar.next(line, at)) {
    factors_are_alike(line, grammar.after_blanks(line, at) + 1)
  }
}

proof fn later_factors_are_alike(line: [u8], at: Int, left: Exact) {
  require 0 <= at <= line.size
  claim grammar.later_factors(line + "\r", at, left) == grammar.later_factors(line, at, left)
  decreases (line.size - at, 0)

  if not grammar.joins_factors(grammar.next(line, at)) { return }
  factors_are_alike(line, grammar.after_blanks(line, at) + 1)
  right = grammar.factor(line, grammar.after_blanks(line, at) + 1) else return
  value = grammar.applied(grammar.next(line, at), left, right.value) else return
  later_factors_are_alike(line, right.end, value)
}

proof fn terms_are_alike(line: [u8], at: Int) {
  require 0 <= at <= line.size
  claim grammar.term(line + "\r", at) == grammar.term(line, at)
  decreases (line.size - at, 2)

  factors_are_alike(line, at)
  if grammar.factor(line, at) is some(first) {
    later_factors_are_alike(line, first.end, first.value)
  }
}

proof fn later_terms_are_alike(line: [u8], at: Int) {
  require 0 <= at <= line.size
  claim grammar.later_terms(line + "\r", at) == grammar.later_terms(line, at)
  decreases (line.size - at, 0)

  if not grammar.is_sign(grammar.next(line, at)) { return }
  terms_are_alike(line, grammar.after_blanks(line, at) + 1)
  if grammar.term(line, grammar.after_blanks(line, at) + 1) is some(first) {
    later_terms_are_alike(line, first.end)
  }
}

proof fn expressions_are_alike(line: [u8], at: Int) {
  require 0 <= at <= line.size
  claim grammar.expression(line + "\r", at) == grammar.expression(line, at)
  decreases (line.size - at, 3)

  terms_are_alike(line, at)
  if grammar.term(line, at) is some(first) { later_terms_are_alike(line, first.end) }
}

pub proof fn the_first_line_is_cut_off(line: [u8], rest: [u8], is_at_start: Bool, style: Style) {
  require not line.has('\n')

  spec bare = without_mark(line, is_at_start)
  claim Transcript {}.after(without_mark(line + "\n" + rest, is_at_start), style)
    == Transcript {}.after_line(bare, style).after(rest, style)

  input = bare + "\n" + rest
  prove without_mark(line + "\n" + rest, is_at_start) == input
}

proof fn input_is_cut_at_a_line(before: Transcript, first: [u8], second: [u8], style: Style) {
  require first.is_empty() or first.last() == '\n'
  claim before.after(first + second, style) == before.after(first, style).after(second, style)
  decreases first.size

  if not first.is_empty() {
    end = first.find_or_end('\n')
    prove end < first.size and (first + second)[end] == '\n'
    input_is_cut_at_a_line(before.after_line(first[..end], style), first[end + 1..], second, style)
  }
}

proof fn earlier_lines_stay(earlier: Transcript, later: Transcript, input: [u8], style: Style) {
  claim earlier.joined(later).after(input, style) == earlier.joined(later.after(input, style))
  decreases input.size

  if not input.is_empty() {
    end = input.find_or_end('\n')
    prove earlier.joined(later).after_line(input[..end], style)
      == earlier.joined(later.after_line(input[..end], style))
    earlier_lines_stay(
      earlier,
      later.after_line(input[..end], style),
      input[min(end + 1, input.size)..],
      style,
    )
  }
}
