// What should be printed for what was typed. Only claims use this, and it shares no code with what
// they judge.
part proofs/reply

import ./answer { Style }
import ./grammar { value_of_line }
import ./meaning { Exact, fits }
import ./notation { string_for }

// Returns none if the line is refused.
pub spec fn to_line(line: [u8], style: Style) -> [u8]? { shown(try value_of_line(line), style) }

// What's printed on standard output, and the numbers of the lines that are refused.
pub spec data Transcript { text: List<u8> = [], refused: List<Int> = [], lines: Int = 0 }

// Carries a transcript on through some input, whose last line needn't have an LF.
pub spec fn Transcript.after(self, input: [u8], style: Style) -> Transcript {
  decreases input.size

  if input.is_empty() { return self }
  end = input.find_or_end('\n')
  @after_line(input[..end], style).after(input[min(end + 1, input.size)..], style)
}

pub spec fn Transcript.after_line(self, line: [u8], style: Style) -> Transcript {
  lines = @lines + 1
  if to_line(line, style) is some(text) {
    return Transcript { ..self, text: @text + text + "\n", lines }
  }

  if is_skipped(line) {
    Transcript { ..self, lines }
  } else {
    Transcript { ..self, refused: @refused + [lines], lines }
  }
}

// A byte-order mark is dropped, but only at the start of the input.
pub spec fn without_mark(input: [u8], is_at_start: Bool) -> [u8] {
  if is_at_start and input.starts_with([0xef, 0xbb, 0xbf]) { input[3..] } else { input }
}

pub spec fn Transcript.joined(self, next: Transcript) -> Transcript {
  Transcript {
    text: @text + next.text,
    refused: @refused + next.refused.map(line => @lines + line),
    lines: @lines + next.lines,
  }
}

// So it doesn't matter where one batch of lines ends and the next begins.
pub proof fn batches_join(first: [u8], second: [u8], style: Style) {
  require first.last() == '\n'
  claim Transcript {}.after(first + second, style)
    == Transcript {}.after(first, style).joined(Transcript {}.after(second, style))

  input_is_cut_at_a_line(Transcript {}, first, second, style)
  earlier_lines_stay(Transcript {}.after(first, style), Transcript {}, second, style)
}

// A form feed is a page break, so a line may have some and still have nothing to answer. It isn't
// one of the grammar's blanks, so in an expression it's a mistake.
pub spec fn is_skipped(line: [u8]) -> Bool {
  every at in 0..line.size { is_blank_or_form_feed(line[at]) }
}

pub spec fn is_blank_or_form_feed(character: u8) -> Bool {
  grammar.is_blank(character) or character == 0x0c
}

// `after_line` looks for an answer first, so it takes this to know that such a line never gets one.
pub proof fn a_skipped_line_has_no_value(line: [u8]) {
  claim if is_skipped(line) { value_of_line(line) is none }
}

pub spec fn shown(value: Exact, style: Style) -> [u8]? {
  match style.only {
    some(:bits) => digits(value, style.width)
    some(:point) => if fits(value) { coordinates(value) } else { none }
    none => digits(value, style.width)
      + " = "
      + if fits(value) { coordinates(value) } else { "too large to show as coordinates" }
  }
}

// A point's string, with as many zeros in front as it's short of the width.
pub spec fn digits(value: Exact, width: Int) -> [u8] {
  notation.zeros(width - string_for(value).size) + string_for(value)
}

pub spec fn coordinates(value: Exact) -> [u8] {
  "(" + signed_decimal(value.x) + ", " + signed_decimal(value.y) + ")"
}

// Whichever half of an answer is typed back in, it's the same point. That holds at any width, even
// one that's too narrow for it.
pub proof fn digits_read_back(value: Exact, width: Int) {
  claim value_of_line(digits(value, width)) == value

  notation.a_string_is_worth_its_point(value)
  notation.leading_zeros_are_worth_nothing(width - string_for(value).size, string_for(value))
}

pub proof fn coordinates_read_back(value: Exact) {
  require fits(value)
  claim value_of_line(coordinates(value)) == value

  text = coordinates(value)
  comma = 1 + signed_decimal(value.x).size
  a_number_reads_back(text, 1, 1, value.x)
  a_number_reads_back(text, comma + 1, comma + 2, value.y)
  prove grammar.point(text, 1) == grammar.Reading { value, end: text.size }
}

// A sum that cancels is just 0.
pub proof fn zero_is_shown_plainly() { claim shown(meaning.zero(), Style {}) == "0 = (0, 0)".bytes }

pub proof fn answers_that_fit_line_up(value: Exact, width: Int) {
  require string_for(value).size <= width
  claim digits(value, width).size == width
}

pub proof fn no_width_adds_no_zeros(value: Exact) {
  claim digits(value, Style {}.width) == string_for(value)
}
