// The terms that short_line's claims use, and what holds between the passes over some lines.
part of short_line

// Whole lines, with padding around them.
pub spec fn is_padded(text: [u8]) -> Bool {
  text.size == 2 * padding or (text.size > 2 * padding and text[text.size - padding - 1] == '\n')
}

// Where the line that goes through `at` has its LF.
pub spec fn line_end(text: [u8], at: Int) -> Int {
  require 0 <= at <= text.size
  claim at <= result <= text.size and (result == text.size or text[result] == '\n')
  claim every k in at..result { text[k] != '\n' }
  decreases text.size - at

  if at == text.size or text[at] == '\n' { at } else { line_end(text, at + 1) }
}

pub spec fn line_at(text: [u8], start: Int) -> [u8] {
  if 0 <= start <= text.size { text[start..line_end(text, start)] } else { [] }
}

// Where a line starts, or else where they all end.
pub spec fn ShortLines.place(self, line: Int, end: Int) -> Int {
  if 0 <= line < @lines.size { @lines[line].start } else { end }
}

// They're all the lines in this part of the text, in order.
pub spec fn ShortLines.go_from(self, text: [u8], start: Int, end: Int) -> Bool {
  @place(0, end) == start and start <= end <= text.size - padding and every i in 0..@lines.size {
    padding <= @lines[i].start < end and @place(i + 1, end) == line_end(text, @lines[i].start) + 1
  }
}

// Each total is its line's value, unless it's left to the calculator.
pub spec fn ShortLines.are_right(self, text: [u8]) -> Bool {
  every i in 0..@lines.size {
    @terms.get(@lines[i].total) is some(total)
      and (total.is_spoiled
        or value_of_line(line_at(text, @lines[i].start)) == value_of(total.string))
  }
}

pub spec fn ShortLines.have_totals(self) -> Bool {
  every i in 0..@lines.size { @lines[i].total < @terms.size }
}

// Returns none if the line is left to the calculator.
pub spec fn ShortLines.answer(self, line: Int, style: Style) -> [u8]? {
  total = try @terms.get((try @lines.get(line)).total)
  if total.is_spoiled { none } else { reply.shown(value_of(total.string), style) }
}

pub spec fn ShortLines.answers(self, first: Int, end: Int, style: Style) -> [u8] {
  decreases end - first

  if end <= first { return [] }
  @answers(first, end - 1, style) + (@answer(end - 1, style) else []) + "\n"
}

spec fn is_right(term: Term) -> Bool { term.is_spoiled or value_of(term.string) == term.worth }

// The conversions from `done` onwards will put every term right.
spec fn await_conversion(terms: [Term], conversions: [Conversion], done: Size) -> Bool {
  (every c in 0..conversions.size {
    conversions[c].term < terms.size
      and terms[conversions[c].term].worth == exact(conversions[c].point)
  })
    and every t in 0..terms.size {
      is_right(terms[t]) or any c in done..conversions.size { conversions[c].term == t }
    }
}

// No term is added before it's finished.
spec fn await_sums(terms: [Term], sums: [PendingSum]) -> Bool {
  (every i in 0..sums.size {
    sums[i].total < sums[i].term < terms.size and terms[sums[i].term].worth == sums[i].worth
  })
    and every j in 0..sums.size {
      every i in 0..j { sums[i].total < sums[j].term }
    }
}

spec fn ShortLines.is_laid_out(self) -> Bool {
  await_conversion(@terms, @conversions, 0) and await_sums(@terms, @sums)
}

// What some sums add to a total.
spec fn change(sums: [PendingSum], total: Int) -> Exact {
  last = sums.last() else return meaning.zero()
  before = change(sums[..sums.size - 1], total)
  if last.total == total { combined(last.operation, before, last.worth) } else { before }
}

spec fn total_of(terms: [Term], sums: [PendingSum], total: Int) -> Exact {
  if 0 <= total < terms.size {
    plus(terms[total].worth, change(sums, total))
  } else {
    meaning.zero()
  }
}

proof fn only_sums_change_a_total(sums: [PendingSum], total: Int) {
  require every i in 0..sums.size { sums[i].total < total }
  claim change(sums, total) == meaning.zero()

  if not sums.is_empty() { only_sums_change_a_total(sums[..sums.size - 1], total) }
}

spec fn will_be_right(line: ShortLine, text: [u8], terms: [Term], sums: [PendingSum]) -> Bool {
  line.total < terms.size
    and (terms[line.total].is_spoiled
      or value_of_line(line_at(text, line.start)) == total_of(terms, sums, line.total))
}

// The lines are as they were, and so are the first few terms and their sums.
spec fn ShortLines.keeps(self, before: ShortLines, terms: Int) -> Bool {
  @lines == before.lines
    and 0 <= terms <= before.terms.size <= @terms.size
    and (every t in 0..terms {
      @terms[t].worth == before.terms[t].worth
        and @terms[t].is_spoiled == before.terms[t].is_spoiled
    })
    and every t in 0..terms { change(@sums, t) == change(before.sums, t) }
}

// It's in the line that begins at `start`, or at its LF.
spec fn is_in_line(text: [u8], start: Int, at: Int) -> Bool {
  padding <= start <= at <= text.size and at <= line_end(text, start) < text.size - padding
}

// What the line will be worth, if a term comes next.
spec fn from_term(line: [u8], at: Int, total: Exact, is_subtracted: Bool) -> Exact? {
  require 0 <= at <= line.size

  term = try grammar.term(line, at)
  after_term(line, term.end, plus(total, grammar.signed(is_subtracted, term.value)))
}

// What it will be worth, if a term has just ended.
spec fn after_term(line: [u8], at: Int, total: Exact) -> Exact? {
  require 0 <= at <= line.size

  rest = try grammar.later_terms(line, at)
  if grammar.next(line, rest.end) is none { plus(total, rest.value) } else { none }
}

// The quick answers are what the lines should get.
pub proof fn answers_are_right(
  lines: ShortLines,
  text: [u8],
  start: Int,
  end: Int,
  first: Int,
  last: Int,
  before: Transcript,
  style: Style,
) {
  require is_padded(text), lines.go_from(text, start, end), lines.are_right(text)
  require 0 <= first <= last <= lines.count(),
    every line in first..last { lines.answer(line, style) is not none }

  spec after = Transcript {
    ..before,
    text: before.text + lines.answers(first, last, style),
    lines: before.lines + last - first,
  }

  claim finished(before, text, lines.place(first, end), style)
    == finished(after, text, lines.place(last, end), style)
  claim lines.place(last, end) - lines.place(first, end) >= last - first

  decreases last - first

  if first < last {
    answers_are_right(lines, text, start, end, first, last - 1, before, style)
    middle = Transcript {
      ..before,
      text: before.text + lines.answers(first, last - 1, style),
      lines: before.lines + last - 1 - first,
    }

    at = lines.place(last - 1, end)
    one_line_more(middle, text, at, style)
  }
}

// A transcript, carried on from `at` to the end of the padded lines.
pub spec fn finished(transcript: Transcript, text: [u8], at: Int, style: Style) -> Transcript {
  if 0 <= at <= text.size - padding {
    transcript.after(text[at..text.size - padding], style)
  } else {
    transcript
  }
}

pub proof fn one_line_more(transcript: Transcript, text: [u8], at: Int, style: Style) {
  require is_padded(text), padding <= at < text.size - padding
  claim finished(transcript, text, at, style) == finished(
    transcript.after_line(line_at(text, at), style),
    text,
    line_end(text, at) + 1,
    style,
  )
}
