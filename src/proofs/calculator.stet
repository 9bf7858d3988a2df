// Why one running total and a list of open groups give a line its value.
part of calculator

// Where the input has got to in what was typed.
spec fn Input.place(self) -> Int { @typed.places[@at] }

spec fn Input.next(self) -> u8? { grammar.next(@typed.text, @place()) }

spec fn Input.factor(self) -> Reading? { grammar.factor(@typed.text, @place()) }

spec fn Input.follows(self, before: Input) -> Bool {
  @text == before.text and @typed == before.typed and @at >= before.at
}

// It isn't partway through a run of digits.
spec fn Input.is_at_term(self) -> Bool {
  @at == 0 or @at == @text.size or not is_digit(@text[@at - 1]) or not is_digit(@text[@at])
}

spec fn signed_reading(is_negative: Bool, reading: Reading?) -> Reading? {
  Reading { value, end } = try reading
  Reading { value: signed(is_negative, value), end }
}

// What the line will be worth, if a term comes next.
pub spec fn from_term(
  text: [u8],
  at: Int,
  total: Exact,
  is_subtracted: Bool,
  groups: [Bool],
) -> Exact? {
  require 0 <= at <= text.size

  term = try grammar.term(text, at)
  after_term(text, term.end, plus(total, signed(is_subtracted, term.value)), groups)
}

// What it will be worth, if a term has just ended.
pub spec fn after_term(text: [u8], at: Int, total: Exact, groups: [Bool]) -> Exact? {
  require 0 <= at <= text.size
  decreases text.size - at

  if is_sign(grammar.next(text, at)) {
    term = try grammar.term(text, at)
    return after_term(
      text,
      term.end,
      plus(total, signed(groups.last() == true, term.value)),
      groups,
    )
  }

  if groups.is_empty() {
    return if grammar.next(text, at) is none { total } else { none }
  }

  after_term(text, try grammar.after(text, at, ')'), total, groups[..groups.size - 1])
}

proof fn an_expression_is_its_terms(text: [u8], at: Int, total: Exact, groups: [Bool]) {
  require 0 <= at <= text.size

  spec is_subtracted = groups.last() == true
  spec outcome = from_term(text, at, total, is_subtracted, groups)
  claim if grammar.expression(text, at) is some(whole) {
    not is_sign(grammar.next(text, whole.end))
      and outcome
        == after_term(text, whole.end, plus(total, signed(is_subtracted, whole.value)), groups)
  } else {
    outcome is none
  }

  decreases text.size - at

  if grammar.term(text, at) is some(first) and is_sign(grammar.next(text, first.end)) {
    an_expression_is_its_terms(
      text,
      first.end,
      plus(total, signed(is_subtracted, first.value)),
      groups,
    )
  }
}

pub proof fn a_line_is_its_terms(text: [u8]) {
  claim value_of_line(text) == from_term(text, 0, meaning.zero(), false, [])

  an_expression_is_its_terms(text, 0, meaning.zero(), [])
}

proof fn a_group_opens(text: [u8], at: Int, total: Exact, is_subtracted: Bool, groups: [Bool]) {
  require 0 <= at <= text.size, grammar.next(text, at) == '('

  spec inside = after_blanks(text, at) + 1

  require not has_comma(text, inside)

  claim from_term(text, at, total, is_subtracted, groups)
    == from_term(text, inside, total, is_subtracted, groups + [is_subtracted])

  an_expression_is_its_terms(text, inside, total, groups + [is_subtracted])
}

// A comma comes after any sign and digits.
spec fn has_comma(text: [u8], at: Int) -> Bool {
  require 0 <= at <= text.size

  start = after_blanks(text, at) + Int(is_sign(grammar.next(text, at)))
  grammar.next(text, after_digits(text, start)) == ','
}

proof fn a_group_has_no_comma(text: [u8], at: Int) {
  require 0 <= at <= text.size, has_comma(text, at)
  claim if grammar.expression(text, at) is some(inner) { grammar.next(text, inner.end) == ',' }

  start = after_blanks(text, at) + Int(is_sign(grammar.next(text, at)))
  prove if grammar.term(text, start) is some(first) { first.end == after_digits(text, start) }
}
