// Why matching brackets backwards finds the pairs that the grammar does.
part of factors

pub spec fn is_operator(character: u8?) -> Bool {
  grammar.joins_factors(character) or character == '^'
}

// For each `)` from here on that has no `(` yet, whether an operator follows. The nearest is last.
spec fn closers(text: [u8], at: Int) -> [Bool] {
  require 0 <= at <= text.size
  decreases text.size - at

  if at == text.size { return [] }
  later = closers(text, at + 1)
  match text[at] {
    ')' => later + [is_operator(next(text, at + 1))]
    '(' => later[..max(later.size - 1, 0)]
    else => later
  }
}

spec fn opens_a_factor(text: [u8], at: Int) -> Bool {
  0 <= at < text.size and text[at] == '(' and closers(text, at + 1).last() == true
}

pub spec fn Factors.are_all_of(self, text: [u8]) -> Bool {
  every at in 0..text.size { @has(at) == opens_a_factor(text, at) }
}

// No operator follows the group that starts here, after its bracket.
pub spec fn is_a_whole_term(text: [u8], inside: Int) -> Bool {
  require 0 <= inside <= text.size

  if grammar.expression(text, inside) is some(inner) and after(text, inner.end, ')') is some(end) {
    not is_operator(next(text, end))
  } else {
    true
  }
}

pub proof fn no_factor_is_missed(found: Factors, text: [u8], typed: Typed, at: Int) {
  require found.are_all_of(text), stands_for(text, typed)
  require 0 <= at < text.size, text[at] == '(', not found.has(at)
  claim is_a_whole_term(typed.text, typed.places[at + 1])

  inside = typed.places[at + 1]
  closers_are_alike(text, typed, at + 1)
  expressions_balance(typed.text, inside)
  if grammar.expression(typed.text, inside) is some(inner) {
    passing_a_character(typed.text, inner.end)
  }
}

proof fn closers_are_alike(text: [u8], typed: Typed, at: Int) {
  require stands_for(text, typed), 0 <= at <= text.size
  claim closers(text, at) == closers(typed.text, typed.places[at])
  decreases text.size - at

  if at == text.size { return }
  closers_are_alike(text, typed, at + 1)
  stand_in.blanks_end_alike(text, typed, at + 1)
  if text[at] is not '(' | ')' {
    passing_no_bracket(typed.text, typed.places[at], typed.places[at + 1])
  }
}

proof fn passing_no_bracket(text: [u8], from: Int, to: Int) {
  require 0 <= from <= to <= text.size, every k in from..to { text[k] is not '(' | ')' }
  claim closers(text, from) == closers(text, to)
  decreases to - from

  if from < to { passing_no_bracket(text, from + 1, to) }
}

proof fn passing_a_character(text: [u8], at: Int) {
  require 0 <= at <= text.size
  claim if next(text, at) is some(character) {
    end = after_blanks(text, at) + 1
    later = closers(text, end)
    closers(text, at) == match character {
      ')' => later + [is_operator(next(text, end))]
      '(' => later[..max(later.size - 1, 0)]
      else => later
    }
  }
}

// What was read has as many brackets opened as closed.
spec fn balances(text: [u8], at: Int, reading: grammar.Reading?) -> Bool {
  if reading is some(found) {
    0 <= at <= found.end <= text.size and closers(text, at) == closers(text, found.end)
  } else {
    true
  }
}

proof fn numbers_balance(text: [u8], at: Int) {
  require 0 <= at <= text.size
  claim if grammar.number(text, at) is some(found) { closers(text, at) == closers(text, found.end) }
}

proof fn points_close_one(text: [u8], at: Int) {
  require 0 <= at <= text.size
  claim if grammar.point(text, at) is some(found) {
    closers(text, at) == closers(text, found.end) + [is_operator(next(text, found.end))]
  }

  x = grammar.number(text, at) else return
  comma = after(text, x.end, ',') else return
  y = grammar.number(text, comma) else return
  numbers_balance(text, at)
  passing_a_character(text, x.end)
  passing_a_character(text, y.end)
}

proof fn operands_balance(text: [u8], at: Int) {
  require 0 <= at <= text.size
  claim balances(text, at, grammar.operand(text, at))
  decreases (text.size - at, 0)

  if after(text, at, '(') is some(inside) {
    passing_a_character(text, at)
    points_close_one(text, inside)
    expressions_balance(text, inside)
    if grammar.expression(text, inside) is some(inner) { passing_a_character(text, inner.end) }
  }
}

proof fn factors_balance(text: [u8], at: Int) {
  require 0 <= at <= text.size
  claim balances(text, at, grammar.factor(text, at))
  decreases (text.size - at, 1)

  if grammar.is_sign(next(text, at)) {
    factors_balance(text, after_blanks(text, at) + 1)
  } else if grammar.operand(text, at) is some(base) {
    operands_balance(text, at)
    passing_a_character(text, base.end)
    if after(text, base.end, '^') is some(from) { numbers_balance(text, from) }
  }
}

proof fn later_factors_balance(text: [u8], at: Int, left: meaning.Exact) {
  require 0 <= at <= text.size
  claim balances(text, at, grammar.later_factors(text, at, left))
  decreases (text.size - at, 0)

  if not grammar.joins_factors(next(text, at)) { return }
  factors_balance(text, after_blanks(text, at) + 1)
  right = grammar.factor(text, after_blanks(text, at) + 1) else return
  value = grammar.applied(next(text, at), left, right.value) else return
  later_factors_balance(text, right.end, value)
}

proof fn terms_balance(text: [u8], at: Int) {
  require 0 <= at <= text.size
  claim balances(text, at, grammar.term(text, at))
  decreases (text.size - at, 2)

  factors_balance(text, at)
  if grammar.factor(text, at) is some(first) { later_factors_balance(text, first.end, first.value) }
}

proof fn later_terms_balance(text: [u8], at: Int) {
  require 0 <= at <= text.size
  claim balances(text, at, grammar.later_terms(text, at))
  decreases (text.size - at, 0)

  if not grammar.is_sign(next(text, at)) { return }
  terms_balance(text, after_blanks(text, at) + 1)
  if grammar.term(text, after_blanks(text, at) + 1) is some(first) {
    later_terms_balance(text, first.end)
  }
}

proof fn expressions_balance(text: [u8], at: Int) {
  require 0 <= at <= text.size
  claim balances(text, at, grammar.expression(text, at))
  decreases (text.size - at, 3)

  terms_balance(text, at)
  if grammar.term(text, at) is some(first) { later_terms_balance(text, first.end) }
}
