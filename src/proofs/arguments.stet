// Why no word of a valid expression can be an option: each option has a letter, and it has none.
part of arguments

spec fn has_no_letter(text: [u8], from: Int, to: Int) -> Bool {
  require 0 <= from and to <= text.size

  every at in from..to { not text[at].is_letter() }
}

proof fn valid_words_have_no_letter(words: [Text]) {
  claim if grammar.value_of_line(words.join(" ")) is not none {
    every word in words { has_no_letter(word.bytes, 0, word.size) }
  }

  expressions_have_no_letter(words.join(" "), 0)
  joining_keeps_letters(words)
}

proof fn joining_keeps_letters(words: [Text]) {
  spec line = words.join(" ")
  claim if has_no_letter(line, 0, line.size) {
    every word in words { has_no_letter(word.bytes, 0, word.size) }
  }

  decreases words.size

  if words.size > 1 { joining_keeps_letters(words[..words.size - 1]) }
}

proof fn operands_have_no_letter(line: [u8], at: Int) {
  require 0 <= at <= line.size
  claim if grammar.operand(line, at) is some(found) { has_no_letter(line, at, found.end) }
  decreases (line.size - at, 0)

  if grammar.after(line, at, '(') is some(inside) { expressions_have_no_letter(line, inside) }
}

proof fn factors_have_no_letter(line: [u8], at: Int) {
  require 0 <= at <= line.size
  claim if grammar.factor(line, at) is some(found) { has_no_letter(line, at, found.end) }
  decreases (line.size - at, 1)

  operands_have_no_letter(line, at)
  if grammar.is_sign(grammar.next(line, at)) {
    factors_have_no_letter(line, grammar.after_blanks(line, at) + 1)
  }
}

proof fn later_factors_have_no_letter(line: [u8], at: Int, left: Exact) {
  require 0 <= at <= line.size
  claim if grammar.later_factors(line, at, left) is some(found) {
    has_no_letter(line, at, found.end)
  }

  decreases (line.size - at, 0)

  if not grammar.joins_factors(grammar.next(line, at)) { return }
  factors_have_no_letter(line, grammar.after_blanks(line, at) + 1)
  right = grammar.factor(line, grammar.after_blanks(line, at) + 1) else return
  value = grammar.applied(grammar.next(line, at), left, right.value) else return
  later_factors_have_no_letter(line, right.end, value)
}

proof fn terms_have_no_letter(line: [u8], at: Int) {
  require 0 <= at <= line.size
  claim if grammar.term(line, at) is some(found) { has_no_letter(line, at, found.end) }
  decreases (line.size - at, 2)

  factors_have_no_letter(line, at)
  if grammar.factor(line, at) is some(first) {
    later_factors_have_no_letter(line, first.end, first.value)
  }
}

proof fn later_terms_have_no_letter(line: [u8], at: Int) {
  require 0 <= at <= line.size
  claim if grammar.later_terms(line, at) is some(found) { has_no_letter(line, at, found.end) }
  decreases (line.size - at, 0)

  if not grammar.is_sign(grammar.next(line, at)) { return }
  terms_have_no_letter(line, grammar.after_blanks(line, at) + 1)
  if grammar.term(line, grammar.after_blanks(line, at) + 1) is some(first) {
    later_terms_have_no_letter(line, first.end)
  }
}

proof fn expressions_have_no_letter(line: [u8], at: Int) {
  require 0 <= at <= line.size
  claim if grammar.expression(line, at) is some(found) { has_no_letter(line, at, found.end) }
  decreases (line.size - at, 3)

  terms_have_no_letter(line, at)
  if grammar.term(line, at) is some(first) { later_terms_have_no_letter(line, first.end) }
}
