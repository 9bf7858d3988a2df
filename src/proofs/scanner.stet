// Where a scanner is in what was typed, and why a comma tells a point from a group.
part of scanner

// Where the scanner has got to in what was typed.
pub spec fn Scanner.place(self) -> Int { @typed.places[@at] }

pub spec fn Scanner.next(self) -> u8? { grammar.next(@typed.text, @place()) }

pub spec fn Scanner.factor(self) -> Reading? { grammar.factor(@typed.text, @place()) }

pub spec fn Scanner.follows(self, before: Scanner) -> Bool {
  @text == before.text and @typed == before.typed and @at >= before.at
}

// It isn't partway through a run of digits.
pub spec fn Scanner.is_at_term(self) -> Bool {
  @at == 0 or @at == @text.size or not is_digit(@text[@at - 1]) or not is_digit(@text[@at])
}

pub spec fn signed_reading(is_negative: Bool, reading: Reading?) -> Reading? {
  Reading { value, end } = try reading
  Reading { value: signed(is_negative, value), end }
}

// A comma comes after any sign and digits.
pub spec fn has_comma(text: [u8], at: Int) -> Bool {
  require 0 <= at <= text.size

  start = after_blanks(text, at) + Int(is_sign(grammar.next(text, at)))
  grammar.next(text, after_digits(text, start)) == ','
}

proof fn a_group_has_no_comma(text: [u8], at: Int) {
  require 0 <= at <= text.size, has_comma(text, at)
  claim if grammar.expression(text, at) is some(inner) { grammar.next(text, inner.end) == ',' }

  start = after_blanks(text, at) + Int(is_sign(grammar.next(text, at)))
  prove if grammar.factor(text, start) is some(first) { first.end == after_digits(text, start) }
}
