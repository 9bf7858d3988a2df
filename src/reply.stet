// What should be printed for what was typed. Only claims use this, and it shares no code with what
// they judge.
import ./answer { Form }
import ./grammar { value_of_line }
import ./meaning { Exact, fits }
import ./notation { string_for }

// Returns none if the line is refused.
pub spec fn to_line(line: [u8], only: Form?) -> [u8]? { shown(try value_of_line(line), only) }

pub spec fn shown(value: Exact, only: Form?) -> [u8]? {
  match only {
    some(:bits) => string_for(value)
    some(:point) => if fits(value) { coordinates(value) } else { none }
    none => string_for(value)
      + " = "
      + if fits(value) { coordinates(value) } else { "too large to show as coordinates" }
  }
}

pub spec fn coordinates(value: Exact) -> [u8] {
  "(" + signed_decimal(value.x) + ", " + signed_decimal(value.y) + ")"
}

// Whichever half of an answer is typed back in, it's the same point.
pub proof fn bits_read_back(value: Exact) {
  claim value_of_line(string_for(value)) == value

  notation.a_string_is_worth_its_point(value)
  text = string_for(value)
  prove text.size > 0 and grammar.after_digits(text, 0) == text.size
}

pub proof fn coordinates_read_back(value: Exact) {
  require fits(value)
  claim value_of_line(coordinates(value)) == value

  text = coordinates(value)
  comma = 1 + signed_decimal(value.x).size
  a_number_reads_back(text, 1, 1, value.x)
  a_number_reads_back(text, comma + 1, comma + 2, value.y)
  prove grammar.point(text, 1) == grammar.Reading { value, end: text.size }
}

proof fn a_number_reads_back(text: [u8], from: Int, at: Int, number: Int) {
  spec end = at + signed_decimal(number).size

  require 0 <= from <= at, every k in from..at { text.get(k) == ' ' }
  require appears_at(text, signed_decimal(number), at),
    end < text.size,
    not grammar.is_digit(text[end])

  claim grammar.number(text, from) == grammar.Number { value: number, end }

  start = at + Int(number < 0)
  prove appears_at(text, decimal(number.abs()), start)
  number_reads_back_at(text, start, number.abs())
  prove grammar.after_blanks(text, from) == at
  prove grammar.after_digits(text, start) == end
}

// A sum that cancels is just 0.
pub proof fn zero_is_shown_plainly() { claim shown(meaning.zero(), none) == "0 = (0, 0)".bytes }
