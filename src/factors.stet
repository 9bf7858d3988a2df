// Finds the brackets that have `*`, `/`, `%` or `^` after them, so that the calculator knows as
// soon as they open.
part proofs/factors

import ./grammar { after, after_blanks, after_digits, next }
import ./meaning
import ./stand_in { Typed, stands_for }

const operators = ascii_set("*/%^")

// This is true where such brackets open. It's empty if the line has no such operator.
pub type Factors { opens_at: List<Bool> = [] }

pub fn Factors.has(self, at: Int) -> Bool { @opens_at.get(at) == true }

// Going backwards meets each operator before the brackets that it applies to.
pub fn Factors.find(text: [u8]) -> Factors {
  claim result.are_all_of(text)
  claim terminates
  claim never panics

  if text.find_in(operators) is none { return Factors {} }

  var opens_at = List.filled(text.size, false), closed = List<Bool>(), is_operator_next = false
  for at, character in reverse text {
    invariant closed == closers(text, at) and is_operator_next == is_operator(next(text, at))
    invariant opens_at.size == text.size
      and every k in at..text.size { opens_at[k] == opens_a_factor(text, k) }

    match character {
      ' ' | '\t' | '\r' | '\n' => continue
      ')' => closed.push(is_operator_next)
      '(' => opens_at[at] = closed.pop() == true
      else => {}
    }

    is_operator_next = operators.has(character)
  }

  Factors { opens_at }
}
