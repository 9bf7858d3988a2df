// Finds the brackets that have a tight operator, such as `*`, after them, so that the calculator
// knows as soon as they open.
part proofs/factors

import ./grammar { after, after_blanks, after_digits, next }
import ./meaning
import ./scanner { blanks, tight_operators }
import ./stand_in { Typed, stands_for }

// This is true where such brackets open. It's empty if the line has no such operator.
pub type Factors { opens_at: List<Bool> = [] }

pub fn Factors.has(self, at: Int) -> Bool { @opens_at.get(at) == true }

// Going backwards meets each operator before the brackets that it applies to.
pub fn Factors.find(text: [u8]) -> Factors {
  claim result.are_all_of(text)
  claim terminates
  claim never panics

  if text.find_in(tight_operators) is none { return Factors {} }

  var opens_at = List.filled(text.size, false), closed = List<Bool>()
  for at, character in reverse text {
    invariant closed == closers(text, at)
    invariant opens_at.size == text.size
      and every k in at..text.size { opens_at[k] == opens_a_factor(text, k) }

    match character {
      ')' => closed.push(is_operator_next(text, at + 1))
      '(' => opens_at[at] = closed.pop() == true
      else => {}
    }
  }

  Factors { opens_at }
}

inline fn is_operator_next(text: [u8], at: Size) -> Bool {
  proved require at <= text.size
  claim result == is_operator(next(text, at))

  text.get(text.skip(at, blanks)) is some(character) and tight_operators.has(character)
}
