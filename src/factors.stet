// Finds the brackets that have `*`, `/`, `%` or `^` after them, so that the calculator knows as
// soon as they open.

const operators = ascii_set("*/%^")

// This is true where such brackets open. It's empty if the line has no such operator.
pub type Factors { opens_at: List<Bool> = [] }

pub fn Factors.has(self, at: Int) -> Bool { @opens_at.get(at) == true }

// Going backwards meets each operator before the brackets that it applies to.
pub fn Factors.find(text: [u8]) -> Factors {
  if text.find_in(operators) is none { return Factors {} }

  var opens_at = List.filled(text.size, false), closed = List<Bool>(), is_operator_next = false
  for at, character in reverse text {
    match character {
      ' ' | '\t' | '\r' | '\n' => continue
      ')' => closed.push(is_operator_next)
      '(' => opens_at[at] = closed.pop() == true
      else => {}
    }

    is_operator_next = operators.has(character)
  }

  Factors { opens_at }
}
