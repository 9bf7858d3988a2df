// The ways to show a total.
import ./bit_text
import ./bits { Bits }

pub type Form = bits | point

pub const too_large = "too large to show as coordinates"

pub type TooLarge {}

TooLarge is Shown {
  fn text(self) -> Text { "the answer is {too_large}" }
}

// Shows both forms, unless only one is wanted.
pub fn text(total: Bits, only: Form?) -> Text {
  match only {
    some(:bits) => bit_text.format(total)
    some(:point) => "{total.point() else fail TooLarge {}}"
    none => bit_text.format(total) + " = " + (total.point().map(point => "{point}") else too_large)
  }
}
