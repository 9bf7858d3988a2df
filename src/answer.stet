// The ways to show a total.
import ./bit_text
import ./bits { Bits }
import ./notation { string_for }
import ./reply

pub type Form = bits | point

// An answer has both forms, unless only one is wanted.
pub data Style { only: Form? = none }

pub const too_large = "too large to show as coordinates"

pub type TooLarge {}

TooLarge is Shown {
  fn text(self) -> Text { "the answer is {too_large}" }
}

pub fn text(total: Bits, style: Style) -> Text {
  claim succeeds == (reply.shown(total.value(), style) is not none)
  claim if succeeds { reply.shown(total.value(), style) == result.bytes }
  claim terminates
  claim never panics

  rest = after_bits(total, style)
  if style.only == :point { rest } else { bit_text.format(total) + rest }
}

// Returns all of the answer but its bits.
pub fn after_bits(total: Bits, style: Style) -> Text {
  spec bits = if style.only == :point { [] } else { string_for(total.value()) }
  claim succeeds == (reply.shown(total.value(), style) is not none)
  claim if succeeds { reply.shown(total.value(), style) == bits + result }

  match style.only {
    some(:bits) => ""
    some(:point) => "{total.point() else fail TooLarge {}}"
    none => if total.point() is some(point) { " = {point}" } else { " = {too_large}" }
  }
}
