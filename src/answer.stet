// The ways to show a total.
import cli
import ./bit_text
import ./bits { Bits }
import ./notation
import ./reply

pub type Form = bits | point

// The fewest digits to show. Every string has at least one, so 1 adds no zeros.
pub type Width = Int where 1 <= it <= 1000

// These are calc's options, and the comments beside them are its help.
pub data Style {
  only: Form? = none,  // print just the bits, or just the point
  width: Width = 1,    // put zeros in front of bit strings of fewer than N digits
}

pub Style is cli.Cli { only as "--only", width as "--width N" }

pub const too_large = "too large to show as coordinates"

pub type TooLarge {}

TooLarge is Shown {
  fn text(self) -> Text { "the answer is {too_large}" }
}

pub fn text(total: Bits, style: Style) -> Text {
  claim succeeds == (reply.shown(total.value(), style) is not none)
  claim if succeeds { reply.shown(total.value(), style) == result.bytes }
  claim terminates
  claim never panics

  rest = after_bits(total, style)
  if style.only == :point { return rest }

  // Padding copies the string, so it's left alone if it's wide enough.
  bits = bit_text.format(total)
  if bits.size >= style.width { return bits + rest }

  zeros = "0".repeat(style.width - bits.size)
  zeros + bits + rest
}

// Returns whether the answer is just the total's own string, with no zeros, and then `after_bits`.
pub fn starts_with_bits(total: Bits, style: Style) -> Bool {
  claim result == (style.only != :point and notation.string_for(total.value()).size >= style.width)

  proof bit_text.the_string_is_the_bits(total)
  style.only != :point and bit_text.text_size(total) >= style.width
}

// Returns all of the answer but its bits.
pub fn after_bits(total: Bits, style: Style) -> Text {
  spec bits = if style.only == :point { [] } else { reply.digits(total.value(), style.width) }
  claim succeeds == (reply.shown(total.value(), style) is not none)
  claim if succeeds { reply.shown(total.value(), style) == bits + result }

  match style.only {
    some(:bits) => ""
    some(:point) => "{total.point() else fail TooLarge {}}"
    none => if total.point() is some(point) { " = {point}" } else { " = {too_large}" }
  }
}
