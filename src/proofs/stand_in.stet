// Why a text with stand-ins reads as what was typed does.
part of stand_in

// Bytes that stand for themselves take as much room as they did.
pub proof fn plain_bytes_keep_their_places(text: [u8], typed: Typed, start: Int, end: Int) {
  require stands_for(text, typed), 0 <= start <= end <= text.size
  require every at in start..end { typed.places[at + 1] == typed.places[at] + 1 }
  claim every at in start..=end { typed.places[at] == typed.places[start] + at - start }
  claim typed.text[typed.places[start]..typed.places[end]] == text[start..end]
  decreases end - start

  if start < end { plain_bytes_keep_their_places(text, typed, start, end - 1) }
}

pub proof fn places_rise(text: [u8], typed: Typed, end: Int) {
  require stands_for(text, typed), 0 <= end <= text.size
  claim every at in 0..end { typed.places[at] < typed.places[end] }
  decreases end

  if end > 0 { places_rise(text, typed, end - 1) }
}

pub proof fn bytes_are_alike(text: [u8], typed: Typed, at: Int) {
  require stands_for(text, typed), 0 <= at <= text.size

  spec (here, there) = (text.get(at), typed.text.get(typed.places[at]))
  claim here == there or (here is some(a) and there is some(b) and is_bit(a) and is_bit(b))
  claim if here is some(a) and not is_bit(a) { typed.places[at + 1] == typed.places[at] + 1 }
}

pub proof fn blanks_end_alike(text: [u8], typed: Typed, at: Int) {
  require stands_for(text, typed), 0 <= at <= text.size
  claim after_blanks(typed.text, typed.places[at]) == typed.places[after_blanks(text, at)]
  decreases text.size - at

  if at < text.size and is_blank(text[at]) { blanks_end_alike(text, typed, at + 1) }
}

pub proof fn digits_end_alike(text: [u8], typed: Typed, at: Int) {
  require stands_for(text, typed), 0 <= at <= text.size
  claim after_digits(typed.text, typed.places[at]) == typed.places[after_digits(text, at)]
  decreases text.size - at

  if at < text.size and is_digit(text[at]) { digits_end_alike(text, typed, at + 1) }
}

proof fn bits_are_alike(text: [u8], typed: Typed, start: Int, end: Int) {
  require stands_for(text, typed), 0 <= start <= end <= text.size
  claim typed.places[start] <= typed.places[end]
  claim are_bits(text[start..end]) == are_bits(typed.text[typed.places[start]..typed.places[end]])
  decreases end - start

  if start < end { bits_are_alike(text, typed, start, end - 1) }
}

spec fn number_in(text: [u8], start: Int, end: Int) -> Int {
  require 0 <= start <= end <= text.size

  value_of_digits(text[start..end], 10)
}

// This is more than any coordinate.
const huge: i128 = 100_000_000_000_000_000_000

// Digits that have stand-ins among them are the same number, or both are too large.
pub proof fn numbers_are_alike(text: [u8], typed: Typed, start: Int, end: Int) {
  require stands_for(text, typed), 0 <= start <= end <= text.size
  require end == text.size or not is_bit(text[end])
  claim typed.places[start] <= typed.places[end]
  claim min(number_in(text, start, end), huge)
    == min(number_in(typed.text, typed.places[start], typed.places[end]), huge)

  alike_from(text, typed, start, start, end)
}

proof fn alike_from(text: [u8], typed: Typed, start: Int, at: Int, end: Int) {
  require stands_for(text, typed), 0 <= start <= at <= end <= text.size
  require end == text.size or not is_bit(text[end])
  require typed.places[start] <= typed.places[at] <= typed.places[end]
  require number_in(text, start, at) == number_in(typed.text, typed.places[start], typed.places[at])
  claim min(number_in(text, start, end), huge)
    == min(number_in(typed.text, typed.places[start], typed.places[end]), huge)
  decreases end - at

  if at == end { return }
  (first, from, to) = (typed.places[start], typed.places[at], typed.places[at + 1])
  places_rise(text, typed, end)
  if to == from + 1 {
    alike_from(text, typed, start, at + 1, end)
  } else {
    bits_are_zeros_or_more(typed.text, first, from, to)
    if number_in(text, start, at + 1) == 0 {
      alike_from(text, typed, start, at + 1, end)
    } else {
      prove at + size <= end
      digits_multiply(text, start, at + 1, end - at - 1)
      digits_multiply(typed.text, first, to, typed.places[end] - to)
    }
  }
}

proof fn bits_are_zeros_or_more(text: [u8], start: Int, from: Int, to: Int) {
  require 0 <= start <= from <= to <= text.size, every k in from..to { is_bit(text[k]) }
  claim (number_in(text, start, to) > 0)
    == (number_in(text, start, from) > 0 or any k in from..to { text[k] == '1' })
  decreases to - from

  if from < to { bits_are_zeros_or_more(text, start, from, to - 1) }
}

proof fn digits_multiply(text: [u8], start: Int, at: Int, more: Int) {
  require 0 <= start <= at <= at + more <= text.size, number_in(text, start, at) > 0
  claim number_in(text, start, at + more) >= 10.power(min(more, 20))
  decreases more

  if more > 0 { digits_multiply(text, start, at, more - 1) }
}
