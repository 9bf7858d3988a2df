// Why each change to a line leaves it standing for what was typed.
part of line

spec fn with_text(typed: Typed, block: [u8]) -> Typed {
  end = typed.text.size
  Typed {
    text: typed.text + block,
    places: typed.places + range_list(end + 1, end + block.size + 1),
  }
}

spec fn up_to(typed: Typed, end: Int) -> Typed {
  require 0 <= end < typed.places.size, 0 <= typed.places[end] <= typed.text.size

  Typed { text: typed.text[..typed.places[end]], places: typed.places[..end + 1] }
}

proof fn text_is_dropped(strings: [LongString], text: [u8], typed: Typed, end: Int) {
  require are_packed(strings, text, typed, 0), 0 <= end <= text.size
  require every i in 0..strings.size { strings[i].at + stand_in.size <= end }

  spec after = up_to(typed, end)
  claim are_packed(strings, text[..end], after, 0)

  stand_in.places_rise(text, typed, end)
}

proof fn a_string_is_started(strings: [LongString], text: [u8], typed: Typed, string: LongString) {
  require are_packed(strings, text, typed, 0), is_stand_in(text, string.at)
  require every i in 0..strings.size { strings[i].at < string.at }
  require string.size == stand_in.size,
    string.packer.text == text[string.at..string.at + stand_in.size]
  claim are_packed(strings + [string], text, typed, 0)

  stand_in.plain_bytes_keep_their_places(text, typed, string.at, string.at + stand_in.size)
}

// The last stand-in's first byte stands for more, and the others for later bits.
spec fn with_bits(typed: Typed, bits: [u8]) -> Typed {
  require typed.places.size > stand_in.size

  end = typed.text.size + bits.size
  Typed {
    text: typed.text + bits,
    places: typed.places[..typed.places.size - stand_in.size]
      + range_list(end + 1 - stand_in.size, end + 1),
  }
}

proof fn bits_are_added(
  strings: [LongString],
  text: [u8],
  typed: Typed,
  bits: [u8],
  new_strings: [LongString],
  new_text: [u8],
) {
  spec (last, start) = (strings.size - 1, text.size - stand_in.size)

  require are_packed(strings, text, typed, 0), are_bits(bits), last >= 0, strings[last].at == start
  require new_strings.size == strings.size,
    every i in 0..last { identical(new_strings[i], strings[i]) }
  require new_strings[last].at == start, new_strings[last].size == strings[last].size + bits.size
  require new_strings[last].packer.text == strings[last].packer.text + bits
  require new_text.size == text.size, every k in 0..start { new_text[k] == text[k] }
  require stand_in.is_advanced(new_text[start..], text[start..] + bits)

  claim are_packed(new_strings, new_text, with_bits(typed, bits), 0)

  after = with_bits(typed, bits)
  stand_in.plain_bytes_keep_their_places(text, typed, start + 1, text.size)

  prove is_stand_in(new_text, start)
  prove every at in 0..start {
    byte_stands_for(new_text, at, after.text, after.places[at], after.places[at + 1])
  }

  prove byte_stands_for(new_text, start, after.text, after.places[start], after.places[start + 1])
  prove every at in start + 1..text.size {
    byte_stands_for(new_text, at, after.text, after.places[at], after.places[at + 1])
  }
}

proof fn the_mark_stands_for_itself(text: [u8], typed: Typed) {
  require stands_for(text, typed)
  claim text.starts_with(byte_order_mark) == typed.text.starts_with(byte_order_mark)
  claim if text.starts_with(byte_order_mark) { typed.places[3] == 3 }
}

spec fn without_mark(typed: Typed) -> Typed {
  require typed.text.size >= 3, typed.places.size > 3

  Typed { text: typed.text[3..], places: typed.places[3..].map(place => place - 3) }
}

proof fn the_mark_is_dropped(strings: [LongString], text: [u8], typed: Typed, moved: [LongString]) {
  require are_packed(strings, text, typed, 0),
    text.starts_with(byte_order_mark),
    typed.places[3] == 3
  require moved.size == strings.size
  require every i in 0..strings.size {
    moved[i].at == strings[i].at - 3
      and moved[i].size == strings[i].size
      and moved[i].packer.text == strings[i].packer.text
  }

  claim are_packed(moved, text[3..], without_mark(typed), 0)

  after = without_mark(typed)
  prove every at in 4..=text.size { typed.places[at] > 3 }

  prove every at in 0..=text.size - 3 { after.places[at] == typed.places[at + 3] - 3 }
  prove every at in 3..text.size {
    if is_stand_in(text, at) { is_stand_in(text[3..], at - 3) }
  }

  prove every at in 0..text.size - 3 {
    byte_stands_for(text[3..], at, after.text, after.places[at], after.places[at + 1])
  }
}

proof fn blanks_stand_for_themselves(text: [u8], typed: Typed, end: Int) {
  require stands_for(text, typed), 0 <= end <= text.size
  claim (every k in 0..end { reply.is_blank_or_form_feed(text[k]) })
    == every k in 0..typed.places[end] { reply.is_blank_or_form_feed(typed.text[k]) }
  decreases end

  if end > 0 {
    blanks_stand_for_themselves(text, typed, end - 1)
    stand_in.bytes_are_alike(text, typed, end - 1)
  }
}
