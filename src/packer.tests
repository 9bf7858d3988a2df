import random

test "text in any pieces packs to the string that it spells" (seed: u64, cuts: List<u8>) {
  var rng = random.new(seed), packer = Packer.new(), text = ""
  for size in cuts.first_items(8) {
    piece = List.filled_by(size, _ => "{rng.below(2)}").join("")
    expect packer.add(piece) == size
    text.add(piece)
  }

  expect packer.into_bits().bytes == (bit_text.parse("0" + text) else panic("they're bits")).bytes
}

test "packing stops at any other character, wherever it is" {
  other = each("2", "/", " ", "q", "\u{10}", "°")
  for at in 0..140 {
    var packer = Packer.new()
    expect packer.add("1".repeat(at) + other + "0".repeat(140)) == at
  }
}
