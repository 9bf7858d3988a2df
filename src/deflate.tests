// png.tests compares whole files with the plain ones.
import ./picture { padding }
import ./plain_png

test length_code {
  3   => (257, 0, 0)
  10  => (264, 0, 0)
  11  => (265, 0, 1)
  18  => (268, 1, 1)
  19  => (269, 0, 2)
  130 => (280, 15, 4)
  257 => (284, 30, 5)
  258 => (285, 0, 0)
}

// Returns the zlib stream of a picture that's one strip.
fn stream(width: Int, pixels: [u8]) -> List<u8> {
  var strip = Strip {
    width,
    top: 0,
    starts: [padding],
    pixels: List.filled(width + 2 * padding, 0),
  }

  for row in pixels.chunks(width) {
    strip.starts.push(strip.pixels.size)
    strip.pixels.extend(row)
    strip.pixels.grow_by(padding, 0)
  }

  compressed = compress(strip)
  var out = List.filled(compressed.size / 8 + 16, u8(0)), pen = Pen {}
  pen.put(edit out, opening.bits, opening.size)
  for at in 0..compressed.size {
    pen.put(edit out, (compressed.bytes[at / 8] >> (at % 8)) % 2, 1)
  }

  pen.put(edit out, closing.bits, closing.size)
  out.truncate(pen.at + Int(pen.size > 0))
  out.put_be32(compressed.sums.checksum())
  concat([[0x78, 0x01], out])
}

fn expect_plain(width: Int, pixels: [u8]) {
  painted = picture.Picture { width, height: pixels.size / width, pixels, palette: [] }
  expect stream(width, pixels) == plain_png.compress(painted)
}

test "any rows are compressed as the plain encoder does" (runs: List<(u8, u8)>, narrow: u8) {
  width = 1 + Int(narrow)
  var pixels: List<u8> = [filter_up]
  for (byte, length) in runs.first_items(40) { pixels.grow_by(length % 7 * (length % 11), byte) }
  pixels.grow_to(pixels.size.round_up(width), 0)
  expect_plain(width, pixels)
}

test "a run of any length is compressed as the plain encoder does, even of the filter's own byte" {
  byte = each(u8(0), filter_up, 200)
  for width in 1..=530 { expect_plain(width, List.filled(width, byte)) }
}

test "a row with no runs is encoded as the plain encoder does" {
  expect_plain(1000, List.filled_by(1000, x => u8(200 + x % 2)))
}
