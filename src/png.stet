// Writes a picture as a PNG with a palette. Its strips are painted and compressed on all cores, and
// only the compressed ones are kept.
import crc
import parallel
import ./deflate { Compressed, Pen, Sums }
import ./painter { Painting }

const signature: [u8; 8] = [0x89, 'P', 'N', 'G', '\r', '\n', 0x1a, '\n']
const zlib_header: [u8; 2] = [0x78, 0x01]

pub type Png { heading: List<u8>, strips: List<Compressed> }

pub fn encode(painting: Painting, strip_height: Int) -> Png {
  height = painting.frame.height()
  var header = List<u8>()
  header.put_be32(u32(painting.frame.width()))
  header.put_be32(u32(height))
  header.extend([8, 3, 0, 0, 0])  // A pixel is an 8-bit index, and rows aren't interlaced.

  var palette = List<u8>()
  for color in painting.palette { palette.extend([color.red(), color.green(), color.blue()]) }

  var heading = List<u8>()
  heading.extend(signature)
  add_chunk(edit heading, "IHDR", header)
  add_chunk(edit heading, "PLTE", palette)

  strips = parallel.filled_by(height.ceil_div(strip_height), number => {
    top = number * strip_height
    deflate.compress(painting.strip(top, min(top + strip_height, height)))
  })

  Png { heading, strips }
}

fn add_chunk(edit file: List<u8>, name: Str, contents: [u8]) {
  file.put_be32(u32(contents.size))
  file.extend(name)
  file.extend(contents)
  file.put_be32(crc.crc32(crc.crc32(0, name), contents))
}

// Joins the strips, which end partway through a byte, into one zlib stream. The file is passed to
// `add` in pieces.
pub fn Png.write<E>(self, add: fn([u8]) fails E, piece_size: Int = 128 * 1024) {
  bits = deflate.opening.size + @strips.sum(strip => strip.size) + deflate.closing.size
  var piece = copy @heading
  piece.put_be32(u32(zlib_header.size + bits.ceil_div(8) + 4))

  var unchecked = piece.size, check: u32 = 0, sums = Sums {}
  piece.extend("IDAT")
  piece.extend(zlib_header)
  var pen = Pen { at: piece.size }
  piece.grow_by(8, 0)
  pen.put(edit piece, deflate.opening.bits, deflate.opening.size)
  for strip in @strips {
    if pen.at >= piece_size {
      check = crc.crc32(check, piece[unchecked..pen.at])
      add(piece[..pen.at])
      (unchecked, pen.at) = (0, 0)
    }

    piece.grow_to(pen.at + strip.size / 8 + deflate.spare_bytes, 0)
    pen = join(pen, edit piece, strip)
    sums = sums.then(strip.sums)
  }

  pen.put(edit piece, deflate.closing.bits, deflate.closing.size)
  piece.truncate(pen.at + Int(pen.size > 0))
  piece.put_be32(sums.checksum())
  piece.put_be32(crc.crc32(check, piece[unchecked..]))
  add_chunk(edit piece, "IEND", [])
  add(piece)
}

// Each word that's written is the same eight bytes moved up, with the top of those before them.
simd fn join(start: Pen, edit out: [u8], strip: Compressed) -> Pen {
  shift = Int(start.size)
  words = strip.size / 64
  from = strip.bytes[..8 * words + 8]
  edit to = out[start.at..start.at + 8 * words + 16]
  to.store_le64(0, start.word | (from.load_le64(0) <<% shift))
  for at in 0..words {
    below = (from.load_le64(8 * at) >> 1) >> (63 - shift)
    to.store_le64(8 * at + 8, (from.load_le64(8 * at + 8) <<% shift) | below)
  }

  to.store_le64(8 * words + 8, (from.load_le64(8 * words) >> 1) >> (63 - shift))
  end = shift + strip.size
  Pen { at: start.at + end / 8, word: to[end / 8], size: u64(end % 8) }
}
