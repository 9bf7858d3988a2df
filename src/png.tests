// test/pictures.py reads whole pictures back with another program's zlib.
import ./painter { Scene }
import ./plain_png
import ./point { Point }

type SmallCount = Int where 1 <= it <= 5000
type SmallSide = Int where 2 <= it <= 300

test "a file is the plain one, however it's cut into strips and pieces" (
  count: SmallCount,
  is_outline: Bool,
  shift: (i8, i8),
  side: SmallSide,
  strip_height: SmallSide,
  piece_size: u8,
) {
  scene = Scene { count, is_outline, shifts: [Point { x: shift.0, y: shift.1 }] }
  painting = painter.paint(scene, side, side)
  var file = List<u8>()
  encode(painting, strip_height / 2).write(piece => file.extend(piece), 4 * Int(piece_size))
  expect file == plain_png.encode(painting.picture())
}
