import ./plain

type SmallCount = Int where 1 <= it <= 1500
type SmallSide = Int where 2 <= it <= 63  // A picture this small has no margin.

// Draws dragons as #, and axes as +.
fn sketch(scene: Scene, side: Side) -> List<Text> {
  painted = paint(scene, side, side).picture
  List.filled_by(
    painted.height,
    y => painted.row(y)
      .map(ink => {
        if ink == picture.background { "." } else if ink == picture.axis { "+" } else { "#" }
      })
      .join(""),
  )
}

expect sketch(Scene { count: 8 }, 4) == ["##.", "+##", "##.", ".##"]
expect sketch(Scene { count: 3 }, 6) == ["##+...", "##+...", "++####", "..####"]

// The pixels whose inks pass the test.
fn inked(painted: Picture, test: fn(u8) -> Bool) -> Set<(Int, Int)> {
  var found = Set<(Int, Int)>()
  for at, ink in painted.pixels {
    if test(ink) { _ = found.add((at % painted.width, at / painted.width)) }
  }

  found
}

// The pixels that points should cover, at the frame's scale, with x to the right and y upwards.
fn covered(points: [(Int, Int)], frame: Frame) -> Set<(Int, Int)> {
  (shrink, zoom) = (Int(frame.points_per_cell), frame.pixels_per_cell)
  side = if zoom >= 8 { zoom - 1 } else { zoom }
  var expected = Set<(Int, Int)>()
  for (x, y) in points {
    (left, top) =
      ((x - frame.bounds.low.x) / shrink * zoom, (frame.bounds.high.y - y) / shrink * zoom)
    for at in 0..side * side { _ = expected.add((left + at % side, top + at / side)) }
  }

  expected
}

test "exactly the counted points are painted" (
  count: SmallCount,
  is_outline: Bool,
  width: SmallSide,
  height: SmallSide,
) {
  painting = paint(Scene { count, is_outline }, width, height)
  points = if is_outline { plain.coast(plain.dragon(count)) } else { plain.dragon(count) }
  expect inked(painting.picture, ink => ink >= picture.first_dragon_ink)
    == covered(points, painting.frame)
}

test "the bands have different colours" {
  painted = paint(Scene { count: 256 }, 40, 40).picture
  expect Set.of(painted.pixels.map(ink => painted.palette[ink].rgba)).size == bands + 2
}
