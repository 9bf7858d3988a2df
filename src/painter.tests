import ./plain

type SmallCount = Int where 1 <= it <= 1500
type SmallSide = Int where 2 <= it <= 63  // A picture this small has no margin.

// Draws dragons as #, a shadow as o and axes as +.
fn sketch(scene: Scene, side: Side) -> List<Text> {
  painted = paint(scene, side, side).picture
  List.filled_by(
    painted.height,
    y => painted.row(y)
      .map(ink => {
        if ink == picture.background {
          "."
        } else if ink == picture.axis {
          "+"
        } else if ink == picture.shadow {
          "o"
        } else {
          "#"
        }
      })
      .join(""),
  )
}

expect sketch(Scene { count: 8 }, 4) == ["##.", "+##", "##.", ".##"]
expect sketch(Scene { count: 3 }, 6) == ["##+...", "##+...", "++####", "..####"]

// The pixels whose inks pass the test.
fn inked(painted: Picture, test: fn(u8) -> Bool) -> Set<(Int, Int)> {
  var found = Set<(Int, Int)>()
  for at, ink in painted.pixels {
    if test(ink) { _ = found.add((at % painted.width, at / painted.width)) }
  }

  found
}

// The pixels that points should cover, at the frame's scale, with x to the right and y upwards.
fn covered(points: [(Int, Int)], frame: Frame) -> Set<(Int, Int)> {
  (shrink, zoom) = (Int(frame.points_per_cell), frame.pixels_per_cell)
  side = if zoom >= 8 { zoom - 1 } else { zoom }
  var expected = Set<(Int, Int)>()
  for (x, y) in points {
    (left, top) =
      ((x - frame.bounds.low.x) / shrink * zoom, (frame.bounds.high.y - y) / shrink * zoom)
    for at in 0..side * side { _ = expected.add((left + at % side, top + at / side)) }
  }

  expected
}

test "exactly the counted points are painted" (
  count: SmallCount,
  is_outline: Bool,
  width: SmallSide,
  height: SmallSide,
) {
  painting = paint(Scene { count, is_outline }, width, height)
  points = if is_outline { plain.coast(plain.dragon(count)) } else { plain.dragon(count) }
  expect inked(painting.picture, ink => ink >= picture.first_dragon_ink)
    == covered(points, painting.frame)
}

test "the bands have different colours" {
  painted = paint(Scene { count: 256 }, 40, 40).picture
  expect Set.of(painted.pixels.map(ink => painted.palette[ink].rgba)).size == bands + 2
}

fn shifted(count: Count, x: Int, y: Int) -> Scene { Scene { count, shifts: [Point { x, y }] } }

test "a shifted dragon leaves a shadow, unless it went far" {
  expect sketch(shifted(4, 3, 0), 6) == ["oo.##.", "+oo+##"]
  expect sketch(shifted(4, 9, 0), 3) == ["##.", "+##"]
  expect sketch(shifted(4, 9, 9), 3) == ["##.", ".##"]
}

test "each copy is painted at its own shift" (
  count: SmallCount,
  first: Point,
  others: List<(i8, i8)>,
  is_outline: Bool,
  side: SmallSide,
) {
  base = Point { x: first.x / 4, y: first.y / 4 }
  shifts = [base] + others.first_items(8).map(((x, y)) => base.plus(Point { x, y }))
  painting = paint(Scene { count, is_outline, shifts }, side, side)
  points = if is_outline { plain.coast(plain.dragon(count)) } else { plain.dragon(count) }
  moved = shifts.flat_map(shift => points.map(((x, y)) => (x + shift.x, y + shift.y)))
  expect inked(painting.picture, ink => ink >= picture.first_dragon_ink)
    == covered(moved, painting.frame)
  expect painting.picture.pixels.all(ink => ink < painting.picture.palette.size)
}

test "a shift may reach the edge of the grid, but not cross it" {
  (low, high) = (Int.min_value(), Int.max_value())
  corners: List<Point> = [Point { x: low + 1, y: low }, Point { x: high - 1, y: high - 1 }]
  expect sketch(Scene { count: 4, shifts: corners }, 3) == [".+#", "+o+", "#+."]
  expect paint(
    each(shifted(4, high, 0), shifted(4, low, 0), shifted(4, 0, high)),
    9,
    9,
  ) fails ShiftedTooFar { .. }
}
