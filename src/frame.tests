fn between(a: Point, b: Point) -> Bounds {
  Bounds { low: a, high: a }.joined(Bounds { low: b, high: b })
}

test "a frame fits its room, and its corners are the corner cells" (
  a: Point,
  b: Point,
  width: Side,
  height: Side,
) {
  bounds = between(a, b)
  frame = Frame.new(bounds, width, height)
  expect 1 <= frame.width() <= width and 1 <= frame.height() <= height
  expect frame.cell(Point { x: bounds.low.x, y: bounds.high.y }) == (0, 0)
  expect frame.cell(Point { x: bounds.high.x, y: bounds.low.y })
    == (frame.columns - 1, frame.rows - 1)
}

// Returns the points and the pixels in a cell, for a row of points in ten pixels.
fn scale(points: Int) -> (u64, Int) {
  frame = Frame.new(between(Point { x: 1, y: 0 }, Point { x: points, y: 0 }), 10, 10)
  (frame.points_per_cell, frame.pixels_per_cell)
}

test scale {
  3  => (1, 3)
  10 => (1, 1)
  11 => (2, 1)
  20 => (2, 1)
  21 => (3, 1)
}

test "the whole grid fits in the smallest picture" {
  (low, high) = (Int.min_value(), Int.max_value())
  frame = Frame.new(between(Point { x: low, y: low }, Point { x: high, y: high }), 2, 2)
  expect frame.cell(Point { x: high, y: low }) == (1, 1)
}
