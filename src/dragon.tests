import ./plain

type SmallCount = Int where 1 <= it <= 3000

fn points(start: Int, end: Int) -> List<(Int, Int)> {
  var found = List<(Int, Int)>()
  for_each_point(start, end, point => found.push((point.x, point.y)))
  found
}

fn coast(count: Count, start: Int, end: Int) -> List<(Int, Int)> {
  var found = List<(Int, Int)>()
  for_each_coast_point(count, start, end, point => found.push((point.x, point.y)))
  found
}

fn expect_plain_dragon(count: Count, cut: Int) {
  expected = plain.dragon(count)
  expect points(0, cut) + points(cut, count) == expected
  expect coast(count, 0, cut) + coast(count, cut, count) == plain.coast(expected)

  var around = Bounds { low: origin, high: origin }
  for (x, y) in expected {
    around = around.joined(Bounds { low: Point { x, y }, high: Point { x, y } })
  }

  expect bounds(count) == around
}

expect points(0, 4) == [(0, 0), (1, 0), (-1, 1), (0, 1)]
expect bounds(8) == Bounds { low: Point { x: -1, y: -2 }, high: Point { x: 1, y: 1 } }

test "points, coast and bounds are the plain ones" (count: SmallCount, cut: u16) {
  expect_plain_dragon(count, cut % (count + 1))
}

test "so they are when whole blocks lie inland" { expect_plain_dragon(each(1 << 16, 100_001), 777) }

test "the largest count doesn't overflow" {
  last = Int.max_value()
  expect points(last - 300, last) == List.filled_by(300, at => plain.counted(last - 300 + at))
  expect coast(last, last - 1, last) == [plain.counted(last - 1)]
  expect bounds(last).joined(bounds(1 << 62)) == bounds(last)
}
