import ./plain

type SmallCount = Int where 1 <= it <= 3000

// Returns the points of the counters in a range, and those of them that are on the coast.
fn walked(count: Count, start: Int, end: Int) -> (List<(Int, Int)>, List<(Int, Int)>) {
  var found = List<(Int, Int)>(), on_coast = List<(Int, Int)>()
  walk(count, block => {
    if block.first >= end or block.first + (i128(1) << block.level) <= start { return false }
    if block.level == 0 {
      found.push((block.center.x, block.center.y))
      if block.is_on_coast() { on_coast.push((block.center.x, block.center.y)) }
    }

    true
  })

  (found, on_coast)
}

fn points(start: Int, end: Int) -> List<(Int, Int)> { walked(end, start, end).0 }

fn coast(count: Count, start: Int, end: Int) -> List<(Int, Int)> { walked(count, start, end).1 }

fn expect_plain_dragon(count: Count, cut: Int) {
  expected = plain.dragon(count)
  expect walked(count, 0, cut).0 + points(cut, count) == expected
  expect coast(count, 0, cut) + coast(count, cut, count) == plain.coast(expected)

  var around = Bounds { low: origin, high: origin }
  for (x, y) in expected {
    around = around.joined(Bounds { low: Point { x, y }, high: Point { x, y } })
  }

  expect bounds(count) == around
}

expect points(0, 4) == [(0, 0), (1, 0), (-1, 1), (0, 1)]
expect bounds(8) == Bounds { low: Point { x: -1, y: -2 }, high: Point { x: 1, y: 1 } }

test "points, coast and bounds are the plain ones" (count: SmallCount, cut: u16) {
  expect_plain_dragon(count, cut % (count + 1))
}

test "points, coast and bounds are the plain ones when whole blocks lie inland" {
  expect_plain_dragon(each(1 << 16, 100_001), 777)
}

test "the largest count doesn't overflow" {
  last = Int.max_value()
  expect points(last - 300, last) == List.filled_by(300, at => plain.counted(last - 300 + at))
  expect coast(last, last - 1, last) == [plain.counted(last - 1)]
  expect bounds(last).joined(bounds(1 << 62)) == bounds(last)
}
