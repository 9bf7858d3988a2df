import random
import ./plain
import ./plain_search { Area }

type SmallCount = Int where 1 <= it <= 1500
type SmallSide = Int where 2 <= it <= 63  // A picture this small has no margin.

// Draws dragons as #, a shadow as o and axes as +.
fn sketch(scene: Scene, side: Side) -> List<Text> {
  painted = paint(scene, side, side).picture()
  List.filled_by(
    painted.height,
    y => painted.row(y)
      .map(ink => {
        if ink == picture.background {
          "."
        } else if ink == picture.axis {
          "+"
        } else if ink == picture.shadow {
          "o"
        } else {
          "#"
        }
      })
      .join(""),
  )
}

expect sketch(Scene { count: 8 }, 4) == ["##.", "+##", "##.", ".##"]
expect sketch(Scene { count: 3 }, 6) == ["##+...", "##+...", "++####", "..####"]

// The pixels whose inks pass the test.
fn inked(painted: Picture, test: fn(u8) -> Bool) -> Set<(Int, Int)> {
  var found = Set<(Int, Int)>()
  for at, ink in painted.pixels {
    if test(ink) { _ = found.add((at % painted.width, at / painted.width)) }
  }

  found
}

// The pixels that points should cover, at the frame's scale, with x to the right and y upwards.
fn covered(points: [(Int, Int)], frame: Frame) -> Set<(Int, Int)> {
  (shrink, zoom) = (Int(frame.points_per_cell), frame.pixels_per_cell)
  side = if zoom >= 8 { zoom - 1 } else { zoom }
  var expected = Set<(Int, Int)>()
  for (x, y) in points {
    (left, top) =
      ((x - frame.bounds.low.x) / shrink * zoom, (frame.bounds.high.y - y) / shrink * zoom)
    for at in 0..side * side { _ = expected.add((left + at % side, top + at / side)) }
  }

  expected
}

test "exactly the counted points are painted" (
  count: SmallCount,
  is_outline: Bool,
  width: SmallSide,
  height: SmallSide,
) {
  painting = paint(Scene { count, is_outline }, width, height)
  points = if is_outline { plain.coast(plain.dragon(count)) } else { plain.dragon(count) }
  expect inked(painting.picture(), ink => ink >= picture.first_dragon_ink)
    == covered(points, painting.frame)
}

test "the bands have different colours" {
  painted = paint(Scene { count: 256 }, 40, 40).picture()
  expect Set.of(painted.pixels.map(ink => painted.palette[ink].rgba)).size == bands + 2
}

fn shifted(count: Count, x: Int, y: Int) -> Scene { Scene { count, shifts: [Point { x, y }] } }

test "a shifted dragon leaves a shadow, unless it went far" {
  expect sketch(shifted(4, 3, 0), 6) == ["oo.##.", "+oo+##"]
  expect sketch(shifted(4, 9, 0), 3) == ["##.", "+##"]
  expect sketch(shifted(4, 9, 9), 3) == ["##.", ".##"]
}

test "each copy is painted at its own shift" (
  count: SmallCount,
  first: Point,
  others: List<(i8, i8)>,
  is_outline: Bool,
  side: SmallSide,
) {
  base = Point { x: first.x / 4, y: first.y / 4 }
  shifts = [base] + others.first_items(8).map(((x, y)) => base.plus(Point { x, y }))
  painting = paint(Scene { count, is_outline, shifts }, side, side)
  points = if is_outline { plain.coast(plain.dragon(count)) } else { plain.dragon(count) }
  moved = shifts.flat_map(shift => points.map(((x, y)) => (x + shift.x, y + shift.y)))
  painted = painting.picture()
  expect inked(painted, ink => ink >= picture.first_dragon_ink) == covered(moved, painting.frame)
  expect painted.pixels.all(ink => ink < painted.palette.size)
}

test "a shift may reach the edge of the grid, but not cross it" {
  (low, high) = (Int.min_value(), Int.max_value())
  corners: List<Point> = [Point { x: low + 1, y: low }, Point { x: high - 1, y: high - 1 }]
  expect sketch(Scene { count: 4, shifts: corners }, 3) == [".+#", "+o+", "#+."]
  expect paint(
    each(shifted(4, high, 0), shifted(4, low, 0), shifted(4, 0, high)),
    9,
    9,
  ) fails ShiftedTooFar { .. }
}

// Paints one point at a time, with all of the picture in memory.
fn plain_pixels(scene: Scene, frame: Frame) -> List<u8> {
  (width, height, zoom) = (frame.width(), frame.height(), frame.pixels_per_cell)
  Bounds { low, high } = frame.bounds
  var pixels = List.filled(width * height, picture.background)
  if low.x <= 0 <= high.x {
    x = frame.pixel(frame.cell(Point { x: 0, y: low.y }).0) + (zoom - 1) / 2
    for y in 0..height { pixels[y * width + x] = picture.axis }
  }

  if low.y <= 0 <= high.y {
    y = frame.pixel(frame.cell(Point { x: low.x, y: 0 }).1) + (zoom - 1) / 2
    pixels.chunk(y, width).fill(picture.axis)
  }

  points = plain.dragon(scene.count)
  shown = Set.of(if scene.is_outline { plain.coast(points) } else { points })
  unshifted = dragon.bounds(scene.count)
  subject = bounds_of_copies(unshifted, scene.shifts)
  has_shadow =
    not scene.shifts.has(origin) and subject.joined(unshifted).length() < 4 * subject.length()
  side = if zoom >= 8 { zoom - 1 } else { zoom }
  for layer in -Int(has_shadow)..scene.shifts.size {
    shift = scene.shifts.get(layer) else origin
    for band in 0..32 {
      ink = if layer < 0 { picture.shadow } else { u8(3 + layer % 7 * 32 + band) }
      for (x, y) in points[scene.count * band / 32..scene.count * (band + 1) / 32] {
        if not shown.has((x, y)) { continue }
        (column, row) = frame.cell(Point { x, y }.plus(shift))
        for line in 0..side {
          pixels[(frame.pixel(row) + line) * width + frame.pixel(column)..][..side].fill(ink)
        }
      }
    }
  }

  pixels
}

fn expect_plain_strips(scene: Scene, width: Side, height: Side, strip_height: Int) {
  painting = paint(scene, width, height)
  expected = plain_pixels(scene, painting.frame)
  for top in 0..painting.frame.height() by strip_height {
    bottom = min(top + strip_height, painting.frame.height())
    strip = painting.strip(top, bottom)
    for y in max(top - 1, 0)..bottom { expect strip.row(y) == expected.chunk(y, strip.width) }
  }
}

type MediumSide = Int where 2 <= it <= 200

test "every strip has the inks that plotting each point leaves" (
  count: SmallCount,
  is_outline: Bool,
  first: (i8, i8),
  others: List<(i8, i8)>,
  width: MediumSide,
  height: MediumSide,
  strip_height: SmallSide,
) {
  shifts = (others.first_items(8) + [first]).map(((x, y)) => Point { x: x / 3, y: y / 3 })
  expect_plain_strips(Scene { count, is_outline, shifts }, width, height, strip_height)
}

test "larger dragons have the inks that plotting each point leaves, at each kind of scale" {
  set_time_limit(120s)
  shifts: List<Point> = [Point { x: 31, y: -17 }, Point { x: -40, y: 5 }]
  (count, side) = each(
    (3, 900),
    (300, 900),
    (16_384, 800),
    (20_001, 400),
    (20_001, 150),
    (32_768, 60),
    (20_001, 7),
  )
  expect_plain_strips(Scene { count, is_outline: each(false, true), shifts }, side, side, 23)
}

// The ink of the last point in a cell, found by a search. The unshifted dragon is a shadow if the
// picture has one.
fn searched_ink(scene: Scene, frame: Frame, column: Int, row: Int) -> u8 {
  scale = Int(frame.points_per_cell)
  (left, top) = (frame.bounds.low.x + column * scale, frame.bounds.high.y - row * scale)
  cell = Area { left, right: left + scale - 1, bottom: top - scale + 1, top }
  for layer, shift in reverse scene.shifts {
    area = cell.moved(-shift.x, -shift.y)
    counter = plain_search.last_shown(scene.count, scene.is_outline, area) else continue
    band = Int((32 * (i128(counter) + 1) - 1) / scene.count)
    return u8(3 + layer % 7 * 32 + band)
  }

  has_shadow = not scene.shifts.has(origin)
  is_shaded =
    has_shadow and plain_search.last_shown(scene.count, scene.is_outline, cell) is not none
  if is_shaded { picture.shadow } else { picture.background }
}

// This is for pictures with several points to a pixel, and shifts that are near. It ignores the
// axes.
fn expect_searched_rows(scene: Scene, painting: Painting, first: Int, count: Int) {
  frame = painting.frame
  expect frame.pixels_per_cell == 1
  end = min(first + count, frame.rows)
  strip = painting.strip(frame.margin + first, frame.margin + end)
  for row in first..end {
    painted = strip.row(frame.margin + row)
      .map(ink => if ink == picture.axis { picture.background } else { ink })
    expect painted
      == List.filled_by(strip.width, x => searched_ink(scene, frame, x - frame.margin, row))
  }
}

test "every pixel of a huge dragon has the ink of its last point" {
  set_time_limit(120s)
  count = each(1 << 24, 64_000_001, (1 << 40) + 1, 0x5555_5555_5555_5555, 1 << 62, Int.max_value())
  scene = Scene { count, is_outline: each(false, true) }
  expect_searched_rows(scene, paint(scene, 40, 40), 0, 40)
}

test "a wide picture's pixels have their last points' inks, whether they're stamped or plotted" {
  set_time_limit(120s)
  (count, side, is_stamped) = each(
    (1 << 22, 2048, true),
    (64_000_001, 2048, true),
    ((1 << 34) - 1, 2048, true),
    (0x2_d555_aaab, 2048, true),
    (1 << 40, 2048, false),
    ((1 << 40) + 12_345, 8192, true),
    (Int.max_value(), 2048, false),
  )
  scene = Scene { count, is_outline: each(false, true) }
  painting = paint(scene, side, side)
  expect (painting.stamps.levels() > 0) == is_stamped
  expect_searched_rows(scene, painting, painting.frame.rows / 3, 2)

  // Where counting stops, the coast runs through blocks of every level.
  (x, y) = plain.counted(count - 1)
  reach = if scene.is_outline and is_stamped { 16 } else { 3 }
  row = painting.frame.cell(Point { x, y }).1
  expect_searched_rows(scene, painting, max(row - reach, 0), 2 * reach + 1)
}

test "a pixel has its last point's ink for any count, size and nearby shifts" (
  seed: u64,
  is_outline: Bool,
) {
  set_time_limit(120s)
  var rng = random.new(seed)

  // Counts of every length are as likely, and so are those that end in any number of zeros.
  bits = 21 + rng.below(42)
  zeros = rng.below(bits + 1)
  count = ((1 << bits) + rng.below(1 << bits)) >> zeros << zeros
  reach = 1 << (bits / 2)
  shifts = List.filled_by(1 + rng.below(3), _ => Point {
    x: rng.below(2 * reach) - reach,
    y: rng.below(2 * reach) - reach,
  })

  scene = Scene { count, is_outline, shifts }
  painting = paint(scene, Side(2 + rng.below(600)), Side(2 + rng.below(600)))
  expect_searched_rows(scene, painting, rng.below(painting.frame.rows), 2)
}
