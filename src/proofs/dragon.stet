// Why a block is a small dragon, moved to its center.
part of dragon

proof fn one_bit_more(count: Int, level: Int) {
  require 0 <= level < 63, 0 <= count < 1 << 63

  spec above = count - count % (1 << (level + 1))
  claim count - count % (1 << level)
    == above + if (count >> level) % 2 == 1 { 1 << level } else { 0 }
  claim above >= 0 and above % (1 << (level + 1)) == 0 and above % (1 << level) == 0
}

proof fn low_bits_add(level: Int, first: Int, low: Int) {
  require 0 <= level < 64, first >= 0, first % (1 << level) == 0, 0 <= low < 1 << level
  claim point_at(first + low) == plus(point_at(first), point_at(low))
  decreases level

  if level > 0 { low_bits_add(level - 1, first / 2, low / 2) }
}

proof fn a_place_is_its_bit(level: Int) {
  require 0 <= level < 64
  claim point_at(1 << level) == exact(places[level])
  decreases level

  if level > 0 {
    a_place_is_its_bit(level - 1)
    prove exact(places[level]) == after_bit(exact(places[level - 1]), 0)
        and 1 << level == 2 * (1 << (level - 1)) by {
      cases level
    }
  }
}

proof fn the_next_block_is_a_place_away(level: Int, first: Int) {
  require 0 <= level < 63, first >= 0, first % (1 << (level + 1)) == 0
  claim point_at(first + (1 << level)) == plus(point_at(first), exact(places[level]))

  low_bits_add(level + 1, first, 1 << level)
  a_place_is_its_bit(level)
}

// The two runs of counters meet or overlap.
proof fn bounds_join(a: Bounds, b: Bounds, first: Int, second: Int, middle: Int, end: Int) {
  require first <= second <= middle <= end, is_around(a, first, middle), is_around(b, second, end)
  claim is_around(a.joined(b), first, end)
}

// No dragon comes near the ends of an Int's range.
spec fn is_near(point: Exact) -> Bool { point.x.abs() < 1 << 40 and point.y.abs() < 1 << 40 }

proof fn tables_are_near(level: Int) {
  require 0 <= level < 64
  claim is_near(exact(block_bounds[level].low))
    and is_near(exact(block_bounds[level].high))
    and is_near(exact(places[level]))
}

proof fn bounds_move(level: Int, first: Int, center: Point) {
  spec size = 1 << level

  require 0 <= level < 64, first >= 0, first % size == 0, exact(center) == point_at(first)
  require is_near(exact(center)), is_around(block_bounds[level], 0, size)

  claim is_around(block_bounds[level].moved(center), first, first + size)

  prove every low in 0..size { point_at(first + low) == plus(exact(center), point_at(low)) } by {
    low_bits_add(level, first, low)
  }

  prove every counter in first..first + size {
    point_at(counter) == plus(exact(center), point_at(counter - first))
  }
}

proof fn the_first_block_is_within_its_bounds(level: Int) {
  require 0 <= level < 64
  claim is_around(block_bounds[level], 0, 1 << level)
  decreases level

  if level > 0 {
    (below, half) = (level - 1, 1 << (level - 1))
    the_first_block_is_within_its_bounds(below)
    a_place_is_its_bit(below)
    bounds_move(below, half, places[below])
    bounds_join(
      block_bounds[below],
      block_bounds[below].moved(places[below]),
      0,
      half,
      half,
      2 * half,
    )
    prove block_bounds[level]
        == block_bounds[below].joined(block_bounds[below].moved(places[below]))
      and 1 << level == 2 * half
  }
}

proof fn a_block_is_within_its_bounds(level: Int, first: Int, center: Point) {
  require 0 <= level < 64, 0 <= first < 1 << 63, first % (1 << level) == 0
  require exact(center) == point_at(first)
  claim is_near(exact(center))
    and is_around(block_bounds[level].moved(center), first, first + (1 << level))

  the_first_block_is_within_its_bounds(63)
  bounds_move(level, first, center)
}

proof fn a_half_is_aligned(level: Int, first: Int, own: Int) {
  require 0 <= level < 63, 0 <= first < 1 << 63, first % (1 << (level + 1)) == 0, 0 <= own <= 1

  spec half = first + (own << level)
  claim half < 1 << 63
    and half % (1 << level) == 0
    and half >> level == 2 * (first >> (level + 1)) + own
}

// Each waiting block starts where the one after it in the list ends, and together they reach the
// count.
spec fn is_under_way(block: Block, waiting: [Block; 64], size: Int) -> Bool {
  0 <= size <= 63 - block.level
    and block.first < block.count
    and (if size == 0 {
      block.end() >= block.count
    } else {
      waiting[size - 1].first == block.end() and waiting[0].end() >= block.count
    })
    and (every i in 0..size {
      waiting[i].count == block.count
        and waiting[i].first < block.count
        and i + waiting[i].level < 63
    })
    and every i in 1..size { waiting[i - 1].first == waiting[i].end() }
}
