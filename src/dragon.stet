// The points that counting reaches. A counter is read as a bit pattern in base i - 1, and the first
// 2^n of them make a twin dragon.
//
// Counters that differ only in their lowest n bits form a block of level n, which is a small dragon
// around the point of their other bits. It's made of two blocks of the level below.
part proofs/dragon, proofs/coast

import ./counting { is_around, is_beside_the_sea, is_reached, is_within, point_at }
import ./meaning { Exact, after_bit, exact, plus }
import ./notation
import ./point { Point, origin }

pub type Count = Int where it >= 1

// A rectangle that includes its edges.
pub data Bounds { low: Point, high: Point }

pub fn Bounds.joined(self, other: Bounds) -> Bounds {
  Bounds {
    low: Point { x: min(@low.x, other.low.x), y: min(@low.y, other.low.y) },
    high: Point { x: max(@high.x, other.high.x), y: max(@high.y, other.high.y) },
  }
}

// Returns none if a coordinate would be too large.
pub fn Bounds.checked_moved(self, offset: Point) -> Bounds? {
  Bounds { low: try @low.checked_plus(offset), high: try @high.checked_plus(offset) }
}

// Returns how many points lie along the longer side.
pub fn Bounds.length(self) -> i128 { max(i128(@high.x) - @low.x, i128(@high.y) - @low.y) + 1 }

pub inline fn Bounds.moved(self, offset: Point) -> Bounds {
  Bounds { low: @low.plus(offset), high: @high.plus(offset) }
}

pub type Level = Int where 0 <= it < 64

// What each bit of a counter is worth.
pub const places: [Point; 64] = find_places()

fn find_places() -> [Point; 64] {
  var found = [Point { x: 1, y: 0 }; 64]
  for level in 1..64 { found[level] = times_base(found[level - 1]) }
  found
}

fn times_base(point: Point) -> Point { Point { x: -point.x - point.y, y: point.x - point.y } }

// The smallest rectangle around the first block of each level.
pub const block_bounds: [Bounds; 64] = find_block_bounds()

fn find_block_bounds() -> [Bounds; 64] {
  var found = [Bounds { low: origin, high: origin }; 64]
  for level in 0..63 {
    found[level + 1] = found[level].joined(found[level].moved(places[level]))
  }

  found
}

// Returns the smallest rectangle around the first `count` points, without visiting them. Each one
// in the count's bits stands for a whole block.
pub fn bounds(count: Count) -> Bounds {
  claim is_around(result, 0, count)
  claim terminates
  claim never panics

  var all = block_bounds[0], center = origin
  spec var done = 0
  for level in reverse 0..63 {
    invariant done == count - count % (1 << level) and exact(center) == point_at(done)
    invariant is_around(all, 0, max(done, 1))

    proof one_bit_more(count, level)
    if (count >> level) % 2 == 1 {
      proof a_block_is_within_its_bounds(level, done, center)
      proof the_next_block_is_a_place_away(level, done)
      all = all.joined(block_bounds[level].moved(center))
      center = center.plus(places[level])
      spec done += 1 << level
    }
  }

  all
}

// The blocks of a level tile the plane, and each touches at most six others. These are the steps to
// them, in units of the level's place, and then the step to the block itself.
const steps: [Point; 7] = [
  Point { x: 1, y: 0 },
  Point { x: -1, y: 0 },
  Point { x: 0, y: 1 },
  Point { x: 0, y: -1 },
  Point { x: 1, y: 1 },
  Point { x: -1, y: -1 },
  origin,
]

pub const side_count = 6

// A set of those blocks, with a bit for each.
pub type Sides = u8 where it < 128

const itself: Sides = 1 << side_count

// Single points only touch left and right, and above and below.
pub const sides_of_a_point: Sides = 0b1111

// Returns where the `others` halves of some blocks are, as seen from a block's `own` half.
pub inline fn seen_from_half(sides: Sides, own: Int, others: Int) -> Sides {
  halves[own][others][sides]
}

const halves: [[[Sides; 128]; 2]; 2] = find_halves()

fn find_halves() -> [[[Sides; 128]; 2]; 2] {
  var found = [[[Sides(0); 128]; 2]; 2]
  for own in 0..2 {
    for others in 0..2 {
      for side, step in steps {
        below = steps.find(times_base(step).plus(Point { x: others - own, y: 0 })) else continue
        for sides in 0..128 {
          found[own][others][sides] |= u8((sides >> side) % 2) << below
        }
      }
    }
  }

  found
}

// Counting reaches none of the blocks in `sea`, and only part of the one in `ragged`, if any.
pub type Block {
  pub readonly level: Level,
  pub readonly first: Int,
  pub readonly center: Point,
  pub readonly sea: Sides,
  pub readonly ragged: Sides,
  pub readonly count: ProofOnly<Count>,
}
  claim 0 <= @first and @first % (1 << @level) == 0
  claim exact(@center) == point_at(@first)
  claim are_its_sides(@sea, @ragged, @first >> @level, @level, @count)

// The counter after its last.
pub spec fn Block.end(self) -> Int { @first + (1 << @level) }

pub inline fn Block.is_inland(self) -> Bool {
  claim if result {
    every counter in @first..@end() { not is_beside_the_sea(point_at(counter), @count) }
  }

  prove if @sea == 0 and @ragged == 0 {
    every counter in @first..@end() { not is_beside_the_sea(point_at(counter), @count) }
  } by {
    inland_points_are_surrounded(@level, @first, @count)
  }

  (@sea | @ragged) == 0
}

// This is for a block that's a single point.
pub inline fn Block.is_on_coast(self) -> Bool {
  claim if @level == 0 { result == is_beside_the_sea(point_at(@first), @count) }

  proof if @level == 0 { a_point_has_four_sides(@sea, @ragged, @first, @count) }
  (@sea & sides_of_a_point) != 0
}

pub inline fn Block.bounds(self) -> Bounds {
  claim is_around(result, @first, @end())

  proof a_block_is_within_its_bounds(@level, @first, @center)
  block_bounds[@level].moved(@center)
}

// Counts upwards through the first `count` points, by blocks. `visit` returns true to be shown a
// block's two halves next, and false to pass over them.
pub inline fn walk(count: Count, visit: fn(Block) -> Bool) {
  var block = Block.whole(count)
  var waiting = [block; 64], waiting_count = 0
  loop {
    // The block and those that are waiting hold all the counters that are left.
    invariant block.count == count and is_under_way(block, waiting, waiting_count)

    if not advance(edit block, edit waiting, edit waiting_count, visit(block), count) { return }
  }
}

// Goes into the block's first half or else past the block, so no counter is missed or met twice.
// Returns false once they've all been passed.
inline fn advance(
  edit block: Block,
  edit waiting: [Block; 64],
  edit waiting_count: Int,
  is_entered: Bool,
  count: Count,
) -> Bool {
  proved require block.count == count, is_under_way(block, waiting, waiting_count)
  claim block.count == count and is_under_way(block, waiting, waiting_count)
  claim if is_entered and old block.level > 0 {
    result and block.first == old block.first and block.level == old block.level - 1
  } else {
    result == ((old block).end() < count) and (not result or block.first == (old block).end())
  }

  claim never panics

  if is_entered and block.level > 0 {
    waiting[waiting_count] = block.half(1, count)
    proof a_block_is_its_own_side(waiting[waiting_count])
    waiting_count += Int((waiting[waiting_count].sea & itself) == 0)
    block = block.half(0, count)
  } else if waiting_count > 0 {
    waiting_count -= 1
    block = waiting[waiting_count]
  } else {
    return false
  }

  true
}

inline fn Block.whole(count: Count) -> Block {
  claim result.count == count and result.first == 0 and result.end() >= count

  level = u64(count).bit_width()
  Block {
    level,
    first: 0,
    center: origin,
    sea: itself - 1,
    ragged: itself,
    count: proof_only(count),
  }
}

inline fn Block.half(self, own: Int, count: Count) -> Block {
  require @level > 0, 0 <= own <= 1
  proved require count == @count
  claim result.count == count and result.level == @level - 1
  claim result.first == @first + if own == 0 { 0 } else { 1 << result.level }

  level = @level - 1
  (sea, ragged) =
    sides_of_half(@sea, @ragged, own, (count >> level) % 2, count.trailing_zeros() >= level)
  proof {
    a_half_is_aligned(level, @first, own)
    the_next_block_is_a_place_away(level, @first)
    a_block_is_within_its_bounds(@level, @first, @center)
    tables_are_near(level)
    halves_have_their_sides(@sea, @ragged, @first >> @level, level, count, own)
  }

  center = if own == 0 { @center } else { @center.plus(places[level]) }
  Block { level, first: @first + (own << level), center, sea, ragged, count: @count }
}

// Counting stops in the `last` half of the ragged block, or else just before that half.
inline fn sides_of_half(
  sea: Sides,
  ragged: Sides,
  own: Int,
  last: Int,
  stops_before: Bool,
) -> (Sides, Sides) {
  var half_sea = seen_from_half(sea, own, 0) | seen_from_half(sea, own, 1), half_ragged: Sides = 0
  if ragged != 0 {
    half_ragged = seen_from_half(ragged, own, last)
    if last == 0 { half_sea |= seen_from_half(ragged, own, 1) }
    if stops_before { (half_sea, half_ragged) = (half_sea | half_ragged, 0) }
  }

  (half_sea, half_ragged)
}
