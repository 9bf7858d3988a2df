// Why a block knows which of its neighbours counting reaches. A level's blocks are numbered in the
// order of their counters, and lie as single points do, in units of the level's place.
part of dragon

// Every point has one counter, however large.
spec fn counter_of(point: Exact) -> Int {
  claim result >= 0
  decreases notation.distance_to_go(point)

  if point == meaning.zero() { return 0 }
  2 * counter_of(notation.quotient(point)) + notation.remainder(point)
}

proof fn a_counter_comes_back(counter: Int) {
  require counter >= 0
  claim counter_of(point_at(counter)) == counter
  decreases counter

  if counter > 0 { a_counter_comes_back(counter / 2) }
}

proof fn a_point_comes_back(point: Exact) {
  claim point_at(counter_of(point)) == point
  decreases notation.distance_to_go(point)

  if point != meaning.zero() { a_point_comes_back(notation.quotient(point)) }
}

proof fn its_counter_says_if_it_is_reached(point: Exact, count: Int) {
  claim is_reached(point, count) == (counter_of(point) < count)

  a_point_comes_back(point)
  prove every counter in 0..count { counter_of(point_at(counter)) == counter }
}

// The number of the block on one side of another.
spec fn neighbour(number: Int, side: Int) -> Int {
  require 0 <= side < 7

  counter_of(plus(point_at(number), exact(steps[side])))
}

spec fn has_side(sides: Int, side: Int) -> Bool { 0 <= side < 7 and (sides >> side) % 2 == 1 }

spec fn ends_partway(count: Int, level: Int) -> Bool { 0 <= level and count % (1 << level) != 0 }

spec fn are_its_sides(sea: Int, ragged: Int, number: Int, level: Level, count: Int) -> Bool {
  every side in 0..7 {
    has_side(ragged, side)
        == (neighbour(number, side) == count >> level and ends_partway(count, level))
      and has_side(sea, side)
        == (neighbour(number, side) >= count >> level and not has_side(ragged, side))
  }
}

// What lies on one side of a block's `own` half is this half of the block on `outer_side`.
spec fn other_half(own: Int, side: Int) -> Int {
  require 0 <= side < 7

  (own + steps[side].x + steps[side].y).floor_mod(2)
}

spec fn outer_side(own: Int, side: Int) -> Int {
  require 0 <= own <= 1, 0 <= side < 7
  claim 0 <= result < 7

  if own == 0 { [6, 4, 0, 2, 3, 2, 6][side] } else { [5, 6, 3, 1, 3, 2, 6][side] }
}

proof fn neighbours_have_halves(number: Int, own: Int, side: Int) {
  require number >= 0, 0 <= own <= 1, 0 <= side < 7
  claim neighbour(2 * number + own, side)
    == 2 * neighbour(number, outer_side(own, side)) + other_half(own, side)
}

proof fn the_table_finds_the_halves(sides: Sides, own: Int, others: Int, side: Int) {
  require 0 <= own <= 1, 0 <= others <= 1, 0 <= side < 7
  claim has_side(seen_from_half(sides, own, others), side)
    == (others == other_half(own, side) and has_side(sides, outer_side(own, side)))

  cases own, others, side
}

proof fn the_count_has_halves(count: Count, level: Int) {
  require 0 <= level < 63
  claim count >> level == 2 * (count >> (level + 1)) + (count >> level) % 2
  claim ends_partway(count, level) == (count.trailing_zeros() < level)
  claim ends_partway(count, level + 1) == (ends_partway(count, level) or (count >> level) % 2 == 1)
}

proof fn halves_have_their_sides(
  sea: Sides,
  ragged: Sides,
  number: Int,
  level: Level,
  count: Count,
  own: Int,
) {
  require number >= 0,
    level < 63,
    0 <= own <= 1,
    are_its_sides(sea, ragged, number, Level(level + 1), count)

  spec half = sides_of_half(sea, ragged, own, (count >> level) % 2, count.trailing_zeros() >= level)
  claim are_its_sides(half.0, half.1, 2 * number + own, level, count)

  the_count_has_halves(count, level)
  last = (count >> level) % 2
  stops_before = count.trailing_zeros() >= level
  prove every side in 0..7 {
    has_side(half.1, side)
        == (neighbour(2 * number + own, side) == count >> level and ends_partway(count, level))
      and has_side(half.0, side)
        == (neighbour(2 * number + own, side) >= count >> level and not has_side(half.1, side))
  } by {
    neighbours_have_halves(number, own, side)
    one_side_of_a_half(sea, ragged, own, last, stops_before, side)
  }
}

proof fn one_side_of_a_half(
  sea: Sides,
  ragged: Sides,
  own: Int,
  last: Int,
  stops_before: Bool,
  side: Int,
) {
  require 0 <= own <= 1, 0 <= last <= 1, 0 <= side < 7

  spec half = sides_of_half(sea, ragged, own, last, stops_before)
  spec is_ragged = has_side(ragged, outer_side(own, side))
  claim has_side(half.1, side) == (is_ragged and other_half(own, side) == last and not stops_before)
  claim has_side(half.0, side)
    == (has_side(sea, outer_side(own, side))
      or (is_ragged and other_half(own, side) >= last and not has_side(half.1, side)))

  the_table_finds_the_halves(sea, own, 0, side)
  the_table_finds_the_halves(sea, own, 1, side)
  the_table_finds_the_halves(ragged, own, 0, side)
  the_table_finds_the_halves(ragged, own, 1, side)
  cases side, last
}

proof fn a_block_is_its_own_side(block: Block) {
  claim ((block.sea & itself) == 0) == (block.first < block.count)

  number = block.first >> block.level
  a_counter_comes_back(number)
  prove neighbour(number, 6) == number
}

proof fn neighbours_are_beside_it(counter: Int, count: Int) {
  claim is_beside_the_sea(point_at(counter), count)
    == (neighbour(counter, 0) >= count
      or neighbour(counter, 1) >= count
      or neighbour(counter, 2) >= count
      or neighbour(counter, 3) >= count)

  point = point_at(counter)

  // The prover can find some of the four by itself, but the reason is the same for each.
  proof {
    its_counter_says_if_it_is_reached(Exact { ..point, x: point.x + 1 }, count)
    its_counter_says_if_it_is_reached(Exact { ..point, x: point.x - 1 }, count)
    its_counter_says_if_it_is_reached(Exact { ..point, y: point.y + 1 }, count)
    its_counter_says_if_it_is_reached(Exact { ..point, y: point.y - 1 }, count)
  }
}

proof fn a_point_has_four_sides(sea: Sides, ragged: Sides, counter: Int, count: Int) {
  require are_its_sides(sea, ragged, counter, 0, count)
  claim ((sea & sides_of_a_point) != 0) == is_beside_the_sea(point_at(counter), count)

  neighbours_are_beside_it(counter, count)
}

proof fn inland_points_are_surrounded(level: Level, first: Int, count: Int) {
  require first >= 0,
    count >= 0,
    first % (1 << level) == 0,
    are_its_sides(0, 0, first >> level, level, count)
  claim every counter in first..first + (1 << level) {
    not is_beside_the_sea(point_at(counter), count)
  } by {
    neighbours_are_reached(level, counter, count)
    neighbours_are_beside_it(counter, count)
  }
}

proof fn neighbours_are_reached(level: Int, counter: Int, count: Int) {
  require 0 <= level < 64, counter >= 0, count >= 0
  require every side in 0..7 { neighbour(counter >> level, side) < count >> level }
  claim every side in 0..7 { neighbour(counter, side) < count }
  decreases level

  if level > 0 {
    below = level - 1
    prove counter >> below == 2 * (counter >> level) + (counter >> below) % 2
      and count >> below >= 2 * (count >> level)

    neighbours_are_reached(below, counter, count)
  }
}
