// The points that counting reaches. A counter is read as a bit pattern in base i - 1, and the first
// 2^n of them make a twin dragon.
//
// Counters that differ only in their lowest byte form a block, which is a small dragon of 256
// points around 16 times the point of their other bytes. So most of the work is done once for each
// block.
import ./digit
import ./point { Point, origin }

pub type Count = Int where it >= 1

// A rectangle that includes its edges.
pub data Bounds { low: Point, high: Point }

pub fn Bounds.joined(self, other: Bounds) -> Bounds {
  Bounds {
    low: Point { x: min(@low.x, other.low.x), y: min(@low.y, other.low.y) },
    high: Point { x: max(@high.x, other.high.x), y: max(@high.y, other.high.y) },
  }
}

// Returns none if a coordinate would be too large.
pub fn Bounds.checked_moved(self, offset: Point) -> Bounds? {
  Bounds { low: try @low.checked_plus(offset), high: try @high.checked_plus(offset) }
}

// Returns how many points lie along the longer side.
pub fn Bounds.length(self) -> i128 { max(i128(@high.x) - @low.x, i128(@high.y) - @low.y) + 1 }

fn Bounds.moved(self, offset: Point) -> Bounds {
  Bounds { low: @low.plus(offset), high: @high.plus(offset) }
}

// Returns the smallest rectangle around the first `count` points, without visiting them. Each one
// in the count's bits stands for a whole dragon, and a whole dragon is two of the size below.
pub fn bounds(count: Count) -> Bounds {
  var all = Bounds { low: origin, high: origin }, whole = all
  for place in 0..u64(count).bit_width() {
    above = count >> place
    if above % 2 == 1 {
      all = all.joined(whole.moved(point_at((above - 1) << place)))
    }

    whole = whole.joined(whole.moved(point_at(1 << place)))
  }

  all
}

// Visits the points of the counters from `start` up to but not including `end`, in order.
pub fn for_each_point(start: Int, end: Int, visit: fn(Point)) {
  require 0 <= start <= end

  for_each_block(start, end, (center, first, last) => {
    for point in byte_points[first..last] { visit(center.plus(point)) }
  })
}

// The same, but only for those on the coast of the first `count` points. A point is on the coast if
// the one to its left or right, or above or below it, isn't among them.
pub fn for_each_coast_point(count: Count, start: Int, end: Int, visit: fn(Point)) {
  require 0 <= start <= end <= count

  for_each_block(start, end, (center, first, last) => {
    reached = reached_around(center, count)
    if reached.all(size => size == 256) { return }

    for byte in first..last {
      if neighbors[byte].any(neighbor => neighbor.byte >= reached[neighbor.block]) {
        visit(center.plus(byte_points[byte]))
      }
    }
  })
}

// Passes each block's center, and the range of lowest bytes that's wanted from it.
fn for_each_block(start: Int, end: Int, visit: fn(Point, Int, Int)) {
  for block in start / 256..end.ceil_div(256) {
    base = 256 * block
    visit(point_at(base), max(start - base, 0), min(end - base, 256))
  }
}

const byte_points: List<Point> = List.filled_by(256, byte => digit.point_of(u8(byte)))

fn point_at(counter: Int) -> Point {
  var point = origin
  for byte in u64(counter).be_bytes() {
    point = Point { x: 16 * point.x, y: 16 * point.y }.plus(byte_points[byte])
  }

  point
}

// A point beside one of the last dragons can have a pattern that's too long for an Int.
fn counter_at(point: Point) -> i128 {
  var counter = i128(0), weight = i128(1), rest = point
  while rest != origin {
    split = digit.split(rest)
    counter += weight * split.byte
    weight *= 256
    rest = split.rest
  }

  counter
}

// One of the nine blocks in a square around a block, column by column.
type Nearby = u8 where it < 9

// Returns how many points counting reaches in each nearby block.
fn reached_around(center: Point, count: Count) -> [Int; 9] {
  var reached = [0; 9]
  for block in 0..9 {
    step = Point { x: 16 * (block / 3 - 1), y: 16 * (block % 3 - 1) }
    reached[block] = Int((count - counter_at(center.plus(step))).clamp(0, 256))
  }

  reached
}

// A step changes the lowest byte, and its carry says which block it ends in.
data Neighbor { byte: u8, block: Nearby }

const neighbors: List<[Neighbor; 4]> = byte_points.map(point => [
  neighbor_of(point, 1, 0),
  neighbor_of(point, -1, 0),
  neighbor_of(point, 0, 1),
  neighbor_of(point, 0, -1),
])

fn neighbor_of(point: Point, x: Int, y: Int) -> Neighbor {
  split = digit.split(point.plus(Point { x, y }))
  Neighbor { byte: split.byte, block: Nearby(3 * (split.rest.x + 1) + split.rest.y + 1) }
}
