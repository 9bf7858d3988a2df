// Where points go in a picture. The scale is a whole number, so all points get the same room.
part proofs/frame

import ./counting { is_within }
import ./dragon { Bounds }
import ./meaning { exact }
import ./point { Point }

// The most pixels that a picture may have each way. Drawn as text, the largest takes gigabytes.
pub type Side = Int where 2 <= it <= 32_768

// The bounds are divided into square cells from the top left. Either a cell has several points and
// is one pixel, or it has one point and may be several pixels.
pub type Frame {
  pub readonly bounds: Bounds,
  pub readonly points_per_cell: u64,  // each way
  pub readonly pixels_per_cell: Int,  // each way
  pub readonly columns: Int,
  pub readonly rows: Int,
  pub readonly margin: Int,  // in pixels
}
  claim @bounds.low.x <= @bounds.high.x and @bounds.low.y <= @bounds.high.y
  claim @points_per_cell >= 1 and 1 <= @pixels_per_cell <= 32_768 and 0 <= @margin <= 512
  claim @points_per_cell == 1 or @pixels_per_cell == 1
  claim 1 <= @columns <= 32_768 and 1 <= @rows <= 32_768
  claim is_in_cell(@bounds.high.x - @bounds.low.x, @columns - 1, @points_per_cell)
  claim is_in_cell(@bounds.high.y - @bounds.low.y, @rows - 1, @points_per_cell)

// Each cell has the next `scale` points, counting from 0.
pub spec fn is_in_cell(distance: Int, cell: Int, scale: Int) -> Bool {
  cell * scale <= distance < (cell + 1) * scale
}

// Its margin is thin, and it wouldn't fit with one point fewer to a pixel, or one pixel more to a
// point.
pub spec fn Frame.is_largest(self, width: Int, height: Int) -> Bool {
  (across, down) = (@bounds.high.x - @bounds.low.x + 1, @bounds.high.y - @bounds.low.y + 1)
  (room_x, room_y) = (width - 2 * @margin, height - 2 * @margin)
  64 * @margin <= min(width, height)
    and if @points_per_cell > 1 {
      across > (@points_per_cell - 1) * room_x or down > (@points_per_cell - 1) * room_y
    } else {
      across * (@pixels_per_cell + 1) > room_x or down * (@pixels_per_cell + 1) > room_y
    }
}

// Chooses the largest scale at which the bounds fit.
pub fn Frame.new(bounds: Bounds, width: Side, height: Side) -> Frame {
  proved require bounds.low.x <= bounds.high.x, bounds.low.y <= bounds.high.y
  claim result.bounds == bounds and result.width() <= width and result.height() <= height
  claim result.is_largest(width, height)
  claim never panics

  margin = min(width, height) / 64
  (room_x, room_y) = (width - 2 * margin, height - 2 * margin)
  span_x = distance(bounds.low.x, bounds.high.x)
  span_y = distance(bounds.low.y, bounds.high.y)
  points_per_cell = max(span_x / u64(room_x), span_y / u64(room_y)) + 1
  columns = Int(span_x / points_per_cell) + 1
  rows = Int(span_y / points_per_cell) + 1
  pixels_per_cell = if points_per_cell == 1 { min(room_x / columns, room_y / rows) } else { 1 }
  Frame { bounds, points_per_cell, pixels_per_cell, columns, rows, margin }
}

pub fn Frame.width(self) -> Int { @columns * @pixels_per_cell + 2 * @margin }

pub fn Frame.height(self) -> Int { @rows * @pixels_per_cell + 2 * @margin }

// Returns the column and the row of a point that's within the bounds.
pub inline fn Frame.cell(self, point: Point) -> (Int, Int) {
  // x goes to the right, and y goes upwards.
  claim if is_within(exact(point), @bounds) {
    0 <= result.0 < @columns
      and is_in_cell(point.x - @bounds.low.x, result.0, @points_per_cell)
      and 0 <= result.1 < @rows
      and is_in_cell(@bounds.high.y - point.y, result.1, @points_per_cell)
  }

  (
    Int(distance(@bounds.low.x, point.x) / @points_per_cell),
    Int(distance(point.y, @bounds.high.y) / @points_per_cell),
  )
}

// Returns how many points across and down it is from its cell's top left corner.
pub inline fn Frame.phase(self, point: Point) -> (Int, Int) {
  (
    Int(distance(@bounds.low.x, point.x) % @points_per_cell),
    Int(distance(point.y, @bounds.high.y) % @points_per_cell),
  )
}

// Two coordinates can be too far apart for an Int.
inline fn distance(low: Int, high: Int) -> u64 { u64(i128(high) - low) }

// Returns how many pixels a point fills each way. Wide cells are set apart by a line, so that
// single points can be counted.
pub fn Frame.dot_size(self) -> Int { @pixels_per_cell - Int(@pixels_per_cell >= 8) }

// Returns the first pixel of a column or a row.
pub fn Frame.pixel(self, cell: Int) -> Int { @margin + cell * @pixels_per_cell }
