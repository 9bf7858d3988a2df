// Where points go in a picture. The scale is a whole number, so all points get the same room.
import ./dragon { Bounds }
import ./point { Point }

// The most pixels that a picture may have each way. Drawn as text, the largest takes gigabytes.
pub type Side = Int where 2 <= it <= 32_768

// The bounds are divided into square cells from the top left. Either a cell has several points and
// is one pixel, or it has one point and may be several pixels.
pub type Frame {
  pub readonly bounds: Bounds,
  pub readonly points_per_cell: u64,  // each way
  pub readonly pixels_per_cell: Int,  // each way
  pub readonly columns: Int,
  pub readonly rows: Int,
  pub readonly margin: Int,  // in pixels
}

// Chooses the largest scale at which the bounds fit.
pub fn Frame.new(bounds: Bounds, width: Side, height: Side) -> Frame {
  margin = min(width, height) / 64
  (room_x, room_y) = (width - 2 * margin, height - 2 * margin)
  span_x = distance(bounds.low.x, bounds.high.x)
  span_y = distance(bounds.low.y, bounds.high.y)
  points_per_cell = max(span_x / u64(room_x), span_y / u64(room_y)) + 1
  columns = Int(span_x / points_per_cell) + 1
  rows = Int(span_y / points_per_cell) + 1
  pixels_per_cell = if points_per_cell == 1 { min(room_x / columns, room_y / rows) } else { 1 }
  Frame { bounds, points_per_cell, pixels_per_cell, columns, rows, margin }
}

pub fn Frame.width(self) -> Int { @columns * @pixels_per_cell + 2 * @margin }

pub fn Frame.height(self) -> Int { @rows * @pixels_per_cell + 2 * @margin }

// Returns the column and the row of a point that's within the bounds.
pub inline fn Frame.cell(self, point: Point) -> (Int, Int) {
  (
    Int(distance(@bounds.low.x, point.x) / @points_per_cell),
    Int(distance(point.y, @bounds.high.y) / @points_per_cell),
  )
}

// Returns how many points across and down it is from its cell's top left corner.
pub inline fn Frame.phase(self, point: Point) -> (Int, Int) {
  (
    Int(distance(@bounds.low.x, point.x) % @points_per_cell),
    Int(distance(point.y, @bounds.high.y) % @points_per_cell),
  )
}

// Two coordinates can be too far apart for an Int.
inline fn distance(low: Int, high: Int) -> u64 { u64(i128(high) - low) }

// Returns how many pixels a point fills each way. Wide cells are set apart by a line, so that
// single points can be counted.
pub fn Frame.dot_size(self) -> Int { @pixels_per_cell - Int(@pixels_per_cell >= 8) }

// Returns the first pixel of a column or a row.
pub fn Frame.pixel(self, cell: Int) -> Int { @margin + cell * @pixels_per_cell }
