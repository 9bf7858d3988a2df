// A strip of the picture while it's being painted. It's a pixel for a pixel across, but has just
// one line for each row of cells, however tall they are.
import ./dragon { Bounds, Level }
import ./frame { Frame }
import ./picture { Strip, padding }
import ./point { Point }
import ./stamps { Stamps, width }

// The rows of cells are from `first_row` up to but not including `end_row`.
pub type Canvas {
  frame: Frame,
  top: Int,
  bottom: Int,
  first_row: Int,
  end_row: Int,
  stride: Int,
  pixels: List<u8>,
}

// These lines come before the cells' own.
const line_above_picture = 0
const line_between_cells = 1
const line_with_axis = 2
const first_cell_line = 3

// Makes room for the rows of pixels from `top - 1` up to but not including `bottom`.
pub fn Canvas.new(frame: Frame, top: Int, bottom: Int) -> Canvas {
  first_row = (top - 1 - frame.margin).floor_div(frame.pixels_per_cell).clamp(0, frame.rows)
  end_row = (bottom - frame.margin).ceil_div(frame.pixels_per_cell).clamp(0, frame.rows)
  stride = frame.width().round_up(padding) + padding
  lines = first_cell_line + end_row - first_row
  pixels = List.filled(padding + lines * stride, picture.background)
  var canvas = Canvas { frame, top, bottom, first_row, end_row, stride, pixels }

  Bounds { low, high } = frame.bounds
  if low.x <= 0 <= high.x {
    x = middle(frame, frame.cell(Point { x: 0, y: low.y }).0)
    for line in line_between_cells..lines {
      canvas.pixels[padding + line * stride + x] = picture.axis
    }
  }

  canvas
}

fn middle(frame: Frame, cell: Int) -> Int { frame.pixel(cell) + (frame.pixels_per_cell - 1) / 2 }

inline fn Canvas.line_start(self, line: Int) -> Int { padding + line * @stride }

inline fn Canvas.place(self, column: Int, row: Int) -> Int {
  @line_start(first_cell_line + row - @first_row) + @frame.pixel(column)
}

// Returns the lowest and the highest y that a shift would bring onto the canvas. No dragon comes
// near the ends of an Int's range, so a height beyond them is as good as the end.
pub fn Canvas.heights(self, shift: Point) -> (Int, Int) {
  claim every y in Int.min_value() + 1..Int.max_value() {
    if @frame.bounds.low.y <= y + shift.y <= @frame.bounds.high.y {
      row = (@frame.bounds.high.y - y - shift.y) / @frame.points_per_cell
      (result.0 <= y <= result.1) == (@first_row <= row < @end_row)
    }
  }

  top = i128(@frame.bounds.high.y) - shift.y
  lowest = top - i128(@end_row) * @frame.points_per_cell + 1
  highest = top - i128(@first_row) * @frame.points_per_cell
  (
    Int(lowest.clamp(Int.min_value(), Int.max_value())),
    Int(highest.clamp(Int.min_value(), Int.max_value())),
  )
}

pub fn Canvas.plot(edit self, point: Point, ink: u8) {
  (column, row) = @frame.cell(point)
  @pixels[@place(column, row)..][..@frame.dot_size()].fill(ink)
}

// Stamps a block whose bounds have this top left corner. `shapes` has a bit for each of its stamps.
pub inline fn Canvas.stamp(
  edit self,
  stamps: Stamps,
  level: Level,
  shapes: u8,
  corner: Point,
  ink: u8,
) {
  (column, row) = @frame.cell(corner)
  (across, down) = @frame.phase(corner)
  scale = Int(@frame.points_per_cell)
  first = max(row, @first_row)
  start = (first - row + 1) * scale - 1 - down
  end = (@end_row - row) * scale - down

  var left = shapes
  while left != 0 {
    words = stamps.column(level, left.trailing_zeros(), across).first_items(end)
    paint_words(edit @pixels[@place(column, first)..], @stride, words, start, scale, ink)
    left &= left - 1
  }
}

simd fn paint_words(
  edit pixels: [u8],
  stride: Size,
  words: [u64],
  start: Size,
  step: Size,
  ink: u8,
) {
  var word: Int = start, at: Int = 0
  while word < words.size {
    paint_word(edit pixels[at..at + width], words[word], ink)
    word += step
    at += stride
  }
}

inline fn paint_word(edit pixels: [u8], word: u64, ink: u8) {
  require pixels.size == width

  bytes = word.le_bytes()
  var row = [u8(0); 64]
  for k in 0..64 { row[k] = pixels[k] }
  for k in 0..64 {
    row[k] = if (bytes[k / 8] & (u8(1) << (k % 8))) == 0 { row[k] } else { ink }
  }

  for k in 0..64 { pixels[k] = row[k] }
}

// What's known of a group of points within some bounds.
pub type Known = nothing | has_a_point | touches_each_side

// Paints a group of points, if its bounds are so small that it doesn't matter just where they are.
// Returns whether it did, or found that they were painted already.
pub inline fn Canvas.try_to_cover(edit self, bounds: Bounds, ink: u8, known: Known) -> Bool {
  if @frame.points_per_cell == 1 { return false }
  (left, bottom) = @frame.cell(bounds.low)
  (right, top) = @frame.cell(bounds.high)
  if right - left > 1 or bottom - top > 1 { return false }

  upper = @place(left, max(top, @first_row))
  lower = @place(left, min(bottom, @end_row - 1))
  corners = [upper, upper + right - left, lower, lower + right - left]
  covers_all = match known {
    :nothing => false
    :has_a_point => left == right and top == bottom
    :touches_each_side => left == right or top == bottom
  }

  if covers_all {
    for corner in corners { @pixels[corner] = ink }
    return true
  }

  corners.all(corner => @pixels[corner] == ink)
}

pub fn Canvas.into_strip(take self) -> Strip {
  var canvas = self
  starts =
    List.filled_by(canvas.bottom - canvas.top + 1, at => canvas.finish_row(canvas.top - 1 + at))
  Strip { width: canvas.frame.width(), top: canvas.top, starts, pixels: take canvas.pixels }
}

// Returns where a row of pixels starts, after drawing the x axis if it's there.
fn Canvas.finish_row(edit self, y: Int) -> Size {
  if y < 0 { return @line_start(line_above_picture) }
  row = (y - @frame.margin).floor_div(@frame.pixels_per_cell)
  if not (0 <= row < @frame.rows) or y - @frame.pixel(row) >= @frame.dot_size() {
    return @line_start(line_between_cells)
  }

  start = @line_start(first_cell_line + row - @first_row)
  Bounds { low, high } = @frame.bounds
  if not (low.y <= 0 <= high.y) or y != middle(@frame, @frame.cell(Point { x: low.x, y: 0 }).1) {
    return start
  }

  // Every ink but the background covers the axis.
  axis_start = @line_start(line_with_axis)
  for x in 0..@frame.width() {
    @pixels[axis_start + x] = max(@pixels[start + x], picture.axis)
  }

  axis_start
}
