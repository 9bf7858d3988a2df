// Why each cell's pixels are its own.
part of frame

// No point is cut off, or drawn over another cell's pixels.
pub proof fn dots_stay_in_their_cells(frame: Frame, cell: Int) {
  require 0 <= cell < max(frame.columns, frame.rows)

  spec end = frame.pixel(cell) + frame.dot_size()
  claim frame.margin <= frame.pixel(cell) < end <= frame.pixel(cell + 1)
  claim cell >= frame.columns or end <= frame.width() - frame.margin
  claim cell >= frame.rows or end <= frame.height() - frame.margin
}
