// The pixels that a whole block covers, worked out once for all the blocks that look alike. That
// depends on its level, and on its phase, which is where its top left corner falls within a cell.
//
// An outline has a stamp for each side of a block, with the points that touch the block there.
import ./dragon { Bounds, Count, Level, Sides, block_bounds }
import ./frame { Frame }
import ./point { origin }

// A stamp's row is a word, with a bit for each pixel from the left.
pub const width = 64

// Each level has a sheet of words, which holds a column for each shape and each phase across. Word
// t of a column covers the block's lines of points from t back to t - scale + 1, counted from its
// top. So a stamp's rows are every `scale`th word of a column, starting from one that suits its
// phase.
pub type Stamps { scale: Int, sheets: List<List<u64>> }

// Returns how many levels have stamps, which may be none.
pub inline fn Stamps.levels(self) -> Size { @sheets.size }

// The shape is a side, in an outline, and otherwise 0.
pub inline fn Stamps.column(self, level: Level, shape: Int, phase: Int) -> [u64] {
  @sheets[level].chunk(shape * @scale + phase, column_size(level, @scale))
}

inline fn column_size(level: Level, scale: Int) -> Int {
  block_bounds[level].high.y - block_bounds[level].low.y + scale
}

fn shape_count(is_outline: Bool) -> Int {
  if is_outline { dragon.side_count } else { 1 }
}

// Makes stamps for the lowest levels, each from two of the level below.
pub fn Stamps.new(frame: Frame, is_outline: Bool, levels: Int) -> Stamps {
  var stamps = Stamps { scale: 1, sheets: [] }
  if levels == 0 { return stamps }

  stamps.scale = Int(frame.points_per_cell)
  dot = u64.max_value() >> (width - frame.dot_size())
  var first = List<u64>()
  for shape in 0..shape_count(is_outline) {
    has_point = not is_outline or (dragon.sides_of_a_point >> shape) % 2 == 1
    first.grow_by(stamps.scale * stamps.scale, if has_point { dot } else { 0 })
  }

  stamps.sheets.push(first)
  for level in 1..levels {
    stamps.sheets.push(stamps.doubled(Level(level), frame.pixels_per_cell, is_outline))
  }

  stamps
}

simd fn Stamps.doubled(self, level: Level, zoom: Int, is_outline: Bool) -> List<u64> {
  size = column_size(level, @scale)
  var sheet = List.filled(shape_count(is_outline) * @scale * size, u64(0))
  for own in 0..2 {
    center = if own == 0 { origin } else { dragon.places[level - 1] }
    left = center.x + block_bounds[level - 1].low.x - block_bounds[level].low.x
    top = block_bounds[level].high.y - block_bounds[level - 1].high.y - center.y
    for shape in 0..shape_count(is_outline) {
      side = Sides(1 << shape)
      parts = if is_outline {
        dragon.seen_from_half(side, own, 0) | dragon.seen_from_half(side, own, 1)
      } else {
        1
      }

      for part in 0..shape_count(is_outline) {
        if (parts >> part) % 2 == 0 { continue }
        for phase in 0..@scale {
          from = @column(level - 1, part, (phase + left) % @scale)
          add_shifted(
            edit sheet.chunk(shape * @scale + phase, size)[top..top + from.size],
            from,
            (phase + left) / @scale * zoom,
          )
        }
      }
    }
  }

  sheet
}

inline fn add_shifted(edit to: [u64], from: [u64], shift: Int) {
  require to.size == from.size, 0 <= shift < width

  // A stamp fits in its word, so no bit is lost.
  for at in 0..to.size { to[at] |= from[at] <<% shift }
}

// Making a level's stamps pays if they have at most this many words for each block that it saves.
const words_per_block = 16

// Nor may a level have more words than this, whatever the count.
const most_words = 1 << 20

// Returns how many levels are worth making stamps for.
pub fn useful_levels(frame: Frame, count: Count, is_outline: Bool) -> Int {
  if frame.points_per_cell > most_words { return 0 }
  scale = Int(frame.points_per_cell)

  var levels = 0
  loop {
    Bounds { low, high } = block_bounds[levels]
    cells = (high.x - low.x + scale - 1) / scale + 1
    words = shape_count(is_outline) * scale * column_size(Level(levels), scale)
    if cells * frame.pixels_per_cell > width
        or words > most_words
        or words / words_per_block > count >> levels {
      // Stamps of a pixel or two are no quicker than plotting.
      return if scale > 1 and cells <= 4 { 0 } else { levels }
    }

    levels += 1
  }
}
