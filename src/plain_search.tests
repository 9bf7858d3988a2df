// Finds what one pixel should show, for counts that are far too large to plot. It searches the
// counters from the last one down, a bit at a time. It uses none of the program, and knows nothing
// of stamps or of which blocks touch.
import ./plain

// A rectangle that includes its edges.
pub data Area { left: Int, right: Int, bottom: Int, top: Int }

pub fn Area.moved(self, x: Int, y: Int) -> Area {
  Area { left: @left + x, right: @right + x, bottom: @bottom + y, top: @top + y }
}

fn Area.widened(self) -> Area {
  Area { left: @left - 1, right: @right + 1, bottom: @bottom - 1, top: @top + 1 }
}

fn Area.overlap(self, other: Area) -> Area? {
  (left, right) = (max(@left, other.left), min(@right, other.right))
  (bottom, top) = (max(@bottom, other.bottom), min(@top, other.top))
  if left <= right and bottom <= top { Area { left, right, bottom, top } } else { none }
}

// What a bit is worth, and how far the bits below it can take a point.
data Place { x: Int, y: Int, below: Area }

const places: List<Place> = find_places()

fn find_places() -> List<Place> {
  var found: List<Place> = [
    Place { x: 1, y: 0, below: Area { left: 0, right: 0, bottom: 0, top: 0 } },
  ]
  for _ in 0..80 {
    Place { x, y, below } = found[found.size - 1]
    found.push(Place {
      x: -x - y,
      y: x - y,
      below: Area {
        left: below.left + min(x, 0),
        right: below.right + max(x, 0),
        bottom: below.bottom + min(y, 0),
        top: below.top + max(y, 0),
      },
    })
  }

  found
}

// The counters whose bits are the same, apart from the lowest `free` ones.
data Group { free: Int, first: i128 = 0, x: Int = 0, y: Int = 0 }

fn Group.area(self) -> Area { places[@free].below.moved(@x, @y) }

fn Group.half(self, bit: Int) -> Group {
  (free, place) = (@free - 1, places[@free - 1])
  Group { free, first: @first + (i128(bit) << free), x: @x + bit * place.x, y: @y + bit * place.y }
}

// Returns whether a counter of the group that counting doesn't reach has its point in the area.
fn Group.has_sea(self, count: Int, area: Area) -> Bool {
  if @first + (i128(1) << @free) <= count { return false }
  part = @area().overlap(area) else return false
  part == @area() or @half(0).has_sea(count, area) or @half(1).has_sea(count, area)
}

// A point beside a dragon has only a few more bits than its counters do.
fn has_sea(count: Int, area: Area) -> Bool {
  Group { free: count.bit_width() + 16 }.has_sea(count, area)
}

fn Group.last_shown(self, count: Int, is_outline: Bool, area: Area) -> Int? {
  if @first >= count { return none }
  part = try @area().overlap(area)
  if is_outline and not has_sea(count, part.widened()) { return none }
  if @free > 0 {
    return @half(1).last_shown(count, is_outline, area)
      else @half(0).last_shown(count, is_outline, area)
  }

  steps = [(1, 0), (-1, 0), (0, 1), (0, -1)]
  if is_outline and not steps.any(((x, y)) => has_sea(count, part.moved(x, y))) { return none }
  Int(@first)
}

// Returns the last counter whose point is in the area, and on the coast if it's an outline.
pub fn last_shown(count: Int, is_outline: Bool, area: Area) -> Int? {
  Group { free: count.bit_width() }.last_shown(count, is_outline, area)
}

type SmallCount = Int where 1 <= it <= 600

test "searching finds what plotting each point does" (
  count: SmallCount,
  is_outline: Bool,
  side: u8,
) {
  points = plain.dragon(count)
  shown = Set.of(if is_outline { plain.coast(points) } else { points })
  size = 1 + Int(side) % 7
  for left in -30..30 by size {
    for bottom in -30..30 by size {
      area = Area { left, right: left + size - 1, bottom, top: bottom + size - 1 }
      expect last_shown(count, is_outline, area) == points.find_last_where(
        ((x, y)) => left <= x <= area.right and bottom <= y <= area.top and shown.has((x, y))
      )
    }
  }
}
