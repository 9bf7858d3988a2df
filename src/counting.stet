// What counting reaches. Only claims use this, and it shares no code with what they judge.
import ./dragon { Bounds }
import ./meaning { Exact, after_bit }

// A counter's bits, read in base i - 1.
pub spec fn point_at(counter: Int) -> Exact {
  if counter <= 0 { meaning.zero() } else { after_bit(point_at(counter / 2), counter % 2) }
}

pub spec fn is_reached(point: Exact, count: Int) -> Bool {
  any counter in 0..count { point_at(counter) == point }
}

// Diagonals don't count.
pub spec fn is_beside_the_sea(point: Exact, count: Int) -> Bool {
  not is_reached(Exact { ..point, x: point.x + 1 }, count)
    or not is_reached(Exact { ..point, x: point.x - 1 }, count)
    or not is_reached(Exact { ..point, y: point.y + 1 }, count)
    or not is_reached(Exact { ..point, y: point.y - 1 }, count)
}

pub spec fn is_within(point: Exact, bounds: Bounds) -> Bool {
  bounds.low.x <= point.x <= bounds.high.x and bounds.low.y <= point.y <= bounds.high.y
}

// It's the smallest rectangle around the points of the counters from `first` up to `end`.
pub spec fn is_around(bounds: Bounds, first: Int, end: Int) -> Bool {
  (every counter in first..end { is_within(point_at(counter), bounds) })
    and (any counter in first..end { point_at(counter).x == bounds.low.x })
    and (any counter in first..end { point_at(counter).x == bounds.high.x })
    and (any counter in first..end { point_at(counter).y == bounds.low.y })
    and (any counter in first..end { point_at(counter).y == bounds.high.y })
}
