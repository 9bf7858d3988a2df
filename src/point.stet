// The grid point x + yi.
pub data Point { x: Int, y: Int }

pub const origin = Point { x: 0, y: 0 }

Point is Shown {
  fn text(self) -> Text { "({@x}, {@y})" }
}

pub fn Point.checked_plus(self, other: Point) -> Point? {
  Point { x: try @x.checked_add(other.x), y: try @y.checked_add(other.y) }
}

pub fn Point.plus(self, other: Point) -> Point { Point { x: @x + other.x, y: @y + other.y } }
