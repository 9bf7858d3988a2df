// The grid point x + yi.
pub data Point { x: Int, y: Int }

pub const origin = Point { x: 0, y: 0 }

Point is Shown {
  fn text(self) -> Text { "({@x}, {@y})" }
}

pub fn Point.plus(self, other: Point) -> Point { Point { x: @x + other.x, y: @y + other.y } }
