test point_of {
  0b0     => Point { x: 0, y: 0 }
  0b1     => Point { x: 1, y: 0 }
  0b10    => Point { x: -1, y: 1 }
  0b11    => Point { x: 0, y: 1 }
  0b111   => Point { x: 0, y: -1 }
  0b1100  => Point { x: 2, y: 0 }
  0b11101 => Point { x: -1, y: 0 }
}

test "a split finds the byte and the rest that made a point" {
  for byte in 0..256 {
    for rest in [Point { x: 0, y: 0 }, Point { x: -3, y: 1000 }] {
      point = point_of(u8(byte)).plus(Point { x: 16 * rest.x, y: 16 * rest.y })
      expect split(point) == Split { byte: u8(byte), rest }
    }
  }
}
