// Eight bits at a time. Since (i - 1)^8 is 16, a byte is a digit in base 16, whose value is one of
// 256 points near the origin. Those points all have different remainders when divided by 16.
part proofs/digit

import ./meaning { byte_value, exact }
import ./point { Point }

// Returns the point that a byte stands for.
pub fn point_of(byte: u8) -> Point {
  claim exact(result) == byte_value(byte)
  claim -13 <= result.x <= 7 and -14 <= result.y <= 11

  // From the lowest, the places are worth 1, -1 + i, -2i, 2 + 2i, -4, 4 - 4i, 8i and -8 - 8i.
  Point {
    x: bit(byte, 0)
      - bit(byte, 1)
      + 2 * bit(byte, 3)
      - 4 * bit(byte, 4)
      + 4 * bit(byte, 5)
      - 8 * bit(byte, 7),
    y: bit(byte, 1)
      - 2 * bit(byte, 2)
      + 2 * bit(byte, 3)
      - 4 * bit(byte, 5)
      + 8 * bit(byte, 6)
      - 8 * bit(byte, 7),
  }
}

inline fn bit(byte: u8, place: Int) -> Int { Int(byte >> place) % 2 }

// A point's lowest byte, and the point that the bytes above it stand for.
pub data Split { byte: u8, rest: Point }

pub fn split(point: Point) -> Split {
  claim point.x == point_of(result.byte).x + 16 * result.rest.x
  claim point.y == point_of(result.byte).y + 16 * result.rest.y

  // Working on the remainders keeps even the largest coordinates from overflowing.
  x = point.x.floor_mod(16)
  y = point.y.floor_mod(16)
  byte = byte_by_remainders[16 * x + y]
  low = point_of(byte)
  Split {
    byte,
    rest: Point {
      x: point.x.floor_div(16) + (x - low.x) / 16,
      y: point.y.floor_div(16) + (y - low.y) / 16,
    },
  }
}

const byte_by_remainders: [u8; 256] = sort_bytes_by_remainders()

fn sort_bytes_by_remainders() -> [u8; 256] {
  var bytes = [u8(0); 256]
  for byte in 0..256 {
    point = point_of(u8(byte))
    bytes[16 * point.x.floor_mod(16) + point.y.floor_mod(16)] = u8(byte)
  }

  bytes
}
