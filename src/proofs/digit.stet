// Why no two bytes have the same remainders.
part of digit

pub proof fn remainders_decide_the_byte(a: u8, b: u8) {
  require (point_of(a).x - point_of(b).x) % 16 == 0, (point_of(a).y - point_of(b).y) % 16 == 0
  claim a == b
}
