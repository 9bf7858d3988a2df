// test/pictures.py reads whole pictures back with another program's zlib.
import codec
import colors

test length_code {
  3   => (257, 0, 0)
  10  => (264, 0, 0)
  11  => (265, 0, 1)
  18  => (268, 1, 1)
  19  => (269, 0, 2)
  130 => (280, 15, 4)
  257 => (284, 30, 5)
  258 => (285, 0, 0)
}

test "a checksum of runs is the checksum of their bytes" (runs: List<(u8, u8)>) {
  var line = List<u8>(), checksum = Adler {}, sum = 1, sum_of_sums = 0
  for (byte, length) in runs { line.grow_by(length, byte) }
  for_each_run(line, (byte, length) => checksum.add_run(byte, length))
  for byte in line {
    sum = (sum + byte) % 65_521
    sum_of_sums = (sum_of_sums + sum) % 65_521
  }

  expect checksum == Adler { sum, sum_of_sums }
}

test "a file has a PNG's header and ending" {
  file = encode(Picture { width: 1, height: 1, pixels: [0], palette: [colors.rgb(1, 2, 3)] })
  expect codec.hex(file[..33])
    == "89504e470d0a1a0a0000000d494844520000000100000001080300000028cb34bb"
  expect codec.hex(file.last_items(12)) == "0000000049454e44ae426082"
}
