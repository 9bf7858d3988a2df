// batch.tests cuts generated lines into pieces of any size.
test "a piece has only a few powers" {
  expect next_piece_size("1^1\n".repeat(7), 1) == 28
  expect next_piece_size("1^1\n".repeat(100), 1) == 30
}

test "a piece has fewer lines if their answers are wide" {
  input = "1\n".repeat(65_536)
  expect next_piece_size(input, 1) == input.size
  expect next_piece_size(input, 1000) == 4194
}
