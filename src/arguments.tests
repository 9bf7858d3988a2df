test "the options' names are found from Style" {
  expect names_with_values == ["--only", "--width"]
  expect names_with_one_dash == ["-only", "-width"]
}
