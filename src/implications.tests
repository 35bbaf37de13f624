test "a verdict reaches through any number of prerequisites" {
  implications = Implications.of([0, 0b0001, 0b0010, 0b0001])
  expect implications.below[..4] == [0b0001, 0b0011, 0b0111, 0b1001]
  expect implications.above[..4] == [0b1111, 0b0110, 0b0100, 0b1000]
}
