test "the levels are packed as sky, red, green and blue" {
  expect Light(1, 2, 3, 4).bits == 0x1234
  expect Light(green: 9).bits == 0x0090
  expect "{Light(15, 0, 7, 1)}" == "sky 15, red 0, green 7, blue 1"
}

test "a level that has run out doesn't borrow from the next" {
  expect faded(Light(15, 0, 8, 0)) == Light(14, 0, 7, 0)
}
