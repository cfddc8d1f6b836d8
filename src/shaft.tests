test "a reading has to point at its wall" {
  expect is_signed_correctly(positive: :right, wall: :right, offset: 400)
  expect is_signed_correctly(positive: :right, wall: :left, offset: -0.1)
  expect is_signed_correctly(positive: :front, wall: :front, offset: 0.1)
  expect is_signed_correctly(positive: :front, wall: :back, offset: -400)
  expect not is_signed_correctly(positive: :right, wall: :right, offset: -400)
  expect not is_signed_correctly(positive: :right, wall: :left, offset: 0.1)
  expect not is_signed_correctly(positive: :front, wall: :front, offset: -0.1)
  expect not is_signed_correctly(positive: :front, wall: :back, offset: 400)
}

test "a reading of zero points at no wall" {
  expect not is_signed_correctly(each(Wall.all), each(Wall.all), 0)
}
