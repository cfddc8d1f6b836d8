test "a reading has to point at its wall" {
  axes = Axes { x: :right, y: :front }
  expect axes.is_signed_correctly(:right, 400)
  expect axes.is_signed_correctly(:left, -0.1)
  expect axes.is_signed_correctly(:front, 0.1)
  expect axes.is_signed_correctly(:back, -400)
  expect not axes.is_signed_correctly(:right, -400)
  expect not axes.is_signed_correctly(:left, 0.1)
  expect not axes.is_signed_correctly(:front, -0.1)
  expect not axes.is_signed_correctly(:back, 400)
}

test "a reading of zero points at no wall" {
  axes = Axes { x: each(Wall.left, Wall.right), y: each(Wall.front, Wall.back) }
  expect not axes.is_signed_correctly(each(Wall.all), 0)
}
