test "the floor is a disc" {
  expect floor.size == 517
  expect floor.has(at(12, 0)) and floor.has(at(-9, 9))
  expect not floor.has(at(13, 0)) and not floor.has(at(10, 10))
}

test "neighbors don't wrap around the grid's edge" {
  expect neighbors(at(13, -13)) == [at(13, -12), at(12, -13)]
  expect find(14, 0) is none
}

expect Direction.north.clockwise() == :east
expect Direction.east.clockwise() == :south
