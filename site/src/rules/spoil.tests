import ./grid { at }

const lane: List<Cell> = [at(-1, 3), at(0, 3), at(1, 3), at(2, 3)]

test "spoil goes on the lower side of the path" {
  var fallen = Snow()
  fallen.land(at(0, 2), 9)
  expect bank(Village(), fallen, Set.of(lane), at(0, 3)) == at(0, 4)
  fallen.land(at(0, 4), 10)
  expect bank(Village(), fallen, Set.of(lane), at(0, 3)) == at(0, 2)
}

test "spoil isn't heaped on a neighbor's doorstep" {
  var street = Village(), fallen = Snow()
  street.add_cottage(at(0, 0), :south)
  for cell in grid.floor {
    if grid.distance(cell, at(0, 3)) <= 4 and cell != at(0, 2) { fallen.land(cell, 20) }
  }

  expect bank(street, fallen, Set.of(lane), at(0, 3)) == at(0, 4)
}

test "a snowman stands beside the route, but not near another" {
  var fallen = Snow()
  expect snowman_site(Village(), fallen, Set.of(lane), lane) == at(0, 4)
  fallen.land(at(0, 0), 5)
  fallen.pack_snowman(at(0, 0), at(1, 4), 5)
  expect snowman_site(Village(), fallen, Set.of(lane), lane) is none
}
