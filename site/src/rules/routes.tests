import ./grid { at }

fn even_snow(depth: snow.Units) -> Layer { List.filled(cell_count, depth) }

fn from_middle(take lying: Layer, open: Set<Cell>, goals: [Cell]) -> Route? {
  lying[at(0, 0)] = 0
  cheapest(lying, open, Set.of([at(0, 0)]), goals)
}

test "a route goes around a deep drift, and through a shallow one" {
  var lying = even_snow(5)
  lying[at(1, 0)] = 16
  around = from_middle(lying, Set.of(grid.floor), [at(2, 0)]) else panic("there's a way")
  expect around.shoveling == 20 and not around.cells.has(at(1, 0))

  lying[at(1, 0)] = 14
  expect from_middle(lying, Set.of(grid.floor), [at(2, 0)])
    == Route { cells: [at(0, 0), at(1, 0), at(2, 0)], shoveling: 19 }
}

test "a far goal over thin snow comes before a near one behind a drift" {
  var lying = even_snow(10)
  for x in 1..=9 { lying[at(x, 0)] = 2 }
  route = from_middle(lying, Set.of(grid.floor), [at(-2, 0), at(9, 0)]) else panic("there's a way")
  expect route.shoveling == 18 and route.cells.last() == at(9, 0)
}

test "on bare ground, the shortest way wins" {
  route = from_middle(even_snow(0), Set.of(grid.floor), [at(0, -6), at(0, -3)])
    else panic("there's a way")
  expect route.cells == [at(0, 0), at(0, -1), at(0, -2), at(0, -3)]
}

test "nobody slips between the corners of a fence" {
  var open = Set.of(grid.floor)
  for cell in grid.neighbors(at(5, 5)) { open.swap_remove(cell) }
  expect from_middle(even_snow(1), open, [at(5, 5)]) is none
}

expect from_middle(even_snow(1), Set.of(grid.floor), []) is none
