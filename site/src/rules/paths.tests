import ./grid { at }
import ./samples { terrace }

fn next_door(fallen: Snow) -> Cell? {
  route = try next_route(terrace(), fallen, Set.of([at(0, 2)]))
  route.cells.last()
}

test "the nearer house waits if its door is behind a drift" {
  var fallen = Snow()
  for cell in grid.floor { fallen.land(cell, 5) }
  expect next_door(fallen) == at(4, 2)
  fallen.land(at(4, 2), 11)
  expect next_door(fallen) == at(-6, 2)
}

test "a snowman counts as snow to shovel" {
  var fallen = Snow()
  fallen.land(at(0, 9), 20)
  fallen.pack_snowman(at(0, 9), at(2, 2), 20)
  route = next_route(terrace(), fallen, Set.of([at(0, 2)])) else panic("there's a way")
  expect route.cells.size == 7 and not route.cells.has(at(2, 2))
}

test "when a path is cut, the side with more doors is kept" {
  var lane = Set<Cell>()
  for x in -6..=4 {
    if x != -2 { lane.add(at(x, 2)) }
  }

  kept = busiest_part(terrace(), lane)
  expect kept.size == 6 and cut_off(terrace(), kept).map(home => home.id) == [0]
  expect busiest_part(terrace(), Set.of([at(9, 2)])).size == 0
}
