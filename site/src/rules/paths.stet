// The shared network of paths is a set of cleared cells. A cottage is cut off until its doorstep is
// one of them.
import ./cottage { Cottage }
import ./grid { Cell, cell_count }
import ./groups
import ./routes { Route, end_of, is_way, snow_on }
import ./snow { Snow }
import ./village { Village }

pub fn open_ground(village: Village) -> Set<Cell> {
  claim every cell: Cell { result.has(cell) == village.is_open(cell) }

  var open = Set<Cell>()
  for cell in 0..cell_count {
    if village.is_open(cell) { open.add(cell) }
  }

  open
}

pub fn cut_off(village: Village, cleared: Set<Cell>) -> List<Cottage> {
  village.cottages.values().filter(home => not cleared.has(home.plot.doorstep))
}

pub fn connected(village: Village, cleared: Set<Cell>) -> List<Cottage> {
  village.cottages.values().filter(home => cleared.has(home.plot.doorstep))
}

// The way leads over open ground, from the paths to a house that's cut off.
pub spec fn is_way_out(village: Village, cleared: Set<Cell>, way: [Cell]) -> Bool {
  way.size > 0
    and cleared.has(way[0])
    and (every i in 1..way.size {
      village.is_open(way[i]) and grid.distance(way[i - 1], way[i]) == 1
    })
    and is_cut_off_door(village, cleared, end_of(way))
}

spec fn shoveling_on(snow: Snow, way: [Cell]) -> Int { way.sum(cell => snow.depth(cell)) }

pub spec fn has_no_way_out(village: Village, cleared: Set<Cell>) -> Bool {
  every way: List<Cell> { not is_way_out(village, cleared, way) }
}

// It's a way out, and no way to any cut-off house has less snow on it.
pub spec fn takes_least_shoveling(
  village: Village,
  snow: Snow,
  cleared: Set<Cell>,
  way: [Cell],
) -> Bool {
  is_way_out(village, cleared, way) and every other: List<Cell> {
    if is_way_out(village, cleared, other) { shoveling_on(snow, way) <= shoveling_on(snow, other) }
  }
}

// Diggers next connect whichever cut-off house takes the least shoveling to reach from the cleared
// paths.
pub fn next_route(village: Village, snow: Snow, cleared: Set<Cell>) -> Route? {
  claim match result {
    some(route) => takes_least_shoveling(village, snow, cleared, route.cells)
    none => has_no_way_out(village, cleared)
  }

  (depths, open) = (snow.to_shovel(), open_ground(village))
  prove every way: List<Cell> { snow_on(depths, way) == shoveling_on(snow, way) }

  routes.cheapest(depths, open, cleared, cut_off_doors(village, cleared))
}

// Walking along the paths to where a route begins adds no shoveling to it.
pub proof fn walking_is_free(
  village: Village,
  snow: Snow,
  cleared: Set<Cell>,
  walk: List<Cell>,
  route: List<Cell>,
) {
  require every cell in cleared { is_bare(village, snow, cell) }
  require is_way(cleared, cleared, walk) and takes_least_shoveling(village, snow, cleared, route)
  require end_of(walk) == route[0]
  claim takes_least_shoveling(village, snow, cleared, walk + route[1..])

  whole = walk + route[1..]
  prove every i in 0..walk.size { cleared.has(walk[i]) }
  prove every i in 1..walk.size {
    village.is_open(whole[i]) and grid.distance(whole[i - 1], whole[i]) == 1
  }

  bare_cells_cost_nothing(snow, walk)
}

proof fn bare_cells_cost_nothing(snow: Snow, cells: [Cell]) {
  require every i in 0..cells.size { snow.depth(cells[i]) == 0 }
  claim shoveling_on(snow, cells) == 0

  if cells.size > 0 { bare_cells_cost_nothing(snow, cells[..cells.size - 1]) }
}

fn cut_off_doors(village: Village, cleared: Set<Cell>) -> List<Cell> {
  claim every cell: Cell { result.has(cell) == is_cut_off_door(village, cleared, cell) }

  var doors = List<Cell>()
  for _, home in village.cottages {
    invariant every door in doors { is_cut_off_door(village, cleared, door) }
    invariant every id, done in village.cottages {
      _rest.has(id) or cleared.has(done.plot.doorstep) or doors.has(done.plot.doorstep)
    }

    if not cleared.has(home.plot.doorstep) { doors.push(home.plot.doorstep) }
  }

  doors
}

pub spec fn is_cut_off_door(village: Village, cleared: Set<Cell>, cell: Cell) -> Bool {
  not cleared.has(cell) and any _, home in village.cottages { home.plot.doorstep == cell }
}

// Whether this cell is fit to be part of a path, with nothing built on it and no snow.
pub fn is_bare(village: Village, snow: Snow, cell: Cell) -> Bool {
  claim result == (village.is_open(cell) and snow.depth(cell) == 0)

  village.is_open(cell) and snow.lying[cell] == 0 and snow.snowmen[cell] == 0
}

// What's left of a network of paths on this ground, once things have been built on it.
pub fn still_usable(
  village: Village,
  snow: Snow,
  cleared: Set<Cell>,
  ground: Set<Cell>,
) -> Set<Cell> {
  claim every cell in result {
    cleared.has(cell) and ground.has(cell) and is_bare(village, snow, cell)
  }

  var usable = Set<Cell>()
  for cell in cleared {
    if ground.has(cell) and is_bare(village, snow, cell) { usable.add(cell) }
  }

  busiest_part(village, usable)
}

// Fences can split some ground into parts. This returns the part that has the most doorsteps, or
// nothing if none has any.
pub fn busiest_part(village: Village, ground: Set<Cell>) -> Set<Cell> {
  claim every cell in result { ground.has(cell) }

  var busiest = Set<Cell>()
  for home in connected(village, ground) {
    part = groups.part_around(village, ground, home.plot.doorstep)
    if connected(village, part).size > connected(village, busiest).size { busiest = part }
  }

  busiest
}
