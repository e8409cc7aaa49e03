// Finds the way that takes the least shoveling.
import ./grid { Cell, cell_count }
import ./snow { Layer }

pub data Route { cells: List<Cell>, shoveling: Int }

// A way begins at one of the starts, and steps from neighbor to neighbor over open ground.
pub spec fn is_way(open: Set<Cell>, starts: Set<Cell>, cells: [Cell]) -> Bool {
  cells.size > 0 and starts.has(cells[0]) and every i in 1..cells.size {
    open.has(cells[i]) and grid.distance(cells[i - 1], cells[i]) == 1
  }
}

pub spec fn end_of(cells: [Cell]) -> Cell {
  require cells.size > 0

  cells[cells.size - 1]
}

pub spec fn snow_on(lying: Layer, cells: [Cell]) -> Int { cells.sum(cell => Int(lying[cell])) }

// Of all the ways to any of the goals, returns one with the least snow on it. A tie goes to the
// shorter way.
pub fn cheapest(lying: Layer, open: Set<Cell>, starts: Set<Cell>, goals: [Cell]) -> Route? {
  claim if result is some(route) {
    is_way(open, starts, route.cells)
      and goals.has(end_of(route.cells))
      and route.shoveling == snow_on(lying, route.cells)
  }

  claim every way: List<Cell> {
    if is_way(open, starts, way) and goals.has(end_of(way)) {
      result is some(route) and route.shoveling <= snow_on(lying, way)
    }
  }

  best = survey(lying, open, starts)
  prove every way: List<Cell> {
    if is_way(open, starts, way) { costs_at_most(best[end_of(way)], snow_on(lying, way)) }
  } by {
    if is_way(open, starts, way) { no_way_is_cheaper(lying, open, starts, best, way) }
  }

  var chosen: Route? = none
  for i, goal in goals {
    invariant if chosen is some(route) {
      any j in 0..i { leads_to(lying, open, starts, route, goals[j]) }
    }

    invariant every j in 0..i {
      if best[goals[j]] is some(route) { costs_at_most(chosen, route.shoveling) }
    }

    if best[goal] is some(route) and beats(route.shoveling, route.cells.size, chosen) {
      chosen = route
    }
  }

  chosen
}

// The best route that's known to each cell.
type Survey = List<Route?> where it.size == cell_count

// Sweeps the grid until no route can be improved. It's small enough to need no priority queue.
fn survey(lying: Layer, open: Set<Cell>, starts: Set<Cell>) -> Survey {
  claim is_sound(lying, open, starts, result)
  claim every cell: Cell { is_settled(lying, open, result, cell) }

  var best: Survey = List.filled_by(cell_count, cell => starting_route(lying, starts, cell))
  loop {
    invariant is_sound(lying, open, starts, best)

    var has_improved = false
    for cell in 0..cell_count {
      invariant has_improved or every done in 0..cell { is_settled(lying, open, best, done) }

      if extend_from(lying, open, starts, edit best, cell) { has_improved = true }
    }

    if not has_improved { return best }
  }
}

fn starting_route(lying: Layer, starts: Set<Cell>, cell: Cell) -> Route? {
  if starts.has(cell) { Route { cells: [cell], shoveling: lying[cell] } } else { none }
}

// Offers each neighbor a route by way of this cell, and returns whether any of them took it.
fn extend_from(
  lying: Layer,
  open: Set<Cell>,
  starts: Set<Cell>,
  edit best: Survey,
  cell: Cell,
) -> Bool {
  proved require is_sound(lying, open, starts, best)
  claim is_sound(lying, open, starts, best)
  claim result or (best == old best and is_settled(lying, open, best, cell))

  route = best[cell] else return false
  around = grid.neighbors(cell)
  var has_improved = false
  for i, next in around {
    invariant is_sound(lying, open, starts, best)
    invariant has_improved or best == old best
    invariant has_improved or every done in around[..i] {
      if open.has(done) { costs_at_most(best[done], route.shoveling + lying[done]) }
    }

    shoveling = route.shoveling + lying[next]
    if open.has(next) and beats(shoveling, route.cells.size + 1, best[next]) {
      best[next] = Route { cells: route.cells + [next], shoveling }
      has_improved = true
    }
  }

  has_improved
}

fn beats(shoveling: Int, length: Int, rival: Route?) -> Bool {
  known = rival else return true
  (shoveling, length) < (known.shoveling, Int(known.cells.size))
}

// The rest of this file is the proof.

spec fn costs_at_most(found: Route?, limit: Int) -> Bool {
  found is some(route) and route.shoveling <= limit
}

spec fn leads_to(
  lying: Layer,
  open: Set<Cell>,
  starts: Set<Cell>,
  route: Route,
  cell: Cell,
) -> Bool {
  is_way(open, starts, route.cells)
    and end_of(route.cells) == cell
    and route.shoveling == snow_on(lying, route.cells)
}

// Each route is a real way to its cell, and each start has one.
spec fn is_sound(lying: Layer, open: Set<Cell>, starts: Set<Cell>, best: Survey) -> Bool {
  every cell: Cell {
    (if best[cell] is some(route) { leads_to(lying, open, starts, route, cell) })
      and (if starts.has(cell) { costs_at_most(best[cell], lying[cell]) })
  }
}

// No neighbor would be cheaper to reach by way of this cell.
spec fn is_settled(lying: Layer, open: Set<Cell>, best: Survey, cell: Cell) -> Bool {
  every next: Cell {
    if best[cell] is some(route) and open.has(next) and grid.distance(cell, next) == 1 {
      costs_at_most(best[next], route.shoveling + lying[next])
    }
  }
}

// Once every cell is settled, no way beats the survey. That follows a step at a time.
proof fn no_way_is_cheaper(
  lying: Layer,
  open: Set<Cell>,
  starts: Set<Cell>,
  best: Survey,
  way: [Cell],
) {
  require is_sound(lying, open, starts, best) and is_way(open, starts, way)
  require every cell: Cell { is_settled(lying, open, best, cell) }
  claim costs_at_most(best[end_of(way)], snow_on(lying, way))

  if way.size > 1 {
    earlier = way[..way.size - 1]
    no_way_is_cheaper(lying, open, starts, best, earlier)
  }
}
